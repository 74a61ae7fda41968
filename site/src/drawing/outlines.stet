// Flat shapes, which lie on a face or are pushed out from it to make a solid.
import ./space { Pair }

pub type Outline = List<Pair>

// A curve is made of straight pieces, and a wider one needs more of them to look smooth.
pub fn arc(center: Pair, radius: F64, degrees: Pair) -> Outline {
  sweep = degrees.1 - degrees.0
  pieces = (sweep / min(30.0, 54.0 / radius.sqrt())).ceil()
  List.filled_by(pieces.to_int_clamped(1, 360) + 1, at => {
    angle = (degrees.0 + sweep * F64(at) / pieces).to_radians()
    (center.0 + radius * angle.cos(), center.1 + radius * angle.sin())
  })
}

pub fn circle(center: Pair, radius: F64) -> Outline { arc(center, radius, (0, 360))[1..].list() }

pub fn rect(across: Pair, along: Pair, round: F64 = 0.0) -> Outline {
  ((left, right), (low, high)) = (across, along)
  if round == 0.0 {
    return [(right, high), (left, high), (left, low), (right, low)]
  }

  arc((right - round, high - round), round, (0, 90))
    + arc((left + round, high - round), round, (90, 180))
    + arc((left + round, low + round), round, (180, 270))
    + arc((right - round, low + round), round, (270, 360))
}

// Evenly spaced numbers from one end of the span to the other.
pub fn spaced(span: Pair, count: Int) -> List<F64> {
  require count >= 2

  List.filled_by(count, at => span.0 + (span.1 - span.0) * F64(at) / F64(count - 1))
}

pub fn grid(across: Pair, along: Pair, columns: Int, rows: Int) -> List<Pair> {
  spaced(across, columns).flat_map(u => spaced(along, rows).map(v => (u, v)))
}
