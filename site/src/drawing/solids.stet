// Solids, drawn as a technical illustrator would: only the faces that look at the eye, with lines
// along sharp edges and silhouettes. Each is opaque, so a later solid hides an earlier one.
import ./outlines { Outline, circle, rect }
import ./space { Dot, Face, Pair, area, clip }

// The style sheet says how each ink looks.
pub type Ink = face | wall | shade | cavity | dark | edge | fine | pipe | pipe_core | grime

pub data Stroke { ink: Ink, lines: List<List<Dot>> }
pub type Solid = List<Stroke>

// The two ends of a solid, on the paper. They have matching corners, and `near` runs clockwise.
data Ends { far: List<Dot>, near: List<Dot>, outline: Outline }

fn Ends.new(face: Face, far: [Pair], near: [Pair], span: Pair) -> Ends {
  if area(face.dots(near, span.1)) < 0.0 {
    return Ends(face, far.reversed(), near.reversed(), span)
  }

  Ends { far: face.dots(far, span.0), near: face.dots(near, span.1), outline: near.list() }
}

fn Ends.next(self, corner: Int) -> Int { (corner + 1) % @near.size }

// The wall that runs from each corner to the next. One that faces the eye runs clockwise.
fn Ends.walls(self) -> List<List<Dot>> {
  List.filled_by(@near.size, at => [@near[at], @far[at], @far[@next(at)], @near[@next(at)]].list())
}

// Whether the wall that starts at this corner meets the next in an edge, rather than in a curve.
fn Ends.ends_sharply(self, corner: Int) -> Bool {
  (a, b, c) = (@outline[corner], @outline[@next(corner)], @outline[@next(corner + 1)])
  bend = (c.1 - b.1).atan2(c.0 - b.0) - (b.1 - a.1).atan2(b.0 - a.0)
  bend.cos() < 0.8
}

// The light comes from the upper left, so a wall is in shade if it looks mostly to the right.
fn Ends.is_shaded(self, face: Face, corner: Int) -> Bool {
  (a, b) = (@outline[corner], @outline[@next(corner)])
  face != :side and (b.1 - a.1).abs() > 1.5 * (b.0 - a.0).abs()
}

// A solid that changes evenly from one outline to another. What's already drawn shows through the
// holes in its near end.
fn loft(face: Face, far: [Pair], near: [Pair], span: Pair, holes: [Outline] = []) -> Solid {
  require far.size == near.size

  ends = Ends(face, far, near, span)
  walls = ends.walls()
  var lit = List<List<Dot>>(), shaded = List<List<Dot>>(), edges = List<List<Dot>>()
  for at, wall in walls {
    (is_seen, is_next_seen) = (area(wall) > 0.0, area(walls[ends.next(at)]) > 0.0)
    if is_seen != is_next_seen or (is_seen and ends.ends_sharply(at)) {
      edges.push(wall[2..].list())
    }

    if not is_seen { continue }
    edges.push(wall[1..3].list())
    if ends.is_shaded(face, at) { shaded.push(wall) } else { lit.push(wall) }
  }

  cap = [ends.near].list() + holes.map(hole => face.dots(hole, span.1))
  [
    Stroke { ink: :wall, lines: lit },
    Stroke { ink: :shade, lines: shaded },
    Stroke { ink: :edge, lines: edges },
    Stroke { ink: :face, lines: cap },
  ]
}

pub fn prism(face: Face, outline: [Pair], span: Pair, holes: [Outline] = []) -> Solid {
  loft(face, outline, outline, span, holes: holes)
}

pub fn box(x: Pair, y: Pair, z: Pair) -> Solid { prism(:top, rect(x, y), z) }

pub fn rod(face: Face, center: Pair, radius: F64, span: Pair) -> Solid {
  prism(face, circle(center, radius), span)
}

pub fn cone(face: Face, center: Pair, radii: Pair, span: Pair) -> Solid {
  near = circle(center, radii.1)
  scale = radii.0 / radii.1
  far = near.map(((u, v)) => (center.0 + (u - center.0) * scale, center.1 + (v - center.1) * scale))
  loft(face, far, near, span)
}

// A recess with a convex outline. The span runs from its floor to its rim.
pub fn hollow(face: Face, outline: [Pair], span: Pair) -> Solid {
  ends = Ends(face, outline, outline, span)
  var surfaces: List<List<Dot>> = [ends.near]
  for at, wall in ends.walls() {
    if area(wall) < 0.0 and ends.ends_sharply(at) { surfaces.push(clip(wall, ends.near)) }
  }

  surfaces.push(clip(ends.far, ends.near))
  surfaces.filter(seen => not seen.is_empty()).map(seen => Stroke { ink: :cavity, lines: [seen] })
}
