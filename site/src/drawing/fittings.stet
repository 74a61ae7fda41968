// The small things that many machines have, and the grime that they collect.
import random
import ./outlines { circle, grid, rect, spaced }
import ./solids { Ink, Solid, Stroke, cone, hollow, prism }
import ./space { Dot, Face, Pair, Point }

// A flat shape that lies on a face.
pub fn etch(face: Face, level: F64, outline: [Pair], ink: Ink = :face) -> Solid {
  [Stroke { ink, lines: [face.dots(outline, level)] }]
}

pub fn holes(face: Face, level: F64, centers: [Pair], radius: F64 = 1.8) -> Solid {
  [Stroke { ink: :dark, lines: centers.map(center => face.dots(circle(center, radius), level)) }]
}

// Fine lines that run across a rectangle.
pub fn slats(face: Face, level: F64, across: Pair, along: Pair, count: Int) -> Solid {
  lines = spaced(along, count).map(v => face.dots([(across.0, v), (across.1, v)], level))
  [Stroke { ink: :fine, lines }]
}

// Fine lines that run along it.
pub fn fins(face: Face, level: F64, across: Pair, along: Pair, count: Int) -> Solid {
  lines = spaced(across, count).map(u => face.dots([(u, along.0), (u, along.1)], level))
  [Stroke { ink: :fine, lines }]
}

pub fn mesh(face: Face, level: F64, across: Pair, along: Pair, gap: F64 = 8.0) -> Solid {
  rows = ((along.1 - along.0) / gap).to_int_clamped(1, 99) + 1
  columns = ((across.1 - across.0) / gap).to_int_clamped(1, 99) + 1
  slats(face, level, across, along, rows) + fins(face, level, across, along, columns)
}

pub fn pipe(bends: [(F64, F64, F64)]) -> Solid {
  line = bends.map(((x, y, z)) => Point { x, y, z }.on_paper())
  [Stroke { ink: :pipe, lines: [line] }, Stroke { ink: :pipe_core, lines: [line] }]
}

pub fn tray(x: Pair, y: Pair, z: Pair) -> Solid {
  inside = rect((x.0 + 2.5, x.1 - 2.5), (y.0 + 2.5, y.1 - 2.5))
  prism(:top, rect(x, y), z) + hollow(:top, inside, (z.0 + 1.0, z.1))
}

pub fn basket(x: Pair, y: Pair, z: Pair) -> Solid {
  tray(x, y, z) + mesh(:front, y.1, x, z) + mesh(:side, x.1, y, z)
}

// One leg under each corner, standing on the floor.
pub fn legs(x: Pair, y: Pair, height: F64) -> Solid {
  grid(x, y, 2, 2).flat_map(corner => cone(:top, corner, (4, 6), (0, height)))
}

// Blotches scattered along a trail on a face. They fall the same way every time.
pub fn stain(face: Face, level: F64, trail: [Pair], spread: F64 = 4.0) -> Solid {
  require trail.size >= 2

  var rng = random.new(7), blotches = List<List<Dot>>()
  for at in 1..trail.size {
    (from, to) = (trail[at - 1], trail[at])
    length = (to.0 - from.0).hypot(to.1 - from.1)
    for _ in 0..(length * 0.55).to_int_clamped(1, 90) {
      share = rng.float()
      u = from.0 + (to.0 - from.0) * share + spread * (rng.float() - rng.float())
      v = from.1 + (to.1 - from.1) * share + spread * (rng.float() - rng.float())
      radius = 0.9 + min(spread, 5.0) * 0.8 * rng.float() * rng.float()
      blotches.push(face.dots(circle((u, v), radius), level))
    }
  }

  [Stroke { ink: :grime, lines: blotches }]
}

// A cage of wire, with hoops that follow an outline and a bar at every third corner of it.
pub fn cage(outline: [Pair], z: Pair, hoops: Int) -> Solid {
  var lines = spaced(z, hoops).map(level => Face.top.dots(outline, level))
  for corner in 0..outline.size by 3 { lines.push([lines[0][corner], lines[hoops - 1][corner]]) }
  [Stroke { ink: :edge, lines }]
}
