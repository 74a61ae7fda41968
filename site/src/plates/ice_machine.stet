import ../drawing/fittings { etch, fins, holes, legs, mesh, pipe, slats, stain, tray }
import ../drawing/outlines { rect, spaced }
import ../drawing/plate { Layer, Move, fixed, grime, part }
import ../drawing/solids { Solid, box, hollow, prism, rod }

pub const moves: List<Move> = [
  Move { part: "Bin door", out: 350, up: 20, hour: 8 },
  Move { part: "Bin baffle", out: 160, up: -25, hour: 5 },
  Move { part: "Front panel", out: 350, up: 45, hour: 10 },
  Move { part: "Water curtain", out: 152, up: 12, hour: 11 },
  Move { part: "Top cover", up: 75, hour: 2 },
  Move { part: "Spray bar", out: 135, up: 70, hour: 12 },
  Move { part: "Water trough", out: 155, up: -8, hour: 7 },
  Move { part: "Air filter", right: 105, hour: 3 },
]

pub fn layers() -> List<Layer> { bin() + head() + water_circuit() }

fn cubes() -> Solid {
  spaced((16, 118), 9)
    .flat_map(x => box((x, x + 9.0), (100, 109), (62, 70.0 + 3.0 * (x * x).sin())))
}

fn bin() -> List<Layer> {
  [
    fixed([
      legs((12, 138), (12, 98), 12),
      box((0, 150), (0, 110), (12, 120)),
      hollow(:front, rect((12, 138), (62, 110)), (70, 110)),
      cubes(),
    ]),
    grime("ice-baffle", stain(:front, 102, [(16, 96), (76, 96)], spread: 6)),
    grime("ice-hinge", stain(:front, 110, [(60, 114), (136, 114)], spread: 3)),
    part("Bin baffle", [
      box((14, 134), (107, 109), (88, 107)),
      holes(:front, 109, [(20, 98), (128, 98)]),
    ]),
    part("Bin door", [
      prism(:front, rect((7, 143), (57, 118), round: 5), (110, 115)),
      box((45, 105), (115, 123), (64, 68)),
    ]),
  ]
}

fn head() -> List<Layer> {
  [
    fixed([
      box((0, 150), (0, 110), (120, 220)),
      hollow(:top, rect((5, 145), (5, 88)), (198, 220)),
      rod(:top, (42, 34), 20, (198, 217)),
      pipe([(42, 34, 217), (96, 34, 217), (96, 34, 200)]),
      hollow(:front, rect((8, 142), (126, 214)), (94, 110)),
      etch(:front, 95, rect((18, 116), (146, 182))),
      mesh(:front, 95, (18, 116), (146, 182), gap: 9),
      etch(:side, 150, rect((22, 88), (142, 200)), ink: :cavity),
      fins(:side, 150, (22, 88), (142, 200), 18),
    ]),
    grime("ice-coil", stain(:side, 150, [(32, 188), (78, 182), (32, 164), (78, 154)], spread: 8)),
    part("Air filter", [
      box((150, 153), (18, 92), (138, 204)),
      mesh(:side, 153, (24, 86), (144, 198), gap: 5),
    ]),
    part("Top cover", [box((-1, 151), (-1, 110), (220, 225))]),
  ]
}

fn water_circuit() -> List<Layer> {
  [
    grime("ice-curtain", stain(:front, 100, [(14, 200), (124, 200)], spread: 6)),
    part("Water trough", [tray((16, 122), (91, 109), (128, 138))]),
    grime(
      "ice-trough",
      stain(:top, 136, [(22, 98), (114, 98)], spread: 5),
      on_part: "Water trough",
    ),
    part("Spray bar", [
      rod(:side, (101, 188), 5, (20, 118)),
      holes(:front, 106, spaced((28, 110), 9).map(x => (x, 188.0)), radius: 1.3),
    ]),
    grime(
      "ice-spray",
      stain(:front, 106, [(36, 189), (104, 189)], spread: 3),
      on_part: "Spray bar",
    ),
    part("Water curtain", [
      prism(:front, rect((20, 128), (146, 197), round: 4), (107, 109)),
      fins(:front, 109, (38, 110), (153, 190), 5),
    ]),
    part("Front panel", [
      box((0, 150), (110, 114), (121, 225)),
      etch(:front, 114, rect((14, 58), (198, 212), round: 3), ink: :cavity),
      slats(:front, 114, (14, 136), (142, 158), 4),
      holes(:front, 114, [(12, 129), (138, 129)]),
    ]),
  ]
}
