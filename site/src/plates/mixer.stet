import ../drawing/fittings { cage, etch, holes, pipe, stain }
import ../drawing/outlines { Outline, arc, circle, grid, rect }
import ../drawing/plate { Layer, Move, fixed, grime, part }
import ../drawing/solids { Solid, box, cone, hollow, prism, rod }

pub const moves: List<Move> = [
  Move { part: "Bowl guard", out: 285, up: 85, hour: 9 },
  Move { part: "Beater", out: 150, up: 50, hour: 10.5 },
  Move { part: "Bowl", out: 185, up: 15, hour: 8 },
  Move { part: "Drip cup", right: 195, up: -5, hour: 3 },
  Move { part: "Hub cap", out: 65, hour: 11.5 },
  Move { part: "Switch plate", right: 85, hour: 2 },
  Move { part: "Head cover", up: 62, hour: 2 },
]

const axis = (60.0, 102.0)

pub fn layers() -> List<Layer> { stand() + shaft() + head() }

fn stand() -> List<Layer> {
  [
    fixed([
      prism(:top, rect((0, 120), (0, 150), round: 18), (0, 12)),
      prism(:top, rect((25, 95), (4, 50), round: 8), (12, 205)),
      box((9, 15), (30, 108), (84, 92)),
      pipe([(95, 26, 150), (106, 26, 150), (106, 46, 128)]),
    ]),
    grime("mixer-column", stain(:front, 50, [(36, 88), (84, 82), (40, 64), (74, 54)], spread: 9)),
    part("Bowl", [
      cone(:top, axis, (24, 43), (30, 56)),
      rod(:top, axis, 43, (56, 109)),
      rod(:top, axis, 46, (109, 112)),
      hollow(:top, circle(axis, 42), (40, 112)),
    ]),
    fixed([box((95, 105), (30, 40), (84, 92)), box((105, 111), (30, 108), (84, 92))]),
  ]
}

fn paddle() -> Solid {
  outline = arc((60, 122), 26, (180, 360)) + [(66.0, 138.0), (54.0, 138.0)]
  windows: List<Outline> = [
    [(57, 131), (40, 120), (45, 108), (57, 102)],
    [(63, 131), (80, 120), (75, 108), (63, 102)],
  ]

  prism(:front, outline, (100, 104), holes: windows) + rod(:top, axis, 8, (136, 160))
}

fn shaft() -> List<Layer> {
  sweep = arc(axis, 45, (-70, 166))
  [
    fixed([rod(:top, axis, 5, (136, 180)), rod(:side, (102, 146), 1.6, (64, 69))]),
    grime("mixer-socket", stain(:front, 105, [(62, 138), (64, 158), (62, 140)], spread: 5)),
    part("Beater", [paddle()]),
    fixed([rod(:top, axis, 25, (178, 186))]),
    part("Drip cup", [
      rod(:top, axis, 31, (175, 186)),
      hollow(:top, circle(axis, 28), (181, 186)),
      etch(:top, 182, circle(axis, 11)),
    ]),
    grime("mixer-cup", stain(:top, 184, arc(axis, 20, (0, 360))), on_part: "Drip cup"),
    fixed([rod(:top, axis, 27, (186, 205))]),
    part("Bowl guard", [
      cage(sweep, (117, 178), 4),
      pipe(sweep.map(((x, y)) => (x, y, 117.0))),
      pipe(sweep.map(((x, y)) => (x, y, 178.0))),
    ]),
  ]
}

fn head() -> List<Layer> {
  outline = rect((20, 100), (0, 138), round: 20)
  [
    fixed([
      prism(:top, outline, (205, 245)),
      hollow(:top, rect((25, 95), (5, 133), round: 16), (236, 245)),
      rod(:top, (58, 36), 19, (236, 245)),
      hollow(:side, rect((32, 74), (213, 237)), (95, 100)),
      rod(:front, (60, 225), 14, (138, 145)),
      etch(:front, 145, rect((56, 64), (221, 229)), ink: :dark),
    ]),
    grime("mixer-head", stain(:top, 238, [(36, 70), (76, 72), (40, 100), (70, 110)], spread: 9)),
    grime("mixer-hub", stain(:front, 145, arc((60, 225), 8.5, (0, 360)), spread: 3)),
    grime("mixer-switch", stain(:side, 100, [(34, 226), (36, 215), (72, 215), (72, 226)])),
    part("Hub cap", [
      rod(:front, (60, 225), 15, (145, 150)), rod(:front, (60, 225), 4, (150, 156)),
    ]),
    part("Switch plate", [
      box((100, 102), (26, 80), (208, 242)),
      holes(:side, 102, grid((30, 76), (212, 238), 2, 2), radius: 1.3),
      rod(:side, (44, 225), 6, (102, 106)),
      rod(:side, (62, 225), 6, (102, 106)),
    ]),
    part("Head cover", [
      prism(:top, outline, (245, 258)),
      holes(:top, 258, [(60, 69)], radius: 2.5),
    ]),
  ]
}
