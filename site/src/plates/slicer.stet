import ../drawing/fittings { etch, holes, legs, pipe, slats, stain }
import ../drawing/outlines { arc, circle, grid, rect }
import ../drawing/plate { Layer, Move, fixed, grime, part }
import ../drawing/solids { box, cone, hollow, prism, rod }

pub const moves: List<Move> = [
  Move { part: "Food pusher", right: -70, up: 150, hour: 10 },
  Move { part: "Carriage", out: 40, right: -125, up: 55, hour: 10 },
  Move { part: "Sharpener", up: 62, hour: 2 },
  Move { part: "Blade guard", out: 335, hour: 8 },
  Move { part: "Blade", out: 215, up: -18, hour: 6 },
  Move { part: "Thickness knob", right: 70, hour: 4 },
  Move { part: "Base panel", out: 30, up: -52, hour: 5 },
]

pub fn layers() -> List<Layer> { base() + cutting_head() + front_parts() }

fn base() -> List<Layer> {
  [
    fixed([
      legs((18, 182), (18, 122), 9),
      prism(:top, rect((0, 200), (0, 140), round: 12), (8, 46)),
      slats(:side, 200, (22, 58), (18, 36), 5),
      hollow(:front, rect((112, 182), (14, 40)), (112, 140)),
      hollow(:top, rect((20, 170), (114, 125)), (30, 46)),
      rod(:side, (98, 27), 3, (200, 209)),
    ]),
    grime("slicer-base", stain(:top, 14, [(116, 129), (166, 130)], spread: 7)),
    grime("slicer-slot", stain(:top, 46, [(68, 120), (135, 120)], spread: 5)),
    grime("slicer-knob", stain(:side, 200, arc((98, 27), 9.5, (0, 360)), spread: 2)),
    part("Thickness knob", [
      rod(:side, (98, 27), 15, (200, 204)),
      cone(:side, (98, 27), (12, 10), (204, 218)),
      holes(:side, 218, [(98, 33)]),
    ]),
    part("Base panel", [
      box((108, 186), (140, 143), (11, 43)),
      holes(:front, 143, [(114, 27), (180, 27)]),
    ]),
  ]
}

fn cutting_head() -> List<Layer> {
  [
    fixed([
      prism(:front, rect((0, 58), (46, 150), round: 8), (56, 63)),
      prism(:top, rect((100, 165), (10, 52), round: 8), (46, 100)),
      cone(:front, (130, 118), (36, 44), (0, 54)),
      rod(:top, (130, 50), 3, (170, 200)),
      rod(:front, (130, 118), 68, (54, 64)),
      hollow(:front, circle((130, 118), 63), (58, 64)),
      rod(:front, (130, 118), 15, (58, 64)),
      holes(:front, 64, [(130, 127), (122, 113), (138, 113)]),
    ]),
    grime("slicer-ring", stain(:front, 62, arc((130, 118), 55, (130, 400)))),
    grime("slicer-stones", stain(:top, 186, [(114, 58), (146, 58)])),
  ]
}

fn front_parts() -> List<Layer> {
  [
    part("Blade", [
      cone(:front, (130, 118), (61, 55), (64, 66)),
      etch(:front, 66, circle((130, 118), 15)),
      holes(:front, 66, [(130, 127), (122, 113), (138, 113)]),
    ]),
    grime(
      "slicer-guard",
      stain(:front, 66, arc((130, 118), 29, (0, 360)), spread: 8),
      on_part: "Blade",
    ),
    part("Blade guard", [
      cone(:front, (130, 118), (52, 47), (66, 71)),
      rod(:front, (130, 118), 8, (71, 81)),
    ]),
    part("Sharpener", [
      rod(:front, (121, 182), 8, (66, 70)),
      rod(:front, (140, 182), 8, (66, 70)),
      prism(:top, rect((106, 154), (42, 74), round: 6), (180, 203)),
      rod(:top, (130, 58), 6, (203, 210)),
    ]),
    part("Carriage", [
      box((40, 56), (115, 124), (46, 62)),
      box((4, 8), (76, 156), (62, 112)),
      box((8, 96), (76, 156), (62, 67)),
      slats(:top, 67, (14, 90), (86, 146), 7),
      box((8, 96), (156, 159), (62, 82)),
      rod(:front, (48, 70), 7, (159, 170)),
    ]),
    part("Food pusher", [
      pipe([(6, 104, 114), (48, 104, 114), (48, 104, 104)]),
      rod(:top, (48, 104), 6, (114, 138)),
      box((20, 80), (101, 106), (72, 106)),
      holes(:front, 106, grid((27, 73), (79, 99), 6, 3), radius: 1.4),
    ]),
    grime(
      "slicer-teeth",
      stain(:front, 106, [(26, 84), (74, 86)], spread: 8),
      on_part: "Food pusher",
    ),
  ]
}
