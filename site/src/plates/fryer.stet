import ../drawing/fittings { basket, etch, fins, holes, legs, mesh, pipe, stain, tray }
import ../drawing/outlines { rect }
import ../drawing/plate { Layer, Move, fixed, grime, part }
import ../drawing/solids { Solid, box, hollow, prism, rod }

pub const moves: List<Move> = [
  Move { part: "Baskets", out: 70, right: -110, up: 60, hour: 11 },
  Move { part: "Basket hanger", out: 35, right: -70, up: 55, hour: 11 },
  Move { part: "Crumb screen", right: 215, up: 150, hour: 2 },
  Move { part: "Heating element", right: 215, up: 60, hour: 4 },
  Move { part: "Flue cap", up: 40, hour: 2 },
  Move { part: "Control panel", out: 140, up: 20, hour: 9 },
  Move { part: "Cabinet door", out: 300, up: 70, hour: 10 },
  Move { part: "Filter pan", out: 195, hour: 5 },
]

pub fn layers() -> List<Layer> { cabinet() + splashback() + well() + controls() }

fn cabinet() -> List<Layer> {
  opening = rect((8, 102), (19, 98))
  [
    fixed([legs((10, 100), (10, 130), 14), hollow(:front, opening, (10, 140))]),
    grime("fryer-floor", stain(:top, 19, [(20, 90), (26, 128), (78, 128)], spread: 10)),
    part("Filter pan", [tray((14, 96), (50, 134), (20, 46)), box((40, 70), (134, 139), (36, 39))]),
    fixed([
      rod(:top, (45, 126), 5, (58, 70)),
      rod(:top, (45, 126), 9, (68, 82)),
      rod(:top, (45, 126), 5, (82, 98)),
      pipe([(48, 135, 75), (74, 135, 75)]),
      prism(:front, rect((0, 110), (14, 105)), (0, 140), holes: [opening]),
    ]),
    grime("fryer-valve", stain(:front, 134, [(43, 78), (60, 76), (51, 70), (52, 54)])),
    part("Cabinet door", [
      box((3, 107), (140, 144), (16, 103)),
      pipe([(94, 144, 88), (94, 151, 88), (94, 151, 58), (94, 144, 58)]),
    ]),
  ]
}

fn splashback() -> List<Layer> {
  [
    fixed([
      box((0, 110), (0, 24), (105, 222)),
      hollow(:top, rect((6, 104), (4, 20)), (150, 222)),
      holes(:front, 24, [(20, 202), (90, 202)]),
    ]),
    grime("fryer-flue", stain(:top, 222, [(36, 12), (102, 12)], spread: 7)),
    grime("fryer-hanger", stain(:front, 24, [(12, 197), (66, 197)], spread: 6)),
    part("Flue cap", [
      box((-2, 112), (-2, 26), (220, 230)),
      fins(:top, 230, (8, 102), (4, 20), 16),
      holes(:front, 26, [(8, 225), (102, 225)]),
    ]),
    part("Basket hanger", [
      box((8, 102), (24, 26), (190, 208)),
      box((8, 102), (26, 33), (190, 194)),
      holes(:front, 26, [(20, 202), (90, 202)], radius: 2.5),
    ]),
  ]
}

fn fry_basket(left: F64) -> Solid {
  middle = left + 19.0
  handle = pipe([(middle, 106, 192), (middle, 120, 204), (middle, 156, 204)])
  basket((left, left + 38.0), (34, 106), (163, 194)) + handle
}

fn element_loop(left: F64) -> Solid {
  right = left + 24.0
  pipe([(left, 38, 139), (left, 120, 139), (right, 120, 139), (right, 38, 139)])
}

fn well() -> List<Layer> {
  opening = rect((10, 100), (32, 128))
  [
    fixed([hollow(:top, opening, (134, 160))]),
    grime("fryer-well", stain(:top, 134, [(20, 84), (22, 44), (58, 44), (48, 78)], spread: 9)),
    part("Heating element", [
      box((14, 96), (33, 38), (135, 158)), element_loop(20), element_loop(66),
    ]),
    part("Crumb screen", [
      box((12, 98), (44, 126), (146, 148)),
      mesh(:top, 148, (16, 94), (48, 122), gap: 6),
    ]),
    fixed([prism(:top, rect((0, 110), (24, 140)), (105, 160), holes: [opening])]),
    part("Baskets", [fry_basket(14), fry_basket(58)]),
  ]
}

fn controls() -> List<Layer> {
  [
    fixed([
      hollow(:front, rect((10, 100), (114, 150)), (130, 140)),
      etch(:front, 131, rect((20, 56), (124, 140))),
      pipe([(56, 132, 132), (76, 132, 132), (76, 132, 141)]),
    ]),
    grime("fryer-controls", stain(:front, 133, [(16, 121), (86, 122)], spread: 6)),
    part("Control panel", [
      box((3, 107), (140, 144), (108, 156)),
      etch(:front, 144, rect((18, 56), (124, 142), round: 2), ink: :cavity),
      rod(:front, (80, 132), 9, (144, 151)),
      holes(:front, 144, [(9, 132), (101, 132)]),
    ]),
  ]
}
