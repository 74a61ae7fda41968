import ../drawing/fittings { etch, fins, holes, legs, pipe, slats, stain, tray }
import ../drawing/outlines { arc, circle, grid, rect, spaced }
import ../drawing/plate { Layer, Move, fixed, grime, part }
import ../drawing/solids { Solid, box, hollow, prism }

pub const moves: List<Move> = [
  Move { part: "Lid", up: 138, hour: 10 },
  Move { part: "Food pans", up: 82, hour: 2 },
  Move { part: "Door", out: 15, right: 345, up: 30, hour: 2 },
  Move { part: "Door gasket", out: 15, right: 262, up: 75, hour: 1 },
  Move { part: "Shelf", out: 90, up: -45, hour: 5 },
  Move { part: "Fan cover", out: 225, up: -30, hour: 8 },
  Move { part: "Vent grille", out: 190, up: 65, hour: 10 },
  Move { part: "Condensate tray", out: 105, hour: 8 },
]

pub fn layers() -> List<Layer> { compressor_bay() + cabinet() + doorway() + pan_rail() }

fn compressor_bay() -> List<Layer> {
  [
    fixed([
      legs((12, 208), (12, 98), 12),
      box((0, 220), (0, 110), (12, 130)),
      hollow(:front, rect((8, 68), (18, 118)), (70, 110)),
      etch(:front, 106, rect((10, 62), (56, 110))),
      fins(:front, 106, (10, 62), (56, 110), 15),
    ]),
    grime("prep-coil", stain(:front, 106, [(18, 100), (54, 94), (18, 76), (54, 66)], spread: 8)),
    part("Condensate tray", [tray((10, 48), (86, 108), (19, 28))]),
    grime(
      "prep-tray",
      stain(:top, 27, [(16, 93), (42, 95), (16, 101), (42, 101)]),
      on_part: "Condensate tray",
    ),
    part("Vent grille", [
      box((4, 72), (110, 113), (15, 124)),
      slats(:front, 113, (12, 64), (25, 112), 14),
    ]),
  ]
}

fn fan() -> Solid {
  hub = (122.0, 68.0)
  spaced((0, 270), 4)
    .flat_map(angle => etch(:front, 71, arc(hub, 18, (angle, angle + 55.0)) + [hub]))
}

fn cabinet() -> List<Layer> {
  [
    fixed([hollow(:front, rect((88, 208), (24, 118)), (70, 110)), fan()]),
    grime("prep-fan", stain(:front, 71, arc((122, 68), 16, (0, 360)), spread: 5)),
    part("Fan cover", [
      box((96, 148), (71, 77), (44, 92)),
      etch(:front, 77, circle((122, 68), 19), ink: :cavity),
      etch(:front, 77, circle((122, 68), 12), ink: :cavity),
      etch(:front, 77, circle((122, 68), 5)),
      holes(:front, 77, grid((101, 143), (49, 87), 2, 2), radius: 1.4),
    ]),
    part("Shelf", [box((89, 207), (79, 108), (42, 44)), fins(:top, 44, (89, 207), (79, 108), 18)]),

    // The right wall comes after the shelf, so that it hides the shelf's end.
    fixed([box((208, 220), (0, 110), (12, 130))]),
  ]
}

fn doorway() -> List<Layer> {
  inside_gasket = rect((88, 208), (24, 118), round: 3)
  [
    grime("prep-gasket", stain(:front, 110, [(84, 44), (84, 21), (206, 21)])),
    part("Door gasket", [
      prism(:front, rect((81, 215), (17, 125), round: 7), (110, 112), holes: [inside_gasket]),
    ]),
    part("Door", [
      box((78, 218), (112, 117), (15, 127)),
      pipe([(92, 117, 104), (92, 125, 104), (92, 125, 66), (92, 117, 66)]),
    ]),
  ]
}

fn pan_rail() -> List<Layer> {
  [
    fixed([
      box((-2, 222), (0, 119), (130, 135)),
      box((0, 220), (0, 62), (135, 158)),
      hollow(:top, rect((8, 212), (18, 62)), (138, 158)),
      hollow(:top, rect((8, 212), (4, 11)), (155, 158)),
    ]),
    grime("prep-hinge", stain(:top, 158, [(14, 8), (150, 8)])),
    part("Food pans", spaced((9, 173), 5).map(x => tray((x, x + 38.0), (19, 61), (140, 159)))),
    fixed([box((212, 220), (0, 62), (135, 158)), box((0, 220), (62, 70), (135, 158))]),
    grime("prep-rails", stain(:top, 158, [(60, 65), (208, 65)])),
    part("Lid", [
      prism(:side, [(0, 158), (70, 158), (70, 164), (24, 178), (0, 178)], (0, 220)),
      box((85, 135), (70, 77), (160, 163)),
    ]),
  ]
}
