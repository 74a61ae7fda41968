import ../drawing/fittings { etch, fins, holes, legs, pipe, slats, stain, tray }
import ../drawing/outlines { arc, circle, grid, rect, spaced }
import ../drawing/plate { Layer, Move, fixed, grime, part }
import ../drawing/solids { Solid, box, cone, hollow, prism, rod }

pub const moves: List<Move> = [
  Move { part: "Drip tray", out: 50, up: -30, hour: 5 },
  Move { part: "Hopper lid", right: 145, up: 100, hour: 2 },
  Move { part: "Feed tube", up: 62, hour: 10 },
  Move { part: "Draw valve", out: 250, up: 108, hour: 10 },
  Move { part: "Dispensing head", out: 250, hour: 8 },
  Move { part: "Auger", out: 188, hour: 5.5 },
  Move { part: "Side panel", right: 135, hour: 3 },
]

const barrel = (55.0, 132.0)

pub fn layers() -> List<Layer> { cabinet() + drive() + hopper() + dispenser() }

// The auger comes before the cabinet, and shows only through the mouth of the barrel.
fn cabinet() -> List<Layer> {
  mouth = circle(barrel, 19)
  flights = spaced((78, 126), 4).flat_map(y => {
    cone(:front, barrel, (17, 14), (y, y + 3.0)) + rod(:front, barrel, 4, (y + 3.0, y + 14.0))
  })

  [
    fixed([legs((10, 100), (10, 130), 12), hollow(:front, mouth, (50, 140))]),
    part("Auger", [rod(:front, barrel, 10, (46, 52)), rod(:front, barrel, 4, (52, 78)), flights]),
    grime("soft-seal", stain(:front, 50, arc(barrel, 8, (-90, 170))), on_part: "Auger"),
    fixed([
      prism(:front, rect((0, 110), (12, 200)), (0, 140), holes: [mouth]),
      prism(:front, circle(barrel, 29), (139, 140), holes: [mouth]),
      etch(:front, 140, rect((14, 60), (178, 192), round: 2), ink: :cavity),
      holes(:front, 140, [(78, 185), (92, 185)], radius: 3.5),
    ]),
    grime("soft-gasket", stain(:front, 140, arc(barrel, 24, (0, 360)))),
  ]
}

fn pulley(height: F64, radius: F64) -> Solid {
  rod(:side, (62, height), radius, (98, 103)) + holes(:side, 103, [(62, height)], radius: 3)
}

fn drive() -> List<Layer> {
  [
    fixed([
      hollow(:side, rect((16, 124), (28, 178)), (96, 110)),
      pipe([(101, 38, 128), (101, 50, 58)]),
      pipe([(101, 86, 128), (101, 74, 58)]),
      pulley(132, 26),
      pulley(58, 14),
    ]),
    grime("soft-belt", stain(:side, 97, [(100, 140), (96, 50), (84, 40), (92, 100)], spread: 7)),
    part("Side panel", [
      box((110, 112), (10, 130), (22, 184)),
      slats(:side, 112, (30, 110), (42, 92), 9),
      holes(:side, 112, grid((17, 123), (30, 176), 2, 2)),
    ]),
  ]
}

fn hopper() -> List<Layer> {
  [
    fixed([hollow(:top, rect((14, 96), (24, 124), round: 10), (172, 200))]),
    part("Feed tube", [
      rod(:top, (44, 58), 6, (172, 205)),
      hollow(:top, circle((44, 58), 4), (172, 205)),
    ]),
    grime("soft-tube", stain(:front, 61, [(46, 178), (48, 204), (46, 186)]), on_part: "Feed tube"),
    part("Hopper lid", [
      prism(:top, rect((9, 101), (19, 129), round: 13), (200, 208)),
      rod(:top, (55, 74), 8, (208, 217)),
    ]),
  ]
}

fn valve() -> Solid {
  bore = (55.0, 154.0)
  ringed = spaced((122, 150), 3)
    .flat_map(z => rod(:top, bore, 9, (z, z + 3.0)) + rod(:top, bore, 7, (z + 3.0, z + 14.0)))
  rod(:top, bore, 7, (114, 122)) + ringed
}

// The valve is in two layers, since its stem is inside the head and its handle is over it.
fn dispenser() -> List<Layer> {
  [
    grime("soft-tray", stain(:front, 140, [(20, 44), (92, 44)], spread: 6)),
    part("Drip tray", [
      tray((12, 98), (140, 178), (38, 52)), fins(:top, 52, (15, 95), (143, 175), 13),
    ]),
    part("Draw valve", [valve()]),
    grime(
      "soft-rings",
      stain(:front, 159, [(54, 126), (65, 130), (54, 140), (65, 144)]),
      on_part: "Draw valve",
    ),
    part("Dispensing head", [
      cone(:top, (55, 158), (5, 11), (82, 102)),
      prism(:front, rect((24, 86), (101, 163), round: 9), (141, 166)),
      grid((33, 77), (110, 154), 2, 2).flat_map(nut => rod(:front, nut, 5, (166, 174))),
    ]),
    part("Draw valve", [
      rod(:top, (55, 154), 7, (163, 170)),
      pipe([(55, 154, 171), (55, 192, 188)]),
    ]),
  ]
}
