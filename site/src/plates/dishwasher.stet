import ../drawing/fittings { basket, etch, holes, mesh, pipe, stain }
import ../drawing/outlines { arc, circle, grid, rect, spaced }
import ../drawing/plate { Layer, Move, fixed, grime, part }
import ../drawing/solids { box, hollow, prism, rod }

pub const moves: List<Move> = [
  Move { part: "Door", out: 15, right: 405, up: 45, hour: 2 },
  Move { part: "Door seal", out: 15, right: 290, up: 85, hour: 12 },
  Move { part: "Rack", out: 270, up: 140, hour: 10 },
  Move { part: "Wash arm", out: 245, up: 52, hour: 9 },
  Move { part: "Scrap screen", out: 190, up: -5, hour: 9 },
  Move { part: "Pump strainer", out: 115, up: -68, hour: 8 },
  Move { part: "Kick plate", out: 20, right: 20, up: -45, hour: 4 },
]

pub fn layers() -> List<Layer> { plinth() + tank() + wash_gear() + doorway() }

fn plinth() -> List<Layer> {
  [
    fixed([box((0, 150), (0, 130), (0, 36)), hollow(:front, rect((12, 138), (3, 31)), (60, 130))]),
    grime("dish-plinth", stain(:top, 3, [(20, 114), (112, 120)], spread: 9)),
    part("Kick plate", [
      box((4, 146), (130, 133), (1, 34)),
      holes(:front, 133, [(11, 18), (139, 18)]),
    ]),
  ]
}

fn tank() -> List<Layer> {
  [
    fixed([
      box((0, 150), (0, 130), (36, 182)),
      hollow(:front, rect((14, 136), (62, 172)), (6, 130)),
      hollow(:top, rect((22, 92), (82, 124)), (55, 62)),
      etch(:top, 55, circle((38, 97), 6), ink: :dark),
      rod(:top, (70, 70), 4, (62, 72)),
      box((14, 20), (30, 126), (86, 90)),
    ]),
    grime("dish-tank", stain(:top, 55, [(60, 87), (80, 87), (78, 102), (62, 102)], spread: 5)),
    grime("dish-intake", stain(:top, 55, arc((38, 97), 9, (0, 360)) + [(34.0, 99.0)])),
    grime("dish-rails", stain(:side, 18, [(36, 83), (96, 83)])),
  ]
}

fn wash_gear() -> List<Layer> {
  [
    part("Pump strainer", [
      rod(:top, (38, 97), 11, (53, 62)),
      holes(:top, 62, circle((38, 97), 7), radius: 0.8),
      rod(:top, (38, 97), 3, (62, 64)),
    ]),
    part("Scrap screen", [
      box((19, 95), (79, 127), (62, 65)),
      holes(:top, 65, grid((27, 87), (87, 119), 8, 5), radius: 1.5),
    ]),
    part("Wash arm", [
      prism(:top, rect((18, 122), (62, 78), round: 7), (71, 77)),
      holes(:top, 77, spaced((27, 113), 8).map(x => (x, 70.0))),
      rod(:top, (70, 70), 7, (77, 83)),
    ]),
    grime("dish-jets", stain(:top, 77, [(24, 70), (58, 70)], spread: 5), on_part: "Wash arm"),
    part("Rack", [
      basket((20, 130), (20, 124), (90, 108)),
      mesh(:top, 108, (23, 127), (23, 121), gap: 20),
    ]),
  ]
}

// The right wall and the roof come after the wash gear, so that they hide it.
fn doorway() -> List<Layer> {
  inside_seal = rect((13, 137), (60, 173), round: 5)
  [
    fixed([
      box((136, 150), (0, 130), (36, 182)),
      box((0, 150), (0, 130), (182, 204)),
      etch(:front, 130, rect((14, 52), (188, 198)), ink: :cavity),
      holes(:front, 130, [(108, 193), (120, 193), (132, 193)], radius: 3),
    ]),
    grime("dish-seal", stain(:front, 130, [(104, 56), (140, 56), (140, 120)])),
    part("Door seal", [
      prism(:front, rect((6, 144), (53, 180), round: 9), (130, 132), holes: [inside_seal]),
    ]),
    part("Door", [
      box((2, 148), (132, 138), (48, 181)),
      pipe([(35, 138, 160), (35, 147, 160), (115, 147, 160), (115, 138, 160)]),
    ]),
  ]
}
