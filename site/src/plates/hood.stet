import ../drawing/fittings { etch, fins, holes, pipe, stain, tray }
import ../drawing/outlines { arc, circle, grid, rect, spaced }
import ../drawing/plate { Layer, Move, fixed, grime, part }
import ../drawing/solids { Solid, box, hollow, prism, rod }

pub const moves: List<Move> = [
  Move { part: "Grease cup", right: 70, up: -20, hour: 3 },
  Move { part: "Baffle filters", out: 250, up: 35, hour: 9 },
  Move { part: "Gutter", out: 15, up: -45, hour: 5 },
  Move { part: "Lamp glass", out: 120, up: 35, hour: 10 },
  Move { part: "Duct hatch", out: 20, right: 290, up: 25, hour: 1 },
  Move { part: "Fan wheel", out: 20, right: 175, up: 25, hour: 12 },
]

const hub = (175.0, 212.0)

pub fn layers() -> List<Layer> { plenum() + canopy() + fan() }

fn baffle(left: F64) -> Solid {
  slots = spaced((left + 8.0, left + 59.0), 6)
    .flat_map(x => etch(:front, 64, rect((x, x + 5.0), (42, 104)), ink: :cavity))
  box((left, left + 72.0), (60, 64), (34, 112)) + slots
}

fn plenum() -> List<Layer> {
  [
    part("Grease cup", [tray((200, 232), (54, 80), (-4, 18))]),
    grime(
      "hood-cup",
      stain(:top, 17, [(207, 61), (225, 62), (207, 72), (225, 73)]),
      on_part: "Grease cup",
    ),
    fixed([
      box((0, 240), (0, 60), (20, 130)),
      hollow(:front, rect((12, 228), (37, 110)), (34, 60)),
    ]),
    grime("hood-plenum", stain(:front, 34, [(80, 76), (190, 72), (96, 56), (186, 48)], spread: 11)),
    part("Gutter", [tray((4, 236), (60, 78), (20, 29))]),
    grime("hood-gutter", stain(:top, 28, [(110, 69), (230, 69)], spread: 5), on_part: "Gutter"),
    part("Baffle filters", [baffle(10), baffle(84), baffle(158)]),
  ]
}

fn canopy() -> List<Layer> {
  [
    fixed([
      prism(:side, [(0, 130), (88, 130), (88, 158), (66, 168), (0, 168)], (-2, 242)),
      hollow(:front, rect((30, 110), (135, 153)), (82, 88)),
      pipe([(36, 86, 146), (102, 86, 146)]),
    ]),
    grime("hood-top", stain(:top, 168, [(14, 16), (84, 14), (16, 46), (108, 50)], spread: 11)),
    grime("hood-lamp", stain(:front, 87, [(34, 139), (106, 139)])),
    part("Lamp glass", [
      prism(:front, rect((22, 118), (133, 155), round: 5), (88, 93)),
      fins(:front, 93, (36, 104), (137, 151), 12),
      holes(:front, 93, [(28, 144), (112, 144)]),
    ]),
  ]
}

fn fan() -> List<Layer> {
  vanes = spaced((0, 324), 10).flat_map(angle => {
    etch(:front, 58, arc(hub, 27, (angle, angle + 18.0)) + [hub], ink: :cavity)
  })

  [
    fixed([
      box((130, 220), (0, 60), (168, 256)),
      rod(:top, (175, 30), 24, (256, 276)),
      hollow(:top, circle((175, 30), 22), (220, 276)),
      hollow(:front, circle(hub, 34), (46, 60)),
      rod(:front, hub, 4, (46, 58)),
    ]),
    grime(
      "hood-fan",
      stain(:front, 56, arc(hub, 26, (170, 350)) + arc(hub, 20, (200, 330)).reversed(), spread: 6),
    ),
    part("Fan wheel", [rod(:front, hub, 30, (50, 58)), vanes, rod(:front, hub, 9, (58, 60))]),
    part("Duct hatch", [
      box((134, 216), (60, 63), (172, 252)),
      holes(:front, 63, grid((141, 209), (179, 245), 2, 2), radius: 2.5),
      pipe([(160, 63, 212), (160, 71, 212), (190, 71, 212), (190, 63, 212)]),
    ]),
  ]
}
