import ./space { Frame }

fn lines_in(solid: Solid, ink: Ink) -> Int {
  solid.filter(stroke => stroke.ink == ink).sum(stroke => Int(stroke.lines.size))
}

test "a cube shows three faces and nine edges, whichever way it's pushed out" {
  cube = prism(each(Face.top, :front, :side), rect((0, 9), (0, 9)), (0, 9))
  expect lines_in(cube, :face) == 1 and lines_in(cube, :wall) + lines_in(cube, :shade) == 2

  // The near face brings the other four.
  expect lines_in(cube, :edge) == 5
}

test "a rod has lines along its two silhouettes only" {
  post = rod(:top, (0, 0), 20, (0, 50))
  expect lines_in(post, :edge) == lines_in(post, :wall) + lines_in(post, :shade) + 2
}

test "a hollow stays inside its rim, and a deep one hides its floor" {
  opening = rect((0, 40), (0, 40))
  rim = Frame.around(Face.top.dots(opening, 0))
  deep = hollow(:top, opening, (-500, 0))
  expect Frame.around(deep.flat_map(stroke => stroke.lines.flatten())).height
    .is_near(rim.height, 0.001)
  expect lines_in(deep, :cavity) == 3
  expect lines_in(hollow(:top, opening, (-5, 0)), :cavity) == 4
}
