fn square(left: F64, top: F64) -> List<Dot> {
  [(0.0, 0.0), (4.0, 0.0), (4.0, 4.0), (0.0, 4.0)].map(((x, y)) => Dot { x: left + x, y: top + y })
}

test "up is up, the front comes down to the left, and the side down to the right" {
  up = Point { x: 0, y: 0, z: 1 }.on_paper()
  front = Point { x: 0, y: 1, z: 0 }.on_paper()
  side = Point { x: 1, y: 0, z: 0 }.on_paper()
  expect path_through([up, front, side]) == "M0.0 -0.9 -0.7 0.3 0.7 0.3"
}

test "clipping keeps just the overlap" {
  expect area(clip(square(2, 1), square(0, 0))) == 6.0
  expect area(clip(square(0, 0), square(0, 0))) == 16.0
  expect clip(square(9, 9), square(0, 0)).is_empty()
}

test "a frame holds its dots, with a margin" {
  expect Frame.around(square(2, 1), margin: 1) == Frame { left: 1, top: 0, width: 6, height: 6 }
}
