// The space that machines are modeled in, and how it's projected onto paper. x runs to the right, y
// out of the machine's front, and z up. The eye is above, in front and to the right.

const turn = (42.0).to_radians()
const tilt = (27.0).to_radians()

pub data Point { x: F64, y: F64, z: F64 }

// A place on the paper, where y runs down.
pub data Dot { x: F64, y: F64 }

pub fn Point.on_paper(self) -> Dot {
  nearness = @x * turn.sin() + @y * turn.cos()
  Dot { x: @x * turn.cos() - @y * turn.sin(), y: nearness * tilt.sin() - @z * tilt.cos() }
}

pub fn Dot.plus(self, other: Dot) -> Dot { Dot { x: @x + other.x, y: @y + other.y } }

pub fn Dot.distance_to(self, other: Dot) -> F64 { (@x - other.x).hypot(@y - other.y) }

pub fn Dot.toward(self, other: Dot, share: F64) -> Dot {
  Dot { x: @x + (other.x - @x) * share, y: @y + (other.y - @y) * share }
}

// The three directions that a visible flat face can have.
pub type Face = top | front | side

// Two numbers, which are either a place on a face or a span from low to high. A place is (x, y) on
// the top, (x, z) on the front and (y, z) on the side.
pub type Pair = (F64, F64)

// Where places on a face fall on the paper. `level` is the coordinate that they leave out.
pub fn Face.dots(self, places: [Pair], level: F64) -> List<Dot> {
  places.map(((u, v)) => match self {
    :top => Point { x: u, y: v, z: level }.on_paper()
    :front => Point { x: u, y: level, z: v }.on_paper()
    :side => Point { x: level, y: u, z: v }.on_paper()
  })
}

// A polygon's area, which is positive if it runs clockwise on the paper.
pub fn area(polygon: [Dot]) -> F64 {
  var twice = 0.0
  for at, dot in polygon {
    next = polygon[(at + 1) % polygon.size]
    twice += dot.x * next.y - next.x * dot.y
  }

  twice / 2.0
}

// The part of a polygon that shows through a window, which has to be convex and clockwise.
pub fn clip(polygon: [Dot], window: [Dot]) -> List<Dot> {
  var rest = polygon.list()
  for at, corner in window {
    rest = right_of(rest, corner, window[(at + 1) % window.size])
  }

  rest
}

fn right_of(polygon: [Dot], from: Dot, to: Dot) -> List<Dot> {
  var kept = List<Dot>()
  for at, dot in polygon {
    next = polygon[(at + 1) % polygon.size]
    (here, there) = (area([from, to, dot]), area([from, to, next]))
    if here >= 0.0 { kept.push(dot) }
    if (here < 0.0) != (there < 0.0) { kept.push(dot.toward(next, here / (here - there))) }
  }

  kept
}

// A rectangle of the paper.
pub data Frame { left: F64, top: F64, width: F64, height: F64 }

pub fn Frame.around(dots: [Dot], margin: F64 = 0.0) -> Frame {
  require dots.size > 0

  var low = dots[0], high = dots[0]
  for dot in dots {
    low = Dot { x: min(low.x, dot.x), y: min(low.y, dot.y) }
    high = Dot { x: max(high.x, dot.x), y: max(high.y, dot.y) }
  }

  Frame {
    left: low.x - margin,
    top: low.y - margin,
    width: high.x - low.x + 2.0 * margin,
    height: high.y - low.y + 2.0 * margin,
  }
}

pub fn Frame.center(self) -> Dot { Dot { x: @left + @width / 2.0, y: @top + @height / 2.0 } }

pub fn Frame.corners(self) -> List<Dot> {
  [Dot { x: @left, y: @top }, Dot { x: @left + @width, y: @top + @height }]
}

// SVG's path data for a line through the dots.
pub fn path_through(dots: [Dot]) -> Text {
  "M" + dots.map(dot => "{dot.x.to_fixed(1)} {dot.y.to_fixed(1)}").join(" ")
}
