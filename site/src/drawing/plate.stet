// A plate is one machine's drawing. It's a stack of layers from back to front, so grime that's
// painted before a part stays hidden until that part slides away.
import ../rules/machine { Machine }
import ./solids { Ink, Solid, Stroke }
import ./space { Dot, Frame, Point, path_through }

// What a plate's author writes. A layer moves with its part, and is the grime of its spot.
pub data Layer { part: Text? = none, spot: Text? = none, strokes: List<Stroke> }

pub fn fixed(shapes: [Solid]) -> Layer { Layer { strokes: shapes.flatten() } }

pub fn part(name: Str, shapes: [Solid]) -> Layer { Layer { part: name, strokes: shapes.flatten() } }

pub fn grime(spot: Str, take stain: Solid, on_part: Text? = none) -> Layer {
  Layer { part: on_part, spot, strokes: stain }
}

// How far a part travels when it comes off: out of the front first, then up, then right. Its number
// stands beside it at this hour of a clock face.
pub data Move { part: Text, out: F64 = 0.0, right: F64 = 0.0, up: F64 = 0.0, hour: F64 }

pub data Path { ink: Ink, data: Text }

// A layer that's ready to draw. Its heart is the dot of it that's nearest to its middle, so that a
// pin for a ring of grime goes in the ring, and not in the hole.
pub data Piece { part: Size?, spot: Text?, paths: List<Path>, frame: Frame, heart: Dot }

// All of these are where they'd be with the part in place, apart from the guide, which stays put.
pub data Callout { shift: Dot, guide: Text, anchor: Dot, balloon: Dot }

// There's a callout for each of the machine's parts, in the same order.
pub data Plate { id: Text, pieces: List<Piece>, callouts: List<Callout> }

const leader_length = 30.0
pub const balloon_radius = 11.0

pub fn Plate.new(machine: Machine, moves: [Move], layers: [Layer]) -> Plate {
  callouts = machine.parts.map(each_part => {
    move = moves.first_where(it => it.part == each_part.name) else panic("a part has no move")
    callout(move, layers.filter(layer => layer.part == each_part.name).flat_map(dots_of))
  })

  Plate { id: machine.id, pieces: layers.map(layer => piece(machine, layer)), callouts }
}

fn dots_of(layer: Layer) -> List<Dot> { layer.strokes.flat_map(stroke => stroke.lines.flatten()) }

fn piece(machine: Machine, layer: Layer) -> Piece {
  position = layer.part.map(name => {
    Size(machine.parts.find_where(it => it.name == name) else panic("a layer's part is unknown"))
  })

  paths = layer.strokes.filter(stroke => not stroke.lines.is_empty()).map(path_of)
  dots = dots_of(layer)
  frame = Frame.around(dots)
  heart = dots.min_by(dot => dot.distance_to(frame.center())) else panic("a layer is empty")
  Piece { part: position, spot: layer.spot, paths, frame, heart }
}

fn path_of(stroke: Stroke) -> Path {
  ending = if stroke.ink is :edge | :fine | :pipe | :pipe_core { "" } else { "Z" }
  Path { ink: stroke.ink, data: stroke.lines.map(line => path_through(line) + ending).join("") }
}

fn callout(move: Move, dots: [Dot]) -> Callout {
  route = [
    Point { x: 0, y: 0, z: 0 },
    Point { x: 0, y: move.out, z: 0 },
    Point { x: 0, y: move.out, z: move.up },
    Point { x: move.right, y: move.out, z: move.up },
  ].map(point => point.on_paper())

  center = Frame.around(dots).center()
  angle = (move.hour * 30.0).to_radians()
  leader = Dot { x: leader_length * angle.sin(), y: -leader_length * angle.cos() }
  anchor = dots.max_by(dot => dot.x * leader.x + dot.y * leader.y) else center
  guide = path_through(route.map(dot => dot.plus(center)))
  Callout { shift: route[3], guide, anchor, balloon: anchor.plus(leader) }
}

// How far a piece is from its place while the parts in `off` are off.
pub fn Plate.shift(self, drawn: Piece, off: [Size]) -> Dot {
  if drawn.part is some(position) and off.has(position) { return @callouts[position].shift }
  Dot { x: 0, y: 0 }
}

// The paper that the machine needs with those parts off, and numbered.
pub fn Plate.frame(self, off: [Size]) -> Frame {
  corners = @pieces.flat_map(it => it.frame.corners().map(dot => dot.plus(@shift(it, off))))
  balloons = off.map(position => @callouts[position].balloon.plus(@callouts[position].shift))
  Frame.around(corners + balloons, margin: balloon_radius + 4.0)
}

// Where a spot's pin goes with those parts off.
pub fn Plate.pin_at(self, spot: Str, off: [Size]) -> Dot {
  stain = @pieces.first_where(it => it.spot == spot) else panic("a spot isn't on its plate")
  stain.heart.plus(@shift(stain, off))
}

// A view of a spot and its surroundings. It leans toward the middle of the machine, so that a spot
// at the edge isn't shown beside empty paper.
pub fn Plate.close_up(self, spot: Str, off: [Size]) -> Frame {
  center = @pin_at(spot, off).toward(@frame(off).center(), 0.45)
  Frame { left: center.x - 180.0, top: center.y - 120.0, width: 360, height: 240 }
}
