// Draws a machine with some of its parts off.
import ../atlas
import ../catalog
import ../drawing/plate { Plate, balloon_radius }
import ../drawing/space { Frame }
import ../rules/machine { Machine, Spot }

live plates = catalog.machines.map(machine => Frozen.of(atlas.draw(machine)))

pub fn plate_of(id: Str) -> Frozen<Plate> {
  @plates.first_where(drawn => drawn.id == id) else panic("a machine has no plate")
}

// The page holds each piece's lines once, and every figure refers to them.
pub view Stencils() {
  <svg class="stencils" aria-hidden="true">
    <defs>
      for drawn in @plates key drawn.id {
        for at, piece in drawn.pieces key at {
          <g id="piece-{drawn.id}-{at}">
            for number, path in piece.paths key number {
              <path class="ink-{path.ink.name}" d={path.data}/>
            }
          </g>
        }
      }
    </defs>
  </svg>
}

// What a figure shows. Parts are given by their positions.
pub data Pose {
  off: List<Size> = [],
  lit: List<Size> = [],
  stuck: List<Size> = [],
  soiled: List<Spot> = [],
}

pub view Figure(drawn: Plate, pose: Pose, frame: Frame, label: Str, children: view(), ...svg) {
  <svg
    class="figure"
    role="img"
    aria-label={label}
    viewBox="{frame.left} {frame.top} {frame.width} {frame.height}"
    ...
  >
    for at, piece in drawn.pieces key at {
      soil = pose.soiled.first_where(spot => piece.spot == spot.id)?.soil
      if piece.spot is not none and soil is none { continue }
      shift = drawn.shift(piece, pose.off)
      if piece.spot is none and piece.part is some(part) and pose.off.has(part) {
        <path class="guide" d={drawn.callouts[part].guide}/>
      }
      <use
        href="#piece-{drawn.id}-{at}"
        class="piece"
        class.lit={pose.lit.any(part => piece.part == part)}
        class.stuck={pose.stuck.any(part => piece.part == part)}
        data-soil={soil}
        style.translate="{shift.x}px {shift.y}px"
      />
    }
    children()
  </svg>
}

// The numbers of the parts that are off.
pub view Balloons(drawn: Plate, off: [Size]) {
  for part in off {
    callout = drawn.callouts[part]
    (from, to) = (callout.anchor.plus(callout.shift), callout.balloon.plus(callout.shift))
    <g class="balloon">
      <line x1={from.x} y1={from.y} x2={to.x} y2={to.y}/>
      <circle cx={to.x} cy={to.y} r={balloon_radius}/>
      <text x={to.x} y={to.y}>"{part + 1}"</text>
    </g>
  }
}

// A lettered pin that's stuck in a spot's grime.
pub view Pin(machine: Machine, spot: Spot, off: [Size]) {
  tip = plate_of(machine.id).pin_at(spot.id, off)

  <g class="pin" data-soil={spot.soil} style.translate="{tip.x}px {tip.y}px">
    <path d="M0 0 -7.5 -14 A9.5 9.5 0 1 1 7.5 -14Z"/>
    <text y="-20">{machine.letter_of(spot)}</text>
  </g>
}
