// The chosen machine, opened up for all the spots in the list. Taking a tool out of the bag shuts
// whatever it held open.
import ../audit
import ../rules/machine { Machine, Spot }
import ../rules/reach { is_removable }
import ../rules/teardown
import ../words
import ./figure { Balloons, Figure, Pin, Pose, plate_of }
import ./links
import ./parts_list { PartsList }

pub view Overview(machine: Machine, spots: List<Spot>) {
  live sheet = teardown.make_sheet(machine, spots, audit.todays_kitchen)
  live off = @sheet.removals
  live stuck =
    machine.all_parts().filter(part => not is_removable(machine, part, audit.todays_kitchen))
  live is_here = audit.todays_kitchen.setting_of(machine.id) != :absent
  live pose = Pose { off: @off, lit: @off, stuck: @stuck, soiled: spots }

  // The frame has room for every part, so that the machine holds still while they move.
  drawn = plate_of(machine.id)

  <div class="overview">
    <figure>
      <Figure
        drawn={drawn}
        pose={@pose}
        frame={drawn.frame(machine.all_parts())}
        label="{machine.name}, exploded"
      >
        <Balloons drawn={drawn} off={@off}/>
        for spot in spots {
          <g class="pin-link" role="presentation" on.click={links.open_spot(spot.id)}>
            <title>{spot.title}</title>
            <Pin machine={machine} spot={spot} off={@off}/>
          </g>
        }
      </Figure>
      <figcaption class="tags">
        <span class="tag"><span class="key off"></span>"Off, for the spots below"</span>
        <span class="tag">
          <span class="key stuck"></span>
          if @is_here { "Needs more than you have" } else { {words.not_here} }
        </span>
        <span class="tag muted">"Illustrative"</span>
      </figcaption>
    </figure>
    <div class="details">
      <h3>{machine.name}</h3>
      <PartsList machine={machine}/>
      if spots.size > 1 {
        <button
          class="primary"
          disabled={spots.all(spot => audit.is_picked(spot))}
          on.click={audit.pick(spots)}
        >
          "Pick these {spots.size} spots: {@sheet.minutes(machine)} min together"
        </button>
      }
    </div>
  </div>
}
