// An entry's drawing. It takes itself apart once, and then follows the slider.
import extra/zoomable { Zoomable }
import ../rules/machine { Machine, Spot }
import ./figure { Balloons, Figure, Pin, Pose, plate_of }

pub view Exploded(machine: Machine, spot: Spot) {
  var parts_off = 0
  var is_playing = true
  var shows_all = false

  live way = machine.way_to(spot)
  live all_off = if @shows_all { machine.all_parts() } else { @way }
  live is_coming_apart = @is_playing and @parts_off < @way.size

  task play {
    run while @is_playing

    if Window.matches_media("(prefers-reduced-motion: reduce)") { @parts_off = @way.size }
    while @parts_off < @way.size {
      await sleep(300ms)
      @parts_off += 1
    }
  }

  fn take_off(count: Int) { (@is_playing, @parts_off) = (false, count) }

  <figure>
    <Zoomable label="Drawing" most={4.0}>
      <Drawing
        class.screen-only={@is_coming_apart}
        machine={machine}
        spot={spot}
        all_off={@all_off}
        parts_off={@parts_off}
      />
      // A printout can't wait for the rest of the parts.
      if @is_coming_apart {
        <Drawing
          class="print-only"
          machine={machine}
          spot={spot}
          all_off={@way}
          parts_off={@way.size}
        />
      }
    </Zoomable>
    <div class="controls screen-only">
      <label class="slider">
        "Parts off"
        <input
          type="range"
          min="0"
          max={@all_off.size}
          disabled={@all_off.is_empty()}
          value={@parts_off}
          on.input={take_off(value)}
        />
      </label>
      <label>
        <input
          type="checkbox"
          role="switch"
          checked={@shows_all}
          on.change={
            @shows_all = checked
            take_off(@all_off.size)
          }
        />
        "Whole machine"
      </label>
    </div>
    <figcaption>
      "Illustrative, and not to scale. Tinted parts are in the way, and the pin marks the spot."
    </figcaption>
  </figure>
}

// The machine with the first few of `all_off` taken off, in a frame that has room for them all.
view Drawing(machine: Machine, spot: Spot, all_off: [Size], parts_off: Int, ...svg) {
  (drawn, way) = (plate_of(machine.id), machine.way_to(spot))
  off = all_off.first_items(parts_off).list()
  is_bare = way.all(part => off.has(part))

  <Figure
    drawn={drawn}
    pose={Pose { off, lit: way, soiled: if is_bare { [spot] } else { [] } }}
    frame={drawn.frame(all_off)}
    label="{machine.name}, with {off.size.with_noun("part", "parts")} off"
    ...
  >
    <Balloons drawn={drawn} off={off}/>
    <Pin machine={machine} spot={spot} off={off}/>
  </Figure>
}
