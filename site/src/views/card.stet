// One spot in the catalog's list.
import ../rules/machine { Machine, Spot }
import ./figure { Figure, Pin, Pose, plate_of }
import ./links { SpotLink }
import ./pick_button { PickButton }
import ./tags { SpotTags }

pub view Card(machine: Machine, spot: Spot) {
  way = machine.way_to(spot)
  drawn = plate_of(machine.id)

  <li class="spot-card">
    <Figure
      drawn={drawn}
      pose={Pose { off: way, lit: way, soiled: [spot] }}
      frame={drawn.close_up(spot.id, way)}
      label="{machine.name}, opened"
    >
      <Pin machine={machine} spot={spot} off={way}/>
    </Figure>
    <div class="words">
      <p class="eyebrow">{machine.name}</p>
      <h3><SpotLink class="cover" id={spot.id}>{spot.title}</SpotLink></h3>
      <SpotTags machine={machine} spot={spot}/>
    </div>
    <PickButton spot={spot}/>
  </li>
}
