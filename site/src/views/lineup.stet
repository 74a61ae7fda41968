// The machine facet, which is a row of drawings to choose from.
import ../browsing
import ../catalog
import ./figure { Figure, Pose, plate_of }

pub view Lineup() {
  <div class="lineup" role="radiogroup" aria-label="Machine">
    <Tile id={none} name="All machines"/>
    for machine in catalog.machines {
      drawn = plate_of(machine.id)
      <Tile id={machine.id} name={machine.name}>
        <div class="picture" aria-hidden="true">
          <Figure drawn={drawn} pose={Pose {}} frame={drawn.frame([])} label={machine.name}/>
        </div>
      </Tile>
    }
  </div>
}

view Tile(id: Text?, name: Str, children: view()) {
  count = browsing.count_for(:machine(id))

  <label class="facet" class.barren={count == 0}>
    <input
      type="radio"
      class="unseen-radio"
      name="machine"
      checked={browsing.interest.machine == id}
      on.change={browsing.choose(:machine(id))}
    />
    children()
    <span class="name">{name}</span>
    <span class="count">" {count}"</span>
  </label>
}
