// The catalog's screen.
import icons { Icon }
import widgets/dialog
import ../audit
import ../browsing
import ../catalog
import ../rules/kit { Tool }
import ../words
import ./card { Card }
import ./filters { FilterForm }
import ./lineup { Lineup }
import ./links { SpotLink }
import ./overview { Overview }
import ./planner { PlanButton, Planner }
import ./tags { AccessIcon }

pub view Browse() {
  <p class="lede">
    <strong>"The worktops will be clean. "</strong>
    "Here are {browsing.entries.size} places that nobody opens, on eight illustrative machines. Say what's in your bag, and see which you can reach today."
  </p>
  <Lineup/>
  <div class="workbench">
    <aside><FilterForm/></aside>
    <section aria-label="Spots">
      <Toolbar/>
      <Planner/>
      for machine in catalog.machines if browsing.interest.machine == machine.id {
        <Overview machine={machine} spots={browsing.shown.map(entry => entry.spot)}/>
      }
      <Cards/>
      if not browsing.ruled_out.is_empty() { <RuledOut/> }
    </section>
  </div>
}

view Toolbar() {
  <div class="toolbar">
    <h2 id="tally" tabindex="-1" aria-live="polite">
      "{browsing.shown.size.with_noun("spot", "spots")} within reach"
    </h2>
    <KitSummary/>
    if browsing.is_narrowed {
      <button
        class="ghost clear-filters"
        on.click={
          browsing.clear()
          Window.focus("tally")
        }
      >
        "Clear filters"
      </button>
    }
    <input
      type="search"
      aria-label="Search"
      placeholder="Search: seal, pink, fan…"
      value={browsing.query}
      on.input={browsing.search_for(value)}
    />
    <FilterDrawer/>
    <PlanButton/>
  </div>
}

// What the tally depends on, for a screen on which the facets are shut in the drawer.
view KitSummary() {
  packed = Tool.all.count(tool => audit.todays_kitchen.tools.has(tool))

  <p class="kit-summary screen-only">
    <strong class="tag">
      if audit.overall_access is :same(access) { <AccessIcon access={access}/> }
      {audit.overall_access.label()}
    </strong>
    <span>" {packed.with_noun("tool", "tools")} packed"</span>
  </p>
}

// A narrow screen has no room for the facets beside the list.
view FilterDrawer() {
  var is_open = false

  <button class="drawer-button" on.click={@is_open = true}>
    <Icon name={icons.sliders_horizontal}/>"Bag and filters"
  </button>
  if @is_open {
    <dialog.Sheet
      class="filter-drawer"
      side={:bottom}
      aria-label="Bag and filters"
      on.close={@is_open = false}
    >
      <FilterForm/>
      <button class="primary done" on.click={@is_open = false}>
        "Show {browsing.shown.size.with_noun("spot", "spots")}"
      </button>
    </dialog.Sheet>
  }
}

view Cards() {
  if browsing.shown.is_empty() {
    <p class="nothing">
      if browsing.ruled_out.is_empty() {
        "No spot matches. Try other words, or clear the filters."
      } else {
        "Every spot that matches is out of reach today."
      }
    </p>
  } else {
    <ul class="cards">
      for entry in browsing.shown key entry.spot.id {
        <Card machine={entry.machine} spot={entry.spot}/>
      }
    </ul>
  }
}

view RuledOut() {
  <details class="ruled-out">
    <summary>"{browsing.ruled_out.size} ruled out by today's bag and access"</summary>
    <ul>
      for entry in browsing.ruled_out key entry.spot.id {
        (machine, spot) = (entry.machine, entry.spot)
        <li>
          <p class="eyebrow">{machine.name}</p>
          <p><SpotLink id={spot.id}>{spot.title}</SpotLink></p>
          <p class="lacking">{words.obstacle(machine, spot, audit.todays_kitchen)}</p>
        </li>
      }
    </ul>
  </details>
}
