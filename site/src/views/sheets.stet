// The screen with a teardown sheet for each machine that has a pick.
import icons { Icon }
import ../audit
import ./sheet { TeardownSheet }

pub view Sheets() {
  <div class="sheets" tabindex="-1">
    if audit.picked_machines.is_empty() {
      <div class="nothing">
        <h2>"No spots picked yet"</h2>
        <p>"Pick spots in the catalog, and they'll become one teardown sheet for each machine."</p>
        <a class="button primary" href="?">"Browse the catalog"</a>
      </div>
    } else {
      <Toolbar/>
      for machine in audit.picked_machines { <TeardownSheet machine={machine}/> }
    }
  </div>
}

view Toolbar() {
  minutes = audit.picked_machines.sum(machine => audit.sheet_for(machine).minutes(machine))

  <div class="toolbar screen-only">
    <h2>"{audit.picked_machines.size.with_noun("sheet", "sheets")}, {minutes} min in all"</h2>
    <button class="primary" on.click={Window.print()}><Icon name={icons.printer}/>"Print"</button>
  </div>
}
