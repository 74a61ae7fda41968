// The screen with a teardown sheet for each machine that has a pick.
import icons { Icon }
import widgets/dialog
import ../audit
import ./findings { DraftReport }
import ./sheet { TeardownSheet }

pub view Sheets() {
  <div class="sheets" tabindex="-1">
    if audit.picked_machines.is_empty() {
      <div class="nothing">
        <h2>"No spots picked yet"</h2>
        <p>"Pick spots in the catalog, and they'll become one teardown sheet for each machine."</p>
        <a class="button primary" href="?">"Browse the catalog"</a>
      </div>
    } else {
      <Toolbar/>
      for machine in audit.picked_machines { <TeardownSheet machine={machine}/> }
      <DraftReport/>
    }
  </div>
}

fn ask_to_start_over() {
  detail = "This clears every pick and finding. It also sets the access to “In service”. Your bag stays packed."
  is_sure = await dialog.confirm(
    "Start a new audit?",
    detail: detail,
    accept: "Clear them",
    is_destructive: true,
  )
  if is_sure { audit.start_over() }
}

fn ask_to_follow_up() {
  detail = "Every finding will be cleared, so copy your report first. Clean picks are dropped, and the rest stay. Machines that are here start “In service”. Your bag stays packed."
  is_sure = await dialog.confirm(
    "Start a follow-up audit?",
    detail: detail,
    accept: "Start follow-up",
    is_destructive: true,
  )
  if is_sure { audit.start_follow_up() }
}

view Toolbar() {
  minutes = audit.picked_machines.sum(machine => audit.sheet_for(machine).minutes(machine))

  <div class="toolbar screen-only">
    <h2>"{audit.picked_machines.size.with_noun("sheet", "sheets")}, {minutes} min in all"</h2>
    if audit.has_soiled {
      <button class="ghost" on.click={await ask_to_follow_up()}>"Follow-up audit"</button>
    }
    <button class="ghost" on.click={await ask_to_start_over()}>"New audit"</button>
    <button class="primary" on.click={Window.print()}><Icon name={icons.printer}/>"Print"</button>
  </div>
}
