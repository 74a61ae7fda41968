// A catalog of the dirt traps in kitchen equipment, for a hygiene auditor.
import router
import site
import widgets/dialog
import widgets/toasts
import ./audit
import ./browsing
import ./rules/checklist { Checklist }
import ./saving/earlier
import ./saving/store
import ./views/browse { Browse }
import ./views/entry { EntryDialog }
import ./views/figure { Stencils }
import ./views/findings
import ./views/save_notice { SaveNotice }
import ./views/sheets { Sheets }

const config = site.Config { base: "./" }

// An audit is never cleared, nor a finding dropped with its pick, unless she has said yes.
claim before audit.start_over() { dialog.confirm returned true }
claim before audit.start_follow_up() { dialog.confirm returned true }
claim before audit.drop(_) { dialog.confirm returned true }
claim never uses Checklist.drop except [audit.drop]

// Only the Clean and Soiled boxes record a finding.
claim never uses audit.record except [findings.FindingBoxes]

// Nothing else writes the save, so no handler can go around those rules.
claim never uses Storage.set except [
  audit.change_kitchen,
  audit.pick,
  audit.unpick,
  audit.drop,
  audit.record,
  audit.start_over,
  audit.start_follow_up,
  earlier.delete_audit,
]

// An earlier version's audit goes only once there's a newer save.
claim never uses earlier.delete_audit except [store.forget_earlier]

// Invented wording never reaches the clipboard without a first line that says so.
claim before Clipboard.write(text) {
  text.starts_with("Illustrative wording. Check it against what you saw.\n")
}

live shows_sheets = router.query("screen") == "sheets"
live open_entry = browsing.entries.first_where(it => router.query("spot") == it.spot.id)

view Page() {
  <Stencils/>
  <header class="masthead screen-only">
    <h1>"Where Kitchen Grime Hides"</h1>
    <nav>
      <a href="?" aria-current={if not @shows_sheets { "page" }}>
        "Catalog"
      </a>
      <a href="?screen=sheets" aria-current={if @shows_sheets { "page" }}>
        "Sheets"
        if audit.pick_count > 0 {
          <small>" {audit.pick_count.with_noun("spot", "spots")}"</small>
        }
      </a>
    </nav>
  </header>
  <main class.screen-only={@open_entry is not none}>
    // An entry covers the page, so it shows the notice itself.
    if @open_entry is none { <SaveNotice/> }
    if @shows_sheets { <Sheets/> } else { <Browse/> }
  </main>
  <footer class="screen-only">
    "Every machine, drawing and spot here is invented, as an illustration. On real equipment, follow its maker's manual and the site's safety rules."
  </footer>
  if @open_entry is some(open) {
    <EntryDialog
      key={open.spot.id}
      machine={open.machine}
      spot={open.spot}
      on.close={
        if @shows_sheets { router.return_to("?screen=sheets") } else { router.return_to("?") }
      }
    />
  }
  <dialog.ConfirmDialog/>
  <toasts.ToastList/>
}
