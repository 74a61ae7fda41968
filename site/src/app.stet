// A catalog of the dirt traps in kitchen equipment, for a hygiene auditor.
import router
import site
import widgets/toasts
import ./browsing
import ./views/browse { Browse }
import ./views/entry { EntryDialog }
import ./views/figure { Stencils }

const config = site.Config { base: "./" }

live open_entry = browsing.entries.first_where(it => router.query("spot") == it.spot.id)

view Page() {
  <Stencils/>
  <header class="masthead">
    <h1>"Where Kitchen Grime Hides"</h1>
  </header>
  <main><Browse/></main>
  <footer>
    "Every machine, drawing and spot here is invented, as an illustration. On real equipment, follow its maker's manual and the site's safety rules."
  </footer>
  if @open_entry is some(open) {
    <EntryDialog
      key={open.spot.id}
      machine={open.machine}
      spot={open.spot}
      on.close={router.return_to("?")}
    />
  }
  <toasts.ToastList/>
}
