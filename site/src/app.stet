// A catalog of the dirt traps in kitchen equipment, for a hygiene auditor.
import site
import ./views/browse { Browse }
import ./views/figure { Stencils }

const config = site.Config { base: "./" }

view Page() {
  <Stencils/>
  <header class="masthead">
    <h1>"Where Kitchen Grime Hides"</h1>
  </header>
  <main><Browse/></main>
  <footer>
    "Every machine, drawing and spot here is invented, as an illustration. On real equipment, follow its maker's manual and the site's safety rules."
  </footer>
}
