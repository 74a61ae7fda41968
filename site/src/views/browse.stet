// The catalog's screen.
import ../catalog
import ../rules/facets
import ./card { Card }

live entries = facets.entries_of(catalog.machines)

pub view Browse() {
  <ul class="cards">
    for entry in @entries key entry.spot.id { <Card machine={entry.machine} spot={entry.spot}/> }
  </ul>
}
