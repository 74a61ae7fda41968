// Finds the spots whose text matches what she has typed.
import text_search
import unicode
import ./facets { Entry }
import ./reach { kit_for }

// The entries in which each word of the query begins some word.
pub fn matching(entries: [Entry], query: Str) -> List<Entry> {
  starts = words_in(query)
  if starts.is_empty() { return entries.list() }
  entries.filter(entry => {
    words = words_in(searched_text(entry))
    starts.all(start => words.any(word => word.starts_with(start)))
  })
}

// The runs of letters and digits, in lower case and without their accents.
fn words_in(text: Str) -> List<Text> {
  folded = text_search.fold(text)
  runs = unicode.split_where(folded, it => not (unicode.is_letter(it) or unicode.is_digit(it)))
  runs.filter(run => not run.is_empty()).map(run => Text(run))
}

fn searched_text(entry: Entry) -> Text {
  (machine, spot) = (entry.machine, entry.spot)
  way = machine.way_to(spot)
  parts = way.map(part => machine.parts[part].name).join(" ")
  tools = kit_for(machine, way).tools.map(tool => tool.label).join(" ")
  passages = "{spot.why} {spot.neglect} {spot.wording}"
  "{spot.title} {machine.name} {spot.soil.label} {passages} {parts} {tools}"
}
