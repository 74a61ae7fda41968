import ./samples { grown, locked_out, oven }

const everything = Filters { kitchen: locked_out, interest: Interest {} }

fn sample_entries() -> List<Entry> { entries_of([oven, grown([], [0])]) }

fn ids(entries: [Entry]) -> Text { entries.map(entry => entry.spot.id).join(" ") }

fn shown_after(choices: [Choice]) -> Text {
  var filters = everything
  for choice in choices { filters = filters.after(choice) }
  ids(shown(sample_entries(), filters))
}

test "each facet narrows the list, and they combine" {
  expect shown_after([]) == "shaft runner spindle feet 0"
  expect shown_after([:machine("oven")]) == "shaft runner spindle feet"
  expect shown_after([:soil(:food)]) == "runner 0"
  expect shown_after([:access(:off)]) == "runner spindle feet 0"
  expect shown_after([:tool(:screwdriver, false)]) == "spindle feet 0"
  expect shown_after([:soil(:food), :machine("oven")]) == "runner"
}

test "a machine's setting is its own, and one that's not here has no spot within reach" {
  expect shown_after([:setting("oven", :here(:off))]) == "runner spindle feet 0"
  expect shown_after([:setting("oven", :absent)]) == "0"
  expect shown_after([:setting("grown", :absent), :access(:off)]) == "runner spindle feet"
}

test "a later choice in a facet replaces the earlier one" {
  expect shown_after([:soil(:food), :soil(:dust)]) == "feet"
  expect shown_after([:soil(:food), :soil(none)]) == shown_after([])
  expect shown_after([:tool(:wrench, false), :tool(:wrench, true)]) == shown_after([])
}

test "a spot that takes exactly the time she has is shown" {
  expect shown_after([:minutes(10)]) == "runner spindle feet 0"
  expect shown_after([:minutes(9)]) == "spindle feet 0"
}

test "only spots of interest are listed as ruled out" {
  filters = everything.after(:tool(:screwdriver, false)).after(:soil(:grease))
  expect ids(ruled_out(sample_entries(), filters)) == "shaft"
}

test "a search needs every word, in any order or case" {
  expect ids(search(sample_entries(), " PANEL  oven ")) == "shaft runner"
  expect ids(search(sample_entries(), "panel knob")) == ""
  expect search(sample_entries(), "  ").size == 5
}

test "a search reads the title, the soil and the signs of neglect" {
  spot = Spot { ..oven.spots[3], neglect: "A gray purée" }
  entries = entries_of([Machine { ..oven, spots: [oven.spots[0], spot] }])
  expect ids(search(entries, each("feet", "dust", "gray", "PUREE"))) == "feet"
}

// No word of the oven's begins with one of these. The last is an accent that's typed separately.
table Letter | written: Str | typed: Str {
  u          | "ü"          | "U"
  seven      | "7"          | "7"
  zhe        | "Ж"          | "ж"
  y          | "y"          | "Y\u{301}"
}

table Gap | text: Str {
  space   | " "
  hyphen  | "-"
  quote   | "’"
  marks   | "_?\u{a0}("
}

data Word { first: Letter, second: Letter?, third: Letter?, gap: Gap }

fn Word.letters(self) -> List<Letter> { [some(@first), @second, @third].filter_map(it => it) }

fn spelled(words: [Word], spell: fn(Letter) -> Text) -> Text {
  words.map(word => "{word.letters().map(it => spell(it)).join("")}{word.gap.text}").join("")
}

test "a spot matches just if each word that she types begins a word of one of its passages" (
  written: List<Word>,
  first: Word?,
  second: Word?,
  gap: Gap,
) {
  typed = [first, second].filter_map(it => it)
  text = spelled(written, letter => letter.written)
  feet = oven.spots[3]
  spots = [
    Spot { ..feet, title: text },
    Spot { ..feet, why: text },
    Spot { ..feet, neglect: text },
    Spot { ..feet, wording: text },
  ]

  is_found = typed.all(start => {
    written.any(word => word.letters().first_items(start.letters().size) == start.letters())
  })

  query = "{gap.text}{spelled(typed, letter => letter.typed)}"
  found = search(entries_of([Machine { ..oven, spots: spots.list() }]), query)
  expect found.size == if is_found { 4 } else { 0 }
}

test "a search reads the tools of every part in the way, and of no other" {
  expect ids(search(sample_entries(), "screwdriver")) == "shaft runner"
  expect ids(search(sample_entries(), "cut gloves wrench")) == "shaft"
  expect ids(search(sample_entries(), "stool")) == ""
}
