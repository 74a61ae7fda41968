import ./facets { entries_of }
import ./machine { Machine, Spot }
import ./samples { entry_ids, oven, sample_entries }

test "a search needs every word, in any order or case" {
  expect entry_ids(matching(sample_entries(), " PANEL  oven ")) == "shaft runner"
  expect entry_ids(matching(sample_entries(), "panel knob")) == ""
  expect matching(sample_entries(), "  ").size == 5
}

test "a search reads the title, the soil and the signs of neglect" {
  spot = Spot { ..oven.spots[3], neglect: "A gray purée" }
  entries = entries_of([Machine { ..oven, spots: [oven.spots[0], spot] }])
  expect entry_ids(matching(entries, each("feet", "dust", "gray", "PUREE"))) == "feet"
}

// No word of the oven's begins with one of these. The last is an accent that's typed separately.
table Letter | written: Str | typed: Str {
  u          | "ü"          | "U"
  seven      | "7"          | "7"
  zhe        | "Ж"          | "ж"
  y          | "y"          | "Y\u{301}"
}

table Gap | text: Str {
  space   | " "
  hyphen  | "-"
  quote   | "’"
  marks   | "_?\u{a0}("
}

data Word { first: Letter, second: Letter?, third: Letter?, gap: Gap }

fn Word.letters(self) -> List<Letter> { [some(@first), @second, @third].filter_map(it => it) }

fn spelled(words: [Word], spell: fn(Letter) -> Text) -> Text {
  words.map(word => "{word.letters().map(it => spell(it)).join("")}{word.gap.text}").join("")
}

test "a spot matches just if each word that she types begins a word of one of its passages" (
  written: List<Word>,
  first: Word?,
  second: Word?,
  gap: Gap,
) {
  typed = [first, second].filter_map(it => it)
  text = spelled(written, letter => letter.written)
  feet = oven.spots[3]
  spots = [
    Spot { ..feet, title: text },
    Spot { ..feet, why: text },
    Spot { ..feet, neglect: text },
    Spot { ..feet, wording: text },
  ]

  is_found = typed.all(start => {
    written.any(word => word.letters().first_items(start.letters().size) == start.letters())
  })

  query = "{gap.text}{spelled(typed, letter => letter.typed)}"
  found = matching(entries_of([Machine { ..oven, spots: spots.list() }]), query)
  expect found.size == if is_found { 4 } else { 0 }
}

test "a search reads the tools of every part in the way, and of no other" {
  expect entry_ids(matching(sample_entries(), "screwdriver")) == "shaft runner"
  expect entry_ids(matching(sample_entries(), "cut gloves wrench")) == "shaft"
  expect entry_ids(matching(sample_entries(), "stool")) == ""
}
