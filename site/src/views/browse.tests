import test_tabs { BrowserTab, css, open_blank_tab, open_tab }
import ../catalog { machines }
import ../helpers { choose, open_with_access, open_with_save, open_with_text, titles }
import ../saving/saved { Saved, SavedKit }

with test_tabs

test "leaving the screwdriver behind rules out all that's beneath a screwed panel" {
  tab = open_tab("/")
  choose(tab, "Locked out")
  choose(tab, "Ice machine")
  expect titles(tab).size == 6
  choose(tab, "Screwdriver")

  // The curtain and the trough need no tool themselves, but the front panel is over them.
  expect titles(tab) == ["Along the bin door's hinge", "The coil behind the air filter"]
  tab.click("4 ruled out by today's bag and access")
  expect tab.texts(css(".ruled-out li"))[0]
    == "Ice machine Above the water curtain Needs a screwdriver"
  choose(tab, "Screwdriver")
  expect titles(tab).size == 6 and tab.count(css(".ruled-out")) == 0
}

test "during service the slicer can't be opened at all" {
  tab = open_with_access("/", :off)
  choose(tab, "In service")
  choose(tab, "Meat slicer")
  expect titles(tab) == [] and tab.is_visible("Every spot that matches is out of reach today.")
}

test "soil and minutes narrow the list together" {
  tab = open_with_access("/", :off)
  choose(tab, "Mold")
  choose(tab, "Up to 2 min")
  expect titles(tab) == ["Along the bin door's hinge", "Behind the drip tray"]
  expect tab.is_visible("2 spots within reach")
}

test "risk narrows the list as soil does, and starts afresh at a reload" {
  tab = open_with_access("/", :off)
  expect tab.texts(css("[name=risk] ~ .count")) == ["32", "11", "13", "8"]
  choose(tab, "High")
  choose(tab, "Slime")
  expect titles(tab) == ["Behind the bin baffle", "Under the draw valve's rings"]
  expect tab.is_visible("4 ruled out by today's bag and access")
  tab.reload()
  expect tab.is_visible("32 spots within reach")
}

fn expect_count_is_kept(tab: BrowserTab, name: Str) {
  promised = tab.texts(css(".facet", showing: name))[0]
  choose(tab, name)
  expect promised.ends_with(" {tab.count(css(".spot-card"))}")
}

test "every facet's count is the number of cards that choosing it shows" {
  set_time_limit(5m)
  tab = open_with_access("/", :off)
  tab.type("Search", each("", "door"))
  names = tab.texts(css(".facet .name"))
  expect names.size == 34

  // Going backward leaves each facet on "any", and going forward piles the choices up.
  for name in names.reversed() + names { expect_count_is_kept(tab, name) }
}

fn ticked(tab: BrowserTab) -> Text { tab.texts(css(".facet input:checked ~ .name")).join(", ") }

test "the facets that are ticked are the ones in force" {
  set_time_limit(5m)
  tab = open_with_save("/", Saved { kit: SavedKit { tools: [:wrench, :stool], access: :off } })
  expect ticked(tab)
    == "All machines, Switched off, Wrench, Step stool, Any time, Any soil, Any risk"
  for name in ["Deep fryer", "Locked out", "Wrench", "Screwdriver", "Up to 5 min", "Grease"] {
    choose(tab, name)
  }

  expect titles(tab) == ["Around the drain valve", "Inside the flue"]
  choose(tab, "Low")
  expect ticked(tab) == "Deep fryer, Locked out, Screwdriver, Step stool, Up to 5 min, Grease, Low"
  tab.click("Clear filters")
  expect ticked(tab)
    == "All machines, Locked out, Screwdriver, Step stool, Any time, Any soil, Any risk"
}

test "clearing the filters clears the search too, and keeps the bag and the access" {
  tab = open_with_access("/", :off)
  choose(tab, "In service")
  choose(tab, "Wrench")
  before = titles(tab)
  choose(tab, "Slime")
  tab.type("Search", "PINK")
  expect titles(tab) == ["Behind the bin baffle"]
  tab.type("Search", "pink elephant")
  expect tab.is_visible("No spot matches. Try other words, or clear the filters.")
  tab.click("Clear filters")
  expect titles(tab) == before and tab.value("Search") == ""
}

test "the bag outlasts a reload, and is the same in a second tab" {
  tab = open_with_access("/", :off)
  other = open_tab("/")
  choose(tab, "Screwdriver")
  choose(other, "In service")
  tab.reload()
  choose(tab, "Dishwasher")
  choose(other, "Dishwasher")
  expect titles(tab) == ["Under the rack rails"] and titles(other) == titles(tab)
}

test "a damaged save doesn't stop the page" {
  tab = open_with_text("/", "not json")
  choose(tab, "Locked out")
  expect titles(tab).size == 49
}

test "on a phone the facets are in a drawer" {
  tab = open_with_access("/", :off)
  tab.resize(360, 740)
  tab.click("Bag and filters")
  choose(tab, "Dust")
  tab.click("Show 3 spots")
  expect titles(tab).size == 3 and not tab.overflows_horizontally(css("html"))
}

fn found_by(tab: BrowserTab, query: Str) -> List<Text> {
  tab.type("Search", query)
  titles(tab)
}

fn titles_on(name: Str) -> List<Text> {
  machine = machines.first_where(it => it.name == name) else panic("there's no such machine")
  machine.spots.map(spot => spot.title)
}

test "a search finds the beginnings of words, in a spot's wording and tools too" {
  set_time_limit(5m)
  tab = open_with_access("/", :isolated)
  expect found_by(tab, "ice") == titles_on("Ice machine")
  expect found_by(tab, "slic") == titles_on("Meat slicer")
  expect found_by(tab, "licer") == []
  expect found_by(tab, "cockroach") == ["Behind the control panel"]
  expect found_by(tab, "screwdriver").size == 13
  expect found_by(tab, "screwdriver ice").size == 4
  expect found_by(tab, "soft-serve") == titles_on("Soft-serve freezer")
  expect found_by(tab, "SOFT serve") == titles_on("Soft-serve freezer")
  expect found_by(tab, "?").size == 49
  choose(tab, "In service")
  expect found_by(tab, "screwdriver") == ["Behind the bin baffle", "Behind the kick plate"]
  expect tab.is_visible("11 ruled out by today's bag and access")
}

// A touch screen has larger buttons.
fn phone_with(choices: [Str]) -> BrowserTab {
  tab = open_blank_tab()
  tab.add_touch_screen()
  tab.resize(390, 844)
  tab.visit("/")
  tab.click("Bag and filters")
  for name in choices { choose(tab, name) }
  tab.click(css(".done"))
  tab
}

test "a phone's first screen gives her access and bag, and four cards fit below the masthead" {
  set_time_limit(5m)
  tab = phone_with(["Wrench", "Switched off"])
  expect tab.count(css("dialog")) == 0
  expect tab.texts(css(".kit-summary")) == ["Switched off 5 tools packed"]
  (tally, summary) = (tab.bounding_box(css("#tally")), tab.bounding_box(css(".kit-summary")))
  expect summary.y < tally.y + tally.height / 2.0 < summary.y + summary.height < 844.0

  top = tab.bounding_box(css(".masthead")).height
  tab.scroll_by(css("#tally"), 0.0, (tab.bounding_boxes(css(".spot-card"))[0].y - top).floor())
  cards = tab.bounding_boxes(css(".spot-card"))
  expect cards[0].y >= top and cards[3].y + cards[3].height <= 844.0
  expect not tab.overflows_horizontally(css("html"))
  tab.tap("Pick Behind the blade guard")
  expect tab.is_visible("Sheets 1 spot") and tab.address() == "/"
}

test "any four cards fit a phone, each with its drawing, title, tags and button clear of the rest" {
  set_time_limit(5m)
  tab = phone_with(["Locked out"])
  room = 844.0 - tab.bounding_box(css(".masthead")).height
  cards = tab.bounding_boxes(css(".spot-card"))
  (drawings, buttons) =
    (tab.bounding_boxes(css(".spot-card .figure")), tab.bounding_boxes(css(".pick")))
  (headings, tags) =
    (tab.bounding_boxes(css(".spot-card h3")), tab.bounding_boxes(css(".spot-card .tags")))
  expect cards.size == 49
  for at, card in cards {
    if cards.get(at + 3) is some(fourth) { expect fourth.y + fourth.height - card.y <= room }
    drawing = drawings[at]
    expect drawing.height >= 80.0 and drawing.y + drawing.height <= buttons[at].y
    expect drawing.x + drawing.width <= min(headings[at].x, tags[at].x)
    for box in [drawing, buttons[at], headings[at], tags[at]] {
      expect card.x <= box.x < box.x + box.width <= card.x + card.width
      expect card.y <= box.y < box.y + box.height <= card.y + card.height
    }
  }
}

test "on a phone the search holds still while she types" {
  set_time_limit(120s)
  tab = phone_with([])
  before = tab.bounding_box("Search")
  tab.type("Search", "ice")
  expect tab.is_visible("Clear filters") and tab.bounding_box("Search") == before
}

test "the tally has her bag and access beside it only where the facets are in the drawer" {
  set_time_limit(120s)
  tab = open_with_save("/", Saved { kit: SavedKit { tools: [:stool, :stool], access: :running } })
  tab.resize(832, 900)
  expect tab.texts(css(".kit-summary")) == ["In service 1 tool packed"]
  tab.resize(833, 900)
  expect tab.is_visible(css("aside")) and not tab.is_visible(css(".kit-summary"))
}
