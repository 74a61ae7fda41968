import test_tabs { BrowserTab, css, open_tab }
import ../catalog { machines }
import ../helpers { choose, open_with_access, open_with_save, titles }

with test_tabs

test "leaving the screwdriver behind rules out all that's beneath a screwed panel" {
  tab = open_tab("/")
  choose(tab, "Locked out")
  choose(tab, "Ice machine")
  expect titles(tab).size == 6
  choose(tab, "Screwdriver")

  // The curtain and the trough need no tool themselves, but the front panel is over them.
  expect titles(tab) == ["Along the bin door's hinge", "The coil behind the air filter"]
  tab.click("4 ruled out by today's bag and access")
  expect tab.texts(css(".ruled-out li"))[0]
    == "Ice machine Above the water curtain Needs a screwdriver"
  choose(tab, "Screwdriver")
  expect titles(tab).size == 6 and tab.count(css(".ruled-out")) == 0
}

test "during service the slicer can't be opened at all" {
  tab = open_with_access("/", :off)
  choose(tab, "In service")
  choose(tab, "Meat slicer")
  expect titles(tab) == [] and tab.is_visible("Every spot that matches is out of reach today.")
}

test "soil and minutes narrow the list together" {
  tab = open_with_access("/", :off)
  choose(tab, "Mold")
  choose(tab, "Up to 2 min")
  expect titles(tab) == ["Along the bin door's hinge", "Behind the drip tray"]
  expect tab.is_visible("2 spots within reach")
}

fn expect_count_is_kept(tab: BrowserTab, name: Str) {
  promised = tab.texts(css(".facet", showing: name))[0]
  choose(tab, name)
  expect promised.ends_with(" {tab.count(css(".spot-card"))}")
}

test "every facet's count is the number of cards that choosing it shows" {
  set_time_limit(5m)
  tab = open_with_access("/", :off)
  tab.type("Search", each("", "door"))
  names = tab.texts(css(".facet .name"))
  expect names.size == 30

  // Going backward leaves each facet on "any", and going forward piles the choices up.
  for name in names.reversed() + names { expect_count_is_kept(tab, name) }
}

fn ticked(tab: BrowserTab) -> Text { tab.texts(css(".facet input:checked ~ .name")).join(", ") }

test "the facets that are ticked are the ones in force" {
  set_time_limit(5m)
  tab = open_with_save("/", `{"kit":{"access":"off","tools":["wrench","stool"]}}`)
  expect ticked(tab) == "All machines, Switched off, Wrench, Step stool, Any time, Any soil"
  for name in ["Deep fryer", "Locked out", "Wrench", "Screwdriver", "Up to 5 min", "Grease"] {
    choose(tab, name)
  }

  expect ticked(tab) == "Deep fryer, Locked out, Screwdriver, Step stool, Up to 5 min, Grease"
  expect titles(tab) == ["Around the drain valve", "Inside the flue"]
  tab.click("Clear filters")
  expect ticked(tab) == "All machines, Locked out, Screwdriver, Step stool, Any time, Any soil"
}

test "clearing the filters clears the search too, and keeps the bag and the access" {
  tab = open_with_access("/", :off)
  choose(tab, "In service")
  choose(tab, "Wrench")
  before = titles(tab)
  choose(tab, "Slime")
  tab.type("Search", "PINK")
  expect titles(tab) == ["Behind the bin baffle"]
  tab.type("Search", "pink elephant")
  expect tab.is_visible("No spot matches. Try other words, or clear the filters.")
  tab.click("Clear filters")
  expect titles(tab) == before and tab.value("Search") == ""
}

test "the bag outlasts a reload, and is the same in a second tab" {
  tab = open_with_access("/", :off)
  other = open_tab("/")
  choose(tab, "Screwdriver")
  choose(other, "In service")
  tab.reload()
  choose(tab, "Dishwasher")
  choose(other, "Dishwasher")
  expect titles(tab) == ["Under the rack rails"] and titles(other) == titles(tab)
}

test "a damaged save doesn't stop the page" {
  tab = open_with_save("/", "not json")
  choose(tab, "Locked out")
  expect titles(tab).size == 49
}

test "on a phone the facets are in a drawer" {
  tab = open_with_access("/", :off)
  tab.resize(360, 740)
  tab.click("Bag and filters")
  choose(tab, "Dust")
  tab.click("Show 3 spots")
  expect titles(tab).size == 3 and not tab.overflows_horizontally(css("html"))
}

fn found_by(tab: BrowserTab, query: Str) -> List<Text> {
  tab.type("Search", query)
  titles(tab)
}

fn titles_on(name: Str) -> List<Text> {
  machine = machines.first_where(it => it.name == name) else panic("there's no such machine")
  machine.spots.map(spot => spot.title)
}

test "a search finds the beginnings of words, in a spot's wording and tools too" {
  set_time_limit(5m)
  tab = open_with_access("/", :isolated)
  expect found_by(tab, "ice") == titles_on("Ice machine")
  expect found_by(tab, "slic") == titles_on("Meat slicer")
  expect found_by(tab, "licer") == []
  expect found_by(tab, "cockroach") == ["Behind the control panel"]
  expect found_by(tab, "screwdriver").size == 13
  expect found_by(tab, "screwdriver ice").size == 4
  expect found_by(tab, "soft-serve") == titles_on("Soft-serve freezer")
  expect found_by(tab, "SOFT serve") == titles_on("Soft-serve freezer")
  expect found_by(tab, "?").size == 49
  choose(tab, "In service")
  expect found_by(tab, "screwdriver") == ["Behind the bin baffle", "Behind the kick plate"]
  expect tab.is_visible("11 ruled out by today's bag and access")
}
