import test_tabs { css, open_tab }
import ../helpers { choose, open_sheets, open_with_access }

with test_tabs

test "the machine shuts as far as a missing tool makes it" {
  tab = open_tab("/")
  choose(tab, "Locked out")
  choose(tab, "Ice machine")
  expect tab.texts(css(".overview .balloon")).join("") == "12345678"
  expect tab.count(css(".piece.stuck")) == 0
  choose(tab, "Screwdriver")
  expect tab.texts(css(".overview .balloon")) == ["1", "8"]
  expect tab.texts(css(".overview .pin")) == ["B", "F"]
  expect tab.count(css(".piece.stuck")) == 6
}

test "the parts list says what covers each part and what it takes" {
  tab = open_with_access("/", :off)
  choose(tab, "Meat slicer")
  rows = tab.texts(css(".parts-list tbody tr"))
  expect rows.size == 7
  expect rows[3] == "4 Blade guard 2, 3 Switched off Cut gloves 2"
  expect rows[4] == "5 Blade 4 Needs the machine locked out 7"
}

test "picking the listed spots together takes the time that it promised" {
  tab = open_with_access("/", :off)
  choose(tab, "Deep fryer")
  tab.click("Pick Under the filter pan")

  // The door takes 1 and the pan 2, and the two looks take 2.
  tab.click("Pick these 2 spots: 5 min together")
  open_sheets(tab)
  expect tab.is_visible("1 sheet, 5 min in all") and tab.is_visible("Sheets 2 spots")
}

test "the button that picks the listed spots needs several, and one of them unpicked" {
  set_time_limit(120s)
  tab = open_tab("/")
  choose(tab, "Ice machine")
  pick_all = "Pick these 3 spots: 8 min together"
  tab.click(pick_all)
  expect tab.is_visible("Sheets 3 spots") and tab.is_disabled(pick_all)
  tab.click("Pick Behind the bin baffle")
  expect tab.is_visible("Sheets 2 spots") and tab.is_enabled(pick_all)
  choose(tab, "Deep fryer")
  expect tab.is_visible("1 spot within reach")
  expect tab.count(css("button", showing: "Pick these")) == 0
}

test "a pin opens its entry" {
  tab = open_with_access("/", :off)
  choose(tab, "Meat slicer")
  tab.click(css(".overview .pin", text: "D"))
  expect tab.address() == "/?spot=slicer-stones"
}

test "on a phone, no column of a parts list is cut off" {
  set_time_limit(120s)
  tab = open_with_access("/", :off)
  tab.resize(375, 740)
  for name in ["Prep fridge", "Soft-serve freezer", "Extraction hood"] {
    choose(tab, name)
    expect not tab.overflows_horizontally(css(".parts-list"))
  }
}

test "a part under a screwed panel needs the screwdriver too, however far down it is" {
  tab = open_with_access("/", :off)
  choose(tab, "Ice machine")
  choose(tab, "Screwdriver")
  var rows: List<Text> = [
    "1 Bin door In service 1",
    "2 Bin baffle 1 Needs a screwdriver 3",
    "3 Front panel Needs a screwdriver 2",
    "4 Water curtain 3 Needs a screwdriver 1",
    "5 Top cover 3 Needs a screwdriver 2",
    "6 Spray bar 4, 5 Needs a screwdriver and the machine locked out 4",
    "7 Water trough 4 Needs a screwdriver and the machine locked out 3",
    "8 Air filter In service 1",
  ]
  expect tab.texts(css(".parts-list tbody tr")) == rows

  choose(tab, "Step stool")
  rows[4] = "5 Top cover 3 Needs a screwdriver and a step stool 2"
  rows[5] = "6 Spray bar 4, 5 Needs a screwdriver, a step stool and the machine locked out 4"
  expect tab.texts(css(".parts-list tbody tr")) == rows
}
