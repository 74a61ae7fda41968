import test_tabs { BrowserTab, css, open_tab }
import ../catalog
import ../helpers {
  all_spot_ids, choose, fall_behind, hood_top_with, open_sheets, open_with_save, saved_in,
  set_machine, settings_out_of_service,
}
import ../rules/checklist { Finding }
import ../saving/saved { Saved }

with test_tabs

const door_hinge = "Along the bin door's hinge"
const baffle = "Behind the bin baffle"
const lid_hinge = "The lid's hinge channel"
const cup = "Inside the grease cup"

// Both hinges are clean, the baffle is soiled, and the cup has no finding.
fn open_lunch_audit() -> BrowserTab {
  tab = open_tab("/")
  for title in [door_hinge, baffle, lid_hinge, cup] { tab.click("Pick {title}") }
  open_sheets(tab)
  for box in ["Clean: {door_hinge}", "Clean: {lid_hinge}", "Soiled: {baffle}"] { tab.click(box) }
  expect tab.is_visible("3 sheets, 10 min in all")
  tab
}

fn follow_up(tab: BrowserTab) {
  tab.click("Follow-up audit")
  tab.click("Start follow-up")
}

fn picked(tab: BrowserTab) -> List<Text> { tab.texts(css(".spot-heading strong")) }
fn tick_count(tab: BrowserTab) -> Int { tab.count(css(".boxes :checked")) }

test "a follow-up keeps the picks that weren't clean, and none of the findings" {
  set_time_limit(120s)
  tab = open_lunch_audit()
  follow_up(tab)
  if each(false, true) { tab.reload() }
  expect tab.is_visible("2 sheets, 7 min in all") and tick_count(tab) == 0
  expect not tab.is_visible("Follow-up audit")
  expect tab.texts(css(".wording")) == [
    "Behind the bin baffle (Ice machine): Not inspected.",
    "Inside the grease cup (Extraction hood): Not inspected.",
  ]

  tab.click("Catalog")
  tab.click("Plan my visit")
  tab.type("Minutes I have", "8")
  expect tab.texts(css(".planner li a")) == [door_hinge]
  tab.click("Add these picks")
  open_sheets(tab)
  expect picked(tab) == [door_hinge, baffle, cup] and tick_count(tab) == 0
}

test "she's warned before a follow-up, and declining changes nothing" {
  set_time_limit(120s)
  tab = open_lunch_audit()
  before = tab.stored(:unsent, "audit")
  tab.click("Follow-up audit")
  expect tab.is_visible("Start a follow-up audit?")
  expect tab.has_text(css("dialog"), "Every finding will be cleared, so copy your report first.")
  expect tab.has_text(css("dialog"), "Machines that are here start “In service”.")
  if each(false, true) { tab.press("escape") } else { tab.click("Cancel") }
  expect picked(tab) == [door_hinge, baffle, lid_hinge, cup] and tick_count(tab) == 3
  expect tab.stored(:unsent, "audit") == before
}

test "a follow-up is offered only while a pick is ticked Soiled" {
  set_time_limit(120s)
  tab = open_lunch_audit()
  tab.click("Soiled: {baffle}")
  expect not tab.is_visible("Follow-up audit")
  tab.click("Soiled: {cup}")
  expect tab.is_visible("Follow-up audit")
}

test "a saved Soiled that's on no sheet doesn't offer a follow-up" {
  findings = Map<Text, Finding>.of_pairs([("gone", :soiled), ("hood-cup", :soiled)])
  tab = open_with_save("/?screen=sheets", Saved { picks: ["gone", "hood-top"], findings })
  expect tab.is_visible("New audit") and not tab.is_visible("Follow-up audit")
}

test "a follow-up keeps her bag and the machines that aren't here, which New audit forgets" {
  set_time_limit(120s)
  tab = open_lunch_audit()
  tab.click("Catalog")
  set_machine(tab, "Deep fryer", "Not here")
  set_machine(tab, "Soft-serve freezer", "Not here")
  choose(tab, "Wrench")
  open_sheets(tab)
  follow_up(tab)
  tab.click("Catalog")
  expect settings_out_of_service(tab) == ["Deep fryer: Not here", "Soft-serve freezer: Not here"]
  expect tab.texts(css(".left-behind .name")) == ["Wrench"]
  expect tab.is_visible("10 spots within reach")

  open_sheets(tab)
  tab.click("New audit")
  tab.click("Clear them")
  expect tab.is_visible("No spots picked yet")
  tab.click("Catalog")
  expect settings_out_of_service(tab) == [] and tab.is_visible("12 spots within reach")
}

test "a follow-up never starts with a machine switched off or locked out" {
  set_time_limit(120s)
  tab = open_tab("/")
  choose(tab, "Locked out")
  set_machine(tab, "Meat slicer", "Switched off")
  set_machine(tab, "Soft-serve freezer", "Not here")
  tab.click("Pick Inside the flue")
  open_sheets(tab)
  tab.click("Soiled: Inside the flue")
  follow_up(tab)
  expect tab.texts(css(".wording"))
    == ["Inside the flue (Deep fryer): Not inspected. Needs the machine locked out."]
  tab.click("Catalog")
  expect settings_out_of_service(tab) == ["Soft-serve freezer: Not here"]
}

test "in a tab that's behind, a follow-up starts from the newest save" {
  set_time_limit(120s)
  tab = open_lunch_audit()
  seen = saved_in(tab)

  // This makes the other tab's save here, and then takes this tab back to before it.
  tab.click("Clean: {cup}")
  tab.click("Catalog")
  set_machine(tab, "Deep fryer", "Not here")
  open_sheets(tab)
  fall_behind(tab, seen, saved_in(tab))
  expect not tab.is_checked("Clean: {cup}")

  follow_up(tab)
  expect picked(tab) == [baffle] and tab.is_visible("1 sheet, 5 min in all")
  tab.click("Catalog")
  expect tab.is_visible("12 spots within reach")
}

test "what another tab ticks while she's being asked counts, even if nothing is left soiled" {
  set_time_limit(120s)
  (tab, other) = (open_lunch_audit(), open_tab("/?screen=sheets"))
  tab.click("Follow-up audit")
  other.click("Clean: {baffle}")
  tab.click("Start follow-up")
  expect picked(tab) == [cup] and picked(other) == [cup]
}

test "a tick in a tab that slept through a follow-up brings back no earlier finding" {
  set_time_limit(120s)
  tab = open_lunch_audit()
  seen = saved_in(tab)
  follow_up(tab)
  fall_behind(tab, seen, saved_in(tab))
  tab.click("Clean: {cup}")
  expect tab.texts(css(".wording")) == [
    "Behind the bin baffle (Ice machine): Not inspected.",
    "Inside the grease cup (Extraction hood): Inspected and found clean.",
  ]
}

test "a follow-up can have a follow-up" {
  set_time_limit(120s)
  tab = open_lunch_audit()
  follow_up(tab)
  tab.click("Clean: {baffle}")
  tab.click("Soiled: {cup}")
  follow_up(tab)
  expect picked(tab) == [cup] and tick_count(tab) == 0 and tab.is_visible("1 sheet, 2 min in all")
}

// The lunch audit, in which the cup was found soiled before the hood was set to "Not here".
fn open_without_hood() -> BrowserTab {
  tab = open_lunch_audit()
  tab.click("Soiled: {cup}")
  tab.click("Catalog")
  set_machine(tab, "Extraction hood", "Not here")
  open_sheets(tab)
  tab
}

test "a pick that's out of reach stays in a follow-up, and loses its boxes in every tab" {
  set_time_limit(120s)
  (tab, other) = (open_without_hood(), open_tab("/?screen=sheets"))
  if each(false, true) { tab.click("Soiled: {cup}") }
  expect tab.count(css(".missed input")) == 2 and other.count(css(".missed input")) == 2
  follow_up(tab)
  for shown in [tab, other] {
    expect shown.is_visible("2 sheets, 5 min in all")
    expect shown.texts(css("[aria-label='Extraction hood'] .missed li"))
      == ["Inside the grease cup Medium risk Not in this kitchen"]
    expect shown.count(css(".missed input")) == 0
    expect shown.texts(css(".wording")).last()
      == "Inside the grease cup (Extraction hood): Not inspected. Not in this kitchen."
  }
}

test "she can start a follow-up by keyboard, and keeps her place on Sheets when the button goes" {
  set_time_limit(120s)
  tab = open_lunch_audit()
  tab.press_in("Follow-up audit", "enter")
  tab.press("escape")
  expect tab.is_focused("Follow-up audit")
  for key in ["space", "tab"] { tab.press(key) }
  expect tab.is_focused("Start follow-up")
  tab.press("enter")
  expect tab.is_visible("2 sheets, 7 min in all") and tab.is_focused(css(".sheets"))
  tab.press("tab")
  expect tab.is_focused("New audit")
}

test "the button and its question fit a phone, and the button isn't printed" {
  set_time_limit(120s)
  tab = open_with_save("/?screen=sheets", hood_top_with(:soiled))
  width = each(320, 390)
  tab.resize(width, 844)
  expect not tab.overflows_horizontally(css("html"))
  expect tab.bounding_box("Follow-up audit").y == tab.bounding_box("New audit").y
  tab.click("Follow-up audit")
  question = tab.bounding_box(css("dialog"))
  expect question.x >= 0.0 and question.x + question.width <= F64(width)
  expect not tab.overflows_horizontally(css("dialog"))
  tab.click("Cancel")
  tab.set_printing(true)
  expect not tab.is_visible("Follow-up audit")
}

test "with the whole catalog picked, a follow-up drops just the clean spots" {
  set_time_limit(120s)
  spots = catalog.machines.flat_map(machine => machine.spots)
  var findings = Map<Text, Finding>(), owed = List<Text>()
  for at, spot in spots {
    if at % 3 == 0 { findings[spot.id] = :clean } else { owed.push(spot.title) }
    if at % 3 == 1 { findings[spot.id] = :soiled }
  }

  tab = open_with_save("/?screen=sheets", Saved { picks: all_spot_ids(), findings })
  expect picked(tab).size == 49 and tick_count(tab) == 33
  follow_up(tab)
  expect picked(tab).sorted() == owed.sorted() and tick_count(tab) == 0
  expect tab.texts(css(".wording")).count(line => line.contains("): Not inspected.")) == 32
}
