import test_tabs { BrowserTab, css, open_tab }
import ../helpers {
  choose, hood_top_with, miss_save, open_lunch_kitchen, open_sheets, open_with_access, set_machine,
}

with test_tabs

const bad_minutes = "Give whole minutes, from 1 to 480."
const nothing_fits = "Nothing more in this list fits."

// What the plan says. It has its button just when it adds something.
fn outcome(tab: BrowserTab) -> Text {
  line = tab.texts(css("#plan-outcome")).join("")
  expect tab.is_visible("Add these picks") == line.starts_with("Adds ")
  line
}

fn plan(tab: BrowserTab, minutes: Str) -> Text {
  if not tab.is_visible("Minutes I have") { tab.click("Plan my visit") }
  tab.type("Minutes I have", minutes)
  outcome(tab)
}

fn proposed(tab: BrowserTab) -> List<Text> { tab.texts(css(".planner li a")) }

test "half an hour in the lunch kitchen adds twelve spots, once she says so" {
  set_time_limit(120s)
  tab = open_lunch_kitchen()
  expect plan(tab, "30") == "Adds 12 spots: 7 high, 4 medium, 1 low. 30 min in all."
  expect tab.texts(css(".planner h3, .planner li")) == [
    "Meat slicer",
    "Behind the blade guard High risk",
    "Between the pusher's teeth High risk",
    "Down the carriage slot Low risk",
    "Under the sharpener High risk",
    "Ice machine",
    "Above the water curtain High risk",
    "Along the bin door's hinge Medium risk",
    "Behind the bin baffle High risk",
    "Planetary mixer",
    "The column behind the bowl Medium risk",
    "The beater's shaft and pin High risk",
    "The attachment hub High risk",
    "Prep fridge",
    "The lid's hinge channel Medium risk",
    "Extraction hood",
    "Inside the grease cup Medium risk",
  ]
  expect tab.texts(css("nav a")) == ["Catalog", "Sheets"]

  shown = proposed(tab)
  tab.click("Add these picks")
  open_sheets(tab)
  expect tab.is_visible("5 sheets, 30 min in all")
  expect tab.texts(css(".spot-heading strong")).sorted() == shown.sorted()
  tab.click("Catalog")
  expect plan(tab, "30") == nothing_fits
}

test "a tie goes to the first spot, and a higher risk beats more spots" {
  set_time_limit(120s)
  tab = open_tab("/")
  (hinge, baffle) = ("Along the bin door's hinge", "Behind the bin baffle")
  expect plan(tab, "2") == "Adds 1 spot: 0 high, 1 medium, 0 low. 2 min in all."
  expect proposed(tab) == [hinge]
  expect plan(tab, "5") == "Adds 1 spot: 1 high, 0 medium, 0 low. 5 min in all."
  expect proposed(tab) == [baffle]
  expect plan(tab, "8") == "Adds 3 spots: 1 high, 2 medium, 0 low. 8 min in all."
  expect proposed(tab) == [hinge, baffle, "The lid's hinge channel"]
  for typed in ["", "0", "481", "2.5", "ten"] {
    expect plan(tab, typed) == bad_minutes and proposed(tab) == []
  }
}

test "with everything locked out, the plan takes all that fits, and counts her picks" {
  set_time_limit(120s)
  tab = open_with_access("/", :isolated)
  expect plan(tab, "480") == "Adds 49 spots: 18 high, 19 medium, 12 low. 212 min in all."
  all = proposed(tab)
  expect plan(tab, "211") == "Adds 48 spots: 18 high, 19 medium, 11 low. 193 min in all."
  expect all.size == 49 and proposed(tab) == all.filter(title => title != "The fan housing")
  tab.click("Pick Inside the ring guard")
  expect plan(tab, "13") == "Your picks already take 14 min."
  expect plan(tab, "14") == nothing_fits
  expect plan(tab, "15") == "Adds 1 spot: 1 high, 0 medium, 0 low. 15 min in all."
  expect proposed(tab) == ["Behind the blade guard"]
}

test "picks that are hidden, out of reach or inspected all stay, and count as the sheets do" {
  set_time_limit(120s)
  tab = open_with_access("/?spot=slicer-ring", :off)
  tab.click("Pick Inside the ring guard")
  tab.click("Close")
  tab.click("Pick Behind the blade guard")
  open_sheets(tab)
  tab.click("Soiled: Behind the blade guard")
  tab.click("Catalog")
  choose(tab, "Pest traces")
  expect plan(tab, "12") == "Adds 2 spots: 0 high, 2 medium, 0 low. 11 min in all."
  expect proposed(tab) == ["Behind the kick plate", "Inside the grease cup"]
  tab.click("Add these picks")
  open_sheets(tab)
  expect tab.is_visible("Sheets 4 spots") and tab.is_visible("3 sheets, 11 min in all")
  expect tab.is_checked("Soiled: Behind the blade guard")
}

test "the proposal keeps up with her search, bag, settings and picks, in any tab" {
  set_time_limit(120s)
  (tab, other) = (open_tab("/"), open_tab("/"))
  _ = plan(tab, "5")
  tab.type("Search", "hood")
  expect proposed(tab) == ["On top of the hood", "Inside the grease cup"]
  other.click("Pick Inside the grease cup")
  expect outcome(tab) == "Adds 1 spot: 0 high, 0 medium, 1 low. 3 min in all."
  set_machine(other, "Extraction hood", "Not here")
  expect outcome(tab) == nothing_fits
  tab.click("Clear filters")
  expect proposed(tab) == ["Behind the bin baffle"]
  choose(tab, "Screwdriver")
  expect proposed(tab) == ["Along the bin door's hinge", "The lid's hinge channel"]
}

test "in a tab that's behind, it adds just the spots shown, and keeps the newest save" {
  tab = open_tab("/")
  _ = plan(tab, "5")
  miss_save(tab, hood_top_with(:soiled))
  tab.click("Add these picks")
  open_sheets(tab)
  expect tab.texts(css(".spot-heading strong")) == ["Behind the bin baffle", "On top of the hood"]
  expect tab.is_checked("Soiled: On top of the hood")
}

test "her minutes outlast a look at the sheets, but aren't saved" {
  tab = open_tab("/")
  _ = plan(tab, "8")
  open_sheets(tab)
  tab.click("Catalog")
  expect tab.value("Minutes I have") == "8" and tab.stored(:unsent, "audit") is none
  tab.reload()
  tab.click("Plan my visit")
  expect tab.value("Minutes I have") == "" and outcome(tab) == bad_minutes
}

test "she can plan by keyboard, and keeps her place when the button goes" {
  set_time_limit(120s)
  tab = open_tab("/")
  tab.press_in("Plan my visit", "enter")
  expect tab.is_focused("Minutes I have")
  for key in ["5", "tab", "tab"] { tab.press(key) }
  expect tab.is_focused("Add these picks")
  tab.press("enter")
  expect tab.is_visible("Sheets 1 spot") and tab.is_focused(css(".planner"))
  tab.press_in("Plan my visit", "enter")
  expect not tab.is_visible("Minutes I have")
}

test "the longest plan fits a phone's width, and adding it leaves her looking at the outcome" {
  set_time_limit(120s)
  tab = open_with_access("/", :isolated)
  tab.resize(each(320, 390), 844)
  _ = plan(tab, "480")
  expect proposed(tab).size == 49 and not tab.overflows_horizontally(css("html"))
  expect not tab.overflows_horizontally(css(".planner"))
  tab.click("Add these picks")
  expect tab.bounding_box(css(".masthead")).height
    <= tab.bounding_box(css("#plan-outcome")).y
    < 800.0
}
