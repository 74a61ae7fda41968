import test_tabs { BrowserTab, css, open_tab }
import ../catalog { machines }
import ../helpers {
  choose, chosen_access, chosen_settings, open_lunch_kitchen, open_sheets, set_machine,
}

with test_tabs

fn counts(tab: BrowserTab, name: Str) -> Text { tab.texts(css("[name={name}] ~ .count")).join(" ") }

fn summary_on_a_phone(tab: BrowserTab) -> List<Text> {
  tab.resize(390, 844)
  summary = tab.texts(css(".kit-summary strong"))
  tab.resize(1280, 900)
  summary
}

test "the lunch kitchen has its own counts, until a new audit puts all eight in service" {
  set_time_limit(5m)
  tab = open_lunch_kitchen()
  if each(false, true) { tab.reload() }
  expect tab.is_visible("26 spots within reach")
  expect tab.is_visible("23 ruled out by today's bag and access")
  expect counts(tab, "machine") == "26 7 4 1 2 6 4 0 2" and counts(tab, "risk") == "26 8 11 7"
  expect counts(tab, "setting-ice-machine") == "22 25 26 28" and counts(tab, "access") == "12 29 43"
  expect chosen_access(tab) == [] and summary_on_a_phone(tab) == ["Mixed access"]

  choose(tab, "Locked out")
  expect chosen_access(tab) == ["Locked out"] and tab.is_visible("43 spots within reach")
  expect chosen_settings(tab).filter(text => not text.ends_with("Locked out"))
    == ["Soft-serve freezer: Not here"]

  tab.click("Pick On top of the hood")
  open_sheets(tab)
  tab.click("New audit")
  tab.click("Clear them")
  tab.click("Catalog")
  expect chosen_settings(tab) == machines.map(machine => "{machine.name}: In service")
  expect tab.is_visible("13 spots within reach")
}

test "a machine that's not here keeps its picks and findings, and takes no time" {
  set_time_limit(120s)
  tab = open_tab("/")
  tab.click("Pick On top of the hood")
  tab.click("Pick Inside the grease cup")
  open_sheets(tab)
  tab.click("Clean: Inside the grease cup")
  tab.click("Catalog")
  set_machine(tab, "Extraction hood", "Not here")
  expect tab.is_visible("11 spots within reach")
  open_sheets(tab)
  expect tab.is_visible("1 sheet, 0 min in all") and tab.count(css(".inspection")) == 0
  expect tab.texts(css(".missed li")) == [
    "On top of the hood Low risk Not in this kitchen",
    "Inside the grease cup Medium risk Not in this kitchen Clean Soiled",
  ]
  expect tab.texts(css(".wording")) == [
    "On top of the hood (Extraction hood): Not inspected. Not in this kitchen.",
    "Inside the grease cup (Extraction hood): Inspected and found clean.",
  ]

  tab.click("Catalog")
  set_machine(tab, "Extraction hood", "In service")
  open_sheets(tab)
  expect tab.is_visible("1 sheet, 3 min in all")
  expect tab.texts(css(".inspection strong")) == ["On top of the hood", "Inside the grease cup"]
}

test "a machine that's not here gives no other reason, in its drawing's key or an entry" {
  set_time_limit(120s)
  tab = open_tab("/")
  choose(tab, "Meat slicer")
  choose(tab, "Cut gloves")
  expect tab.has_text(css(".overview figcaption"), "Needs more than you have")
  set_machine(tab, "Meat slicer", "Not here")
  expect tab.has_text(css(".overview figcaption"), "Not in this kitchen")
  expect not tab.has_text(css(".overview"), "Needs")
  tab.visit("/?spot=slicer-guard")
  expect tab.is_visible("Out of reach today. Not in this kitchen.")
}

test "with no machine here, no access is chosen, and pressing one brings none back" {
  set_time_limit(120s)
  tab = open_tab("/")
  for machine in machines { set_machine(tab, machine.name, "Not here") }
  choose(tab, "Locked out")
  expect chosen_access(tab) == [] and counts(tab, "access") == "0 0 0"
  expect tab.is_visible("0 spots within reach") and summary_on_a_phone(tab) == ["No machines"]
  set_machine(tab, "Deep fryer", "Switched off")
  expect chosen_access(tab) == ["Switched off"] and summary_on_a_phone(tab) == ["Switched off"]
}

test "each setting's count is the number of cards that choosing it shows" {
  set_time_limit(5m)
  tab = open_tab("/")
  choose(tab, "High")
  choose(tab, "Wrench")
  for machine in machines {
    for setting in ["Locked out", "Not here", "In service", "Switched off"] {
      promised = tab.texts(css(".setting", showing: "{machine.name}: {setting}"))
      set_machine(tab, machine.name, setting)
      expect promised == ["{machine.name}: {setting} {tab.count(css(".spot-card"))}"]
      expect chosen_settings(tab).has("{machine.name}: {setting}")
    }
  }
}

test "on a phone the settings fit the drawer, and take the arrow keys" {
  set_time_limit(120s)
  tab = open_tab("/")
  tab.resize(320, 700)
  tab.click("Bag and filters")
  tab.focus(css("dialog [name=setting-slicer]:checked"))
  tab.press("right")
  tab.press("tab")
  tab.press("left")
  expect chosen_settings(tab)[..2] == ["Meat slicer: Switched off", "Ice machine: Not here"]
  expect tab.is_visible("Show 15 spots") and not tab.overflows_horizontally(css("dialog"))
}

fn hint(tab: BrowserTab) -> List<Text> { tab.texts(css("fieldset > .hint")) }

test "the hint under the access says what the machines' settings come to" {
  set_time_limit(120s)
  tab = open_tab("/")
  expect hint(tab) == ["Nothing may be stopped."]
  choose(tab, "Switched off")
  expect hint(tab) == ["Stopped, but still hot or plugged in."]
  choose(tab, "Locked out")
  expect hint(tab) == ["Unplugged, drained and cold."]
  set_machine(tab, "Meat slicer", "In service")
  expect hint(tab) == ["These set every machine that's here."]
  for machine in machines { set_machine(tab, machine.name, "Not here") }
  expect hint(tab) == ["No machine is here."]
}
