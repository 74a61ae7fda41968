import test_tabs { css, open_tab }
import ../helpers {
  all_spot_ids, choose, hear_save, open_sheets, open_with_access, open_with_save, sheets_for,
}
import ../rules/checklist { Finding }
import ../rules/kit { Access, Tool }
import ../saving/saved { Saved, SavedKit }

with test_tabs

test "spots that share parts share one teardown, which is refitted in reverse" {
  tab = sheets_for(["The pump intake", "Under the rack rails"])
  expect tab.texts(css(".strip-down strong")) == [
    "Door",
    "Rack",
    "Under the rack rails",
    "Wash arm",
    "Scrap screen",
    "Pump strainer",
    "The pump intake",
  ]
  expect tab.texts(css(".build-up strong"))
    == ["Pump strainer", "Scrap screen", "Wash arm", "Rack", "Door"]
  expect tab.texts(css(".build-up li"))[3] == "3 Rack Slide it back onto its rails."
  expect tab.texts(css(".balloon")) == ["1", "3", "4", "5", "6"]
  expect tab.texts(css(".pin")) == ["B", "E"] and tab.texts(css(".letter")) == ["B", "E"]

  // Alone they'd take 12 and 3 minutes, but the door and the rack come off just once.
  expect tab.texts(css(".briefing .tags")) == ["13 min Locked out Wrench Cut gloves"]
}

test "there's one sheet for each machine, and they outlast a reload" {
  tab = sheets_for(["On top of the hood", "Inside the base", "Inside the grease cup"])
  tab.reload()
  expect tab.texts(css(".teardown h3")) == ["Meat slicer", "Extraction hood"]
  expect tab.is_visible("2 sheets, 9 min in all") and tab.is_visible("Sheets 3 spots")
  expect tab.texts(css(".strip-down strong")) == [
    "Base panel",
    "Inside the base",
    "On top of the hood",
    "Grease cup",
    "Inside the grease cup",
  ]
}

test "a pick that falls out of reach stays on its sheet, but nothing comes off for it" {
  tab = sheets_for(["Above the water curtain", "Along the bin door's hinge"])
  tab.click("Catalog")
  choose(tab, "Screwdriver")
  open_sheets(tab)
  expect tab.texts(css(".removal strong")) == ["Bin door"]
  expect tab.texts(css(".missed li")) == ["Above the water curtain High risk Needs a screwdriver"]
  expect tab.is_visible("1 sheet, 2 min in all")
}

test "a second press takes a pick back, and dropping the last pick leaves no sheet" {
  tab = sheets_for(["Inside the flue", "Inside the lamp", "Inside the flue"])
  expect tab.texts(css(".teardown h3")) == ["Extraction hood"]
  tab.click("Drop Inside the lamp")
  expect tab.is_visible("No spots picked yet")
}

test "an entry that's opened from a sheet closes back onto it" {
  tab = sheets_for(["Inside the flue"])
  tab.click("Inside the flue")
  if each(false, true) { tab.reload() }
  tab.click("Close")
  expect tab.address() == "/?screen=sheets"
}

test "a saved pick that's unknown or repeated isn't counted" {
  tab = open_with_save("/?screen=sheets", Saved { picks: ["gone", "hood-top", "hood-top"] })
  expect tab.is_visible("Sheets 1 spot") and tab.is_visible("Nothing came off.")
}

test "a printed sheet has lines to write on and no buttons" {
  tab = sheets_for(["Inside the flue"])
  expect tab.is_visible("Print") and not tab.is_visible("Auditor")
  tab.set_printing(true)
  expect tab.texts(css("button")) == [] and tab.is_visible("Auditor")
  expect tab.has_text(css(".teardown header"), "Illustrative")
}

test "with all its spots picked, each machine's sheet fits one page of Letter or A4" {
  set_time_limit(120s)
  kit = SavedKit { tools: Tool.all.list(), access: :isolated }
  tab = open_with_save("/?screen=sheets", Saved { kit, picks: all_spot_ids() })

  // Inside the margins, A4 is 703 pixels wide and Letter is 965 high.
  tab.resize(703, 965)
  tab.set_printing(true)
  boxes = tab.bounding_boxes(css(".teardown"))
  expect boxes.size == 8
  for box in boxes { expect box.height < 965.0 }
}

test "a sheet asks for the machine to be stopped only as far as its own parts need" {
  tab = sheets_for(["Inside the base", "Around the drain valve", "Inside the lamp"])
  expect tab.texts(css(".caution b"))
    == ["First have the machine locked out.", "First have the machine switched off."]
}

test "a step into hot or undrained work says what to do first, on its sheet and in its entry" {
  (title, first, rest) = each(
    (
      "The tank under the scrap screen",
      "Have the tank drained and cool.",
      "Lift it out level, so that nothing falls into the tank.",
    ),
    (
      "Inside the wash arm's jets",
      "Let the arm drain and cool.",
      "Undo the thumb nut and lift the arm off its spindle.",
    ),
    (
      "The plenum behind the filters",
      "Let the filters and everything below cool.",
      "Push each one up, swing its foot out and lower it.",
    ),
    (
      "Under the draw valve's rings",
      "Have the barrel drained.",
      "Pull the pivot pin, lift the valve out and roll off its rings.",
    ),
  )

  tab = open_with_access("/", :off)
  expect tab.is_visible("32 spots within reach")
  tab.click("Pick {title}")
  open_sheets(tab)
  expect tab.texts(css(".teardown .removal p")).last() == "{first} {rest}"
  tab.click(title)
  expect tab.texts(css(".entry .removal p")).last() == "{first} {rest}"
}

test "a sheet fits one page too when some of its picks are out of reach, and have findings" {
  set_time_limit(5m)
  picks = all_spot_ids()
  findings = Map.of(picks, id => (id, Finding.soiled))
  var kits =
    Tool.all.map(tool => SavedKit { tools: Tool.all.filter(it => it != tool), access: :isolated })
  for access in [Access.running, :off] { kits.push(SavedKit { tools: Tool.all.list(), access }) }

  tab = open_tab("/?screen=sheets")
  tab.resize(703, 965)
  tab.set_printing(true)
  for kit in kits {
    hear_save(tab, Saved { kit, picks, findings })
    boxes = tab.bounding_boxes(css(".teardown"))
    expect boxes.size == 8 and tab.count(css(".missed")) > 0
    for box in boxes { expect box.height < 965.0 }
  }
}
