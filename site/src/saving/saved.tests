// The save's format, which is why these tests spell their saves out.
import test_tabs { css }
import ../helpers {
  chosen_access, chosen_settings, miss_save, notice, open_sheets, open_with_text, saved_in,
  set_machine, settings_out_of_service,
}

with test_tabs

const full_save = `{"kit":{"tools":["screwdriver","hex_keys","pick","gloves","stool"],"access":"running"},"settings":{"soft-serve":"absent","slicer":{"here":"isolated"}},"picks":["ice-baffle","slicer-guard"],"findings":{"ice-baffle":"clean","slicer-guard":"soiled"},"follow_ups":1}`

test "a save with every field opens with its bag, settings, picks and findings" {
  set_time_limit(120s)
  tab = open_with_text("/", full_save)
  expect tab.is_visible("18 spots within reach")
  expect tab.texts(css(".left-behind .name")) == ["Wrench"]
  expect settings_out_of_service(tab) == ["Meat slicer: Locked out", "Soft-serve freezer: Not here"]

  open_sheets(tab)
  expect tab.is_visible("2 sheets, 11 min in all") and tab.is_visible("Follow-up audit")
  expect tab.is_checked("Clean: Behind the bin baffle")
  expect tab.is_checked("Soiled: Behind the blade guard")

  // Taking a tick back and making it again writes the very same text.
  for _ in 0..2 { tab.click("Soiled: Behind the blade guard") }
  expect tab.stored(:unsent, "audit") == full_save
}

test "an older save's access applies to all eight machines, and the rest of it is kept" {
  set_time_limit(120s)
  text = `{"kit":{"tools":["screwdriver","hex_keys","wrench","pick","gloves","stool"],"access":"off"},"picks":["slicer-guard"],"findings":{"slicer-guard":"soiled"}}`
  tab = open_with_text("/", text)
  expect chosen_access(tab) == ["Switched off"] and tab.is_visible("32 spots within reach")
  expect tab.texts(css("[name=risk] ~ .count")) == ["32", "11", "13", "8"]
  expect not tab.is_visible(notice)

  // Another tab locks out the slicer, and this one misses that save.
  newest = Saved { ..saved_in(tab), settings: Map.of_pairs([("slicer", :here(:isolated))]) }
  miss_save(tab, newest)
  set_machine(tab, "Deep fryer", "Not here")
  tab.reload()
  expect chosen_settings(tab)[..3]
    == ["Meat slicer: Locked out", "Ice machine: Switched off", "Deep fryer: Not here"]
  expect tab.is_visible("32 spots within reach")
  open_sheets(tab)
  expect tab.is_visible("Sheets 1 spot") and tab.is_checked("Soiled: Behind the blade guard")
}

test "a field that a save lacks is read as it always was, and its members may be in any order" {
  full_bag = SavedKit { tools: Tool.all.list(), access: :off }
  expect json.decode<Saved>(`{}`)
    == Saved { kit: full_bag, settings: Map(), picks: [], findings: Map(), follow_ups: 0 }
  expect json.decode<Saved>(`{"picks":["hood-top"],"kit":{"access":"running","tools":["wrench"]}}`)
    == Saved { kit: SavedKit { tools: [:wrench], access: :running }, picks: ["hood-top"] }

  tab = open_with_text("/", `{"picks":["hood-top"],"findings":{"hood-top":"soiled"}}`)
  expect chosen_access(tab) == ["Switched off"] and tab.is_visible("32 spots within reach")
  open_sheets(tab)
  expect tab.is_checked("Soiled: On top of the hood")
  tab.click("Follow-up audit")
  tab.click("Start follow-up")
  in_service = SavedKit { ..full_bag, access: :running }
  expect saved_in(tab) == Saved { kit: in_service, picks: ["hood-top"], follow_ups: 1 }
}
