// Steps and questions that the page tests share.
import json
import test_tabs { BrowserTab, css, open_tab }
import ./catalog
import ./rules/checklist { Finding }
import ./rules/kit { Access, Tool }
import ./saving/saved { Saved, SavedKit }

pub const notice = "Your saved audit couldn't be read, so this one starts empty."

pub fn choose(tab: BrowserTab, name: Str) { tab.click(css(".facet", showing: name)) }

pub fn set_machine(tab: BrowserTab, machine: Str, setting: Str) {
  tab.click(css(".setting", showing: "{machine}: {setting}"))
}

pub fn open_lunch_kitchen() -> BrowserTab {
  tab = open_tab("/")
  set_machine(tab, "Meat slicer", "Locked out")
  set_machine(tab, "Planetary mixer", "Locked out")
  set_machine(tab, "Ice machine", "Switched off")
  set_machine(tab, "Soft-serve freezer", "Not here")
  tab
}

pub fn titles(tab: BrowserTab) -> List<Text> { tab.texts(css(".spot-card h3")) }

pub fn chosen_access(tab: BrowserTab) -> List<Text> {
  tab.texts(css("[name=access]:checked ~ .name"))
}

pub fn chosen_settings(tab: BrowserTab) -> List<Text> {
  tab.texts(css(".setting :checked ~ .sr-only"))
}

pub fn settings_out_of_service(tab: BrowserTab) -> List<Text> {
  expect chosen_settings(tab).size == 8
  chosen_settings(tab).filter(setting => not setting.ends_with(": In service"))
}

pub fn open_sheets(tab: BrowserTab) { tab.click(css("nav a", showing: "Sheets")) }

// A tab that shows the sheets for these spots, with every machine locked out.
pub fn sheets_for(picks: [Str]) -> BrowserTab {
  tab = open_tab("/")
  choose(tab, "Locked out")
  for title in picks { tab.click("Pick {title}") }
  open_sheets(tab)
  tab
}

pub fn all_spot_ids() -> List<Text> {
  catalog.machines.flat_map(machine => machine.spots.map(spot => spot.id))
}

// A save in which "On top of the hood" is the only pick.
pub fn hood_top_with(finding: Finding?) -> Saved {
  var save = Saved { picks: ["hood-top"] }
  if finding is some(found) { save.findings["hood-top"] = found }
  save
}

// A tab that loads with this text as its save, for tests of the format and of damage. A test can
// only reach `:unsent` from an open page.
pub fn open_with_text(address: Str, text: Str) -> BrowserTab {
  tab = open_tab("/?screen=sheets")
  tab.store(:unsent, "audit", text, is_heard: false)
  tab.close()
  open_tab(address)
}

pub fn open_with_save(address: Str, save: Saved) -> BrowserTab {
  open_with_text(address, json.encode(save))
}

// A tab in which she has every tool, and this access.
pub fn open_with_access(address: Str, access: Access) -> BrowserTab {
  open_with_save(address, Saved { kit: SavedKit { tools: Tool.all.list(), access } })
}

pub fn saved_in(tab: BrowserTab) -> Saved {
  json.decode<Saved>(tab.stored(:unsent, "audit") else panic("nothing is saved"))
}

// Another tab saves, and this one hears of it.
pub fn hear_save(tab: BrowserTab, save: Saved) { tab.store(:unsent, "audit", json.encode(save)) }

// Another tab saves, and this one goes on showing what it did.
pub fn miss_save(tab: BrowserTab, newest: Saved) {
  tab.store(:unsent, "audit", json.encode(newest), is_heard: false)
}

// The tab shows `seen`, and misses the save of `newest`.
pub fn fall_behind(tab: BrowserTab, seen: Saved, newest: Saved) {
  hear_save(tab, seen)
  miss_save(tab, newest)
}
