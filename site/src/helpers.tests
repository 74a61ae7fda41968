// Steps and questions that the page tests share.
import json
import test_tabs { BrowserTab, css, open_tab }
import ./rules/kit { Access, Kit, Tool }

pub fn choose(tab: BrowserTab, name: Str) { tab.click(css(".facet", showing: name)) }

pub fn set_machine(tab: BrowserTab, machine: Str, setting: Str) {
  tab.click(css(".setting", showing: "{machine}: {setting}"))
}

pub fn open_lunch_kitchen() -> BrowserTab {
  tab = open_tab("/")
  set_machine(tab, "Meat slicer", "Locked out")
  set_machine(tab, "Planetary mixer", "Locked out")
  set_machine(tab, "Ice machine", "Switched off")
  set_machine(tab, "Soft-serve freezer", "Not here")
  tab
}

pub fn titles(tab: BrowserTab) -> List<Text> { tab.texts(css(".spot-card h3")) }

pub fn open_sheets(tab: BrowserTab) { tab.click(css("nav a", showing: "Sheets")) }

// A tab that shows the sheets for these spots, with every machine locked out.
pub fn sheets_for(picks: [Str]) -> BrowserTab {
  tab = open_tab("/")
  choose(tab, "Locked out")
  for title in picks { tab.click("Pick {title}") }
  open_sheets(tab)
  tab
}

// A tab that loads with this text as its save. A test can only reach `:unsent` from an open page.
pub fn open_with_save(address: Str, save: Str) -> BrowserTab {
  tab = open_tab("/?screen=sheets")
  tab.store(:unsent, "audit", save, is_heard: false)
  tab.close()
  open_tab(address)
}

// A tab in which she has every tool, and this access.
pub fn open_with_access(address: Str, access: Access) -> BrowserTab {
  open_with_save(address, `{"kit":` + json.encode(Kit { tools: Tool.all.list(), access }) + `}`)
}
