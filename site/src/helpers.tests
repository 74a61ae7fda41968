// Steps and questions that the page tests share.
import test_tabs { BrowserTab, css, open_tab }

pub fn choose(tab: BrowserTab, name: Str) { tab.click(css(".facet", showing: name)) }

pub fn titles(tab: BrowserTab) -> List<Text> { tab.texts(css(".spot-card h3")) }

pub fn open_sheets(tab: BrowserTab) { tab.click(css("nav a", showing: "Sheets")) }

// A tab that shows the sheets for these spots, with every machine locked out.
pub fn sheets_for(picks: [Str]) -> BrowserTab {
  tab = open_tab("/")
  choose(tab, "Locked out")
  for title in picks { tab.click("Pick {title}") }
  open_sheets(tab)
  tab
}
