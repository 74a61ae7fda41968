// Steps and questions that the page tests share.
import test_tabs { BrowserTab, css }

pub fn choose(tab: BrowserTab, name: Str) { tab.click(css(".facet", showing: name)) }

pub fn titles(tab: BrowserTab) -> List<Text> { tab.texts(css(".spot-card h3")) }

pub fn open_sheets(tab: BrowserTab) { tab.click(css("nav a", showing: "Sheets")) }
