// How an audit starts. A follow-up has its tests in views/follow_up.tests.
import test_tabs { css, open_tab }
import ./helpers { choose, chosen_access, open_sheets, saved_in }

with test_tabs

test "a first visit starts with the equipment in service" {
  tab = open_tab("/")
  expect chosen_access(tab) == ["In service"] and tab.is_visible("13 spots within reach")
  expect tab.texts(css("[name=access] ~ .count")) == ["13", "32", "49"]
}

test "a new audit keeps her bag, but not the last kitchen's access" {
  set_time_limit(120s)
  tab = open_tab("/")
  choose(tab, "Locked out")
  choose(tab, "Screwdriver")
  tab.click("Pick Behind the blade guard")
  tab.reload()
  expect chosen_access(tab) == ["Locked out"]

  before = saved_in(tab)
  open_sheets(tab)
  tab.click("New audit")
  tab.click("Cancel")
  expect saved_in(tab) == before and tab.is_visible("Sheets 1 spot")

  tab.click("New audit")
  tab.click("Clear them")
  expect tab.is_visible("No spots picked yet")
  tab.click("Catalog")
  if each(false, true) { tab.reload() }
  expect chosen_access(tab) == ["In service"] and tab.is_visible("11 spots within reach")
  expect tab.texts(css(".left-behind .name")) == ["Screwdriver"]
}
