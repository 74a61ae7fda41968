import test_tabs { open_tab }
import ./helpers { choose, sheets_for, titles }

with test_tabs

test "unpacking a tool in a tab that's behind doesn't bring back access that she has lost" {
  tab = open_tab("/")
  choose(tab, "Locked out")
  choose(tab, "Meat slicer")
  newest = `{"kit":{"access":"running","tools":["wrench"]}}`
  tab.store(:local, "audit", newest, is_heard: false)
  choose(tab, "Wrench")
  expect titles(tab) == []
}

test "unticking Clean in a tab that's behind doesn't erase a newer Soiled" {
  tab = sheets_for(["On top of the hood"])
  tab.click("Clean: On top of the hood")
  newest = `{"picks":["hood-top"],"findings":{"hood-top":"soiled"}}`
  tab.store(:local, "audit", newest, is_heard: false)
  tab.click("Clean: On top of the hood")
  expect tab.is_checked("Soiled: On top of the hood")
}
