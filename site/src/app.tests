import test_tabs { css, open_tab }

test "the exploded slicer has its seven parts numbered" with test_tabs {
  tab = open_tab("/")
  expect tab.texts(css("[aria-label^='Meat slicer'] .balloon")).join(" ") == "1 2 3 4 5 6 7"
}
