import test_tabs { css, open_blank_tab, open_tab }
import ../helpers { choose, notice, open_sheets, open_with_text }

with test_tabs

test "she's told that her save couldn't be read, until a change of hers is saved" {
  expect not open_tab("/", browser: "first visit").is_visible(notice)
  tab = open_with_text("/", `{"picks": [`)
  expect tab.is_visible(notice) and tab.is_visible("13 spots within reach")
  tab.reload()
  expect tab.is_visible(notice) and tab.is_visible("13 spots within reach")
  tab.click("Pick On top of the hood")
  expect not tab.is_visible(notice)
  tab.reload()
  expect not tab.is_visible(notice) and tab.is_visible("Sheets 1 spot")
}

test "a save that can't be read is left as it was, and gets the notice if it's this version's" {
  set_time_limit(120s)
  save = each("", "null", `{"picks":7}`, `{"kit":{"tools":["saw"],"access":"isolated"}}`)
  tab = open_with_text("/?screen=sheets", save)
  expect tab.is_visible(notice) and tab.is_visible("No spots picked yet")
  tab.click("Dismiss")
  expect tab.stored(:unsent, "audit") == save

  // `:local` is where earlier versions of the page saved.
  other = open_blank_tab(browser: "other")
  other.store(:local, "audit", save)
  other.visit("/?screen=sheets")
  expect not other.is_visible(notice) and other.is_visible("No spots picked yet")
  expect other.stored(:local, "audit") == save
}

test "every screen shows the notice once, where she can dismiss it, and doesn't print it" {
  set_time_limit(5m)
  (address, screen) =
    each(("/", "main"), ("/?screen=sheets", "main"), ("/?spot=hood-top", "dialog"))
  tab = open_with_text(address, "not json")
  expect tab.has_text(css(screen), notice) and tab.count(css("p", text: notice)) == 1
  tab.set_printing(true)
  expect not tab.is_visible(notice)
  tab.set_printing(false)
  tab.click("Dismiss")
  expect not tab.is_visible(notice) and tab.count(css("{screen}:focus-within")) == 1
  tab.press("escape")
  open_sheets(tab)
  expect not tab.is_visible(notice)
}

test "the notice outlasts all but a saved change, and then doesn't come back" {
  set_time_limit(120s)
  tab = open_with_text("/?spot=hood-top", "not json")
  tab.click("Close")
  choose(tab, "Dust")
  tab.set_storage_full(true)
  tab.click("Pick On top of the hood")
  open_sheets(tab)
  expect tab.is_visible(notice)
  tab.set_storage_full(false)
  tab.click("Clean: On top of the hood")
  expect not tab.is_visible(notice)
  tab.set_storage_full(true)
  tab.click("Soiled: On top of the hood")
  expect not tab.is_visible(notice)
  tab.reload()
  expect not tab.is_visible(notice) and tab.is_checked("Clean: On top of the hood")
}

test "dismissing one notice doesn't hide the next" {
  tab = open_with_text("/", "not json")
  tab.click("Dismiss")
  tab.click("Pick On top of the hood")
  tab.store(:unsent, "audit", "damaged again")
  expect tab.is_visible(notice)
}
