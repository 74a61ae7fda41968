import test_tabs { BrowserTab, css, open_tab }
import ./helpers { choose, open_sheets, open_with_access, open_with_save, set_machine }
import ./saving/saved { Saved, SavedKit }

with test_tabs

test "the first audit in README.md runs as it's shown" {
  set_time_limit(120s)
  tab = open_tab("/")
  expect tab.is_visible("13 spots within reach")
  set_machine(tab, "Meat slicer", "Switched off")
  expect tab.is_visible("18 spots within reach")
  choose(tab, "Screwdriver")
  expect tab.is_visible("16 spots within reach")
  for name in ["Behind the blade guard", "Pick Behind the blade guard", "Close"] { tab.click(name) }

  tab.click("Plan my visit")
  tab.type("Minutes I have", "10")
  expect tab.is_visible("Adds 3 spots: 2 high, 1 medium, 0 low. 10 min in all.")
  tab.click("Add these picks")
  open_sheets(tab)
  expect tab.is_visible("2 sheets, 10 min in all")
  tab.click("Print")
  expect tab.texts(css(".teardown h3")) == ["Meat slicer", "Ice machine"]

  tab.click("Soiled: Behind the blade guard")
  tab.click("Clean: Under the sharpener")
  tab.click("Copy report")
  expect tab.copied() == """
    Illustrative wording. Check it against what you saw.
    Behind the blade guard (Meat slicer): Dried meat residue was found on the slicer blade behind its guard. This surface touches ready-to-eat food. Strip, clean and sanitize it before further use.
    Between the pusher's teeth (Meat slicer): Not inspected.
    Under the sharpener (Meat slicer): Inspected and found clean.
    Along the bin door's hinge (Ice machine): Not inspected.
    """
}

test "a card says what its spot takes, counting every part in the way" {
  tab = open_with_access("/", :off)

  // The pusher, carriage and sharpener take a minute each, the guard two, and the look one.
  expect tab.texts(css(".spot-card .words", showing: "Behind the blade guard"))
    == ["Meat slicer Behind the blade guard High risk Food residue 6 min Switched off Cut gloves"]
}

test "the page says that it's all invented" {
  expect open_tab("/").has_text(css("footer"), "invented, as an illustration")
}

test "only the link to the screen that's showing is marked as the current page" {
  tab = open_tab("/")
  expect tab.texts(css("nav [aria-current]")) == ["Catalog"]
  expect tab.attribute("Catalog", "aria-current") == "page"
  tab.click("Sheets")
  expect tab.texts(css("nav [aria-current]")) == ["Sheets"]
  expect tab.attribute("Sheets", "aria-current") == "page"
}

test "nothing panics under random use, from any screen" {
  set_time_limit(5m)
  tab = open_with_access("/", :off)
  tab.click("Pick Behind the blade guard")
  tab.visit(each("/", "/?spot=ice-spray", "/?screen=sheets"))
  tab.run_random_steps(30)
}

// Presses a key many times, and expects that a bar never covers the middle of what has the focus.
fn expect_focus_in_sight(tab: BrowserTab, key: Str, presses: Int, bar: Str) {
  focused = css(":focus:not({bar}, {bar} *)")
  var stops = 0
  for _ in 0..presses {
    tab.press(key)
    if tab.count(focused) == 0 { continue }
    (focus, cover) = (tab.bounding_box(focused), tab.bounding_box(css(bar)))
    expect not (cover.y <= focus.y + focus.height / 2.0 <= cover.y + cover.height)
    stops += 1
  }

  expect stops > presses / 3
}

test "tabbing back up the sheets never hides the focus under the masthead" {
  set_time_limit(5m)
  picks: List<Text> = ["hood-top", "hood-cup", "hood-plenum", "hood-gutter", "hood-lamp"]
  tab = open_with_save("/?screen=sheets", Saved { picks })
  tab.resize(1000, 400)
  tab.focus("Copy report")
  expect_focus_in_sight(tab, "shift+tab", 20, ".masthead")
}

test "no bar hides the focus in the catalog, an entry or the drawer, going either way" {
  set_time_limit(5m)
  (address, bar, width, height) = each(
    ("/", ".masthead", 700, 500),
    ("/?spot=ice-spray", ".entry header", 1280, 500),
    ("/", ".done", 700, 400),
  )

  // An empty bag leaves few cards, which are slow to lay out.
  tab = open_with_save(address, Saved { kit: SavedKit { tools: [], access: :running } })
  tab.resize(width, height)
  if bar == ".done" { tab.click("Bag and filters") }
  for key in ["tab", "shift+tab"] { expect_focus_in_sight(tab, key, 16, bar) }
}
