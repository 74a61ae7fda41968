import test_tabs { BrowserTab, css, open_tab, role, wait }
import ../helpers { choose, titles }

with test_tabs

fn balloons(tab: BrowserTab) -> Text { tab.texts(css("dialog .balloon")).join(" ") }

test "an entry numbers the same parts in its drawing and its steps" {
  tab = open_tab("/?spot=ice-trough")
  wait(3s)
  expect balloons(tab) == "3 4 7"
  expect tab.texts(css(".removal .part-number")) == ["3", "4", "7"]
  expect tab.texts(css(".removal strong")) == ["Front panel", "Water curtain", "Water trough"]
  expect tab.is_visible("Out of reach today. Needs the machine locked out.")
  expect tab.is_visible("Ice machine · Spot E · Illustrative")
}

test "closing an entry, in any way, comes back to the same list" {
  tab = open_tab("/")
  choose(tab, "Mold")
  before = titles(tab)
  tab.click("Above the water curtain")
  expect tab.address() == "/?spot=ice-curtain" and tab.is_visible("Within reach today.")
  match each(0..3) {
    0 => tab.click("Close")
    1 => tab.press("escape")
    else => tab.back()
  }

  expect tab.count(role(:dialog)) == 0 and titles(tab) == before and tab.address() == "/"
}

test "the slider takes over from the animation, and grime shows only once it's bare" {
  tab = open_tab("/?spot=slicer-guard")
  wait(400ms)
  tab.type("Parts off", "3")
  wait(3s)
  expect balloons(tab) == "1 2 3" and tab.count(css("dialog use[data-soil]")) == 0
  tab.type("Parts off", "4")
  expect tab.count(css("dialog use[data-soil=food]")) == 1
}

test "the whole machine can be exploded, and put back" {
  tab = open_tab("/?spot=slicer-knob")
  tab.click("Whole machine")
  expect balloons(tab) == "1 2 3 4 5 6 7" and tab.value("Parts off") == "7"
  tab.click("Whole machine")
  expect balloons(tab) == "6"
}

test "a spot with nothing over it says so" {
  tab = open_tab("/?spot=hood-top")
  expect tab.is_visible("Nothing has to come off.") and tab.is_disabled("Parts off")
}

test "the wording can be copied" {
  tab = open_tab("/?spot=hood-cup")
  tab.click("Copy wording")
  expect tab.copied()
    == "The extraction hood's grease cup was full, and held dead insects. Empty and wash it daily."
}

test "a link to an unknown spot shows the catalog" {
  tab = open_tab("/?spot=nowhere")
  expect tab.count(role(:dialog)) == 0 and titles(tab).size == 34
}
