import test_tabs { BrowserTab, css, open_tab, role, wait }
import ../helpers { choose, open_with_access, titles }

with test_tabs

fn balloons(tab: BrowserTab) -> Text { tab.texts(css("dialog .balloon")).join(" ") }

test "an entry numbers the same parts in its drawing and its steps" {
  tab = open_with_access("/?spot=ice-trough", :off)
  wait(3s)
  expect balloons(tab) == "3 4 7"
  expect tab.texts(css(".removal .part-number")) == ["3", "4", "7"]
  expect tab.texts(css(".removal strong")) == ["Front panel", "Water curtain", "Water trough"]
  expect tab.is_visible("Out of reach today. Needs the machine locked out.")
  expect tab.is_visible("Ice machine · Spot E · Illustrative")
}

test "closing an entry, in any way, comes back to the same list" {
  tab = open_with_access("/", :off)
  choose(tab, "Mold")
  before = titles(tab)
  tab.click("Above the water curtain")
  expect tab.address() == "/?spot=ice-curtain" and tab.is_visible("Within reach today.")
  match each(0..3) {
    0 => tab.click("Close")
    1 => tab.press("escape")
    else => tab.back()
  }

  expect tab.count(role(:dialog)) == 0 and titles(tab) == before and tab.address() == "/"
}

test "the slider takes over from the animation, and grime shows only once it's bare" {
  tab = open_tab("/?spot=slicer-guard")
  wait(400ms)
  tab.type("Parts off", "3")
  wait(3s)
  expect balloons(tab) == "1 2 3" and tab.count(css("dialog use[data-soil]")) == 0
  tab.type("Parts off", "4")
  expect tab.count(css("dialog use[data-soil=food]")) == 1
}

test "with reduced motion an entry opens with its parts already off, and otherwise with none" {
  set_time_limit(120s)
  is_reduced = each(true, false)
  tab = open_tab("/")
  tab.set_reduced_motion(is_reduced)
  tab.click("Behind the bin baffle")
  expect (tab.value("Parts off"), balloons(tab))
    == if is_reduced { ("2", "1 2") } else { ("0", "") }
  expect tab.is_visible(css("dialog use[data-soil=slime]")) == is_reduced
}

test "the whole machine can be exploded, and put back" {
  tab = open_tab("/?spot=slicer-knob")
  tab.click("Whole machine")
  expect balloons(tab) == "1 2 3 4 5 6 7" and tab.value("Parts off") == "7"
  tab.click("Whole machine")
  expect balloons(tab) == "6"
}

test "a spot with nothing over it says so" {
  tab = open_tab("/?spot=hood-top")
  expect tab.is_visible("Nothing has to come off.") and tab.is_disabled("Parts off")
}

test "the wording can be copied" {
  tab = open_tab("/?spot=hood-cup")
  expect not tab.is_visible("Copied.")
  tab.click("Copy wording")
  expect tab.is_visible("Copied.")
  expect tab.copied() == """
    Illustrative wording. Check it against what you saw.
    The extraction hood's grease cup was full, and held dead insects. Empty and wash it daily.
    """
}

test "a link to an unknown spot shows the catalog" {
  tab = open_with_access("/?spot=nowhere", :off)
  expect tab.count(role(:dialog)) == 0 and titles(tab).size == 32
}

test "a part in the way is tinted while it's on, and moves when it comes off" {
  tab = open_tab("/?spot=slicer-stones")
  tab.set_reduced_motion(true)
  sharpener = css("dialog .piece.lit")
  tab.type("Parts off", "1")
  lifted = tab.bounding_box(sharpener)
  tab.type("Parts off", "0")
  expect tab.bounding_box(sharpener).y > lifted.y + 40.0
}

test "each passage is under its own heading" {
  passages = open_tab("/?spot=hood-cup").texts(css(".prose section"))
  expect passages[1].starts_with("Why it hides here It's out of sight at the end of the line")
  expect passages[3].starts_with("What neglect looks like Rancid oil up to the brim")
}

test "she isn't sent to the fryer's wiring while it's still plugged in" {
  tab = open_with_access("/?spot=fryer-controls", :off)
  expect tab.texts(css("dialog .caution b")) == ["First have the machine locked out."]
  expect tab.is_visible("Out of reach today. Needs the machine locked out.")
}

test "an entry gives its spot's risk" {
  tab = open_with_access("/", :off)
  tab.click("Inside the wash arm's jets")
  expect tab.texts(css(".verdict .tags")) == ["High risk Scale 5 min Switched off"]
  tab.visit("/?spot=slicer-slot")
  expect tab.texts(css(".verdict .risk")) == ["Low risk"]
}

test "an entry prints as it will end up, while on the screen its parts come off one by one" {
  set_time_limit(120s)
  tab = open_tab("/?spot=slicer-ring")
  wait(700ms)
  tab.set_printing(true)
  expect balloons(tab) == "1 2 3 4 5" and tab.is_visible(css("dialog use[data-soil]"))
  tab.set_printing(false)
  expect balloons(tab) == "1 2" and not tab.is_visible(css("dialog use[data-soil]"))
  wait(300ms)
  expect balloons(tab) == "1 2 3"

  tab.type("Parts off", "2")
  tab.set_printing(true)
  expect balloons(tab) == "1 2" and not tab.is_visible(css("dialog use[data-soil]"))
}

test "on a phone, the zoom buttons are clear of the cup and the knob, which are as large as ever" {
  set_time_limit(120s)
  tab = open_tab("/?spot={each("hood-cup", "slicer-knob")}")
  tab.set_reduced_motion(true)
  tab.resize(390, 844)
  wait(1s)
  drawing = tab.bounding_box(css("dialog .figure"))
  expect drawing.width >= 340.0 and drawing.height >= 272.0
  for button in ["Zoom in", "Zoom out", "Show all"] {
    for drawn in [".piece.lit", ".piece[data-soil]", ".pin", ".balloon"] {
      boxes = tab.bounding_boxes(css("dialog {drawn}"))
      expect not boxes.any(box => box.overlaps(tab.bounding_box(button)))
    }
  }
}

test "the keyboard reaches the zoom buttons, and a drawing that's zoomed in can be dragged" {
  set_time_limit(120s)
  tab = open_tab("/?spot=hood-gutter")
  tab.set_reduced_motion(true)
  wait(1s)
  (frame, drawing) = (role(:group, "Drawing"), css("dialog .figure"))
  whole = tab.bounding_box(drawing)
  tab.press_in(frame, "tab")
  expect tab.is_focused("Zoom in")
  tab.press("enter")
  zoomed = tab.bounding_box(drawing)
  expect (zoomed.width - 2.0 * whole.width).abs() < 1.0

  tab.point_at(frame, 200.0, 200.0)
  tab.pointer_down()
  tab.point_at(frame, 150.0, 170.0)
  tab.pointer_up()
  dragged = tab.bounding_box(drawing)
  expect (zoomed.x - dragged.x - 50.0).abs() < 1.0 and (zoomed.y - dragged.y - 30.0).abs() < 1.0

  tab.press_in("Zoom in", "tab")
  expect tab.is_focused("Zoom out")
  tab.press("enter")
  expect tab.bounding_box(drawing) == whole
}

test "zooming in twice makes a drawing four times as wide, and Show all puts it back" {
  set_time_limit(120s)
  tab = open_tab("/")
  tab.click("36 ruled out by today's bag and access")
  tab.click("Along the gutter")
  wait(2s)
  drawing = css("dialog .figure")
  whole = tab.bounding_box(drawing)
  for _ in 0..2 { tab.click("Zoom in") }
  wait(1s)
  expect (tab.bounding_box(drawing).width - 4.0 * whole.width).abs() < 1.0
  tab.click("Show all")
  wait(1s)
  expect tab.bounding_box(drawing) == whole
}
