import test_tabs { css, open_tab }
import ../helpers { choose, hood_top_with, miss_save, open_sheets, open_with_save, sheets_for }
import ../rules/kit { Access, Tool }
import ../saving/saved { Saved, SavedKit }

with test_tabs

test "the report has a spot's wording only if she found it soiled" {
  tab = sheets_for(["On top of the hood", "Inside the grease cup", "Inside the lamp"])
  tab.click("Clean: On top of the hood")
  tab.click("Soiled: Inside the grease cup")
  tab.reload()
  tab.click("Copy report")
  expect tab.copied() == """
    Illustrative wording. Check it against what you saw.
    On top of the hood (Extraction hood): Inspected and found clean.
    Inside the grease cup (Extraction hood): The extraction hood's grease cup was full, and held dead insects. Empty and wash it daily.
    Inside the lamp (Extraction hood): Not inspected.
    """
}

test "a spot is never both clean and soiled, and a tick can be taken back" {
  tab = sheets_for(["Inside the flue"])
  tab.click("Soiled: Inside the flue")
  tab.click("Clean: Inside the flue")
  expect tab.is_checked("Clean: Inside the flue") and not tab.is_checked("Soiled: Inside the flue")
  tab.click("Clean: Inside the flue")
  expect tab.texts(css(".wording")) == ["Inside the flue (Deep fryer): Not inspected."]
}

test "losing access keeps what she has seen, and explains what she hasn't" {
  tab = sheets_for(["Inside the base", "Inside the flue"])
  tab.click("Clean: Inside the base")
  tab.click("Catalog")
  choose(tab, "In service")
  open_sheets(tab)
  expect tab.is_checked("Clean: Inside the base")
  expect tab.texts(css(".wording")) == [
    "Inside the base (Meat slicer): Inspected and found clean.",
    "Inside the flue (Deep fryer): Not inspected. Needs the machine locked out.",
  ]
}

test "no finding carries over to a new audit, or outlasts its pick" {
  tab = sheets_for(["Inside the flue"])
  tab.click("Soiled: Inside the flue")
  if each(true, false) {
    tab.click("New audit")
    tab.click("Clear them")
  } else {
    tab.click("Drop Inside the flue")
    tab.click("Drop both")
  }

  tab.click("Browse the catalog")
  choose(tab, "Locked out")
  tab.click("Pick Inside the flue")
  open_sheets(tab)
  expect not tab.is_checked("Soiled: Inside the flue")
}

test "backing out of a new audit clears nothing" {
  tab = sheets_for(["Inside the flue"])
  tab.click("New audit")
  expect tab.has_text(css("dialog"), "This clears every pick and finding.")
  tab.press("escape")
  expect tab.texts(css(".teardown h3")) == ["Deep fryer"]
}

test "two tabs add to the same audit" {
  tab = sheets_for(["Inside the flue"])
  other = open_tab("/")
  tab.click("Clean: Inside the flue")
  other.click("Pick Inside the lamp")
  expect tab.is_visible("Sheets 2 spots") and tab.is_checked("Clean: Inside the flue")
}

test "a saved finding that has no pick isn't reported once the spot is picked" {
  tab = open_with_save("/", Saved { ..hood_top_with(:soiled), picks: [] })
  tab.click("Pick On top of the hood")
  open_sheets(tab)
  expect tab.texts(css(".wording")) == ["On top of the hood (Extraction hood): Not inspected."]
}

test "a stray finding doesn't cost her the rest of the save" {
  findings = Map<Text, Finding>.of_pairs([("hood-cup", :soiled), ("hood-top", :clean)])
  tab = open_with_save("/?screen=sheets", Saved { picks: ["hood-top"], findings })
  expect tab.texts(css(".wording"))
    == ["On top of the hood (Extraction hood): Inspected and found clean."]
}

test "a tick in a tab that slept through a new audit doesn't get into that audit" {
  tab = sheets_for(["On top of the hood"])
  miss_save(tab, Saved { picks: [] })
  tab.click("Soiled: On top of the hood")
  tab.click("Browse the catalog")
  tab.click("Pick On top of the hood")
  open_sheets(tab)
  expect tab.texts(css(".wording")) == ["On top of the hood (Extraction hood): Not inspected."]
}

test "a stray press on Picked doesn't cost her a finding" {
  tab = sheets_for(["Inside the flue"])
  tab.click("Soiled: Inside the flue")
  tab.click("Catalog")
  tab.click("Pick Inside the flue")
  expect tab.has_text(css("dialog"), "a finding for “Inside the flue”")
  tab.press("escape")
  open_sheets(tab)
  expect tab.is_visible("Sheets 1 spot") and tab.is_checked("Soiled: Inside the flue")
}

test "an entry asks too before it drops a finding, and stays open either way" {
  tab = sheets_for(["Inside the flue", "Inside the lamp"])
  tab.click("Clean: Inside the flue")
  tab.click("Inside the flue")
  tab.click("Pick Inside the flue")
  (answer, lines) = each(("Cancel", 2), ("Drop both", 1))
  tab.click(answer)
  tab.click("Close")
  expect tab.count(css(".wording")) == lines
}

test "she's asked before dropping a finding that this tab hasn't heard of" {
  tab = sheets_for(["On top of the hood"])
  miss_save(tab, hood_top_with(:soiled))
  tab.click("Drop On top of the hood")
  tab.click("Cancel")
  expect tab.is_checked("Soiled: On top of the hood")
}

test "a finding that's unticked by mistake can be put back, though its spot is now out of reach" {
  tab = sheets_for(["Inside the flue"])
  tab.click("Soiled: Inside the flue")
  tab.click("Catalog")
  choose(tab, "In service")
  open_sheets(tab)
  tab.click("Soiled: Inside the flue")
  tab.click("Soiled: Inside the flue")
  expect tab.is_checked("Soiled: Inside the flue")
}

test "the boxes of a spot that she has inspected follow every press, whatever her kit is now" {
  set_time_limit(5m)
  kit = SavedKit { tools: each([], Tool.all.list()), access: Access.all[each(0..Access.all.size)] }
  first = each(Finding.clean, :soiled)
  save = Saved { kit, picks: ["fryer-flue"], findings: Map.of_pairs([("fryer-flue", first)]) }
  tab = open_with_save("/?screen=sheets", save)

  // This presses each box with itself ticked, with the other ticked, and with neither.
  var ticked: Finding? = first
  for pressed in [Finding.clean, :soiled, :soiled, :soiled, :clean, :clean, :clean] {
    tab.click("{pressed.label}: Inside the flue")
    ticked = if ticked == pressed { none } else { pressed }
    for box in Finding.all {
      expect tab.is_checked("{box.label}: Inside the flue") == (ticked == box)
    }
  }
}

test "a copied report and a copied wording both say that they're illustrative" {
  mark = "Illustrative wording. Check it against what you saw."
  tab = open_tab("/")
  choose(tab, "Switched off")
  tab.click("Pick Behind the blade guard")
  open_sheets(tab)
  tab.click("Clean: Behind the blade guard")
  tab.click("Copy report")
  expect tab.copied() == "{mark}\nBehind the blade guard (Meat slicer): Inspected and found clean."
  expect tab.texts(css(".draft p")).count(text => text == mark) == 1
  tab.click("Behind the blade guard")
  tab.click("Copy wording")
  copied = tab.copied() else panic("nothing was copied")
  expect copied.starts_with("{mark}\nDried meat residue was found")
}
