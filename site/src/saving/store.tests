// What each press does in a tab that has missed another tab's save.
import test_tabs { css, open_tab }
import ../helpers {
  choose, chosen_access, fall_behind, hood_top_with, miss_save, open_sheets, open_with_save,
  saved_in, sheets_for, titles,
}
import ../rules/checklist { Finding }
import ../rules/kit { Access, Tool }
import ./saved { SavedKit }

with test_tabs

test "unpacking a tool in a tab that's behind doesn't bring back access that she has lost" {
  tab = open_tab("/")
  choose(tab, "Locked out")
  choose(tab, "Meat slicer")
  miss_save(tab, Saved { kit: SavedKit { tools: [:wrench], access: :running } })
  choose(tab, "Wrench")
  expect titles(tab) == []
}

test "unticking Clean in a tab that's behind doesn't erase a newer Soiled" {
  tab = sheets_for(["On top of the hood"])
  tab.click("Clean: On top of the hood")
  miss_save(tab, hood_top_with(:soiled))
  tab.click("Clean: On top of the hood")
  expect tab.is_checked("Soiled: On top of the hood")
}

const kits = [
  SavedKit { tools: [:screwdriver, :wrench, :gloves], access: :isolated },
  SavedKit { tools: [:screwdriver, :hex_keys, :stool], access: :running },
]

test "each facet changes just its own part of the newest save" {
  set_time_limit(5m)
  at = each(0..2)
  seen = Saved { kit: kits[at] }
  newest = Saved { ..hood_top_with(:soiled), kit: kits[1 - at] }
  tab = open_tab("/")
  tab.type("Search", "flue")  // A short list is quicker to draw.
  for tool in Tool.all {
    fall_behind(tab, seen, newest)
    choose(tab, tool.label)
    var tools = newest.kit.tools.filter(other => other != tool)
    if not seen.kit.tools.has(tool) { tools.push(tool) }
    expect saved_in(tab) == Saved { ..newest, kit: SavedKit { ..newest.kit, tools } }
  }

  for access in Access.all.filter(other => other != seen.kit.access) {
    fall_behind(tab, seen, newest)
    choose(tab, access.label)
    expect saved_in(tab) == Saved { ..newest, kit: SavedKit { ..newest.kit, access } }
  }

  for name in ["Deep fryer", "Grease", "Low", "Up to 5 min"] {
    fall_behind(tab, seen, newest)
    choose(tab, name)
    expect saved_in(tab) == newest
  }
}

test "setting them all in a tab that's behind goes by the machines that the newest save has" {
  tab = open_tab("/")
  seen = Saved { settings: Map.of_pairs([("hood", :absent)]) }
  newest = Saved { settings: Map.of_pairs([("fryer", :absent), ("hood", :here(:running))]) }
  fall_behind(tab, seen, newest)
  choose(tab, "Locked out")
  expect saved_in(tab).audit().kitchen.setting_of("fryer") == :absent
  expect saved_in(tab).audit().kitchen.setting_of("hood") == :here(:isolated)
}

test "each box sets or clears just its own finding in the newest save" {
  set_time_limit(5m)
  findings: List<Finding?> = [none, :clean, :soiled]
  pressed = each(Finding.clean, :soiled)
  tab = open_tab("/?screen=sheets")
  for seen in findings {
    for newest in findings {
      fall_behind(tab, hood_top_with(seen), Saved { ..hood_top_with(newest), kit: kits[0] })
      tab.click("{pressed.label}: On top of the hood")
      left: Finding? = if seen != pressed {
        pressed
      } else if newest == pressed {
        none
      } else {
        newest
      }

      expect saved_in(tab) == Saved { ..hood_top_with(left), kit: kits[0] }
    }
  }
}

test "a saved audit keeps its access until New audit, which keeps only the newest bag" {
  set_time_limit(120s)
  access = Access.all[each(0..kit.Access.all.size)]
  seen = Saved { ..hood_top_with(:soiled), kit: SavedKit { tools: [:wrench], access } }
  tab = open_with_save("/", seen)
  expect chosen_access(tab) == [Text(access.label)]
  open_sheets(tab)
  for newest in [seen.kit, kits[0], kits[1]] {
    fall_behind(tab, seen, Saved { ..seen, kit: newest })
    tab.click("New audit")
    expect tab.has_text(css("dialog"), "sets the access to “In service”. Your bag stays packed.")
    tab.click("Clear them")
    expect saved_in(tab) == Saved { kit: SavedKit { tools: newest.tools, access: :running } }
  }
}
