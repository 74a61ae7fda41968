import json
import random
import test_tabs { BrowserTab, css, open_blank_tab, open_tab, role }
import ./helpers {
  choose, chosen_access, chosen_settings, fall_behind, hear_save, hood_top_with, miss_save,
  open_sheets, open_with_save, open_with_text, saved_in, set_machine, settings_out_of_service,
  sheets_for, titles,
}
import ./rules/kit { Kit, Tool }
import ./saving/saved { Saved }

with test_tabs

test "unpacking a tool in a tab that's behind doesn't bring back access that she has lost" {
  tab = open_tab("/")
  choose(tab, "Locked out")
  choose(tab, "Meat slicer")
  miss_save(tab, Saved { kit: Kit { tools: [:wrench], access: :running } })
  choose(tab, "Wrench")
  expect titles(tab) == []
}

test "unticking Clean in a tab that's behind doesn't erase a newer Soiled" {
  tab = sheets_for(["On top of the hood"])
  tab.click("Clean: On top of the hood")
  miss_save(tab, hood_top_with(:soiled))
  tab.click("Clean: On top of the hood")
  expect tab.is_checked("Soiled: On top of the hood")
}

const kits = [
  Kit { tools: [:screwdriver, :wrench, :gloves], access: :isolated },
  Kit { tools: [:screwdriver, :hex_keys, :stool], access: :running },
]

test "each facet changes just its own part of the newest save" {
  set_time_limit(5m)
  at = each(0..2)
  seen = Saved { kit: kits[at] }
  newest = Saved { ..hood_top_with(:soiled), kit: kits[1 - at] }
  tab = open_tab("/")
  tab.type("Search", "flue")  // A short list is quicker to draw.
  for tool in Tool.all {
    fall_behind(tab, seen, newest)
    choose(tab, tool.label)
    is_packed = not seen.kit.tools.has(tool)
    expect saved_in(tab) == Saved { ..newest, kit: newest.kit.with_tool(tool, is_packed) }
  }

  for access in kit.Access.all.filter(other => other != seen.kit.access) {
    fall_behind(tab, seen, newest)
    choose(tab, access.label)
    expect saved_in(tab) == Saved { ..newest, kit: Kit { ..newest.kit, access } }
  }

  for name in ["Deep fryer", "Grease", "Low", "Up to 5 min"] {
    fall_behind(tab, seen, newest)
    choose(tab, name)
    expect saved_in(tab) == newest
  }
}

test "each box sets or clears just its own finding in the newest save" {
  set_time_limit(5m)
  findings: List<Finding?> = [none, :clean, :soiled]
  pressed = each(Finding.clean, :soiled)
  tab = open_tab("/?screen=sheets")
  for seen in findings {
    for newest in findings {
      fall_behind(tab, hood_top_with(seen), Saved { ..hood_top_with(newest), kit: kits[0] })
      tab.click("{pressed.label}: On top of the hood")
      left: Finding? = if seen != pressed {
        pressed
      } else if newest == pressed {
        none
      } else {
        newest
      }

      expect saved_in(tab) == Saved { ..hood_top_with(left), kit: kits[0] }
    }
  }
}

fn open_with_earlier_save() -> BrowserTab {
  tab = open_blank_tab()
  text = `{"kit":{"tools":["stool"],"access":"running"},"picks":["hood-top","hood-cup"],"findings":{"hood-top":"soiled"}}`
  tab.store(:local, "audit", text)
  tab.visit("/?screen=sheets")
  tab
}

test "an audit that an earlier version saved carries on, and moves with her next change" {
  tab = open_with_earlier_save()
  expect tab.is_checked("Soiled: On top of the hood")
  tab.click("Clean: Inside the grease cup")
  expect tab.stored(:local, "audit") is none
  tab.reload()
  expect tab.is_checked("Soiled: On top of the hood")
  expect tab.is_checked("Clean: Inside the grease cup")
  expect saved_in(tab).kit == Kit { tools: [:stool], access: :running }
}

test "an earlier version's audit is kept if there's no room to move it" {
  tab = open_with_earlier_save()
  tab.set_storage_full(true)
  tab.click("Clean: Inside the grease cup")
  expect tab.has_text(role(:alert), "couldn't be saved")
  tab.reload()
  expect tab.is_checked("Soiled: On top of the hood")
}

test "a first visit starts with the equipment in service" {
  tab = open_tab("/")
  expect chosen_access(tab) == ["In service"] and tab.is_visible("13 spots within reach")
  expect tab.texts(css("[name=access] ~ .count")) == ["13", "32", "49"]
}

test "a new audit keeps her bag, but not the last kitchen's access" {
  set_time_limit(120s)
  tab = open_tab("/")
  choose(tab, "Locked out")
  choose(tab, "Screwdriver")
  tab.click("Pick Behind the blade guard")
  tab.reload()
  expect chosen_access(tab) == ["Locked out"]

  before = saved_in(tab)
  open_sheets(tab)
  tab.click("New audit")
  tab.click("Cancel")
  expect saved_in(tab) == before and tab.is_visible("Sheets 1 spot")

  tab.click("New audit")
  tab.click("Clear them")
  expect tab.is_visible("No spots picked yet")
  tab.click("Catalog")
  if each(false, true) { tab.reload() }
  expect chosen_access(tab) == ["In service"] and tab.is_visible("11 spots within reach")
  expect tab.texts(css(".left-behind .name")) == ["Screwdriver"]
}

test "a saved audit keeps its access until New audit, which keeps only the newest bag" {
  set_time_limit(120s)
  access = kit.Access.all[each(0..kit.Access.all.size)]
  seen = Saved { ..hood_top_with(:soiled), kit: Kit { tools: [:wrench], access } }
  tab = open_with_save("/", seen)
  expect chosen_access(tab) == [Text(access.label)]
  open_sheets(tab)
  for newest in [seen.kit, kits[0], kits[1]] {
    fall_behind(tab, seen, Saved { ..seen, kit: newest })
    tab.click("New audit")
    expect tab.has_text(css("dialog"), "sets the access to “In service”. Your bag stays packed.")
    tab.click("Clear them")
    expect saved_in(tab) == Saved { kit: Kit { tools: newest.tools, access: :running } }
  }
}

const notice = "Your saved audit couldn't be read, so this one starts empty."

test "she's told that her save couldn't be read, until a change of hers is saved" {
  expect not open_tab("/", browser: "first visit").is_visible(notice)
  tab = open_with_text("/", `{"picks": [`)
  expect tab.is_visible(notice) and tab.is_visible("13 spots within reach")
  tab.reload()
  expect tab.is_visible(notice) and tab.is_visible("13 spots within reach")
  tab.click("Pick On top of the hood")
  expect not tab.is_visible(notice)
  tab.reload()
  expect not tab.is_visible(notice) and tab.is_visible("Sheets 1 spot")
}

test "a save that can't be read is left as it was, and gets the notice if it's this version's" {
  set_time_limit(120s)
  save = each("", "null", `{"picks":7}`, `{"kit":{"tools":["saw"],"access":"isolated"}}`)
  tab = open_with_text("/?screen=sheets", save)
  expect tab.is_visible(notice) and tab.is_visible("No spots picked yet")
  tab.click("Dismiss")
  expect tab.stored(:unsent, "audit") == save

  // `:local` is where earlier versions of the page saved.
  other = open_blank_tab(browser: "other")
  other.store(:local, "audit", save)
  other.visit("/?screen=sheets")
  expect not other.is_visible(notice) and other.is_visible("No spots picked yet")
  expect other.stored(:local, "audit") == save
}

test "every screen shows the notice once, where she can dismiss it, and doesn't print it" {
  set_time_limit(5m)
  (address, screen) =
    each(("/", "main"), ("/?screen=sheets", "main"), ("/?spot=hood-top", "dialog"))
  tab = open_with_text(address, "not json")
  expect tab.has_text(css(screen), notice) and tab.count(css("p", text: notice)) == 1
  tab.set_printing(true)
  expect not tab.is_visible(notice)
  tab.set_printing(false)
  tab.click("Dismiss")
  expect not tab.is_visible(notice) and tab.count(css("{screen}:focus-within")) == 1
  tab.press("escape")
  open_sheets(tab)
  expect not tab.is_visible(notice)
}

test "the notice outlasts all but a saved change, and then doesn't come back" {
  set_time_limit(120s)
  tab = open_with_text("/?spot=hood-top", "not json")
  tab.click("Close")
  choose(tab, "Dust")
  tab.set_storage_full(true)
  tab.click("Pick On top of the hood")
  open_sheets(tab)
  expect tab.is_visible(notice)
  tab.set_storage_full(false)
  tab.click("Clean: On top of the hood")
  expect not tab.is_visible(notice)
  tab.set_storage_full(true)
  tab.click("Soiled: On top of the hood")
  expect not tab.is_visible(notice)
  tab.reload()
  expect not tab.is_visible(notice) and tab.is_checked("Clean: On top of the hood")
}

test "dismissing one notice doesn't hide the next" {
  tab = open_with_text("/", "not json")
  tab.click("Dismiss")
  tab.click("Pick On top of the hood")
  tab.store(:unsent, "audit", "damaged again")
  expect tab.is_visible(notice)
}

test "an earlier version's audit doesn't take the place of a damaged one" {
  tab = open_with_earlier_save()
  tab.store(:unsent, "audit", "not json")
  if each(false, true) { tab.reload() }
  expect tab.is_visible(notice) and tab.is_visible("No spots picked yet")
}

test "damaged text where earlier versions saved raises no notice, and costs her no pick" {
  tab = sheets_for(["On top of the hood"])
  tab.store(:local, "audit", "not json", is_heard: false)
  tab.reload()
  expect not tab.is_visible(notice) and tab.is_visible("Sheets 1 spot")
}

test "an older save's access applies to all eight machines, and the rest of it is kept" {
  set_time_limit(120s)
  text = `{"kit":{"tools":["screwdriver","hex_keys","wrench","pick","gloves","stool"],"access":"off"},"picks":["slicer-guard"],"findings":{"slicer-guard":"soiled"}}`
  tab = open_with_text("/", text)
  expect chosen_access(tab) == ["Switched off"] and tab.is_visible("32 spots within reach")
  expect tab.texts(css("[name=risk] ~ .count")) == ["32", "11", "13", "8"]
  expect not tab.is_visible(notice)

  // Another tab locks out the slicer, and this one misses that save.
  newest = Saved { ..saved_in(tab), settings: Map.of_pairs([("slicer", :here(:isolated))]) }
  miss_save(tab, newest)
  set_machine(tab, "Deep fryer", "Not here")
  tab.reload()
  expect chosen_settings(tab)[..3]
    == ["Meat slicer: Locked out", "Ice machine: Switched off", "Deep fryer: Not here"]
  expect tab.is_visible("32 spots within reach")
  open_sheets(tab)
  expect tab.is_visible("Sheets 1 spot") and tab.is_checked("Soiled: Behind the blade guard")
}

test "setting them all in a tab that's behind goes by the machines that the newest save has" {
  tab = open_tab("/")
  seen = Saved { settings: Map.of_pairs([("hood", :absent)]) }
  newest = Saved { settings: Map.of_pairs([("fryer", :absent), ("hood", :here(:running))]) }
  fall_behind(tab, seen, newest)
  choose(tab, "Locked out")
  expect saved_in(tab).audit().kitchen.setting_of("fryer") == :absent
  expect saved_in(tab).audit().kitchen.setting_of("hood") == :here(:isolated)
}

const notes = `{"site":"Cafe","notes":["a week of notes"]}`

test "another page's data isn't taken for an audit, and outlasts all that she does" {
  set_time_limit(5m)
  other = each(notes, "[1,2]", `{}`, `{"picks":["ice-baffle"]}`, "not json")
  is_there_first = each(true, false)
  tab = open_blank_tab()
  if is_there_first { tab.store(:local, "audit", other) }
  tab.visit("/")
  expect settings_out_of_service(tab) == []
  expect tab.is_visible("13 spots within reach") and not tab.is_visible(notice)
  if is_there_first { expect tab.stored(:local, "audit") == other }

  tab.click("Pick Behind the bin baffle")
  if not is_there_first { tab.store(:local, "audit", other) }
  expect tab.stored(:local, "audit") == other
  tab.reload()
  expect tab.attribute("Pick Behind the bin baffle", "aria-pressed") == "true"
  expect tab.stored(:local, "audit") == other

  open_sheets(tab)
  tab.click("New audit")
  tab.click("Clear them")
  expect tab.is_visible("No spots picked yet") and tab.stored(:local, "audit") == other
}

test "an earlier version's audit opens with its access, and is gone after her next change" {
  set_time_limit(120s)
  tab = open_blank_tab()
  text = `{"kit":{"tools":["screwdriver","hex_keys","wrench","pick","gloves","stool"],"access":"off"},"picks":["slicer-guard"],"findings":{"slicer-guard":"soiled"}}`
  tab.store(:local, "audit", text)
  tab.visit("/")
  expect tab.is_visible("32 spots within reach")
  tab.click("Pick Behind the bin baffle")
  tab.reload()
  open_sheets(tab)
  expect tab.is_checked("Soiled: Behind the blade guard") and tab.stored(:local, "audit") is none
}

table Bag  | member: Str {
  whole    | `"kit":{"tools":["stool"],"access":"isolated"}`
  empty    | `"kit":{"tools":[],"access":"isolated"}`
  missing  | `"site":"Cafe"`
  null     | `"kit":null`
  word     | `"kit":"first aid"`
  toolless | `"kit":{"access":"isolated"}`
  unknown  | `"kit":{"tools":["saw"],"access":"isolated"}`
  partial  | `"kit":{"tools":["stool"]}`
}

table Rest | members: Str {
  nothing  | ""
  picks    | `,"picks":["hood-cup"]`
  notes    | `,"notes":["a week of notes"]`
  damaged  | `,"picks":7`
}

type Shape = record | in_a_list | cut_short

// Something that's kept where earlier versions saved.
data Kept { bag: Bag, rest: Rest, shape: Shape }

fn Kept.text(self) -> Text {
  record = `{` + @bag.member + @rest.members + `}`
  match @shape {
    :record => record
    :in_a_list => "[{record}]"
    :cut_short => record[..record.size - 1]
  }
}

fn Kept.is_audit(self) -> Bool {
  @bag is :whole | :empty and @rest != :damaged and @shape == :record
}

fn all_kept() -> List<Kept> {
  Bag.all.flat_map(bag => Rest.all.flat_map(rest => Shape.all.map(shape => Kept {
    bag,
    rest,
    shape,
  })))
}

test "what's where earlier versions saved is used, and later deleted, just if it's an audit" {
  set_time_limit(5m)
  tab = open_tab("/?screen=sheets")
  for kept in all_kept() {
    tab.store(:unsent, "audit", none)
    tab.store(:local, "audit", kept.text())
    is_used = kept.is_audit() and kept.rest == :picks
    expect tab.is_visible("Sheets 1 spot") == is_used and not tab.is_visible(notice)

    hear_save(tab, Saved {})
    expect tab.stored(:local, "audit") == if kept.is_audit() { none } else { kept.text() }
  }
}

type Step =
  | other_page_saves
  | earlier_version_saves
  | she_presses_pick
  | other_tab_saves
  | she_reloads
  | newer_save_is_lost

// This is one long walk, since opening a tab for each of many short ones is slow.
test "whenever another page saves, heard or not, its data stays as it left it" {
  set_time_limit(20m)
  audits = all_kept().filter(kept => kept.is_audit())
  others = all_kept().filter(kept => not kept.is_audit())
  tab = open_tab("/?screen=sheets&spot=hood-cup")
  var rng = random.new(1), theirs: Text? = none
  for _ in 0..300 {
    match Step.all[rng.below(Step.all.size)] {
      :other_page_saves => {
        theirs = others[rng.below(others.size)].text()
        tab.store(:local, "audit", theirs, is_heard: rng.below(2) == 0)
      }
      :earlier_version_saves => {
        theirs = none
        tab.store(:local, "audit", audits[rng.below(audits.size)].text())
      }
      :she_presses_pick => tab.click(css("dialog .pick"))
      :other_tab_saves => hear_save(tab, hood_top_with(:soiled))
      :she_reloads => tab.reload()
      :newer_save_is_lost => tab.store(:unsent, "audit", none)
    }

    if theirs is some(text) {
      expect tab.stored(:local, "audit") == text and tab.stored_keys(:local) == ["audit"]
    }

    expect not tab.is_visible(notice)
  }
}

test "data that replaced an earlier audit, unheard by this tab, isn't deleted in its place" {
  tab = open_with_earlier_save()
  tab.store(:local, "audit", notes, is_heard: false)
  tab.click("Clean: Inside the grease cup")
  expect tab.stored(:local, "audit") == notes and tab.is_checked("Soiled: On top of the hood")
}

const full_save = `{"kit":{"tools":["screwdriver","hex_keys","pick","gloves","stool"],"access":"running"},"settings":{"soft-serve":"absent","slicer":{"here":"isolated"}},"picks":["ice-baffle","slicer-guard"],"findings":{"ice-baffle":"clean","slicer-guard":"soiled"},"follow_ups":1}`

test "a save with every field opens with its bag, settings, picks and findings" {
  set_time_limit(120s)
  tab = open_with_text("/", full_save)
  expect tab.is_visible("18 spots within reach")
  expect tab.texts(css(".left-behind .name")) == ["Wrench"]
  expect settings_out_of_service(tab) == ["Meat slicer: Locked out", "Soft-serve freezer: Not here"]

  open_sheets(tab)
  expect tab.is_visible("2 sheets, 11 min in all") and tab.is_visible("Follow-up audit")
  expect tab.is_checked("Clean: Behind the bin baffle")
  expect tab.is_checked("Soiled: Behind the blade guard")

  // Taking a tick back and making it again writes the very same text.
  for _ in 0..2 { tab.click("Soiled: Behind the blade guard") }
  expect tab.stored(:unsent, "audit") == full_save
}

test "a field that a save lacks is read as it always was, and its members may be in any order" {
  full_bag = Kit { tools: Tool.all.list(), access: :off }
  expect json.decode<Saved>(`{}`)
    == Saved { kit: full_bag, settings: Map(), picks: [], findings: Map(), follow_ups: 0 }
  expect json.decode<Saved>(`{"picks":["hood-top"],"kit":{"access":"running","tools":["wrench"]}}`)
    == Saved { kit: Kit { tools: [:wrench], access: :running }, picks: ["hood-top"] }

  tab = open_with_text("/", `{"picks":["hood-top"],"findings":{"hood-top":"soiled"}}`)
  expect chosen_access(tab) == ["Switched off"] and tab.is_visible("32 spots within reach")
  open_sheets(tab)
  expect tab.is_checked("Soiled: On top of the hood")
  tab.click("Follow-up audit")
  tab.click("Start follow-up")
  in_service = Kit { ..full_bag, access: :running }
  expect saved_in(tab) == Saved { kit: in_service, picks: ["hood-top"], follow_ups: 1 }
}
