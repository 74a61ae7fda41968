// What the page does with whatever is where earlier versions saved.
import random
import test_tabs { BrowserTab, css, open_blank_tab, open_tab, role }
import ../helpers {
  hear_save, hood_top_with, notice, open_sheets, saved_in, settings_out_of_service, sheets_for,
}

with test_tabs

fn open_with_earlier_save() -> BrowserTab {
  tab = open_blank_tab()
  text = `{"kit":{"tools":["stool"],"access":"running"},"picks":["hood-top","hood-cup"],"findings":{"hood-top":"soiled"}}`
  tab.store(:local, "audit", text)
  tab.visit("/?screen=sheets")
  tab
}

test "an audit that an earlier version saved carries on, and moves with her next change" {
  tab = open_with_earlier_save()
  expect tab.is_checked("Soiled: On top of the hood")
  tab.click("Clean: Inside the grease cup")
  expect tab.stored(:local, "audit") is none
  tab.reload()
  expect tab.is_checked("Soiled: On top of the hood")
  expect tab.is_checked("Clean: Inside the grease cup")
  expect saved_in(tab).kit == SavedKit { tools: [:stool], access: :running }
}

test "an earlier version's audit opens with its access, and is gone after her next change" {
  set_time_limit(120s)
  tab = open_blank_tab()
  text = `{"kit":{"tools":["screwdriver","hex_keys","wrench","pick","gloves","stool"],"access":"off"},"picks":["slicer-guard"],"findings":{"slicer-guard":"soiled"}}`
  tab.store(:local, "audit", text)
  tab.visit("/")
  expect tab.is_visible("32 spots within reach")
  tab.click("Pick Behind the bin baffle")
  tab.reload()
  open_sheets(tab)
  expect tab.is_checked("Soiled: Behind the blade guard") and tab.stored(:local, "audit") is none
}

test "an earlier version's audit is kept if there's no room to move it" {
  tab = open_with_earlier_save()
  tab.set_storage_full(true)
  tab.click("Clean: Inside the grease cup")
  expect tab.has_text(role(:alert), "couldn't be saved")
  tab.reload()
  expect tab.is_checked("Soiled: On top of the hood")
}

test "an earlier version's audit doesn't take the place of a damaged one" {
  tab = open_with_earlier_save()
  tab.store(:unsent, "audit", "not json")
  if each(false, true) { tab.reload() }
  expect tab.is_visible(notice) and tab.is_visible("No spots picked yet")
}

test "damaged text where earlier versions saved raises no notice, and costs her no pick" {
  tab = sheets_for(["On top of the hood"])
  tab.store(:local, "audit", "not json", is_heard: false)
  tab.reload()
  expect not tab.is_visible(notice) and tab.is_visible("Sheets 1 spot")
}

const notes = `{"site":"Cafe","notes":["a week of notes"]}`

test "another page's data isn't taken for an audit, and outlasts all that she does" {
  set_time_limit(5m)
  other = each(notes, "[1,2]", `{}`, `{"picks":["ice-baffle"]}`, "not json")
  is_there_first = each(true, false)
  tab = open_blank_tab()
  if is_there_first { tab.store(:local, "audit", other) }
  tab.visit("/")
  expect settings_out_of_service(tab) == []
  expect tab.is_visible("13 spots within reach") and not tab.is_visible(notice)
  if is_there_first { expect tab.stored(:local, "audit") == other }

  tab.click("Pick Behind the bin baffle")
  if not is_there_first { tab.store(:local, "audit", other) }
  expect tab.stored(:local, "audit") == other
  tab.reload()
  expect tab.attribute("Pick Behind the bin baffle", "aria-pressed") == "true"
  expect tab.stored(:local, "audit") == other

  open_sheets(tab)
  tab.click("New audit")
  tab.click("Clear them")
  expect tab.is_visible("No spots picked yet") and tab.stored(:local, "audit") == other
}

test "data that replaced an earlier audit, unheard by this tab, isn't deleted in its place" {
  tab = open_with_earlier_save()
  tab.store(:local, "audit", notes, is_heard: false)
  tab.click("Clean: Inside the grease cup")
  expect tab.stored(:local, "audit") == notes and tab.is_checked("Soiled: On top of the hood")
}

table Bag  | member: Str {
  whole    | `"kit":{"tools":["stool"],"access":"isolated"}`
  empty    | `"kit":{"tools":[],"access":"isolated"}`
  missing  | `"site":"Cafe"`
  null     | `"kit":null`
  word     | `"kit":"first aid"`
  toolless | `"kit":{"access":"isolated"}`
  unknown  | `"kit":{"tools":["saw"],"access":"isolated"}`
  partial  | `"kit":{"tools":["stool"]}`
}

table Rest | members: Str {
  nothing  | ""
  picks    | `,"picks":["hood-cup"]`
  notes    | `,"notes":["a week of notes"]`
  damaged  | `,"picks":7`
}

type Shape = record | in_a_list | cut_short

// Something that's kept where earlier versions saved.
data Kept { bag: Bag, rest: Rest, shape: Shape }

fn Kept.text(self) -> Text {
  record = `{` + @bag.member + @rest.members + `}`
  match @shape {
    :record => record
    :in_a_list => "[{record}]"
    :cut_short => record[..record.size - 1]
  }
}

fn Kept.is_audit(self) -> Bool {
  @bag is :whole | :empty and @rest != :damaged and @shape == :record
}

fn all_kept() -> List<Kept> {
  Bag.all.flat_map(bag => Rest.all.flat_map(rest => Shape.all.map(shape => Kept {
    bag,
    rest,
    shape,
  })))
}

test "what's where earlier versions saved is used, and later deleted, just if it's an audit" {
  set_time_limit(5m)
  tab = open_tab("/?screen=sheets")
  for kept in all_kept() {
    tab.store(:unsent, "audit", none)
    tab.store(:local, "audit", kept.text())
    is_used = kept.is_audit() and kept.rest == :picks
    expect tab.is_visible("Sheets 1 spot") == is_used and not tab.is_visible(notice)

    hear_save(tab, Saved {})
    expect tab.stored(:local, "audit") == if kept.is_audit() { none } else { kept.text() }
  }
}

type Step =
  | other_page_saves
  | earlier_version_saves
  | she_presses_pick
  | other_tab_saves
  | she_reloads
  | newer_save_is_lost

// This is one long walk, since opening a tab for each of many short ones is slow.
test "whenever another page saves, heard or not, its data stays as it left it" {
  set_time_limit(20m)
  audits = all_kept().filter(kept => kept.is_audit())
  others = all_kept().filter(kept => not kept.is_audit())
  tab = open_tab("/?screen=sheets&spot=hood-cup")
  var rng = random.new(1), theirs: Text? = none
  for _ in 0..300 {
    match Step.all[rng.below(Step.all.size)] {
      :other_page_saves => {
        theirs = others[rng.below(others.size)].text()
        tab.store(:local, "audit", theirs, is_heard: rng.below(2) == 0)
      }
      :earlier_version_saves => {
        theirs = none
        tab.store(:local, "audit", audits[rng.below(audits.size)].text())
      }
      :she_presses_pick => tab.click(css("dialog .pick"))
      :other_tab_saves => hear_save(tab, hood_top_with(:soiled))
      :she_reloads => tab.reload()
      :newer_save_is_lost => tab.store(:unsent, "audit", none)
    }

    if theirs is some(text) {
      expect tab.stored(:local, "audit") == text and tab.stored_keys(:local) == ["audit"]
    }

    expect not tab.is_visible(notice)
  }
}
