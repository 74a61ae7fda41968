// Today's audit, which is saved in the browser.
import json { Json }
import storage
import ./catalog
import ./rules/checklist { Checklist, Finding }
import ./rules/kit { Kit, Tool }
import ./rules/kitchen { Kitchen, Setting }
import ./rules/machine { Machine, Spot }
import ./rules/report
import ./rules/teardown { Sheet }

// This has no claims, since a save that broke one would be unreadable as a whole. The defaults say
// how a save that lacks a field is read, and `new_audit` says how an audit starts.
data Saved {
  kit: Kit = Kit { tools: Tool.all.list(), access: :off },
  settings: Map<Text, Setting> = Map(),  // A machine that isn't in here has the kit's access.
  picks: List<Text> = [],
  findings: Map<Text, Finding> = Map(),
  follow_ups: Int = 0,  // By this, every tab can tell a follow-up from a box that was unticked.
}

Saved is Json

fn Saved.kitchen(self) -> Kitchen { Kitchen { kit: @kit, settings: @settings } }

// Every audit starts here, on a first visit too.
fn new_audit(tools: [Tool]) -> Saved {
  // Nobody in this kitchen has yet agreed to stop anything.
  claim every id: Text { result.kitchen().setting_of(id) == :here(:running) }
  claim result.kit.tools == tools
  claim result.picks.is_empty() and result.findings.size == 0

  Saved { kit: Kit { tools: tools.list(), access: :running } }
}

fn follow_up_to(last: Saved) -> Saved {
  claim every id: Text {
    result.picks.has(id) == (last.picks.has(id) and last.findings.get(id) != :clean)
  }

  claim result.findings.size == 0
  claim result.kit.tools == last.kit.tools
  claim every id: Text {
    (result.kitchen().setting_of(id) == :absent) == (last.kitchen().setting_of(id) == :absent)
  }

  // She never loses track of a spot that she found soiled.
  claim every id in last.picks {
    if last.findings.get(id) == :soiled { result.picks.has(id) }
  }

  // Leave to stop a machine was for her last visit, and nobody has yet given it for this one.
  claim every id: Text {
    if result.kitchen().setting_of(id) is :here(access) { access == :running }
  }

  var same_kitchen = last.kitchen()
  same_kitchen.set_all(:running)
  picks = Checklist(last.picks, last.findings).outstanding()
  Saved {
    ..new_audit(last.kit.tools),
    settings: same_kitchen.settings,
    picks,
    follow_ups: last.follow_ups + 1,
  }
}

data Bagged { kit: Kit }
Bagged is Json

// Any record can be read as a Saved, whose fields all have defaults. But every version saved a bag.
fn is_audit(text: Str) -> Bool {
  json.try_decode<Saved>(text) is not none and json.try_decode<Bagged>(text) is not none
}

fn read_earlier(text: Str) -> Saved? {
  if is_audit(text) { json.try_decode<Saved>(text) } else { none }
}

// Only `:unsent` outlasts a killed browser. Earlier versions of the page saved in `:local`, and an
// audit from there stands in until her next change is saved.
live earlier = storage.slot("audit", new_audit(Tool.all), from_text: read_earlier)
live store = storage.slot("audit", @earlier.value, area: :unsent)

live has_newer = @store.is_unreadable or (@store.found is not none and not @store.has_failed)

// Left there, the earlier audit would come back in another kitchen if the save were ever damaged.
task forget_earlier {
  run while @earlier.found is not none and @has_newer

  delete_earlier()
}

fn delete_earlier() {
  // Every page on this host shares `:local`, so only an audit that has just been seen there may go.
  claim before Storage.set(area, key, _) {
    last Storage.get(area, key) returned some(text) and is_audit(text)
  }

  if Storage.get(:local, "audit") is some(text) and is_audit(text) {
    _ = Storage.set(:local, "audit", none)
  }
}

var is_dismissed = false
pub live shows_unreadable = @store.is_unreadable and not @is_dismissed

pub fn dismiss_unreadable() { @is_dismissed = true }

// If a later save is damaged too, she's told again.
task forget_dismissal {
  run while not @store.is_unreadable

  @is_dismissed = false
}

pub live todays_kitchen = @store.value.kitchen()
pub live overall_access = @todays_kitchen.overall(catalog.machines)
pub live todays_checklist = Checklist(@store.value.picks, @store.value.findings)
pub live follow_ups = @store.value.follow_ups

// These go through the catalog, so a saved pick that it no longer has is ignored.
pub live picked_machines = catalog.machines.filter(machine => not picks_on(machine).is_empty())
pub live pick_count = catalog.machines.sum(machine => Int(picks_on(machine).size))
pub live has_soiled = @todays_checklist.has_soiled(catalog.machines)
pub live report_lines = report.draft(catalog.machines, @todays_checklist, @todays_kitchen)

// This starts from the newest save, which another tab may have made since `todays_kitchen` was
// read.
pub fn change_kitchen(next: pure fn(Kitchen) -> Kitchen) {
  @store.change(saved => {
    changed = next(saved.kitchen())
    (saved.kit, saved.settings) = (changed.kit, changed.settings)
  })
}

pub fn is_picked(spot: Spot) -> Bool { @todays_checklist.picks.has(spot.id) }

fn picks_on(machine: Machine) -> List<Spot> { @todays_checklist.picks_on(machine) }

pub fn sheet_for(machine: Machine) -> Sheet {
  teardown.make_sheet(machine, picks_on(machine), @todays_kitchen)
}

fn change_checklist<R: Owned>(make_change: pure fn(edit Checklist) -> R) -> R {
  @store.change(saved => {
    var checklist = Checklist(saved.picks, saved.findings)
    outcome = make_change(edit checklist)
    (saved.picks, saved.findings) = (checklist.picks, checklist.findings)
    outcome
  })
}

pub fn pick(spots: [Spot]) {
  change_checklist(checklist => for spot in spots { checklist.pick(spot.id) })
}

// Returns false, and keeps the pick, if the newest save has a finding for it.
pub fn unpick(spot: Spot) -> Bool { change_checklist(checklist => checklist.unpick(spot.id)) }

pub fn drop(spot: Spot) { change_checklist(checklist => checklist.drop(spot.id)) }

pub fn finding_at(spot: Spot) -> Finding? { @todays_checklist.findings.get(spot.id) }

pub fn record(spot: Spot, finding: Finding, is_ticked: Bool) {
  change_checklist(checklist => checklist.record(spot.id, finding, is_ticked))
}

pub fn start_over() { @store.change(saved => saved = new_audit(saved.kit.tools)) }

pub fn start_follow_up() { @store.change(saved => saved = follow_up_to(copy saved)) }
