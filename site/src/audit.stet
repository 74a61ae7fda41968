// Today's audit, which is saved in the browser.
import json { Json }
import storage
import ./catalog
import ./rules/audits { Audit, follow_up_to, new_audit }
import ./rules/checklist { Finding }
import ./rules/kit { Kit, Tool }
import ./rules/kitchen { Kitchen }
import ./rules/machine { Machine, Spot }
import ./rules/report
import ./rules/teardown { Sheet }
import ./saving/saved { Saved }

data Bagged { kit: Kit }
Bagged is Json

// Any record can be read as a Saved, whose fields all have defaults. But every version saved a bag.
fn is_audit(text: Str) -> Bool {
  json.try_decode<Saved>(text) is not none and json.try_decode<Bagged>(text) is not none
}

fn read_earlier(text: Str) -> Saved? {
  if is_audit(text) { json.try_decode<Saved>(text) } else { none }
}

// Only `:unsent` outlasts a killed browser. Earlier versions of the page saved in `:local`, and an
// audit from there stands in until her next change is saved.
live earlier = storage.slot("audit", Saved.of(new_audit(Tool.all)), from_text: read_earlier)
live store = storage.slot("audit", @earlier.value, area: :unsent)

live has_newer = @store.is_unreadable or (@store.found is not none and not @store.has_failed)

// Left there, the earlier audit would come back in another kitchen if the save were ever damaged.
task forget_earlier {
  run while @earlier.found is not none and @has_newer

  delete_earlier()
}

fn delete_earlier() {
  // Every page on this host shares `:local`, so only an audit that has just been seen there may go.
  claim before Storage.set(area, key, _) {
    last Storage.get(area, key) returned some(text) and is_audit(text)
  }

  if Storage.get(:local, "audit") is some(text) and is_audit(text) {
    _ = Storage.set(:local, "audit", none)
  }
}

var is_dismissed = false
pub live shows_unreadable = @store.is_unreadable and not @is_dismissed

pub fn dismiss_unreadable() { @is_dismissed = true }

// If a later save is damaged too, she's told again.
task forget_dismissal {
  run while not @store.is_unreadable

  @is_dismissed = false
}

live todays_audit = @store.value.audit()

pub live todays_kitchen = @todays_audit.kitchen
pub live overall_access = @todays_kitchen.overall(catalog.machines)
pub live todays_checklist = @todays_audit.checklist
pub live follow_ups = @todays_audit.follow_ups

// These go through the catalog, so a saved pick that it no longer has is ignored.
pub live picked_machines = catalog.machines.filter(machine => not picks_on(machine).is_empty())
pub live pick_count = catalog.machines.sum(machine => Int(picks_on(machine).size))
pub live has_soiled = @todays_checklist.has_soiled(catalog.machines)
pub live report_lines = report.draft(catalog.machines, @todays_checklist, @todays_kitchen)

// This starts from the newest save, which another tab may have made since `todays_kitchen` was
// read.
pub fn change_kitchen(next: pure fn(Kitchen) -> Kitchen) {
  @store.change(newest => newest.set_kitchen(next(newest.audit().kitchen)))
}

pub fn is_picked(spot: Spot) -> Bool { @todays_checklist.picks.has(spot.id) }

fn picks_on(machine: Machine) -> List<Spot> { @todays_checklist.picks_on(machine) }

pub fn sheet_for(machine: Machine) -> Sheet {
  teardown.make_sheet(machine, picks_on(machine), @todays_kitchen)
}

fn change<R: Owned>(make_change: pure fn(edit Audit) -> R) -> R {
  @store.change(newest => {
    var audit = newest.audit()
    outcome = make_change(edit audit)
    newest = Saved.of(audit)
    outcome
  })
}

pub fn pick(spots: [Spot]) {
  change(audit => for spot in spots { audit.checklist.pick(spot.id) })
}

// Returns false, and keeps the pick, if the newest save has a finding for it.
pub fn unpick(spot: Spot) -> Bool { change(audit => audit.checklist.unpick(spot.id)) }

pub fn drop(spot: Spot) { change(audit => audit.checklist.drop(spot.id)) }

pub fn finding_at(spot: Spot) -> Finding? { @todays_checklist.findings.get(spot.id) }

pub fn record(spot: Spot, finding: Finding, is_ticked: Bool) {
  change(audit => audit.checklist.record(spot.id, finding, is_ticked))
}

pub fn start_over() { change(audit => audit = new_audit(audit.kitchen.kit.tools)) }

pub fn start_follow_up() { change(audit => audit = follow_up_to(copy audit)) }
