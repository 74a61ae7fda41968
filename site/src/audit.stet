// Today's audit: the answers that the screens show, and the changes that they may make.
import ./catalog
import ./rules/audits { follow_up_to, new_audit }
import ./rules/checklist { Finding }
import ./rules/kitchen { Kitchen }
import ./rules/machine { Machine, Spot }
import ./rules/report
import ./rules/teardown { Sheet }
import ./saving/store

pub live todays_kitchen = store.todays_audit.kitchen
pub live overall_access = @todays_kitchen.overall(catalog.machines)
pub live todays_checklist = store.todays_audit.checklist
pub live follow_ups = store.todays_audit.follow_ups

// These go through the catalog, so a saved pick that it no longer has is ignored.
pub live picked_machines = catalog.machines.filter(machine => not picks_on(machine).is_empty())
pub live pick_count = catalog.machines.sum(machine => Int(picks_on(machine).size))
pub live has_soiled = @todays_checklist.has_soiled(catalog.machines)
pub live report_lines = report.draft(catalog.machines, @todays_checklist, @todays_kitchen)

pub fn is_picked(spot: Spot) -> Bool { @todays_checklist.picks.has(spot.id) }

pub fn finding_at(spot: Spot) -> Finding? { @todays_checklist.findings.get(spot.id) }

fn picks_on(machine: Machine) -> List<Spot> { @todays_checklist.picks_on(machine) }

pub fn sheet_for(machine: Machine) -> Sheet {
  teardown.make_sheet(machine, picks_on(machine), @todays_kitchen)
}

pub fn change_kitchen(next: pure fn(Kitchen) -> Kitchen) { store.change_kitchen(next) }

pub fn pick(spots: [Spot]) {
  store.change(audit => for spot in spots { audit.checklist.pick(spot.id) })
}

// Returns false, and keeps the pick, if the newest save has a finding for it.
pub fn unpick(spot: Spot) -> Bool { store.change(audit => audit.checklist.unpick(spot.id)) }

pub fn drop(spot: Spot) { store.change(audit => audit.checklist.drop(spot.id)) }

pub fn record(spot: Spot, finding: Finding, is_ticked: Bool) {
  store.change(audit => audit.checklist.record(spot.id, finding, is_ticked))
}

pub fn start_over() {
  store.change(audit => audit = new_audit(audit.kitchen.tools))
}

pub fn start_follow_up() { store.change(audit => audit = follow_up_to(copy audit)) }
