// Today's audit, which is saved in the browser.
import json { Json }
import storage
import ./catalog
import ./rules/kit { Kit, Tool }
import ./rules/machine { Machine, Spot }
import ./rules/report { Finding }
import ./rules/teardown { Sheet }

data Saved {
  kit: Kit = Kit { tools: Tool.all.list(), access: :off },
  picks: List<Text> = [],
  findings: Map<Text, Finding> = Map(),
}

Saved is Json

live store = storage.slot("audit", Saved {})

pub live todays_kit = @store.value.kit

// These go through the catalog, so a saved pick that it no longer has is ignored.
pub live picked_machines = catalog.machines.filter(machine => not picks_on(machine).is_empty())
pub live pick_count = catalog.machines.sum(machine => Int(picks_on(machine).size))

pub live report_lines = catalog.machines.flat_map(machine => {
  picks_on(machine).map(spot => report.line(machine, spot, finding_at(spot), @todays_kit))
})

pub fn set_kit(next: Kit) { @store.change(saved => saved.kit = next) }

pub fn is_picked(spot: Spot) -> Bool { @store.value.picks.has(spot.id) }

fn picks_on(machine: Machine) -> List<Spot> { machine.spots.filter(spot => is_picked(spot)) }

pub fn sheet_for(machine: Machine) -> Sheet {
  teardown.plan(machine, picks_on(machine), @todays_kit)
}

pub fn pick(spots: [Spot]) {
  @store.change(saved => {
    for spot in spots {
      if not saved.picks.has(spot.id) { saved.picks.push(spot.id) }
    }
  })
}

// The finding goes too, or it could turn up in the next kitchen's report.
pub fn drop(spot: Spot) {
  @store.change(saved => {
    saved.picks.retain(id => id != spot.id)
    _ = saved.findings.swap_remove(spot.id)
  })
}

pub fn finding_at(spot: Spot) -> Finding? { @store.value.findings.get(spot.id) }

pub fn record(spot: Spot, finding: Finding?) {
  @store.change(saved => {
    if finding is some(found) {
      saved.findings[spot.id] = found
    } else {
      _ = saved.findings.swap_remove(spot.id)
    }
  })
}

pub fn start_over() { @store.change(saved => saved = Saved { kit: saved.kit }) }
