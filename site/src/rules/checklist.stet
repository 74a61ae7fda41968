// The spots that she has picked, by their ids, and what she found at each.
import json { Json }
import ./machine { Machine, Spot }

pub table Finding | label: Str {
  clean           | "Clean"
  soiled          | "Soiled"
}

Finding is Json

// No finding outlasts its pick, or it could turn up in the next kitchen's report.
pub type Checklist { pub readonly picks: List<Text>, pub readonly findings: Map<Text, Finding> }
  claim every id, _ in @findings { @picks.has(id) }

// A save may hold a finding that has no pick. That's left out, and all the rest is kept.
pub fn Checklist.new(take picks: List<Text>, findings: Map<Text, Finding>) -> Checklist {
  claim result.picks == old picks
  claim every id: Text {
    result.findings.get(id) == if result.picks.has(id) { findings.get(id) } else { none }
  }

  var kept = findings
  kept.retain((id, _) => picks.has(id))
  Checklist { picks, findings: kept }
}

pub fn Checklist.pick(edit self, id: Text) {
  claim every other: Text { @picks.has(other) == (other == id or old @picks.has(other)) }
  claim identical(@findings, old @findings)

  // A spot that she has only just picked hasn't been inspected.
  claim old @picks.has(id) or not @findings.has(id)

  if not @picks.has(id) { @picks.push(id) }
}

// Takes a pick back, unless she has recorded a finding there. Returns whether it did.
pub fn Checklist.unpick(edit self, id: Text) -> Bool {
  claim result == not old @findings.has(id)
  claim identical(@findings, old @findings)
  claim every other: Text {
    @picks.has(other) == (old @picks.has(other) and not (result and other == id))
  }

  if @findings.has(id) { return false }
  @picks.retain(other => other != id)
  true
}

// Takes a pick back, and erases its finding.
pub fn Checklist.drop(edit self, id: Text) {
  claim every other: Text { @picks.has(other) == (other != id and old @picks.has(other)) }
  claim every other: Text {
    @findings.get(other) == if other == id { none } else { old @findings.get(other) }
  }

  @picks.retain(other => other != id)
  _ = @findings.swap_remove(id)
}

// Ticks or unticks one box. Another tab may have got there first, so this does nothing if the spot
// isn't picked, or if she unticks a finding that it no longer has.
pub fn Checklist.record(edit self, id: Text, finding: Finding, is_ticked: Bool) {
  claim @picks == old @picks
  claim every other: Text {
    other == id or @findings.get(other) == old @findings.get(other)
  }

  claim if is_ticked and @picks.has(id) { @findings.get(id) == finding }
  claim if not is_ticked {
    @findings.get(id) == if old @findings.get(id) == finding { none } else { old @findings.get(id) }
  }

  if not @picks.has(id) { return }
  if is_ticked {
    @findings[id] = finding
  } else if @findings.get(id) == finding {
    _ = @findings.swap_remove(id)
  }
}

// The picks that she has to come back to, because they were soiled or she didn't inspect them.
pub fn Checklist.outstanding(self) -> List<Text> {
  claim every id: Text {
    result.has(id) == (@picks.has(id) and @findings.get(id) != :clean)
  }

  @picks.filter(id => @findings.get(id) != :clean)
}

// This goes through the machines, so a finding at a spot that they don't have doesn't count.
pub fn Checklist.has_soiled(self, machines: [Machine]) -> Bool {
  claim result == any machine in machines {
    any spot in machine.spots { @picks.has(spot.id) and @findings.get(spot.id) == :soiled }
  }

  machines.any(machine => machine.spots.any(spot => @findings.get(spot.id) == :soiled))
}

// This goes through the machine, so a saved pick that's unknown or repeated adds nothing.
pub fn Checklist.picks_on(self, machine: Machine) -> List<Spot> {
  claim every spot: Spot {
    result.has(spot) == (machine.spots.has(spot) and @picks.has(spot.id))
  }

  machine.spots.filter(spot => @picks.has(spot.id))
}
