// Puts what she found into words for her report.
import ../words
import ./checklist { Checklist, Finding }
import ./kitchen { Kitchen }
import ./machine { Machine, Spot }
import ./reach { is_reachable }

// What she has seen stands, even if her access has been taken away since.
fn line(machine: Machine, spot: Spot, finding: Finding?, kitchen: Kitchen) -> Text {
  spec heading = "{spot.title} ({machine.name})"
  claim if finding == :soiled { result == "{heading}: {spot.wording}" }
  claim if finding == :clean { result == "{heading}: Inspected and found clean." }
  claim if finding is none {
    if is_reachable(machine, spot, kitchen) {
      result == "{heading}: Not inspected."
    } else {
      result == "{heading}: Not inspected. {words.obstacle(machine, spot, kitchen)}."
    }
  }

  outcome: Text = match finding {
    some(:soiled) => spot.wording
    some(:clean) => "Inspected and found clean."
    none if is_reachable(machine, spot, kitchen) => "Not inspected."
    none => "Not inspected. {words.obstacle(machine, spot, kitchen)}."
  }

  "{spot.title} ({machine.name}): {outcome}"
}

pub fn draft(machines: [Machine], checklist: Checklist, kitchen: Kitchen) -> List<Text> {
  // Each pick has one line, which gives what she recorded for that very spot.
  claim result.size
    == machines.sum(machine => machine.spots.count(spot => checklist.picks.has(spot.id)))
  claim every machine in machines {
    every spot in machine.spots {
      if checklist.picks.has(spot.id) {
        result.has(line(machine, spot, checklist.findings.get(spot.id), kitchen))
      }
    }
  }

  // The report says nothing else.
  claim every text in result {
    any machine in machines {
      any spot in machine.spots {
        checklist.picks.has(spot.id)
          and text == line(machine, spot, checklist.findings.get(spot.id), kitchen)
      }
    }
  }

  machines.flat_map(machine => {
    checklist.picks_on(machine)
      .map(spot => line(machine, spot, checklist.findings.get(spot.id), kitchen))
  })
}
