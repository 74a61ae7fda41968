// Puts what she found into words for her report.
import json { Json }
import ../words
import ./kit { Kit }
import ./machine { Machine, Spot }
import ./reach { is_reachable }

pub table Finding | label: Str {
  clean           | "Clean"
  soiled          | "Soiled"
}

Finding is Json

// What she has seen stands, even if her access has been taken away since.
pub fn line(machine: Machine, spot: Spot, finding: Finding?, kit: Kit) -> Text {
  outcome: Text = match finding {
    some(:soiled) => spot.wording
    some(:clean) => "Inspected and found clean."
    none if is_reachable(machine, spot, kit) => "Not inspected."
    none => "Not inspected. {words.obstacle(machine, spot, kit)}."
  }

  "{spot.title} ({machine.name}): {outcome}"
}
