// The proofs hold for any machine, so they can't see a slip in one of ours. These tests hold the
// machines to a second record of their facts, and to their own instructions.
import ../catalog { machines }
import ../rules/kit { Tool, permits }
import ../rules/machine { Machine, Part }

// Change this file by hand, and only when a machine is meant to change.
const recorded: [u8] = embed "facts.txt"

fn numbers(parts: [Size]) -> Text {
  if parts.is_empty() { "nothing" } else { parts.map(part => "{part + 1}").join(" ") }
}

fn facts_of(machine: Machine) -> List<Text> {
  var lines: List<Text> = [machine.name]
  for at, part in machine.parts {
    covers = numbers(machine.all_parts().filter(upper => machine.covers(upper, at)))
    tools = part.tools.map(tool => ", {tool.phrase}").join("")
    takes = "{part.access.phrase}{tools} | {part.minutes} min"
    lines.push("  {at + 1} {part.name} | under {covers} | {takes}")
  }

  for spot in machine.spots {
    takes = "remove {numbers(machine.way_to(spot))} | {machine.minutes_for(spot)} min"
    lines.push("  {machine.letter_of(spot)} {spot.title} | {spot.soil.label} | {takes}")
  }

  lines
}

test "every part and spot is as facts.txt records it" {
  text = recorded.utf8_lossy()
  expected = text.lines().filter(line => not line.is_blank())
  facts = machines.flat_map(facts_of)
  for at, line in expected { expect facts.get(at) == line }
  expect facts.size == expected.size
}

// The words by which an instruction calls for a tool. Thumbscrews and hand nuts call for none.
fn signs_of(tool: Tool) -> List<Text> {
  match tool {
    :screwdriver => ["the screw", "center screw", "two screws", "four screws"]
    :hex_keys => ["set screw", "hub screw", "hub bolts", "the clamp"]
    :wrench => ["the nut", "cap nuts", "four nuts", "hinge bolt"]
    :pick => ["the pick", "hose seal", "its rings"]
    :gloves => ["sharp", "blade"]
    :stool => []
  }
}

fn calls_for(part: Part, tool: Tool) -> Bool {
  signs_of(tool).any(sign => part.removal.contains(sign))
}

fn parts_where(is_wrong: fn(Part) -> Bool) -> List<Text> {
  machines.flat_map(machine => {
    machine.parts.filter(part => is_wrong(part)).map(part => "{machine.name}: {part.name}")
  })
}

test "a part needs each tool that its instruction calls for" {
  for tool in Tool.all {
    expect parts_where(part => calls_for(part, tool) and not part.tools.has(tool)) == []
  }
}

test "a part needs a hand tool only if its instruction says what for" {
  tool = each(Tool.screwdriver, :hex_keys, :wrench, :pick)
  expect parts_where(part => part.tools.has(tool) and not calls_for(part, tool)) == []
}

test "no part is said to be safe with less access than the one that covers it" {
  for machine in machines {
    for lower, part in machine.parts {
      for upper, cover in machine.parts {
        if machine.covers(upper, lower) { expect permits(part.access, cover.access) }
      }
    }
  }
}

// Switched off is still plugged in, so wiring may be live and a drive may start.
fn speaks_of_power(text: Str) -> Bool {
  ["wire", "wiring", "cable", "circuit", "motor", "belt", "pulley"].any(sign => text.contains(sign))
}

test "nothing lays wiring or a drive bare unless the machine is locked out" {
  var unsafe = parts_where(part => {
    speaks_of_power("{part.removal} {part.refit}") and part.access != :isolated
  })

  for machine in machines {
    for spot in machine.spots {
      is_locked_out = machine.way_to(spot).any(part => machine.parts[part].access == :isolated)
      text = "{spot.title} {spot.why} {spot.neglect}"
      if speaks_of_power(text) and not is_locked_out { unsafe.push(spot.title) }
    }
  }

  expect unsafe == []
}

// Each of these comes off without her reaching into the heat or letting out what the machine holds.
const safe_while_hot_or_full: List<Text> = [
  "Deep fryer: Baskets",
  "Deep fryer: Cabinet door",
  "Dishwasher: Door",
  "Dishwasher: Door seal",
  "Dishwasher: Rack",
  "Dishwasher: Kick plate",
  "Soft-serve freezer: Drip tray",
  "Soft-serve freezer: Hopper lid",
  "Soft-serve freezer: Feed tube",
  "Extraction hood: Grease cup",
  "Extraction hood: Gutter",  // The filters come off first, and have the warning.
]

// Only a machine that's locked out is drained and cold.
test "where a machine may be hot or full, a step begins by making it safe, or is known to be safe" {
  var unwarned = List<Text>()
  for machine in machines {
    if not ["hot", "burn", "drain"].any(sign => machine.caution.lower_ascii().contains(sign)) {
      continue
    }

    for part in machine.parts {
      (opening, _) = part.removal.cut('.')
      is_warned = ["cool", "drained", "empty"].any(sign => opening.contains(sign))
      if part.access != :isolated and not is_warned { unwarned.push("{machine.name}: {part.name}") }
    }
  }

  expect unwarned.filter(name => not safe_while_hot_or_full.has(name)) == []
}
