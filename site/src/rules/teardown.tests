import ./kit { Kit }
import ./samples { PartSeed, grown, kitchen_with, locked_out, oven }

fn ids(spots: [Spot]) -> List<Text> { spots.map(spot => spot.id) }

test "spots that share parts share one teardown" {
  sheet = make_sheet(oven, oven.spots[..2], locked_out)
  expect sheet.removals == [0, 2, 3, 4]
  expect sheet.refits == [4, 3, 2, 0]
  expect sheet.minutes(oven) == 31
}

test "each spot is inspected as soon as it's bare" {
  sheet = make_sheet(oven, oven.spots, locked_out)
  expect List.filled_by(6, steps => ids(sheet.spots_after(steps)).join(" "))
    == ["feet", "", "spindle", "", "runner", "shaft"]
}

test "nothing comes off for a pick that's out of reach" {
  sheet = make_sheet(oven, oven.spots[..2], Kitchen { tools: [:screwdriver], default_access: :off })
  expect sheet.removals == [0, 3]
  expect ids(sheet.spots()) == ["runner"] and ids(sheet.missed) == ["shaft"]
}

test "no picks make an empty sheet" {
  expect make_sheet(oven, [], locked_out)
    == Sheet { removals: [], looks: [], refits: [], missed: [] }
}

test "following a sheet never traps a part, and leaves the machine whole" (
  seeds: List<PartSeed>,
  spot_bits: List<u8>,
  kit: Kit,
) {
  machine = grown(seeds, spot_bits)
  sheet = make_sheet(machine, machine.spots, kitchen_with(kit))
  var off = Set<Text>(), seen = sheet.spots_after(0).size
  for step, position in sheet.removals {
    part = machine.parts[position]
    expect part.beneath.all(name => off.has(name))
    expect off.add(part.name)
    for spot in sheet.spots_after(step + 1) {
      expect spot.behind.all(name => off.has(name))
      seen += 1
    }
  }

  for position in sheet.refits {
    part = machine.parts[position]
    expect part.beneath.all(name => off.has(name))
    expect off.swap_remove(part.name)
  }

  expect off.is_empty() and seen + sheet.missed.size == machine.spots.size
}
