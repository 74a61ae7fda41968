import ./samples { PartSeed, full_kit, grown, kitchen_with, oven, oven_spot }

fn reached(take tools: List<Tool>, access: Access) -> List<Text> {
  kitchen = Kitchen { tools, default_access: access }
  oven.spots.filter(spot => is_reachable(oven, spot, kitchen)).map(spot => spot.id)
}

test "without a screwdriver, nothing beneath the screwed panel is reachable" {
  expect reached([:wrench, :gloves], :isolated) == ["spindle", "feet"]
}

test "a part needs every one of its tools, and enough access" {
  expect reached([:screwdriver, :wrench, :gloves], :isolated).has("shaft")
  expect reached([:screwdriver, :wrench], :isolated) == ["runner", "spindle", "feet"]
  expect reached([:screwdriver, :wrench, :gloves], :off) == ["runner", "spindle", "feet"]
}

test "a shortfall names only what she lacks" {
  way = oven.way_to(oven_spot("shaft"))
  kit = Kit { tools: [:wrench, :stool], access: :off }
  expect shortfall(oven, way, kit)
    == Shortfall { tools: [:screwdriver, :gloves], access: :isolated }
  expect shortfall(oven, way, full_kit) == Shortfall { tools: [], access: none }
}

test "she reaches what she'd find by pulling off all that she can" (
  seeds: List<PartSeed>,
  spot_bits: List<u8>,
  kit: Kit,
) {
  (machine, kitchen) = (grown(seeds, spot_bits), kitchen_with(kit))
  var off = List<Text>()
  for part in machine.parts {
    if can_remove(kit, part) and part.beneath.all(name => off.has(name)) { off.push(part.name) }
  }

  for at, part in machine.parts {
    expect is_removable(machine, at, kitchen) == off.has(part.name)
  }

  for spot in machine.spots {
    is_bare = spot.behind.all(name => off.has(name))
    expect is_reachable(machine, spot, kitchen) == is_bare

    // Making up the shortfall always gets her in.
    lacking = shortfall(machine, machine.way_to(spot), kit)
    expect (lacking == Shortfall { tools: [], access: none }) == is_bare
    enough = Kit { tools: kit.tools + lacking.tools, access: lacking.access else kit.access }
    expect is_reachable(machine, spot, kitchen_with(enough))
  }
}
