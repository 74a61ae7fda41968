import ./rules/machine { Risk, Soil }

test "no two machines or spots share an id or a title" {
  spots = machines.flat_map(machine => machine.spots)
  expect Set.of(machines.map(machine => machine.id)).size == machines.size
  expect Set.of(spots.map(spot => spot.id)).size == spots.size
  expect Set.of(spots.map(spot => spot.title)).size == spots.size
}

test "every entry is written out in full" {
  for machine in machines {
    expect machine.caution != ""
    for part in machine.parts { expect part.removal != "" and part.refit != "" }
    for spot in machine.spots {
      expect spot.why != "" and spot.neglect != "" and spot.wording != ""
    }
  }
}

test "every part is in the way of some spot" {
  for machine in machines {
    expect Set.of(machine.spots.flat_map(spot => machine.way_to(spot))).size == machine.parts.size
  }
}

test "there are eight machines and 49 spots, with some of each soil" {
  spots = machines.flat_map(machine => machine.spots)
  expect machines.size == 8 and spots.size == 49
  for soil in Soil.all { expect spots.any(spot => spot.soil == soil) }
}

fn letters_with(risk: Risk) -> List<Text> {
  machines.map(machine => {
    machine.spots.filter(spot => spot.risk == risk).map(spot => machine.letter_of(spot)).join("")
  })
}

test "each machine's High and Low spots are the ones that the owner listed" {
  expect letters_with(:high) == ["ABDE", "ACDE", "D", "CDE", "BD", "", "BCDE", ""]
  expect letters_with(:low) == ["C", "F", "AE", "", "E", "CEF", "AF", "AF"]
}
