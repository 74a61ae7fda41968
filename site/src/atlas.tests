import ./catalog

test "each spot is drawn once, on its own machine's plate" {
  for machine in catalog.machines {
    drawn = draw(machine).pieces.filter_map(piece => piece.spot)
    expect drawn.sorted() == machine.spots.map(spot => spot.id).sorted()
  }
}

test "grime on a part travels with it, and other grime stays" {
  drawn = draw(catalog.machines[0])
  expect drawn.spot_frame("slicer-teeth", [0]).top
    < drawn.spot_frame("slicer-teeth", []).top - 100.0
  expect drawn.spot_frame("slicer-slot", [0]) == drawn.spot_frame("slicer-slot", [])
}
