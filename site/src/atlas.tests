import ./catalog
import ./drawing/space { Dot }

test "each spot is drawn once, on its own machine's plate" {
  for machine in catalog.machines {
    drawn = draw(machine).pieces.filter_map(piece => piece.spot)
    expect drawn.sorted() == machine.spots.map(spot => spot.id).sorted()
  }
}

test "grime on a part travels with it, and other grime stays" {
  drawn = draw(catalog.machines[0])
  expect drawn.pin_at("slicer-teeth", [0]).y < drawn.pin_at("slicer-teeth", []).y - 100.0
  expect drawn.pin_at("slicer-slot", [0]) == drawn.pin_at("slicer-slot", [])
}

test "on a stripped machine, no pin or number hides another" {
  var crowded = List<Text>()
  for machine in catalog.machines {
    (drawn, off) = (draw(machine), machine.all_parts())
    var heads = drawn.callouts.map(callout => callout.balloon.plus(callout.shift))
    for spot in machine.spots {
      heads.push(drawn.pin_at(spot.id, off).plus(Dot { x: 0, y: -20 }))
    }

    for at, head in heads {
      is_crowded = heads[..at].any(other => head.distance_to(other) < 22.0)
      if is_crowded { crowded.push("{machine.id} {at}") }
    }
  }

  expect crowded == []
}

test "a spot's pin fits in its close-up and in its entry's drawing" {
  for machine in catalog.machines {
    drawn = draw(machine)
    for spot in machine.spots {
      way = machine.way_to(spot)
      (frame, tip) = (drawn.close_up(spot.id, way), drawn.pin_at(spot.id, way))
      expect frame.left + 10.0 < tip.x < frame.left + frame.width - 10.0
      expect frame.top + 30.0 < tip.y < frame.top + frame.height
      expect drawn.frame(way).top + 30.0 < tip.y
    }
  }
}
