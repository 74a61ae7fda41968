// Turns the spots that were picked on one machine into a sheet: strip it once, look at each spot as
// soon as it's bare, and build it up again.
import ./kitchen { Kitchen }
import ./machine { Machine, Spot, is_in_way, marked }
import ./reach { can_remove, is_reachable }

// A spot is inspected once the first `after` parts are off.
pub data Look { spot: Spot, after: Size }

pub data Sheet {
  removals: List<Size>,
  looks: List<Look>,
  refits: List<Size>,
  missed: List<Spot>,  // These were picked, but she can't reach them.
}

pub fn make_sheet(machine: Machine, picked: [Spot], kitchen: Kitchen) -> Sheet {
  spec reached = picked.filter(spot => is_reachable(machine, spot, kitchen))

  // Each pick is either inspected or reported as missed.
  claim result.looks.map(look => look.spot) == reached
  claim result.missed == picked.filter(spot => not is_reachable(machine, spot, kitchen))

  // The parts that come off are just those in the way of a spot that's inspected.
  claim every part in result.removals { part < machine.parts.size }
  claim every part in 0..machine.parts.size {
    result.removals.has(part) == any spot in reached { is_in_way(machine, spot, part) }
  }

  // Each comes off once, and they go back in reverse order.
  claim every later in 0..result.removals.size {
    every earlier in 0..later { result.removals[earlier] != result.removals[later] }
  }

  claim result.refits == result.removals.reversed()

  // She's never told to remove a part that her kit can't, or one that's still covered.
  claim every part in result.removals {
    kitchen.kit_at(machine) is some(kit) and can_remove(kit, machine.parts[part])
  }

  claim every step in 0..result.removals.size {
    every cover in 0..machine.parts.size {
      if machine.covers(cover, result.removals[step]) { result.removals[..step].has(cover) }
    }
  }

  // Nor is she told to look at a spot while something is still in its way.
  claim every look in result.looks {
    look.after <= result.removals.size and every part in 0..machine.parts.size {
      if is_in_way(machine, look.spot, part) { result.removals[..look.after].has(part) }
    }
  }

  // And no more comes off before she looks at it, once the last part in its way has.
  claim every look in result.looks {
    look.after == 0 or is_in_way(machine, look.spot, result.removals[look.after - 1])
  }

  spots = picked.filter(spot => is_reachable(machine, spot, kitchen))
  removals = way_to_all(machine, spots)
  Sheet {
    looks: spots.map(spot => Look { spot, after: steps_to_bare(machine, spot, removals) }),
    refits: removals.reversed(),
    removals,
    missed: picked.filter(spot => not is_reachable(machine, spot, kitchen)),
  }
}

spec fn is_in_way_of_any(machine: Machine, spots: [Spot], part: Int) -> Bool {
  0 <= part < machine.parts.size and any spot in spots { is_in_way(machine, spot, part) }
}

spec fn parts_in_way(machine: Machine, spots: [Spot]) -> [Int] {
  range_list(0, machine.parts.size).filter(part => is_in_way_of_any(machine, spots, part))
}

// The parts that are in the way of any of the spots, in the order in which they come off.
pub fn way_to_all(machine: Machine, spots: [Spot]) -> List<Size> {
  claim result == parts_in_way(machine, spots)
  claim every part in result { part < machine.parts.size }
  claim every part in 0..machine.parts.size {
    result.has(part) == any spot in spots { is_in_way(machine, spot, part) }
  }

  // Whatever covers a part that's in the way is in the way too.
  claim every part in result {
    every cover in 0..machine.parts.size {
      if machine.covers(cover, part) { result.has(cover) }
    }
  }

  claim every later in 0..result.size {
    every earlier in 0..later { result[earlier] < result[later] }
  }

  ways = spots.map(spot => machine.way_marks(spot))
  marked(List.filled_by(machine.parts.size, part => ways.any(way => way[part])))
}

// How many of the removals it takes before none of the rest is in the spot's way.
fn steps_to_bare(machine: Machine, spot: Spot, removals: [Size]) -> Size {
  require every part in removals { part < machine.parts.size }
  claim result <= removals.size
  claim every step in result..removals.size { not is_in_way(machine, spot, removals[step]) }
  claim result == 0 or is_in_way(machine, spot, removals[result - 1])

  in_way = machine.way_marks(spot)
  last = removals.find_last_where(part => in_way[part]) else return 0
  last + 1
}

pub fn Sheet.spots(self) -> List<Spot> { @looks.map(look => look.spot) }

// The spots to inspect when just `steps` parts have come off.
pub fn Sheet.spots_after(self, steps: Int) -> List<Spot> {
  claim every spot: Spot {
    result.count(listed => listed == spot)
      == @looks.count(look => look.spot == spot and look.after == steps)
  }

  @looks.filter(look => look.after == steps).map(look => look.spot)
}

// A part that several spots share is paid for once.
pub fn Sheet.minutes(self, machine: Machine) -> Int {
  require every part in @removals { part < machine.parts.size }
  spec handling = @removals.sum(part => machine.parts[part].minutes)
  claim result == handling + @spots().sum(spot => spot.look_minutes)

  looking = @looks.sum(look => Int(look.spot.look_minutes))
  looking + @removals.sum(part => Int(machine.parts[part].minutes))
}

// The printed sheet asks for `spots_after` at the start and after each removal. Between them, those
// give each reachable pick at just one step, and nothing else.
pub proof fn each_pick_has_one_step(
  machine: Machine,
  picked: [Spot],
  kitchen: Kitchen,
  spot: Spot,
) {
  spec sheet = make_sheet(machine, picked, kitchen)
  spec is_due = picked.has(spot) and is_reachable(machine, spot, kitchen)
  claim is_due == any step in 0..=sheet.removals.size { sheet.spots_after(step).has(spot) }
  claim every step in 0..=sheet.removals.size {
    every earlier in 0..step {
      not (sheet.spots_after(earlier).has(spot) and sheet.spots_after(step).has(spot))
    }
  }

  prove every step in 0..=sheet.removals.size {
    if sheet.spots_after(step).has(spot) { step == steps_to_bare(machine, spot, sheet.removals) }
  }

  prove is_due == any look in sheet.looks { look.spot == spot }
  prove every look in sheet.looks { sheet.spots_after(look.after).has(look.spot) }
}

// A sheet's time is each reachable pick's look, and each part that's in the way of any, once.
pub proof fn a_shared_part_is_timed_once(machine: Machine, picked: [Spot], kitchen: Kitchen) {
  spec reached = picked.filter(spot => is_reachable(machine, spot, kitchen))
  spec looking = reached.sum(spot => spot.look_minutes)
  spec handling = parts_in_way(machine, reached).sum(part => machine.parts[part].minutes)
  claim make_sheet(machine, picked, kitchen).minutes(machine) == looking + handling
}
