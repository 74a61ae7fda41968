// Turns the spots that were picked on one machine into a sheet: strip it once, look at each spot as
// soon as it's bare, and build it up again.
import ./kit { Kit }
import ./machine { Machine, Spot, is_in_way, marked }
import ./reach { can_remove, is_reachable }

// A spot is inspected once the first `after` parts are off.
pub data Look { spot: Spot, after: Size }

pub data Sheet {
  removals: List<Size>,
  looks: List<Look>,
  refits: List<Size>,
  missed: List<Spot>,  // These were picked, but the kit doesn't reach them.
}

pub fn plan(machine: Machine, picked: [Spot], kit: Kit) -> Sheet {
  spec reached = picked.filter(spot => is_reachable(machine, spot, kit))

  // Each pick is either inspected or reported as missed.
  claim result.looks.map(look => look.spot) == reached
  claim result.missed == picked.filter(spot => not is_reachable(machine, spot, kit))

  // The parts that come off are just those in the way of a spot that's inspected.
  claim every part in result.removals { part < machine.parts.size }
  claim every part in 0..machine.parts.size {
    result.removals.has(part) == any spot in reached { is_in_way(machine, spot, part) }
  }

  // Each comes off once, and they go back in reverse order.
  claim every later in 0..result.removals.size {
    every earlier in 0..later { result.removals[earlier] != result.removals[later] }
  }

  claim result.refits == result.removals.reversed()

  // She's never told to remove a part that her kit can't, or one that's still covered.
  claim every part in result.removals { can_remove(kit, machine.parts[part]) }
  claim every step in 0..result.removals.size {
    every cover in 0..machine.parts.size {
      if machine.covers(cover, result.removals[step]) { result.removals[..step].has(cover) }
    }
  }

  // Nor is she told to look at a spot while something is still in its way.
  claim every look in result.looks {
    look.after <= result.removals.size and every part in 0..machine.parts.size {
      if is_in_way(machine, look.spot, part) { result.removals[..look.after].has(part) }
    }
  }

  spots = picked.filter(spot => is_reachable(machine, spot, kit))
  removals = way_to_all(machine, spots)
  Sheet {
    looks: spots.map(spot => Look { spot, after: steps_to_bare(machine, spot, removals) }),
    refits: removals.reversed(),
    removals,
    missed: picked.filter(spot => not is_reachable(machine, spot, kit)),
  }
}

// The parts that are in the way of any of the spots, in the order in which they come off.
pub fn way_to_all(machine: Machine, spots: [Spot]) -> List<Size> {
  claim every part in result { part < machine.parts.size }
  claim every part in 0..machine.parts.size {
    result.has(part) == any spot in spots { is_in_way(machine, spot, part) }
  }

  // Whatever covers a part that's in the way is in the way too.
  claim every part in result {
    every cover in 0..machine.parts.size {
      if machine.covers(cover, part) { result.has(cover) }
    }
  }

  claim every later in 0..result.size {
    every earlier in 0..later { result[earlier] < result[later] }
  }

  marked(
    List.filled_by(machine.parts.size, part => spots.any(spot => machine.way_marks(spot)[part]))
  )
}

// How many of the removals it takes before none of the rest is in the spot's way.
fn steps_to_bare(machine: Machine, spot: Spot, removals: [Size]) -> Size {
  require every part in removals { part < machine.parts.size }
  claim result <= removals.size
  claim every step in result..removals.size { not is_in_way(machine, spot, removals[step]) }

  in_way = machine.way_marks(spot)
  last = removals.find_last_where(part => in_way[part]) else return 0
  last + 1
}

pub fn Sheet.spots(self) -> List<Spot> { @looks.map(look => look.spot) }

// The spots to inspect when just `steps` parts have come off.
pub fn Sheet.spots_after(self, steps: Int) -> List<Spot> {
  @looks.filter(look => look.after == steps).map(look => look.spot)
}

// A part that several spots share is paid for once.
pub fn Sheet.minutes(self, machine: Machine) -> Int {
  looking = @looks.sum(look => Int(look.spot.look_minutes))
  looking + @removals.sum(part => Int(machine.parts[part].minutes))
}
