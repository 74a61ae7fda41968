// The catalog's filters, what they show, and the count beside each choice.
import ./kit { Access, Tool }
import ./kitchen { Kitchen, Setting }
import ./machine { Machine, Risk, Soil, Spot }
import ./reach { is_reachable, is_removable }

// What she's looking for. A facet that's none lets everything through.
pub data Interest {
  machine: Text? = none,
  soil: Soil? = none,
  risk: Risk? = none,
  minutes: Int? = none,
}

pub data Filters { kitchen: Kitchen, interest: Interest }

pub type Choice =
  | machine(Text?)
  | soil(Soil?)
  | risk(Risk?)
  | minutes(Int?)
  | access(Access)  // This is for every machine that's here.
  | setting(id: Text, setting: Setting)
  | tool(tool: Tool, is_packed: Bool)

// A choice sets its own facet, and leaves each of the others alone.
pub fn interest_after(interest: Interest, choice: Choice) -> Interest {
  claim result.machine == if choice is :machine(id) { id } else { interest.machine }
  claim result.soil == if choice is :soil(soil) { soil } else { interest.soil }
  claim result.risk == if choice is :risk(risk) { risk } else { interest.risk }
  claim result.minutes == if choice is :minutes(limit) { limit } else { interest.minutes }

  var next = interest
  match choice {
    :machine(id) => next.machine = id
    :soil(soil) => next.soil = soil
    :risk(risk) => next.risk = risk
    :minutes(limit) => next.minutes = limit
    :access(_) | :setting(_, _) | :tool(_, _) => {}
  }

  next
}

// A choice changes just its own tool or machines.
pub fn kitchen_after(kitchen: Kitchen, choice: Choice) -> Kitchen {
  claim every id: Text {
    result.setting_of(id) == match choice {
      :setting(chosen, setting) if chosen == id => setting
      :access(access) if kitchen.setting_of(id) != :absent => :here(access)
      else => kitchen.setting_of(id)
    }
  }

  claim every tool: Tool {
    result.tools.has(tool) == match choice {
      :tool(chosen, is_packed) if chosen == tool => is_packed
      else => kitchen.tools.has(tool)
    }
  }

  var next = kitchen
  match choice {
    :access(access) => next.set_all(access)
    :setting(id, setting) => next.set(id, setting)
    :tool(tool, is_packed) => next.set_packed(tool, is_packed)
    :machine(_) | :soil(_) | :risk(_) | :minutes(_) => {}
  }

  next
}

// A click and the count beside it go through the same two functions, so they can't disagree.
fn Filters.after(self, choice: Choice) -> Filters {
  claim result.interest == interest_after(@interest, choice)
  claim identical(result.kitchen, kitchen_after(@kitchen, choice))

  Filters { kitchen: kitchen_after(@kitchen, choice), interest: interest_after(@interest, choice) }
}

// One machine's setting never changes what she can reach on another.
pub proof fn a_setting_stays_with_its_machine(
  filters: Filters,
  id: Text,
  setting: Setting,
  other: Machine,
) {
  require other.id != id

  spec (before, after) = (filters.kitchen, filters.after(:setting(id, setting)).kitchen)
  claim every spot in other.spots {
    is_reachable(other, spot, after) == is_reachable(other, spot, before)
  }

  claim every part in 0..other.parts.size {
    is_removable(other, part, after) == is_removable(other, part, before)
  }
}

// A spot, with the machine that it's in.
pub data Entry { machine: Frozen<Machine>, spot: Spot }

pub fn entries_of(machines: [Machine]) -> List<Entry> {
  claim result.map(entry => entry.spot) == machines.flat_map(machine => machine.spots)
  claim every entry in result { entry.machine.spots.has(entry.spot) }
  claim every entry in result { machines.has(entry.machine) }

  machines.flat_map(machine => {
    shared = Frozen.of(machine)
    machine.spots.map(spot => Entry { machine: shared, spot })
  })
}

// A spot matches if it's in the chosen machine, has the chosen soil and risk, and fits the time.
spec fn is_match(entry: Entry, interest: Interest) -> Bool {
  is_in_machine = interest.machine is none or interest.machine == entry.machine.id
  has_soil = interest.soil is none or interest.soil == entry.spot.soil
  has_risk = interest.risk is none or interest.risk == entry.spot.risk
  is_too_slow = interest.minutes is some(limit) and limit < entry.machine.minutes_for(entry.spot)
  is_in_machine and has_soil and has_risk and not is_too_slow
}

fn Interest.includes(self, entry: Entry) -> Bool {
  claim result == is_match(entry, self)

  if @machine is some(id) and id != entry.machine.id { return false }
  if @soil is some(soil) and soil != entry.spot.soil { return false }
  if @risk is some(risk) and risk != entry.spot.risk { return false }
  if @minutes is some(limit) and entry.machine.minutes_for(entry.spot) > limit { return false }
  true
}

fn Filters.shows(self, entry: Entry) -> Bool {
  @interest.includes(entry) and is_reachable(entry.machine, entry.spot, @kitchen)
}

pub fn shown(entries: [Entry], filters: Filters) -> List<Entry> {
  claim result == entries.filter(entry => {
    is_match(entry, filters.interest) and is_reachable(entry.machine, entry.spot, filters.kitchen)
  })

  entries.filter(entry => filters.shows(entry))
}

// The entries that she'd be shown if only she could reach them.
pub fn ruled_out(entries: [Entry], filters: Filters) -> List<Entry> {
  claim result == entries.filter(entry => {
    is_match(entry, filters.interest)
      and not is_reachable(entry.machine, entry.spot, filters.kitchen)
  })

  entries.filter(entry => filters.interest.includes(entry) and not filters.shows(entry))
}

// A spot that she's looking for is never lost, and never both offered and ruled out.
pub proof fn each_match_is_in_one_list(entries: [Entry], filters: Filters) {
  spec offered = shown(entries, filters)
  spec withheld = ruled_out(entries, filters)
  claim every entry in entries {
    if is_match(entry, filters.interest) { offered.has(entry) != withheld.has(entry) }
  }

  claim offered.size + withheld.size == entries.count(entry => is_match(entry, filters.interest))
}

pub fn count_for(entries: [Entry], filters: Filters, choice: Choice) -> Int {
  claim result == shown(entries, filters.after(choice)).size

  next = filters.after(choice)
  entries.count(entry => next.shows(entry))
}
