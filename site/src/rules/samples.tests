// Small machines for the tests of the rules.
import ./facets { Entry, entries_of }
import ./kit { Access, Kit, Tool }
import ./kitchen { Kitchen }
import ./machine { Machine, Part, Spot }

pub const full_kit = Kit { tools: Tool.all.list(), access: :isolated }
pub const locked_out = kitchen_with(full_kit)

// A kitchen in which she has this kit at every machine.
pub fn kitchen_with(kit: Kit) -> Kitchen {
  Kitchen { tools: kit.tools, default_access: kit.access }
}

// The fan is beneath both the duct and the tray, which are both beneath the panel.
pub const oven = Machine {
  id: "oven",
  name: "Oven",
  parts: [
    Part { name: "Panel", tools: [:screwdriver], access: :running, minutes: 1 },
    Part { name: "Knob", access: :running, minutes: 2 },
    Part { name: "Duct", beneath: ["Panel"], access: :off, minutes: 4 },
    Part { name: "Tray", beneath: ["Panel"], access: :running, minutes: 8 },
    Part {
      name: "Fan",
      beneath: ["Duct", "Tray"],
      tools: [:wrench, :gloves],
      access: :isolated,
      minutes: 16,
    },
  ],
  spots: [
    Spot { id: "shaft", title: "Fan shaft", behind: ["Fan"], soil: :grease },
    Spot { id: "runner", title: "Tray runner", behind: ["Tray"], soil: :food },
    Spot { id: "spindle", title: "Knob spindle", behind: ["Knob"], soil: :grease },
    Spot { id: "feet", title: "Feet", behind: [], soil: :dust },
  ],
}

pub fn oven_spot(id: Str) -> Spot {
  oven.spots.first_where(spot => spot.id == id) else panic("the oven has no such spot")
}

// Each bit of `beneath` says whether one of the earlier parts lies over this one.
pub data PartSeed { beneath: u8, tool: Tool?, access: Access }

fn names_in(bits: u8, count: Int) -> List<Text> {
  var names = List<Text>()
  for bit in 0..min(count, 8) {
    if (bits >> bit) & 1 == 1 { names.push("part {bit}") }
  }

  names
}

// A machine whose parts cover each other in any way at all, with a spot for each of `spot_bits`.
pub fn grown(seeds: [PartSeed], spot_bits: [u8]) -> Machine {
  parts = List.filled_by(seeds.size, at => Part {
    name: "part {at}",
    beneath: names_in(seeds[at].beneath, at),
    tools: Tool.all.filter(tool => seeds[at].tool == tool),
    access: seeds[at].access,
    minutes: 1,
  })

  spots = List.filled_by(spot_bits.size, at => Spot {
    id: "{at}",
    title: "spot {at}",
    behind: names_in(spot_bits[at], seeds.size),
    soil: :food,
  })

  Machine { id: "grown", name: "Grown", parts, spots }
}

pub fn sample_entries() -> List<Entry> { entries_of([oven, grown([], [0])]) }

pub fn entry_ids(entries: [Entry]) -> Text { entries.map(entry => entry.spot.id).join(" ") }
