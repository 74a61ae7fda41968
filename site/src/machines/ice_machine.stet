import ../rules/machine { Machine, Part, Spot }

pub const manual = Machine {
  id: "ice-machine",
  name: "Ice machine",
  caution: "Cover the ice before you open anything above it, and throw away any that's touched.",
  parts,
  spots,
}

const parts: List<Part> = [
  Part {
    name: "Bin door",
    access: :running,
    minutes: 1,
    removal: "Open it halfway and lift it off its pins.",
    refit: "Hook it onto both pins and check that it falls shut.",
  },
  Part {
    name: "Bin baffle",
    beneath: ["Bin door"],
    tools: [:screwdriver],
    access: :running,
    minutes: 3,
    removal: "Take out the screw at each end and draw it out over the ice.",
    refit: "Hang it lip down and tighten both screws.",
  },
  Part {
    name: "Front panel",
    tools: [:screwdriver],
    access: :running,
    minutes: 2,
    removal: "Loosen the two screws, then lift the panel up and off.",
    refit: "Hook it on at the top and tighten both screws.",
  },
  Part {
    name: "Water curtain",
    beneath: ["Front panel"],
    access: :off,
    minutes: 1,
    removal: "Flex it gently and slip its pins out of their holes.",
    refit: "Seat both pins and check that it swings freely.",
  },
  Part {
    name: "Top cover",
    beneath: ["Front panel"],
    tools: [:stool],
    access: :off,
    minutes: 2,
    removal: "Slide it forward and lift it clear.",
    refit: "Lower it on and slide it back until it catches.",
  },
  Part {
    name: "Spray bar",
    beneath: ["Water curtain", "Top cover"],
    tools: [:pick],
    access: :isolated,
    minutes: 4,
    removal: "Ease off the hose seal and lift the bar off the ice plate.",
    refit: "Set it level, holes down, and press the hose seal home.",
  },
  Part {
    name: "Water trough",
    beneath: ["Water curtain"],
    access: :isolated,
    minutes: 3,
    removal: "Drain it, press in both tabs and slide it out.",
    refit: "Push it in until both tabs click.",
  },
  Part {
    name: "Air filter",
    access: :running,
    minutes: 1,
    removal: "Pull it off by its tab.",
    refit: "Press it back on, mesh outward.",
  },
]

const spots: List<Spot> = [
  Spot {
    id: "ice-curtain",
    title: "Above the water curtain",
    behind: ["Water curtain"],
    soil: :mold,
    risk: :high,
    why: "It's dark and always wet, and yeast drifts in from the kitchen. The cleaning cycle never splashes this high.",
    neglect: "Black or olive spots along the ledge, with drips hanging over the water that becomes ice.",
    wording: "Mold was growing above the ice machine's water curtain, where it can drip into the ice. Discard the ice, then clean and sanitize the machine.",
  },
  Spot {
    id: "ice-hinge",
    title: "Along the bin door's hinge",
    behind: ["Bin door"],
    soil: :mold,
    risk: :medium,
    why: "Warm air condenses on the cold frame, and the door itself hides the wet strip.",
    neglect: "A dotted black line along the top of the opening, which smears on a white towel.",
    wording: "Mold was found along the hinge of the ice bin's door. Lift the door off at each weekly clean, and sanitize the frame.",
  },
  Spot {
    id: "ice-baffle",
    title: "Behind the bin baffle",
    behind: ["Bin baffle"],
    soil: :slime,
    risk: :high,
    why: "Every cube slides past here on its way down, on the side of the baffle that can't be seen.",
    neglect: "A pink or peach film that feels like soap and comes away in strings.",
    wording: "Pink slime coated the drop zone behind the ice bin's baffle, in direct contact with ice. Empty the bin, then clean and sanitize it.",
  },
  Spot {
    id: "ice-spray",
    title: "In the spray bar's holes",
    behind: ["Spray bar"],
    soil: :scale,
    risk: :high,
    look_minutes: 2,
    why: "Pure water freezes first, so the minerals go around again until they settle in the narrowest place.",
    neglect: "White crusts that close off some holes, and thin or hollow cubes below them.",
    wording: "Scale was blocking the ice machine's spray bar, leaving a rough surface that can't be sanitized. Descale it and check the water filter.",
  },
  Spot {
    id: "ice-trough",
    title: "The bottom of the water trough",
    behind: ["Water trough"],
    soil: :slime,
    risk: :high,
    why: "The trough never quite drains, so its corners hold yesterday's water.",
    neglect: "A clear or brown jelly in the corners, and flakes that drift when it's tipped.",
    wording: "Slime was present in the ice machine's water trough. Discard the ice, and scrub and sanitize the trough and pump.",
  },
  Spot {
    id: "ice-coil",
    title: "The coil behind the air filter",
    behind: ["Air filter"],
    soil: :dust,
    risk: :low,
    why: "The fan pulls flour and frying fumes through here all day, usually from a gap beside a wall.",
    neglect: "A gray felt across the fins, which a flashlight won't shine through.",
    wording: "The ice machine's condenser coil was matted with dust. Vacuum the fins, and add the filter to the cleaning schedule.",
  },
]
