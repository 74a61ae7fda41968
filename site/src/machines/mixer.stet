import ../rules/machine { Machine, Part, Spot }

pub const manual = Machine {
  id: "mixer",
  name: "Planetary mixer",
  caution: "Wait for the shaft to stop, and lower the bowl before you lift it.",
  parts,
  spots,
}

const parts: List<Part> = [
  Part {
    name: "Bowl guard",
    access: :off,
    minutes: 1,
    removal: "Turn it to its notch and draw it off.",
    refit: "Turn it until the interlock clicks.",
  },
  Part {
    name: "Beater",
    beneath: ["Bowl guard"],
    access: :off,
    minutes: 1,
    removal: "Push it up, twist it off its pin and lift it out.",
    refit: "Push it up and twist it onto its pin.",
  },
  Part {
    name: "Bowl",
    beneath: ["Beater"],
    access: :off,
    minutes: 1,
    removal: "Open both latches and lift it off the cradle.",
    refit: "Set it on both pins and close the latches.",
  },
  Part {
    name: "Drip cup",
    beneath: ["Beater"],
    tools: [:hex_keys],
    access: :isolated,
    minutes: 3,
    removal: "Loosen the two set screws and ease the ring down.",
    refit: "Push it fully up and tighten both set screws.",
  },
  Part {
    name: "Hub cap",
    access: :off,
    minutes: 1,
    removal: "Loosen the thumbscrew and pull the cap out.",
    refit: "Push it in and tighten the thumbscrew.",
  },
  Part {
    name: "Switch plate",
    tools: [:screwdriver],
    access: :isolated,
    minutes: 4,
    removal: "Take out the four screws, and don't let it hang by its wires.",
    refit: "Lay the gasket flat and tighten all four screws.",
  },
  Part {
    name: "Head cover",
    tools: [:screwdriver, :stool],
    access: :isolated,
    minutes: 4,
    removal: "Take out the center screw and lift the cover off.",
    refit: "Lower it on squarely and tighten the screw.",
  },
]

const spots: List<Spot> = [
  Spot {
    id: "mixer-column",
    title: "The column behind the bowl",
    behind: ["Bowl"],
    soil: :food,
    risk: :medium,
    why: "Batter is thrown at it all day, and the bowl is back in place before anyone wipes down.",
    neglect: "Layers of dried splashes like old paint, cracking off in flakes.",
    wording: "Dried batter had built up on the mixer's column, where flakes can fall into later batches and carry allergens. Clean it after each use.",
  },
  Spot {
    id: "mixer-socket",
    title: "The beater's shaft and pin",
    behind: ["Beater"],
    soil: :food,
    risk: :high,
    why: "The beater goes through the dishwasher, but the shaft that it hangs on never does.",
    neglect: "A hard gray collar of dough around the pin, marbled with worn metal.",
    wording: "Hardened dough was found on the mixer's beater shaft, directly above the food. Clean and sanitize the shaft whenever the beater is changed.",
  },
  Spot {
    id: "mixer-cup",
    title: "Inside the drip cup",
    behind: ["Drip cup"],
    soil: :grease,
    risk: :medium,
    why: "It's there to catch gearbox oil before the bowl does, which only works if it's emptied.",
    neglect: "Dark oil thickened with flour, standing level with the lip.",
    wording: "The mixer's drip cup was full of lubricant and close to overflowing into the bowl. Empty it, and have the gearbox seal checked.",
  },
  Spot {
    id: "mixer-hub",
    title: "The attachment hub",
    behind: ["Hub cap"],
    soil: :food,
    risk: :high,
    why: "Juice from the mincer runs back along the drive, and then the cap goes on over it.",
    neglect: "A rust-brown crust in the square socket, with a smell of old meat.",
    wording: "Meat residue was found in the mixer's attachment hub, above the bowl. Clean and sanitize the hub after each use of an attachment.",
  },
  Spot {
    id: "mixer-switch",
    title: "Behind the switch plate",
    behind: ["Switch plate"],
    soil: :mold,
    risk: :low,
    why: "Doughy fingers feed it, and the nightly hose-down waters it through a tired gasket.",
    neglect: "A gray-green fur along the lower edge, and a gasket that has gone soft.",
    wording: "Mold was growing behind the mixer's switch plate, which shows that water is getting in. Have the gasket replaced and the wiring checked.",
  },
  Spot {
    id: "mixer-head",
    title: "Under the head cover",
    behind: ["Head cover"],
    soil: :pests,
    risk: :medium,
    look_minutes: 2,
    why: "The motor's fan breathes in flour for years, and it lies there undisturbed.",
    neglect: "Drifts of flour with webbing or fine trails in them, and small red-brown beetles.",
    wording: "Flour and stored-product insects were found under the mixer's head cover. Vacuum it out, and check the dry stores nearby.",
  },
]
