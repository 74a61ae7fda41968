import ../rules/machine { Machine, Part, Spot }

pub const manual = Machine {
  id: "soft-serve",
  name: "Soft-serve freezer",
  caution: "Drain the barrel before you loosen the head, or the mix will end up on the floor.",
  parts,
  spots,
}

const parts: List<Part> = [
  Part {
    name: "Drip tray",
    access: :running,
    minutes: 1,
    removal: "Lift it off its hooks, keeping it level.",
    refit: "Hang it on both hooks.",
  },
  Part {
    name: "Hopper lid",
    tools: [:stool],
    access: :running,
    minutes: 1,
    removal: "Lift it off and lay it somewhere clean, face up.",
    refit: "Set it squarely on the hopper.",
  },
  Part {
    name: "Feed tube",
    beneath: ["Hopper lid"],
    access: :off,
    minutes: 2,
    removal: "With clean hands, twist it and pull it up.",
    refit: "Sanitize it and press it into the inlet.",
  },
  Part {
    name: "Draw valve",
    tools: [:pick],
    access: :off,
    minutes: 4,
    removal: "Have the barrel drained. Pull the pivot pin, lift the valve out and roll off its rings.",
    refit: "Grease the rings, push the valve in and replace the pin.",
  },
  Part {
    name: "Dispensing head",
    beneath: ["Draw valve"],
    access: :isolated,
    minutes: 5,
    removal: "Undo the four hand nuts and pull the head straight off.",
    refit: "Tighten the four nuts evenly, corner to corner.",
  },
  Part {
    name: "Auger",
    beneath: ["Dispensing head"],
    tools: [:gloves],
    access: :isolated,
    minutes: 3,
    removal: "Draw it straight out. The scraper blades are sharp.",
    refit: "Slide it in and turn it until the drive engages.",
  },
  Part {
    name: "Side panel",
    tools: [:screwdriver],
    access: :isolated,
    minutes: 3,
    removal: "Take out the four screws and lift it away.",
    refit: "Hold it in place and tighten all four screws.",
  },
]

const spots: List<Spot> = [
  Spot {
    id: "soft-tray",
    title: "Behind the drip tray",
    behind: ["Drip tray"],
    soil: :mold,
    risk: :low,
    why: "Melted mix runs down the front of the machine, and slips behind the tray instead of into it.",
    neglect: "A yellow crust along the hooks, with blue-green spots.",
    wording: "Soured mix and mold were found behind the soft-serve freezer's drip tray. Take the tray off and clean behind it daily.",
  },
  Spot {
    id: "soft-tube",
    title: "The bore of the feed tube",
    behind: ["Feed tube"],
    soil: :scale,
    risk: :high,
    why: "It takes the one thin brush that went missing in the first month.",
    neglect: "Milkstone: a hard, ivory film that a rinse won't shift.",
    wording: "Milkstone lined the soft-serve freezer's feed tube, where it can shelter bacteria. Treat it with a milkstone remover, and replace the missing brushes.",
  },
  Spot {
    id: "soft-rings",
    title: "Under the draw valve's rings",
    behind: ["Draw valve"],
    soil: :slime,
    risk: :high,
    why: "The valve gets washed with its rings still on, and fresh grease seals the old mix in.",
    neglect: "Gray, cheesy curd in each groove, and rings that are flattened or nicked.",
    wording: "Old product and slime were trapped under the rings of the soft-serve freezer's draw valve. Stop serving until it's stripped and sanitized.",
  },
  Spot {
    id: "soft-gasket",
    title: "The groove around the barrel",
    behind: ["Dispensing head"],
    soil: :food,
    risk: :high,
    why: "Mix is squeezed behind the gasket, just outside the part that's kept frozen.",
    neglect: "A ring of yellowed butterfat that smells of sour milk.",
    wording: "Soured dairy residue was found in the gasket groove of the soft-serve freezer's barrel. Discard the mix, and brush the groove at each strip-down.",
  },
  Spot {
    id: "soft-seal",
    title: "The auger's rear seal",
    behind: ["Auger"],
    soil: :slime,
    risk: :high,
    look_minutes: 2,
    why: "It's at the far end of the barrel, warmed by the gearbox and out of reach of a rinse.",
    neglect: "A stringy, tan deposit on the seal and the square end of the shaft.",
    wording: "Slime was found on the rear seal of the soft-serve freezer's auger, in contact with the product. Replace the seal, sanitize the barrel and sample the product.",
  },
  Spot {
    id: "soft-belt",
    title: "Around the drive belt",
    behind: ["Side panel"],
    soil: :dust,
    risk: :low,
    why: "A worn seal drips mix on the pulley, which sprays it where dust from the belt will stick.",
    neglect: "A black, sticky stripe thrown around the inside of the cabinet.",
    wording: "Dust and leaked mix coated the inside of the soft-serve freezer's cabinet. Clean it, and have the rear seal and the belt inspected.",
  },
]
