import ../rules/machine { Machine, Part, Spot }

pub const manual = Machine {
  id: "prep-fridge",
  name: "Prep fridge",
  caution: "Move the food to another fridge first, if the door or the lid will be off for long.",
  parts,
  spots,
}

const parts: List<Part> = [
  Part {
    name: "Lid",
    access: :running,
    minutes: 1,
    removal: "Raise it upright and lift it off its pins.",
    refit: "Drop it onto both pins.",
  },
  Part {
    name: "Food pans",
    beneath: ["Lid"],
    access: :running,
    minutes: 2,
    removal: "Cover them and lift them into another fridge.",
    refit: "Put them back in the same order, with no gaps.",
  },
  Part {
    name: "Door",
    tools: [:wrench],
    access: :running,
    minutes: 3,
    removal: "Undo the top hinge bolt and lift the door off.",
    refit: "Set it on the lower pin and tighten the hinge bolt.",
  },
  Part {
    name: "Door gasket",
    beneath: ["Door"],
    tools: [:pick],
    access: :running,
    minutes: 4,
    removal: "Lift one corner with the pick and peel it from the frame.",
    refit: "Press in the corners first, and then the sides.",
  },
  Part {
    name: "Shelf",
    beneath: ["Door"],
    access: :running,
    minutes: 2,
    removal: "Clear it, and slide it off its clips.",
    refit: "Rest it on all four clips.",
  },
  Part {
    name: "Fan cover",
    beneath: ["Shelf"],
    tools: [:screwdriver],
    access: :isolated,
    minutes: 4,
    removal: "When the fan has stopped, take out the four screws.",
    refit: "Tighten the four screws and check that the fan spins free.",
  },
  Part {
    name: "Vent grille",
    access: :running,
    minutes: 1,
    removal: "Lift it and pull the bottom toward you.",
    refit: "Hook it on at the top and press it home.",
  },
  Part {
    name: "Condensate tray",
    beneath: ["Vent grille"],
    tools: [:gloves],
    access: :off,
    minutes: 2,
    removal: "Slide it out level. The fins beside it are sharp.",
    refit: "Slide it back under the drain tube.",
  },
]

const spots: List<Spot> = [
  Spot {
    id: "prep-hinge",
    title: "The lid's hinge channel",
    behind: ["Lid"],
    soil: :food,
    risk: :medium,
    why: "Whatever lands on the lid slides into this channel each time that it's opened.",
    neglect: "Dried lettuce, grated cheese and crumbs, just behind the open pans.",
    wording: "Food debris filled the hinge channel of the prep fridge's lid, beside open food. Lift the lid off and clean the channel daily.",
  },
  Spot {
    id: "prep-rails",
    title: "The ledges under the pans",
    behind: ["Food pans"],
    soil: :slime,
    risk: :medium,
    why: "The pans are topped up and swapped one by one, so their ledges are never all bare.",
    neglect: "A wet, milky film that pulls into threads as a pan is lifted.",
    wording: "Slime and spilled food coated the ledges under the prep fridge's pans. Empty the well, and clean and sanitize it every night.",
  },
  Spot {
    id: "prep-gasket",
    title: "Behind the door gasket",
    behind: ["Door gasket"],
    soil: :mold,
    risk: :low,
    why: "Condensation gathers where cold meets warm, and crumbs fall in from the worktop.",
    neglect: "Black speckling in the folds and the groove, worst along the bottom.",
    wording: "Mold was growing behind the prep fridge's door gasket. Clean the groove, and replace the gasket if it's split.",
  },
  Spot {
    id: "prep-fan",
    title: "The evaporator fan",
    behind: ["Fan cover"],
    soil: :mold,
    risk: :medium,
    look_minutes: 2,
    why: "It's wet after every defrost, and all of the air in the fridge passes through it.",
    neglect: "Gray fur on the leading edge of each blade, and a halo of specks around them.",
    wording: "Mold was found on the prep fridge's evaporator fan, which blows over stored food. Remove the food, then clean and sanitize the fan and coil.",
  },
  Spot {
    id: "prep-coil",
    title: "The condenser coil",
    behind: ["Vent grille"],
    soil: :dust,
    risk: :low,
    why: "It draws its air from ankle height, right beside the cook line.",
    neglect: "A blanket of greasy lint, and a fridge that runs warm by mid-service.",
    wording: "The prep fridge's condenser was blocked with lint, which can keep it from holding a safe temperature. Clean the coil and review the temperature log.",
  },
  Spot {
    id: "prep-tray",
    title: "The condensate tray",
    behind: ["Condensate tray"],
    soil: :slime,
    risk: :low,
    why: "Every spill in the fridge drains here, to be warmed until it evaporates.",
    neglect: "A brown, skinned-over soup, with fruit flies and a smell that nobody could trace.",
    wording: "Stagnant water and slime filled the prep fridge's condensate tray. Empty and sanitize the tray, and flush its drain tube.",
  },
]
