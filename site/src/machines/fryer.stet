import ../rules/machine { Machine, Part, Spot }

pub const manual = Machine {
  id: "fryer",
  name: "Deep fryer",
  caution: "Oil can burn for hours after the fryer is off. Locked out means drained and cold as well.",
  parts,
  spots,
}

const parts: List<Part> = [
  Part {
    name: "Baskets",
    access: :off,
    minutes: 1,
    removal: "Let them drip, then lift them onto a tray.",
    refit: "Hang them back on the rail.",
  },
  Part {
    name: "Basket hanger",
    beneath: ["Baskets"],
    tools: [:wrench],
    access: :isolated,
    minutes: 3,
    removal: "Undo the two cap nuts and pull the rail off its studs.",
    refit: "Slip it over its studs and tighten both nuts.",
  },
  Part {
    name: "Crumb screen",
    beneath: ["Baskets"],
    access: :isolated,
    minutes: 1,
    removal: "Lift it out of the drained well by its loops.",
    refit: "Lay it flat over the element.",
  },
  Part {
    name: "Heating element",
    beneath: ["Basket hanger", "Crumb screen"],
    tools: [:hex_keys],
    access: :isolated,
    minutes: 6,
    removal: "Undo the clamp and lift it out, minding the thin probe.",
    refit: "Lower it in, clip the probe back and tighten the clamp.",
  },
  Part {
    name: "Flue cap",
    tools: [:screwdriver],
    access: :isolated,
    minutes: 3,
    removal: "Take out the two screws and lift it off.",
    refit: "Set it over the flue and tighten both screws.",
  },
  Part {
    name: "Control panel",
    tools: [:screwdriver],
    access: :isolated,
    minutes: 3,
    removal: "Take out the two screws and let it hang on its strap.",
    refit: "Tuck the wires in and tighten both screws.",
  },
  Part {
    name: "Cabinet door",
    access: :running,
    minutes: 1,
    removal: "Open it and lift it off its hinge pins.",
    refit: "Drop it onto its pins and check that it latches.",
  },
  Part {
    name: "Filter pan",
    beneath: ["Cabinet door"],
    access: :off,
    minutes: 2,
    removal: "Check that it's empty, then roll it out.",
    refit: "Roll it in until the pickup tube seats.",
  },
]

const spots: List<Spot> = [
  Spot {
    id: "fryer-valve",
    title: "Around the drain valve",
    behind: ["Cabinet door"],
    soil: :grease,
    risk: :low,
    why: "The valve weeps a little after every filtering, and the door is shut on it.",
    neglect: "Amber icicles of old oil, hanging over the pan that the clean oil returns from.",
    wording: "Hardened oil had built up around the fryer's drain valve, above the filter pan. Degrease the valve and check it for leaks.",
  },
  Spot {
    id: "fryer-floor",
    title: "Under the filter pan",
    behind: ["Filter pan"],
    soil: :pests,
    risk: :medium,
    why: "Warmth, darkness and a steady fall of crumbs make this the best address in the kitchen.",
    neglect: "Droppings stuck in the oil, tracks through it, or greasy rub marks along the wall.",
    wording: "Pest droppings and spilled oil were found beneath the fryer's filter pan. Clean the cabinet and call in the pest contractor.",
  },
  Spot {
    id: "fryer-hanger",
    title: "Behind the basket hanger",
    behind: ["Basket hanger"],
    soil: :grease,
    risk: :medium,
    why: "Oil is shaken off the baskets into a gap no wider than a coin, and bakes there.",
    neglect: "A stripe of brown varnish in the exact shape of the rail.",
    wording: "Baked-on grease was trapped behind the fryer's basket hanger, directly over the oil. Remove and soak the hanger at each boil-out.",
  },
  Spot {
    id: "fryer-well",
    title: "The cold zone under the element",
    behind: ["Heating element"],
    soil: :food,
    risk: :high,
    look_minutes: 2,
    why: "The well is built to collect crumbs here, and draining the oil leaves most of them behind.",
    neglect: "A black sludge like wet coffee grounds, and fresh oil that darkens in a day.",
    wording: "Burnt food sediment filled the bottom of the fryer's well, where it can carry allergens between batches. Boil out the well and replace the oil.",
  },
  Spot {
    id: "fryer-flue",
    title: "Inside the flue",
    behind: ["Flue cap"],
    soil: :grease,
    risk: :low,
    why: "Oil mist and lint settle in the hottest part of the fryer, behind the splashback.",
    neglect: "A furry brown lining, charred at the rim.",
    wording: "Grease and lint lined the fryer's flue, which is a fire risk. Have the flue cleaned before the fryer is used again.",
  },
  Spot {
    id: "fryer-controls",
    title: "Behind the control panel",
    behind: ["Control panel"],
    soil: :pests,
    risk: :medium,
    look_minutes: 2,
    why: "The circuit board is warm all night, and the cable holes let insects in.",
    neglect: "Dark spotting on the wires, a musty smell, or something moving behind the display.",
    wording: "Signs of cockroach activity were found behind the fryer's control panel. Have it treated, and seal the cable entries.",
  },
]
