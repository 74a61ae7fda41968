import ../rules/machine { Machine, Part, Spot }

pub const manual = Machine {
  id: "hood",
  name: "Extraction hood",
  caution: "Never reach over a hot appliance, and never stand on one.",
  parts,
  spots,
}

const parts: List<Part> = [
  Part {
    name: "Grease cup",
    access: :running,
    minutes: 1,
    removal: "Slide it off its runners, keeping it level.",
    refit: "Slide it fully home, under the drain hole.",
  },
  Part {
    name: "Baffle filters",
    tools: [:gloves, :stool],
    access: :off,
    minutes: 3,
    removal: "Let the filters and everything below cool. Push each one up, swing its foot out and lower it.",
    refit: "Fit them with the slots upright, and leave no gaps.",
  },
  Part {
    name: "Gutter",
    beneath: ["Grease cup", "Baffle filters"],
    tools: [:wrench, :stool],
    access: :off,
    minutes: 5,
    removal: "Undo the nut at each end and lift it out, drain end last.",
    refit: "Slope it toward the cup and tighten both nuts.",
  },
  Part {
    name: "Lamp glass",
    tools: [:screwdriver, :stool],
    access: :off,
    minutes: 3,
    removal: "Let it cool, then take out the two screws.",
    refit: "Seat its gasket and tighten both screws.",
  },
  Part {
    name: "Duct hatch",
    tools: [:wrench, :stool],
    access: :isolated,
    minutes: 6,
    removal: "Undo the four nuts and pull the hatch off its studs.",
    refit: "Check the fire seal and tighten the nuts evenly.",
  },
  Part {
    name: "Fan wheel",
    beneath: ["Duct hatch"],
    tools: [:hex_keys, :gloves, :stool],
    access: :isolated,
    minutes: 10,
    removal: "Loosen the hub screw and draw the wheel off its shaft.",
    refit: "Tighten the hub screw, and spin it to check that it clears.",
  },
]

const spots: List<Spot> = [
  Spot {
    id: "hood-top",
    title: "On top of the hood",
    behind: [],
    soil: :dust,
    risk: :low,
    why: "It's above everyone's eyes. A phone held up at arm's length will show it.",
    neglect: "A sticky gray carpet, with the odd lost utensil in it.",
    wording: "Greasy dust covered the top of the extraction hood, from where it can fall into food. Add it to the high-level cleaning schedule.",
  },
  Spot {
    id: "hood-cup",
    title: "Inside the grease cup",
    behind: ["Grease cup"],
    soil: :pests,
    risk: :medium,
    why: "It's out of sight at the end of the line, and nobody is sure whose job it is.",
    neglect: "Rancid oil up to the brim, with a raft of dead flies.",
    wording: "The extraction hood's grease cup was full, and held dead insects. Empty and wash it daily.",
  },
  Spot {
    id: "hood-plenum",
    title: "The plenum behind the filters",
    behind: ["Baffle filters"],
    soil: :grease,
    risk: :medium,
    why: "The filters go through the dishwasher every week, and are hung back in front of this.",
    neglect: "A brown coat like toffee, deep enough to hold the mark of a comb.",
    wording: "Heavy grease coated the plenum behind the hood's filters, which is a fire risk. Have the extraction system professionally cleaned.",
  },
  Spot {
    id: "hood-gutter",
    title: "Along the gutter",
    behind: ["Gutter"],
    soil: :grease,
    risk: :medium,
    why: "Once its drain hole clogs, the cup stays reassuringly empty while the gutter fills.",
    neglect: "A trough of set fat, with runs down the wall where it has spilled over.",
    wording: "The extraction hood's gutter was blocked, and grease was overflowing above the cook line. Clear the gutter and its drain.",
  },
  Spot {
    id: "hood-lamp",
    title: "Inside the lamp",
    behind: ["Lamp glass"],
    soil: :pests,
    risk: :medium,
    why: "Insects follow the light past a perished gasket, and can't find the way out.",
    neglect: "A dim, amber light, with a drift of dry wings along the bottom of the glass.",
    wording: "Dead insects had collected in the extraction hood's lamp, above open food. Clean the fitting and replace its gasket.",
  },
  Spot {
    id: "hood-fan",
    title: "The fan housing",
    behind: ["Fan wheel"],
    soil: :grease,
    risk: :low,
    look_minutes: 3,
    why: "The wheel flings off whatever the filters let through, a long way from anyone's cloth.",
    neglect: "Tar pooled in the bottom of the housing, and a fan that rumbles out of balance.",
    wording: "Thick grease had pooled in the extraction fan's housing, which is a fire risk. Have the fan and duct cleaned, and keep the certificate.",
  },
]
