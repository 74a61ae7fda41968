import ../rules/machine { Machine, Part, Spot }

pub const manual = Machine {
  id: "dishwasher",
  name: "Dishwasher",
  caution: "The tank holds hot, caustic water. Let the cycle finish, and watch for broken glass.",
  parts,
  spots,
}

const parts: List<Part> = [
  Part {
    name: "Door",
    access: :running,
    minutes: 1,
    removal: "Between cycles, open it and lift it out of its hinge slots.",
    refit: "Drop it into both slots and check that it latches.",
  },
  Part {
    name: "Door seal",
    beneath: ["Door"],
    tools: [:pick],
    access: :off,
    minutes: 4,
    removal: "Lift one corner with the pick and peel it out of its channel.",
    refit: "Press in the corners first, and then the sides.",
  },
  Part {
    name: "Rack",
    beneath: ["Door"],
    access: :running,
    minutes: 1,
    removal: "Slide it out and stand it on the drainer.",
    refit: "Slide it back onto its rails.",
  },
  Part {
    name: "Wash arm",
    beneath: ["Rack"],
    access: :off,
    minutes: 2,
    removal: "Let the arm drain and cool. Undo the thumb nut and lift the arm off its spindle.",
    refit: "Tighten the thumb nut and check that the arm spins.",
  },
  Part {
    name: "Scrap screen",
    beneath: ["Wash arm"],
    tools: [:gloves],
    access: :off,
    minutes: 1,
    removal: "Have the tank drained and cool. Lift it out level, so that nothing falls into the tank.",
    refit: "Lay it flat, with no gap at the edges.",
  },
  Part {
    name: "Pump strainer",
    beneath: ["Scrap screen"],
    tools: [:wrench],
    access: :isolated,
    minutes: 5,
    removal: "Drain the tank, undo the nut and lift the strainer out.",
    refit: "Seat it over the intake and tighten the nut.",
  },
  Part {
    name: "Kick plate",
    tools: [:screwdriver],
    access: :running,
    minutes: 2,
    removal: "Take out the two screws and pull it away.",
    refit: "Hold it in place and tighten both screws.",
  },
]

const spots: List<Spot> = [
  Spot {
    id: "dish-seal",
    title: "In the door seal's channel",
    behind: ["Door seal"],
    soil: :mold,
    risk: :medium,
    why: "The seal keeps the detergent out of its own channel, but not the steam.",
    neglect: "A black paste behind the rubber, which oozes out when the seal is pressed.",
    wording: "Mold filled the channel behind the dishwasher's door seal. Clean the channel, and replace the seal if it's stained or split.",
  },
  Spot {
    id: "dish-rails",
    title: "Under the rack rails",
    behind: ["Rack"],
    soil: :grease,
    risk: :medium,
    why: "The jets point up and down, so the fold of each rail is in their shadow.",
    neglect: "A soft gray wax that a fingernail can plow.",
    wording: "Greasy deposits were found along the dishwasher's rack rails. Brush them daily, and check the wash temperature and detergent dose.",
  },
  Spot {
    id: "dish-jets",
    title: "Inside the wash arm's jets",
    behind: ["Wash arm"],
    soil: :scale,
    risk: :high,
    why: "Seeds and scraps of label lodge in the jets, and hard water cements them in.",
    neglect: "Jets ringed with chalk or shut altogether, and grit on the glasses.",
    wording: "Several jets of the dishwasher's wash arm were blocked with scale, so items may not be fully washed. Descale the arm and check the softener.",
  },
  Spot {
    id: "dish-tank",
    title: "The tank under the scrap screen",
    behind: ["Scrap screen"],
    soil: :food,
    risk: :high,
    why: "The screen gets emptied, but what slips around its edges stays in the water for every load.",
    neglect: "Swollen rice, lemon seeds and toothpicks below a tidemark of fat.",
    wording: "Food debris had collected in the dishwasher's tank, below the scrap screen. Drain and rinse the tank after each service.",
  },
  Spot {
    id: "dish-intake",
    title: "The pump intake",
    behind: ["Pump strainer"],
    soil: :slime,
    risk: :high,
    look_minutes: 2,
    why: "A cupful of warm, rich water stays here after the tank has drained.",
    neglect: "An orange or gray jelly in the throat, and a smell of drains when the door opens.",
    wording: "Slime lined the dishwasher's pump intake. Scrub the intake and strainer, and run a cleaning cycle.",
  },
  Spot {
    id: "dish-plinth",
    title: "Behind the kick plate",
    behind: ["Kick plate"],
    soil: :pests,
    risk: :medium,
    why: "Small leaks keep it damp, and the mop pushes scraps under the plate.",
    neglect: "Tiny moth-like flies at rest on the hoses, and larvae in the wet sludge.",
    wording: "Drain flies were breeding in wet debris behind the dishwasher's kick plate. Clean and dry the space, and repair any leak.",
  },
]
