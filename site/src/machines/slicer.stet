import ../rules/machine { Machine, Part, Spot }

pub const manual = Machine {
  id: "slicer",
  name: "Meat slicer",
  caution: "The blade cuts even when it's still. Turn the thickness knob to zero before you touch anything.",
  parts,
  spots,
}

const parts: List<Part> = [
  Part {
    name: "Food pusher",
    access: :off,
    minutes: 1,
    removal: "Swing it back and slide it off its rod.",
    refit: "Slide it onto its rod, teeth toward the blade.",
  },
  Part {
    name: "Carriage",
    beneath: ["Food pusher"],
    access: :off,
    minutes: 1,
    removal: "Undo the hand knob and lift the tray off its arm.",
    refit: "Seat it on its arm and tighten the hand knob.",
  },
  Part {
    name: "Sharpener",
    access: :off,
    minutes: 1,
    removal: "Lift it straight up off its peg.",
    refit: "Drop it onto its peg, stones clear of the edge.",
  },
  Part {
    name: "Blade guard",
    beneath: ["Carriage", "Sharpener"],
    tools: [:gloves],
    access: :off,
    minutes: 2,
    removal: "Unscrew the draw knob and take the guard by its center.",
    refit: "Hold it by its center and tighten the draw knob.",
  },
  Part {
    name: "Blade",
    beneath: ["Blade guard"],
    tools: [:hex_keys, :gloves],
    access: :isolated,
    minutes: 7,
    removal: "Undo the three hub bolts and lay the blade flat, out of the way.",
    refit: "Tighten the three bolts evenly, and check that it turns true.",
  },
  Part {
    name: "Thickness knob",
    tools: [:hex_keys],
    access: :off,
    minutes: 2,
    removal: "Loosen the set screw and pull the knob off.",
    refit: "Line zero up with the mark and tighten the set screw.",
  },
  Part {
    name: "Base panel",
    tools: [:screwdriver],
    access: :isolated,
    minutes: 4,
    removal: "Take out the two screws and pull the panel forward.",
    refit: "Tuck the cable back and drive both screws home.",
  },
]

const spots: List<Spot> = [
  Spot {
    id: "slicer-guard",
    title: "Behind the blade guard",
    behind: ["Blade guard"],
    soil: :food,
    risk: :high,
    why: "The spinning blade flings juice inward, under the guard, where a cloth never goes.",
    neglect: "A gray-pink ring of dried meat paste around the hub, tacky to a swab and sour to the nose.",
    wording: "Dried meat residue was found on the slicer blade behind its guard. This surface touches ready-to-eat food. Strip, clean and sanitize it before further use.",
  },
  Spot {
    id: "slicer-teeth",
    title: "Between the pusher's teeth",
    behind: ["Food pusher"],
    soil: :food,
    risk: :high,
    why: "The teeth grip every joint that's sliced, and they snag a cloth, so they get a rinse at best.",
    neglect: "Shreds of meat and rind packed around the root of each tooth, gone dark and hard.",
    wording: "Old food was lodged between the teeth of the slicer's food pusher. Brush and sanitize the pusher at each change of product.",
  },
  Spot {
    id: "slicer-slot",
    title: "Down the carriage slot",
    behind: ["Carriage"],
    soil: :grease,
    risk: :low,
    why: "Trimmings drop through the slot and stick to the oiled rod that the carriage runs on.",
    neglect: "A black paste of oil and crumbs, pushed into a ridge at each end of the carriage's travel.",
    wording: "Grease and food debris had built up in the slicer's carriage slot. Degrease the slide rod and oil it with a food-grade lubricant.",
  },
  Spot {
    id: "slicer-stones",
    title: "Under the sharpener",
    behind: ["Sharpener"],
    soil: :grease,
    risk: :high,
    why: "Sharpening a dirty blade loads the stones with fat, which they hand back to the clean one.",
    neglect: "Stones that are glazed and dark where they should be matte, over a seat of gritty fat.",
    wording: "The slicer's sharpening stones and their seat were coated with fat and metal dust. Clean or replace the stones, and sharpen only a clean blade.",
  },
  Spot {
    id: "slicer-ring",
    title: "Inside the ring guard",
    behind: ["Blade"],
    soil: :slime,
    risk: :high,
    look_minutes: 2,
    why: "The gap between the blade and its ring is too narrow for a brush, and it stays damp all night.",
    neglect: "A slick, cloudy film all the way around the groove, thickest at the bottom.",
    wording: "A slimy film lined the ring guard behind the slicer blade. Take the slicer out of use, deep-clean it and swab it before it returns to service.",
  },
  Spot {
    id: "slicer-knob",
    title: "Behind the thickness knob",
    behind: ["Thickness knob"],
    soil: :food,
    risk: :medium,
    why: "It's turned by a hand that has just held the meat, and liquid wicks in along the spindle.",
    neglect: "A brown collar around the spindle, and a seal that has cracked or lifted.",
    wording: "Food residue had collected behind the slicer's thickness knob. Clean the spindle and replace its seal if it's damaged.",
  },
  Spot {
    id: "slicer-base",
    title: "Inside the base",
    behind: ["Base panel"],
    soil: :pests,
    risk: :medium,
    look_minutes: 2,
    why: "The motor keeps it warm, the slot above keeps it fed, and nobody ever looks.",
    neglect: "Specks like ground pepper in the corners, shed skins, or brown egg cases.",
    wording: "Signs of insect activity were found inside the slicer's base. Clean the cavity and have the pest contractor inspect the area.",
  },
]
