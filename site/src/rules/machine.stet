// A machine, its parts, which of them cover which, and the spots that they hide.
import json { Json }
import ./kit { Access, Tool }

pub table Soil | label: Str {
  food         | "Food residue"
  grease       | "Grease"
  mold         | "Mold"
  slime        | "Slime"
  scale        | "Scale"
  dust         | "Dust"
  pests        | "Pest traces"
}

Soil is Json

pub table Risk | label: Str {
  high         | "High"
  medium       | "Medium"
  low          | "Low"
}

pub data Part {
  name: Text,
  beneath: List<Text> = [],  // The names of the parts that lie directly over this one.
  tools: List<Tool> = [],    // It takes all of these to get the part off.
  access: Access,
  minutes: Size,  // This covers taking it off and putting it back.
  removal: Text = "",
  refit: Text = "",
}

pub data Spot {
  key id: Text,
  title: Text,
  behind: List<Text>,  // The names of the parts that lie directly over the spot.
  soil: Soil,
  risk: Risk = :medium,
  look_minutes: Size = 1,
  why: Text = "",
  neglect: Text = "",
  wording: Text = "",
}

// Code knows a part by its position in `parts`, and people by that plus one. A machine can't be
// made with a misspelled name or with parts that cover each other in a ring.
pub data Machine {
  key id: Text,
  name: Text,
  caution: Text = "",
  parts: List<Part>,
  spots: List<Spot>,
} where is_outside_in(parts) and names_are_sound(parts, spots)

// Whether each part is listed after all those that cover it.
fn is_outside_in(parts: [Part]) -> Bool {
  claim result == every lower in 0..parts.size {
    every later in lower..parts.size { not parts[lower].beneath.has(parts[later].name) }
  }

  for lower in 0..parts.size {
    for later in lower..parts.size {
      if parts[lower].beneath.has(parts[later].name) { return false }
    }
  }

  true
}

// Whether each name that's used belongs to exactly one part.
fn names_are_sound(parts: [Part], spots: [Spot]) -> Bool {
  parts.all(
    part => names_one(parts, part.name) and part.beneath.all(name => names_one(parts, name))
  ) and spots.all(spot => spot.behind.all(name => names_one(parts, name)))
}

fn names_one(parts: [Part], name: Str) -> Bool { parts.count(part => part.name == name) == 1 }

pub fn Machine.all_parts(self) -> List<Size> { List.filled_by(@parts.size, at => Size(at)) }

// Whether `upper` lies directly over `lower`.
pub fn Machine.covers(self, upper: Int, lower: Int) -> Bool {
  require 0 <= upper < @parts.size and 0 <= lower < @parts.size
  claim if result { upper < lower }

  @parts[lower].beneath.has(@parts[upper].name)
}

// A part is in a spot's way if it lies over the spot, or over another part that's in the way.
// This reads the parts for itself, so that a slip in `covers` can't change the rule too.
pub spec fn is_in_way(machine: Machine, spot: Spot, part: Int) -> Bool {
  require 0 <= part < machine.parts.size
  decreases machine.parts.size - part

  spot.behind.has(machine.parts[part].name) or any lower in part + 1..machine.parts.size {
    machine.parts[lower].beneath.has(machine.parts[part].name) and is_in_way(machine, spot, lower)
  }
}

// For each part, whether it's in the spot's way. It works from the inside out, so whatever a part
// covers has been settled before its own turn.
pub fn Machine.way_marks(self, spot: Spot) -> List<Bool> {
  claim result.size == @parts.size
  claim every part in 0..@parts.size { result[part] == is_in_way(self, spot, part) }

  var marks = List.filled(@parts.size, false)
  for part in reverse 0..@parts.size {
    marks[part] = spot.behind.has(@parts[part].name) or @covers_any(part, marks)
  }

  marks
}

fn Machine.covers_any(self, part: Size, marks: [Bool]) -> Bool {
  require part < @parts.size and marks.size == @parts.size
  claim result == any lower in part + 1..@parts.size { @covers(part, lower) and marks[lower] }

  for lower in part + 1..@parts.size {
    if marks[lower] and @covers(part, lower) { return true }
  }

  false
}

// The parts in a spot's way, in the order in which they come off.
pub fn Machine.way_to(self, spot: Spot) -> List<Size> {
  claim result == range_list(0, @parts.size).filter(part => is_in_way(self, spot, part))
  claim every part in result { part < @parts.size }
  claim every part in 0..@parts.size { result.has(part) == is_in_way(self, spot, part) }

  marked(@way_marks(spot))
}

// Whether `part` is the target or lies over it, however far up.
pub spec fn is_at_or_above(machine: Machine, target: Int, part: Int) -> Bool {
  require 0 <= part < machine.parts.size
  decreases machine.parts.size - part

  part == target or any lower in part + 1..machine.parts.size {
    machine.parts[lower].beneath.has(machine.parts[part].name)
      and is_at_or_above(machine, target, lower)
  }
}

// Every part above the target, and then the target itself.
pub fn Machine.way_through(self, target: Size) -> List<Size> {
  require target < @parts.size
  claim every part in result { part < @parts.size }
  claim every part in 0..@parts.size { result.has(part) == is_at_or_above(self, target, part) }

  var marks = List.filled(@parts.size, false)
  for part in reverse 0..@parts.size {
    invariant every done in part + 1..@parts.size {
      marks[done] == is_at_or_above(self, target, done)
    }

    marks[part] = part == target or @covers_any(part, marks)
  }

  marked(marks)
}

// The positions of the marks that are set, in rising order.
pub fn marked(marks: [Bool]) -> List<Size> {
  claim result == range_list(0, marks.size).filter(position => marks[position])
  claim every position in result { position < marks.size }
  claim every position in 0..marks.size { result.has(position) == marks[position] }
  claim every later in 0..result.size {
    every earlier in 0..later { result[earlier] < result[later] }
  }

  var positions = List<Size>()
  for position in 0..marks.size {
    if marks[position] { positions.push(position) }
  }

  positions
}

// The time to get in, look, and put everything back.
pub fn Machine.minutes_for(self, spot: Spot) -> Int {
  spec in_way = range_list(0, @parts.size).filter(part => is_in_way(self, spot, part))
  claim result == spot.look_minutes + in_way.sum(part => @parts[part].minutes)

  spot.look_minutes + @way_to(spot).sum(part => Int(@parts[part].minutes))
}

// Parts have numbers on a drawing, so spots have letters.
pub fn Machine.letter_of(self, spot: Spot) -> Text {
  position =
    @spots.find_where(other => other.id == spot.id) else panic("it's another machine's spot")
  "ABCDEFGHIJKLMNOPQRSTUVWXYZ"[position..position + 1]
}
