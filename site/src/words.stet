// How the page puts tools and access into sentences.
import ./rules/kitchen { Kitchen }
import ./rules/machine { Machine, Spot }
import ./rules/reach { Shortfall, shortfall }

pub const not_here = "Not in this kitchen"

pub fn listed(items: [Text]) -> Text {
  last = items.last() else return ""
  if items.size == 1 { last } else { "{items[..items.size - 1].join(", ")} and {last}" }
}

fn needs(lacking: Shortfall) -> Text {
  var things = lacking.tools.map(tool => Text(tool.phrase))
  if lacking.access is some(access) { things.push("the machine {access.phrase}") }
  "Needs {listed(things)}"
}

// Why these parts can't all come off.
pub fn refusal(machine: Machine, parts: [Size], kitchen: Kitchen) -> Text {
  require every part in parts { part < machine.parts.size }
  claim if kitchen.setting_of(machine.id) == :absent { result == "Not in this kitchen" }

  kit = kitchen.kit_at(machine) else return not_here
  needs(shortfall(machine, parts, kit))
}

// Why a spot is out of reach.
pub fn obstacle(machine: Machine, spot: Spot, kitchen: Kitchen) -> Text {
  refusal(machine, machine.way_to(spot), kitchen)
}

expect needs(Shortfall { tools: [:wrench], access: none }) == "Needs a wrench"

expect needs(Shortfall { tools: [:hex_keys, :gloves], access: :isolated })
  == "Needs hex keys, cut gloves and the machine locked out"
