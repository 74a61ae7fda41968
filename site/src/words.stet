// How the page puts tools and access into sentences.
import ./rules/kit { Kit }
import ./rules/machine { Machine, Spot }
import ./rules/reach { Shortfall, shortfall }

pub fn listed(items: [Text]) -> Text {
  last = items.last() else return ""
  if items.size == 1 { last } else { "{items[..items.size - 1].join(", ")} and {last}" }
}

pub fn needs(lacking: Shortfall) -> Text {
  var things = lacking.tools.map(tool => Text(tool.phrase))
  if lacking.access is some(access) { things.push("the machine {access.phrase}") }
  "Needs {listed(things)}"
}

// Why a spot is out of reach.
pub fn obstacle(machine: Machine, spot: Spot, kit: Kit) -> Text {
  needs(shortfall(machine, machine.way_to(spot), kit))
}

expect needs(Shortfall { tools: [:wrench], access: none }) == "Needs a wrench"

expect needs(Shortfall { tools: [:hex_keys, :gloves], access: :isolated })
  == "Needs hex keys, cut gloves and the machine locked out"
