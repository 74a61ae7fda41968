// How the page puts tools and access into sentences.
import ./rules/reach { Shortfall }

pub fn listed(items: [Text]) -> Text {
  last = items.last() else return ""
  if items.size == 1 { last } else { "{items[..items.size - 1].join(", ")} and {last}" }
}

pub fn needs(lacking: Shortfall) -> Text {
  var things = lacking.tools.map(tool => Text(tool.phrase))
  if lacking.access is some(access) { things.push("the machine {access.phrase}") }
  "Needs {listed(things)}"
}

expect needs(Shortfall { tools: [:wrench], access: none }) == "Needs a wrench"

expect needs(Shortfall { tools: [:hex_keys, :gloves], access: :isolated })
  == "Needs hex keys, cut gloves and the machine locked out"
