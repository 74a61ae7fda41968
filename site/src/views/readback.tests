// No claim says what a view draws. So these tests read the whole catalog back from the page, with
// several kitchens, and compare it with a plain model that calls none of the rules.
import test_tabs { BrowserTab, css }
import ../atlas
import ../catalog { machines }
import ../helpers { all_spot_ids, choose, open_with_save }
import ../rules/kit { Access, Tool }
import ../rules/kitchen { Kitchen }
import ../rules/machine { Machine, Part, Spot }
import ../saving/saved { Saved, SavedKit }

with test_tabs

const kitchens = [
  Kitchen { tools: Tool.all.list(), default_access: :isolated },
  Kitchen { tools: [:hex_keys, :wrench, :gloves], default_access: :isolated },
  Kitchen { tools: [:screwdriver, :pick, :stool], default_access: :off },
  Kitchen { tools: [], default_access: :running },
  Kitchen {
    tools: [:screwdriver, :wrench, :gloves, :pick],
    default_access: :off,
    settings: Map.of_pairs([
      ("slicer", :here(:isolated)),
      ("ice-machine", :absent),
      ("fryer", :here(:running)),
      ("hood", :absent),
    ]),
  },
]

fn open_with_all_picked(address: Str, kitchen: Kitchen) -> BrowserTab {
  kit = SavedKit { tools: kitchen.tools, access: kitchen.default_access }
  open_with_save(address, Saved { kit, settings: kitchen.settings, picks: all_spot_ids() })
}

fn parts_over(machine: Machine, spots: [Spot]) -> List<Part> {
  with_all_above(machine, spots.flat_map(spot => spot.behind))
}

fn with_all_above(machine: Machine, take names: List<Text>) -> List<Part> {
  for part in reverse machine.parts {
    if names.has(part.name) { names += part.beneath }
  }

  machine.parts.filter(part => names.has(part.name))
}

fn tools_for(parts: [Part]) -> List<Tool> {
  Tool.all.filter(tool => parts.any(part => part.tools.has(tool)))
}

fn access_for(parts: [Part]) -> Access {
  parts.max_by(part => Int(part.access))?.access else :running
}

// What she lacks for these parts, in the page's words.
fn lacks(machine: Machine, parts: [Part], kitchen: Kitchen) -> Text? {
  given = match kitchen.settings.get(machine.id) {
    some(:absent) => return "Not in this kitchen"
    some(:here(own)) => own
    none => kitchen.default_access
  }

  var things =
    tools_for(parts).filter(tool => not kitchen.tools.has(tool)).map(tool => Text(tool.phrase))
  access = access_for(parts)
  if Int(access) > Int(given) { things.push("the machine {access.phrase}") }
  last = try things.pop()
  others: Text = if things.is_empty() { "" } else { "{things.join(", ")} and " }
  "Needs {others}{last}"
}

fn reached(machine: Machine, kitchen: Kitchen) -> List<Spot> {
  machine.spots.filter(spot => lacks(machine, parts_over(machine, [spot]), kitchen) is none)
}

fn with_risk(spot: Spot) -> Text { "{spot.title} {spot.risk.label} risk" }

// Each spot that's out of reach, with its reason.
fn refusals(machine: Machine, kitchen: Kitchen, heading: fn(Spot) -> Text) -> List<Text> {
  machine.spots.filter_map(spot => {
    reason = try lacks(machine, parts_over(machine, [spot]), kitchen)
    some("{heading(spot)} {reason}")
  })
}

fn minutes(machine: Machine, spots: [Spot]) -> Int {
  handling = parts_over(machine, spots).sum(part => Int(part.minutes))
  handling + spots.sum(spot => Int(spot.look_minutes))
}

fn tags(machine: Machine, spots: [Spot]) -> Text {
  parts = parts_over(machine, spots)
  tools = tools_for(parts).map(tool => " {tool.label}").join("")
  "{minutes(machine, spots)} min {access_for(parts).label}{tools}"
}

fn numbered(machine: Machine, part: Part) -> Text {
  "{(machine.parts.find(part) else panic("it's another machine's part")) + 1} {part.name}"
}

// Takes the parts off in turn, and looks at each spot as soon as nothing lies over it.
fn strip_down(machine: Machine, spots: [Spot]) -> List<Text> {
  parts = parts_over(machine, spots)
  var steps = List<Text>(), seen = Set<Text>()
  for count in 0..=parts.size {
    off = parts[..count].map(part => part.name)
    for at, spot in machine.spots {
      if spots.has(spot) and spot.behind.all(name => off.has(name)) and seen.add(spot.id) {
        steps.push("{"ABCDEFG"[at..at + 1]} {with_risk(spot)} {spot.neglect} Clean Soiled")
      }
    }

    part = parts.get(count) else break
    tools = part.tools.map(tool => " {tool.label}").join("")
    steps.push("{numbered(machine, part)}{tools} {part.removal}")
  }

  steps
}

fn caution(machine: Machine, spots: [Spot]) -> Text {
  match access_for(parts_over(machine, spots)) {
    :running => machine.caution
    :off => "First have the machine switched off. {machine.caution}"
    :isolated => "First have the machine locked out. {machine.caution}"
  }
}

fn on_sheet(tab: BrowserTab, machine: Machine, selector: Str) -> List<Text> {
  tab.texts(css(".teardown[aria-label='{machine.name}'] {selector}"))
}

test "every spot is either a card that says what it takes, or ruled out with its reason" {
  set_time_limit(5m)
  kitchen = kitchens[each(0..kitchens.size)]
  tab = open_with_all_picked("/", kitchen)
  var cards = List<Text>(), refused = List<Text>()
  for machine in machines {
    for spot in reached(machine, kitchen) {
      holds = "{spot.risk.label} risk {spot.soil.label}"
      cards.push("{machine.name} {spot.title} {holds} {tags(machine, [spot])}")
    }

    for refusal in refusals(machine, kitchen, spot => spot.title) {
      refused.push("{machine.name} {refusal}")
    }
  }

  expect tab.texts(css(".spot-card .words")) == cards
  expect tab.is_visible("{cards.size} spots within reach")
  if not refused.is_empty() {
    tab.click("{refused.size} ruled out by today's bag and access")
  }

  expect tab.texts(css(".ruled-out li")) == refused
}

test "every machine's sheet has the right warning, tools, steps and refits" {
  set_time_limit(5m)
  kitchen = kitchens[each(0..kitchens.size)]
  tab = open_with_all_picked("/?screen=sheets", kitchen)
  total = machines.sum(machine => minutes(machine, reached(machine, kitchen)))
  expect tab.is_visible("8 sheets, {total} min in all")
  for machine in machines {
    spots = reached(machine, kitchen)
    refits = parts_over(machine, spots).map(part => "{numbered(machine, part)} {part.refit}")
    expect on_sheet(tab, machine, ".strip-down li") == strip_down(machine, spots)
    expect on_sheet(tab, machine, ".build-up li") == refits.reversed()
    expect on_sheet(tab, machine, ".missed li") == refusals(machine, kitchen, with_risk)
    if spots.is_empty() { continue }
    expect on_sheet(tab, machine, ".briefing .tags") == [tags(machine, spots)]
    expect on_sheet(tab, machine, ".caution") == [caution(machine, spots)]
  }
}

test "an entry warns of what its own parts need, whatever access she has" {
  set_time_limit(5m)
  fryer = machines[2]
  spot = fryer.spots[each(0..3)]  // These need it in service, switched off and locked out.
  tab = open_with_all_picked("/?spot={spot.id}", kitchens[2])
  expect tab.texts(css("dialog .caution")) == [caution(fryer, [spot])]
}

test "printing hides nothing that a sheet says on the screen" {
  set_time_limit(5m)
  tab = open_with_all_picked("/?screen=sheets", kitchens[1])
  sections = css(".teardown section, .teardown .balloon, .teardown .pin")
  on_screen = tab.texts(sections)
  tab.set_printing(true)
  expect on_screen.size > 8 and tab.texts(sections) == on_screen
}

// What each row of a parts list says that its part takes.
fn takes(machine: Machine, kitchen: Kitchen) -> List<Text> {
  machine.parts.map(part => {
    tools = tools_for([part]).map(tool => " {tool.label}").join("")
    lacks(machine, with_all_above(machine, [part.name]), kitchen) else "{part.access.label}{tools}"
  })
}

test "a part is listed and drawn as removable just if it and all above it can come off" {
  set_time_limit(5m)
  kitchen = kitchens[each(0..kitchens.size)]
  tab = open_with_all_picked("/?spot=ice-spray", kitchen)
  tab.click("All 8 parts")
  column = css(".parts-list tbody tr > :nth-child(4)")
  expect tab.texts(column) == takes(machines[1], kitchen)
  tab.click("Close")
  for machine in machines {
    choose(tab, machine.name)
    expect tab.texts(column) == takes(machine, kitchen)
    for at, piece in atlas.draw(machine).pieces {
      if piece.spot is none and piece.part is some(part) {
        is_stuck =
          lacks(machine, with_all_above(machine, [machine.parts[part].name]), kitchen) is not none
        tinted = tab.count(css(".overview .stuck[href='#piece-{machine.id}-{at}']"))
        expect (tinted == 1) == is_stuck
      }
    }
  }
}
