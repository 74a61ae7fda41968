import ../catalog
import ./kit { Access, Kit, Tool }
import ./kitchen { Setting }
import ./machine { Part, Risk }
import ./samples { PartSeed, grown, locked_out }

test "her minutes are a whole number from 1 to 480" {
  expect read_minutes("1") == 1 and read_minutes("480") == 480 and read_minutes(" 030 ") == 30
  for typed in ["", " ", "0", "481", "-5", "2.5", "2,5", "1e2", "ten", "3 0", "9".repeat(30)] {
    expect read_minutes(typed) is none
  }
}

// The rest of this file compares the plan with a model that tries every set of spots in the whole
// kitchen. It's written from the plan's rule in README.md, and calls none of the rules' code.
fn parts_over(machine: Machine, spots: [Spot]) -> List<Part> {
  var names = spots.flat_map(spot => spot.behind)
  for part in reverse machine.parts {
    if names.has(part.name) { names += part.beneath }
  }

  machine.parts.filter(part => names.has(part.name))
}

fn can_reach(machine: Machine, spot: Spot, kitchen: Kitchen) -> Bool {
  setting = kitchen.settings.get(machine.id) else Setting.here(kitchen.default_access)
  :here(access) = setting else return false
  parts_over(machine, [spot]).all(part => {
    Int(part.access) <= Int(access) and part.tools.all(tool => kitchen.tools.has(tool))
  })
}

fn total_minutes(machines: [Machine], ids: [Text], kitchen: Kitchen) -> Int {
  machines.sum(machine => {
    spots = machine.spots.filter(spot => ids.has(spot.id) and can_reach(machine, spot, kitchen))
    parts_over(machine, spots).sum(part => Int(part.minutes))
      + spots.sum(spot => Int(spot.look_minutes))
  })
}

// The ids of the spots to add, the counts of their risks, and the minutes in all.
data Outcome { ids: List<Text>, risks: List<Int>, minutes: Int }

fn modeled(machines: [Machine], given: Situation, limit: Int) -> Outcome {
  (picks, kitchen) = (given.checklist.picks, given.kitchen)
  open = machines.flat_map(machine => {
    machine.spots.filter(spot => {
      given.listed.has(spot.id) and not picks.has(spot.id) and can_reach(machine, spot, kitchen)
    })
  })

  var sets: List<List<Spot>> = [[]]
  for spot in open { sets = sets + sets.map(set => set + [spot]) }
  outcomes = sets.map(set => {
    ids = set.map(spot => spot.id)
    risks = [Risk.high, :medium, :low].map(risk => Int(set.count(spot => spot.risk == risk)))
    Outcome { ids, risks, minutes: total_minutes(machines, picks + ids, kitchen) }
  })

  best = outcomes.filter(it => it.minutes <= limit).max_by(it => {
    (it.risks, -it.minutes, open.map(spot => it.ids.has(spot.id)))
  })

  best else outcomes[0]
}

fn expect_as_modeled(machines: [Machine], given: Situation, limit: Minutes) {
  best = modeled(machines, given, limit)
  match given.propose(machines, limit) {
    :overrun(minutes) => expect minutes > limit and minutes == best.minutes
    :nothing_fits => expect best.ids.is_empty() and best.minutes <= limit
    :adds(chosen) => {
      var ids = List<Text>()
      for at, machine in machines {
        ids += spots_marked(machine, chosen.offers[at].marks).map(spot => spot.id)
      }

      risks: List<Int> = [chosen.score.high, chosen.score.medium, chosen.score.low]
      expect not ids.is_empty() and Outcome { ids, risks, minutes: chosen.score.minutes } == best
    }
  }
}

type Standing = listed | also_listed | hidden | picked
type Short = Int where 0 <= it <= 2
type Limit = Int where 1 <= it <= 16
data SpotSeed { behind: u8, risk: Risk, look: Short, standing: Standing }
data MachineSeed { parts: [PartSeed; 3], spots: [SpotSeed; 3], setting: Setting? }

test "the plan is the best of all sets, on small machines that often tie" (
  seeds: [MachineSeed; 3],
  left_behind: Tool?,
  limit: Limit,
) {
  var machines = List<Machine>(), listed = List<Text>(), picks = List<Text>()
  var kitchen = locked_out
  kitchen.tools.retain(tool => tool != left_behind)
  for number, seed in seeds {
    bare = grown(seed.parts, seed.spots.map(spot => spot.behind))
    var spots = List<Spot>()
    for at, spot in seed.spots {
      id = "{number}-{at}"
      spots.push(Spot { ..bare.spots[at], id, risk: spot.risk, look_minutes: spot.look })
      if spot.standing != :hidden { listed.push(id) }
      if spot.standing == :picked { picks.push(id) }
    }

    machines.push(Machine { ..bare, id: "{number}", spots })
    if seed.setting is some(setting) { kitchen.settings["{number}"] = setting }
  }

  expect_as_modeled(
    machines,
    Situation { listed, checklist: Checklist(picks, Map()), kitchen },
    limit,
  )
}

type SpotNumber = Int where 0 <= it < 49
type Hour = Int where 1 <= it <= 60

test "the plan is the best of all sets, on the catalog's own machines" (
  listed: [SpotNumber; 8],
  picked: [SpotNumber?; 3],
  access: Access,
  limit: Hour,
) {
  ids = catalog.machines.flat_map(machine => machine.spots.map(spot => spot.id))
  given = Situation {
    listed: listed.map(at => ids[at]),
    checklist: Checklist(picked.filter_map(it => it).map(at => ids[at]), Map()),
    kitchen: Kitchen { tools: Tool.all.list(), default_access: access },
  }

  expect_as_modeled(catalog.machines, given, limit)
}
