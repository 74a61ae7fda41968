// Plans her visit: which spots to add to her picks, for the minutes that she has.
import unicode
import ./checklist { Checklist }
import ./kitchen { Kitchen }
import ./machine { Machine, Spot, marked }
import ./ranking { Offer, Score, Selection, best_by_minutes }
import ./reach { is_reachable }
import ./teardown

pub type Minutes = Int where 1 <= it <= 480

pub fn read_minutes(typed: Str) -> Minutes? { Minutes.of(try unicode.trim(typed).to_int()) }

// `listed` has the ids of the spots that her search and filters show.
pub data Situation { listed: List<Text>, list: Checklist, kitchen: Kitchen }

fn Situation.can_add(self, machine: Machine, spot: Spot) -> Bool {
  @listed.has(spot.id) and not @list.picks.has(spot.id) and is_reachable(machine, spot, @kitchen)
}

// What the machine's sheet would take, if she picked these spots too.
fn Situation.minutes_with(self, machine: Machine, added: [Spot]) -> Int {
  picked = machine.spots.filter(spot => @list.picks.has(spot.id) or added.has(spot))
  teardown.plan(machine, picked, @kitchen).minutes(machine)
}

// Every way to mark some of the allowed places, with those that mark an earlier one first.
fn markings(allowed: [Bool]) -> List<List<Bool>> {
  if allowed.is_empty() { return [[]] }
  rests = markings(allowed[1..])
  without = rests.map(rest => [false] + rest)
  if allowed[0] { rests.map(rest => [true] + rest) + without } else { without }
}

pub fn spots_marked(machine: Machine, marks: [Bool]) -> List<Spot> {
  require marks.size == machine.spots.size

  marked(marks).map(at => machine.spots[at])
}

fn Situation.offer(self, machine: Machine, marks: [Bool]) -> Offer {
  added = spots_marked(machine, marks)
  score = Score {
    high: added.count(spot => spot.risk == :high),
    medium: added.count(spot => spot.risk == :medium),
    low: added.count(spot => spot.risk == :low),
    minutes: @minutes_with(machine, added),
  }

  Offer { marks: marks.list(), score }
}

// A machine has few spots, so every set of them is tried.
fn Situation.menu(self, machine: Machine) -> List<Offer> {
  allowed = machine.spots.map(spot => @can_add(machine, spot))
  markings(allowed).map(marks => @offer(machine, marks))
}

pub type Proposal = overrun(minutes: Int) | nothing_fits | adds(Selection)

pub fn Situation.propose(self, machines: [Machine], minutes: Minutes) -> Proposal {
  taken = machines.sum(machine => @minutes_with(machine, []))
  if taken > minutes { return :overrun(taken) }
  menus = machines.map(machine => @menu(machine))
  best = best_by_minutes(menus, minutes)[minutes] else panic("her picks alone fit")
  if best.score.spot_count() == 0 { :nothing_fits } else { :adds(best) }
}
