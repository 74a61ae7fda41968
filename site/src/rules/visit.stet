// Plans her visit: which spots to add to her picks, for the minutes that she has.
import unicode
import ./checklist { Checklist }
import ./kitchen { Kitchen }
import ./machine { Machine, Spot, marked }
import ./ranking {
  Offer, Score, Selection, adds_up, best_by_minutes, comes_first, is_in_order, ranks_above, time,
}
import ./reach { is_reachable }
import ./teardown

pub type Minutes = Int where 1 <= it <= 480

pub fn read_minutes(typed: Str) -> Minutes? { Minutes.of(try unicode.trim(typed).to_int()) }

// `listed` has the ids of the spots that her search and filters show.
pub data Situation { listed: List<Text>, checklist: Checklist, kitchen: Kitchen }

fn Situation.can_add(self, machine: Machine, spot: Spot) -> Bool {
  @listed.has(spot.id)
    and not @checklist.picks.has(spot.id)
    and is_reachable(machine, spot, @kitchen)
}

// What the machine's sheet would take, if she picked these spots too.
fn Situation.minutes_with(self, machine: Machine, added: [Spot]) -> Int {
  claim if added.is_empty() {
    result == teardown.make_sheet(machine, @checklist.picks_on(machine), @kitchen).minutes(machine)
  }

  picked = machine.spots.filter(spot => @checklist.picks.has(spot.id) or added.has(spot))
  teardown.make_sheet(machine, picked, @kitchen).minutes(machine)
}

spec fn is_within(marks: [Bool], allowed: [Bool]) -> Bool {
  marks.size == allowed.size and every at in 0..marks.size {
    if marks[at] { allowed[at] }
  }
}

// Every way to mark some of the allowed places, with those that mark an earlier one first.
fn markings(allowed: [Bool]) -> List<List<Bool>> {
  claim every marks in result { is_within(marks, allowed) }
  claim every marks: List<Bool> {
    if is_within(marks, allowed) { result.has(marks) }
  }

  claim every later in 0..result.size {
    every earlier in 0..later { not comes_first(result[later], result[earlier]) }
  }

  if allowed.is_empty() { return [[]] }
  rests = markings(allowed[1..])
  prove every marks: List<Bool> {
    if is_within(marks, allowed) { rests.has(marks[1..]) and marks == [marks[0]] + marks[1..] }
  }

  without = rests.map(rest => [false] + rest)
  if allowed[0] { rests.map(rest => [true] + rest) + without } else { without }
}

pub fn spots_marked(machine: Machine, marks: [Bool]) -> List<Spot> {
  require marks.size == machine.spots.size
  claim result == range_list(0, marks.size).filter(at => marks[at]).map(at => machine.spots[at])

  marked(marks).map(at => machine.spots[at])
}

// It counts the spots' risks, and gives the minutes of the sheet that has them and her picks.
spec fn is_true_score(score: Score, given: Situation, machine: Machine, added: [Spot]) -> Bool {
  on_sheet = machine.spots.filter(spot => given.checklist.picks.has(spot.id) or added.has(spot))
  score.high == added.count(spot => spot.risk == :high)
    and score.medium == added.count(spot => spot.risk == :medium)
    and score.low == added.count(spot => spot.risk == :low)
    and score.minutes == teardown.make_sheet(machine, on_sheet, given.kitchen).minutes(machine)
}

fn Situation.score(self, machine: Machine, added: [Spot]) -> Score {
  claim is_true_score(result, self, machine, added)

  Score {
    high: added.count(spot => spot.risk == :high),
    medium: added.count(spot => spot.risk == :medium),
    low: added.count(spot => spot.risk == :low),
    minutes: @minutes_with(machine, added),
  }
}

// The offer marks only spots that are listed, unpicked and within reach, and has their score.
spec fn is_open_to(given: Situation, machine: Machine, offer: Offer) -> Bool {
  if offer.marks.size != machine.spots.size { return false }
  are_allowed = every at, spot in machine.spots {
    if offer.marks[at] {
      given.listed.has(spot.id)
        and not given.checklist.picks.has(spot.id)
        and is_reachable(machine, spot, given.kitchen)
    }
  }

  are_allowed and offer.score == given.score(machine, spots_marked(machine, offer.marks))
}

// A machine has few spots, so every set of them is tried.
fn Situation.menu(self, machine: Machine) -> List<Offer> {
  claim every offer: Offer { result.has(offer) == is_open_to(self, machine, offer) }
  claim is_in_order(result)

  allowed = machine.spots.map(spot => @can_add(machine, spot))
  markings(allowed).map(marks => {
    Offer { marks, score: @score(machine, spots_marked(machine, marks)) }
  })
}

// A set of spots that she could add in these minutes, as an offer for each machine.
spec fn is_possible(offers: [Offer], given: Situation, machines: [Machine], minutes: Int) -> Bool {
  offers.size == machines.size
    and time(offers) <= minutes
    and every at in 0..machines.size { is_open_to(given, machines[at], offers[at]) }
}

pub type Proposal = overrun(minutes: Int) | nothing_fits | adds(Selection)

pub fn Situation.propose(self, machines: [Machine], minutes: Minutes) -> Proposal {
  spec picks_take = machines.sum(machine => @minutes_with(machine, []))
  claim (result is :overrun(_)) == (picks_take > minutes)
  claim if result is :overrun(total) { total == picks_take }

  // It adds only spots that she can reach, fits her minutes, and gives its true totals.
  claim if result is :adds(chosen) {
    is_possible(chosen.offers, self, machines, minutes)
      and adds_up(chosen)
      and chosen.score.spot_count() > 0
  }

  // No set that fits ranks above it, and she's told that nothing fits only if that's so.
  claim every rival: List<Offer> {
    if is_possible(rival, self, machines, minutes) {
      match result {
        :adds(chosen) => not ranks_above(rival, chosen.offers)
        :nothing_fits => ranking.highs(rival) + ranking.mediums(rival) + ranking.lows(rival) == 0
        :overrun(_) => true
      }
    }
  }

  taken = machines.sum(machine => @minutes_with(machine, []))
  if taken > minutes { return :overrun(taken) }
  menus = machines.map(machine => @menu(machine))
  best = best_by_minutes(menus, minutes)[minutes] else panic("her picks alone fit")
  if best.score.spot_count() == 0 { :nothing_fits } else { :adds(best) }
}
