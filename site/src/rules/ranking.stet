// Chooses one offer from each machine, so that together they rank best within her minutes. No part
// is shared between machines, so their minutes just add up.

pub data Score { high: Size = 0, medium: Size = 0, low: Size = 0, minutes: Size = 0 }

pub fn Score.spot_count(self) -> Int { @high + @medium + @low }

fn Score.plus(self, other: Score) -> Score {
  Score {
    high: @high + other.high,
    medium: @medium + other.medium,
    low: @low + other.low,
    minutes: @minutes + other.minutes,
  }
}

fn Score.beats(self, other: Score) -> Bool {
  if @high != other.high { return @high > other.high }
  if @medium != other.medium { return @medium > other.medium }
  if @low != other.low { return @low > other.low }
  @minutes < other.minutes
}

// One way to spend time on a machine. `marks` says which of its spots to add, in catalog order.
pub data Offer { marks: List<Bool>, score: Score }

// An offer from each machine, and their total.
pub data Selection { offers: List<Offer>, score: Score }

// Whether `a` has the first spot at which the two differ.
pub spec fn comes_first(a: [Bool], b: [Bool]) -> Bool {
  a.size == b.size and any at in 0..a.size { a[at] and not b[at] and a[..at] == b[..at] }
}

pub spec fn is_in_order(offers: [Offer]) -> Bool {
  every later in 0..offers.size {
    every earlier in 0..later { not comes_first(offers[later].marks, offers[earlier].marks) }
  }
}

pub spec fn highs(offers: [Offer]) -> Int { offers.sum(offer => offer.score.high) }
pub spec fn mediums(offers: [Offer]) -> Int { offers.sum(offer => offer.score.medium) }
pub spec fn lows(offers: [Offer]) -> Int { offers.sum(offer => offer.score.low) }
pub spec fn time(offers: [Offer]) -> Int { offers.sum(offer => offer.score.minutes) }

pub spec fn ranks_above(a: [Offer], b: [Offer]) -> Bool {
  if highs(a) != highs(b) { return highs(a) > highs(b) }
  if mediums(a) != mediums(b) { return mediums(a) > mediums(b) }
  if lows(a) != lows(b) { return lows(a) > lows(b) }
  if time(a) != time(b) { return time(a) < time(b) }
  wins_tie(a, b)
}

// Whether `a` comes first on the first machine at which the two differ.
spec fn wins_tie(a: [Offer], b: [Offer]) -> Bool {
  a.size == b.size
    and any at in 0..a.size { comes_first(a[at].marks, b[at].marks) and a[..at] == b[..at] }
}

// Whether these are one offer from each menu, and take no more than the limit.
pub spec fn fits(offers: [Offer], menus: [List<Offer>], limit: Int) -> Bool {
  offers.size == menus.size
    and time(offers) <= limit
    and every at in 0..menus.size { menus[at].has(offers[at]) }
}

pub spec fn adds_up(chosen: Selection) -> Bool {
  (offers, score) = (chosen.offers, chosen.score)
  score.high == highs(offers)
    and score.medium == mediums(offers)
    and score.low == lows(offers)
    and score.minutes == time(offers)
}

// What was found fits, and nothing that fits ranks above it. It's none only if nothing fits.
pub spec fn is_best(found: Selection?, menus: [List<Offer>], limit: Int) -> Bool {
  is_sound = if found is some(chosen) { fits(chosen.offers, menus, limit) and adds_up(chosen) }
  is_sound and every rival: List<Offer> {
    if fits(rival, menus, limit) {
      found is some(chosen) and not ranks_above(rival, chosen.offers)
    }
  }
}

// For each number of minutes up to the limit, the best selection that fits in it.
pub fn best_by_minutes(menus: [List<Offer>], limit: Size) -> List<Selection?> {
  proved require every menu in menus { is_in_order(menu) }
  claim result.size == limit + 1
  claim every minutes in 0..=limit { is_best(result[minutes], menus, minutes) }

  if menus.is_empty() {
    return List.filled(limit + 1, some(Selection { offers: [], score: Score {} }))
  }

  later = best_by_minutes(menus[1..], limit)
  List.filled_by(limit + 1, minutes => best_with(menus, later, minutes))
}

// Joins the first machine's best offer to the best that the later ones can do in the time left.
fn best_with(menus: [List<Offer>], later: [Selection?], minutes: Size) -> Selection? {
  proved require menus.size > 0 and is_in_order(menus[0]) and minutes < later.size
  proved require every left in 0..=minutes { is_best(later[left], menus[1..], left) }
  claim is_best(result, menus, minutes)

  winner = best_offer(menus[0], later, minutes)

  // A rival is one of this machine's offers, and others that fit in the time that it leaves.
  prove every rival: List<Offer> {
    if fits(rival, menus, minutes) {
      rival[0].score.minutes <= minutes
        and fits(rival[1..], menus[1..], minutes - rival[0].score.minutes)
    }
  } by {
    splits(rival)
  }

  offer = menus[0][try winner]
  rest = try later[minutes - offer.score.minutes]
  chosen = Selection { offers: [offer] + rest.offers, score: offer.score.plus(rest.score) }
  prove adds_up(chosen)

  // Those others do no better than `later` does, and its first offer's outlook didn't win.
  prove every rival: List<Offer> {
    if fits(rival, menus, minutes) { not ranks_above(rival, chosen.offers) }
  } by {
    if menus[0].find(rival[0]) is some(at)
        and later[minutes - rival[0].score.minutes] is some(other) {
      prove not ranks_above(rival[1..], other.offers)
      prove adds_up(other)
    }
  }

  chosen
}

// Each total is the first offer's, and that of the rest.
proof fn splits(offers: [Offer]) {
  require offers.size > 0
  claim highs(offers) == offers[0].score.high + highs(offers[1..])
  claim mediums(offers) == offers[0].score.medium + mediums(offers[1..])
  claim lows(offers) == offers[0].score.low + lows(offers[1..])
  claim time(offers) == offers[0].score.minutes + time(offers[1..])
}

// The offer's score, with the best that the later machines can do in the time that it leaves.
fn outlook(offer: Offer, later: [Selection?], minutes: Size) -> Score? {
  require minutes < later.size

  if offer.score.minutes > minutes { return none }
  rest = try later[minutes - offer.score.minutes]
  offer.score.plus(rest.score)
}

// The position of the offer with the best outlook. Of those that tie, it's the earliest.
fn best_offer(menu: [Offer], later: [Selection?], minutes: Size) -> Size? {
  require minutes < later.size
  claim if result is some(won) {
    won < menu.size and outlook(menu[won], later, minutes) is not none
  }

  claim every at in 0..menu.size { outlook(menu[at], later, minutes) returns _ }
  claim every at in 0..menu.size {
    if outlook(menu[at], later, minutes) is some(score) {
      result is some(won)
        and outlook(menu[won], later, minutes) is some(top)
        and if at < won { top.beats(score) } else { not score.beats(top) }
    }
  }

  var winner: Size? = none, best = Score {}
  for at, offer in menu {
    invariant if winner is some(won) { won < at and outlook(menu[won], later, minutes) == best }

    score = outlook(offer, later, minutes) else continue
    if winner is none or score.beats(best) { (winner, best) = (at, score) }
  }

  winner
}
