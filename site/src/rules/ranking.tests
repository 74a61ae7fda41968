fn offer(take marks: List<Bool>, score: Score) -> Offer { Offer { marks, score } }

// A machine with one spot, to add or leave.
fn one_spot(score: Score) -> List<Offer> { [offer([true], score), offer([false], Score {})] }

fn taken(scores: [Score], minutes: Size) -> List<Bool>? {
  best = try best_by_minutes(scores.map(one_spot), minutes)[minutes]
  best.offers.flat_map(it => it.marks)
}

test "one spot of a higher risk outranks any number of a lower one" {
  many = Score { medium: 9, low: 9, minutes: 5 }
  expect taken([many, Score { high: 1, minutes: 5 }], 5) == [false, true]
  expect taken([Score { low: 9, minutes: 5 }, Score { medium: 1, minutes: 5 }], 5) == [false, true]
}

test "of those that are as good, it takes the quickest, and then the earliest" {
  (slow, quick) = (Score { low: 1, minutes: 3 }, Score { low: 1, minutes: 2 })
  expect taken([slow, quick, quick], 3) == [false, true, false]
}

test "it gives up the quickest spot to make room for a better set" {
  scores = [Score { high: 1, minutes: 2 }, Score { high: 2, minutes: 5 }]
  expect taken(scores, 4) == [true, false] and taken(scores, 6) == [false, true]
  expect taken(scores, 7) == [true, true]
}

test "there's no selection until the least that each machine takes fits" {
  busy: List<Offer> = [offer([], Score { minutes: 2 })]
  expect best_by_minutes([busy, busy], 5).map(best => best?.score.minutes)
    == [none, none, none, none, 4, 4]
}
