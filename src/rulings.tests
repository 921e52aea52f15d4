fn hour(n: Int) -> Moment { Moment.epoch() + 1h * n }

fn decided(verdict: Verdict, n: Int) -> Ruling {
  Ruling { verdict, forum: :moderation, at: hour(n) }
}

fn reversed(verdict: Verdict, n: Int) -> Ruling { Ruling { verdict, forum: :appeal, at: hour(n) } }

test "a reversal counts from the moment that it's made" {
  rulings = [reversed(:dismissed, 5), decided(:upheld, 2), decided(:upheld, 8)]
  expect standing(rulings, hour(1)) is none
  expect standing(rulings, hour(5) - 1ms) == decided(:upheld, 2)
  expect standing(rulings, hour(5)) == reversed(:dismissed, 5)
  expect standing(rulings, hour(9)) == decided(:upheld, 8)
}

test "at the same moment an appeal wins, and then a dismissal" {
  (loser, winner) = each(
    (decided(:dismissed, 1), reversed(:upheld, 1)),
    (decided(:upheld, 1), decided(:dismissed, 1)),
  )
  expect standing([loser, winner], hour(1)) == winner
  expect standing([winner, loser], hour(1)) == winner
}
