// Counts the rounds, of 4,000, in which something happens.
fn rounds_where(happens: fn(Round) -> Bool) -> Int {
  var count = 0
  for round in 1..=4000 {
    if happens(round) { count += 1 }
  }

  count
}

// Allows four standard deviations.
fn is_about_half(count: Int) -> Bool { (count - 2000).abs() <= 126 }

test "a shared coin shows every node the same" (seed: Seed, round: Round, a: NodeId, b: NodeId) {
  coins = Coins { kind: :shared, seed }
  expect coins.toss(round, a) == coins.toss(round, b)
}

test "each coin is fair, and owes nothing to the last round or the next seed" {
  coins = Coins { kind: each(Kind.all), seed: 1 }
  next = Coins { ..coins, seed: 2 }
  expect is_about_half(rounds_where(round => coins.toss(round, 0) == :yes))
  expect is_about_half(rounds_where(round => coins.toss(round, 0) == coins.toss(round + 1, 0)))
  expect is_about_half(rounds_where(round => coins.toss(round, 0) == next.toss(round, 0)))
}

test "two private coins agree only by chance" {
  coins = Coins { kind: :private, seed: 1 }
  other = each(1..5)
  expect is_about_half(rounds_where(round => coins.toss(round, 0) == coins.toss(round, other)))
}
