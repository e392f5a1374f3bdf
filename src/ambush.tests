import random
import ./coins { Coins }
import ./node { Decision, Membership }
import ./opponent { mean_rounds, possible_proposals, rounds_held }
import ./setup { Setup, draw_votes, split_votes }
import ./simulation { Outcome, run }

// The sum in README.md, for a cluster whose crashes are all from the start.
fn has_enough_to_hold_back(start: Cluster) -> Bool {
  Membership { size, tolerated, caster } = start.membership
  held = tolerated - start.crashes.size
  counts_twice = held >= 1 and caster is some(id) and not start.crashes.has(id)
  2 * (held + Int(counts_twice) + (size - tolerated) / 2) > size
}

test "an ambush stalls a shared coin, unless its first toss matches the starting majority" {
  (letters, tolerated) = each(
    ("YYN", 1),
    ("YYNNY", 1),
    ("YYNNY", 2),
    ("YYYYNN", 2),
    ("YYYYNNN", 1),
    ("NYYNYYY", 2),
    ("NYYYYYY", 3),
    ("YNYNYNYY", 2),
  )
  start = Setup.of(letters, tolerated, limit: 60).cluster()
  coins = Coins { kind: :shared, seed: each(0..12) }
  expected: Outcome = if coins.toss(1, 0) == :yes {
    :decided(Decision { vote: :yes, round: 2 })
  } else {
    :undecided
  }

  expect run(start, coins, :ambush).outcome == expected
}

// Each row has the most crashes that leave enough nodes to build a majority for either value.
test "an ambush stalls a shared coin through crashes, until there's one too many" {
  (letters, tolerated, most) = each(
    ("YYYNN", 2, 0),
    ("YYYYNN", 2, 0),
    ("YYYYYNN", 3, 1),
    ("YYYYYYNN", 3, 0),
    ("YYYYYYYNN", 3, 1),
    ("YYYYYYYYYNN", 5, 2),
  )
  (crash_count, round) = (each(most, most + 1), each(1..=3))
  crashes = List.filled_by(crash_count, id => (Size(id), Round(round)))
  start = Setup.of(letters, tolerated, limit: 30, crashes: crashes).cluster()
  for seed in 0..6 {
    coins = Coins { kind: :shared, seed }
    is_stalled = run(start, coins, :ambush).outcome is :undecided
    expect is_stalled == (crash_count == most and coins.toss(1, 0) is :no)
  }
}

test "a broken tie lets an ambush stall a shared coin, unless its first toss matches the caster" {
  caster = each(0..6)
  start = Setup.of("YNYNYN", limit: 30).with_each_caster()[caster].cluster()
  coins = Coins { kind: :shared, seed: each(0..6) }
  is_stalled = run(start, coins, :ambush).outcome is :undecided
  expect is_stalled == (coins.toss(1, 0) != start.votes[caster])
}

test "with enough nodes to hold back, an ambush stalls every first coin against a hidden value" {
  size = each(1..=10)
  tolerated = each(0..=(size - 1) / 2)
  (crash_count, yes) = (each(0..=tolerated), each(0..=size))
  var rng = random.new(size * yes)
  var votes = Setup.of(split_votes(size, yes)).votes
  rng.shuffle(edit votes)
  drawn = Setup.draw(votes, edit rng, tolerated, crash_count, latest_crash: 1, limit: 16)
  for setup in drawn.with_each_caster() + [drawn] {
    start = setup.cluster()
    if not has_enough_to_hold_back(start) { continue }
    [value, :unsure] = possible_proposals(start, 1) else continue
    for _ in 0..6 {
      coins = Coins { kind: :shared, seed: rng.below(1_000_000) }
      if coins.toss(1, 0) != value { expect run(start, coins, :ambush).outcome == :undecided }
    }
  }
}

// Only one node can be held back. With no casting vote it counts once, and so it can build a
// majority for only one of the values.
test "an ambush does no better than lockstep with an even size, a tolerance of 1 and no caster" {
  start = Setup.of(each("YYYN", "YYYYNN", "NYNYNYNN"), tolerated: 1).cluster()
  coins = Coins { kind: :shared, seed: each(0..12) }
  expect run(start, coins, :ambush).outcome == run(start, coins, :lockstep).outcome
}

test "an ambush never loses to a shared coin sooner than lockstep, with a casting vote or without" {
  size = each(1..=9)
  tolerated = each(0..=(size - 1) / 2)
  crash_count = each(0..=tolerated)
  var rng = random.new(size)
  for seed in 0..40 {
    drawn = Setup.draw(draw_votes(size, edit rng), edit rng, tolerated, crash_count, limit: 8)
    coins = Coins { kind: :shared, seed }
    for setup in [drawn] + drawn.with_each_caster() {
      start = setup.cluster()
      expect rounds_held(start, coins, :ambush) >= rounds_held(start, coins, :lockstep)
    }
  }
}

// With three nodes, a round that has a node held back leads to another such round 14 times in 16,
// and to one with none held back once. From there it's 6 times in 8, and once. Starting with none
// held back, that makes 14 divided rounds on average, and one more to decide.
test "an ambush slows private coins down, but can't stall them" {
  expect (mean_rounds(Setup.of("YYN"), :private, :ambush) - 15.0).abs() < 2.2
}

// With five nodes that tolerate one crash, the same chances are 25 and 3 in 32, and 11 and 2 in 16.
// That makes 464 / 65 divided rounds, where lockstep manages 32 / 6.
test "an ambush slows private coins down when fewer crashes are tolerated" {
  setup = Setup.of("YYYNN", tolerated: 1)
  expect (mean_rounds(setup, :private, :ambush) - (464.0 / 65.0 + 1.0)).abs() < 1.1
}
