import random
import ./coins { Kind, Seed }
import ./messages { Round, Value, Vote, preferences, proposals }
import ./node { Membership }
import ./search { proposable, subsets }
import ./setup { Setup, StartingVotes, draw_votes, split_votes }

fn mean_rounds(setup: Setup, kind: Kind, strategy: Strategy = :lockstep) -> F64 {
  start = setup.cluster()
  var total = 0
  for seed in 0..400 {
    :decided(decision) =
      run(start, Coins { kind, seed }, strategy).outcome else panic("it was undecided")
    total += decision.round
  }

  F64(total) / 400.0
}

test "a unanimous start decides in round 1, even if that's the limit" {
  coins = Coins { kind: each(Kind.all), seed: 1 }
  size = each(1..=8)
  (letter, vote) = each(("Y", Vote(:yes)), ("N", Vote(:no)))
  expect run(Setup.of(letter.repeat(size), limit: 1).cluster(), coins, each(Strategy.all)).outcome
    == :decided(Decision { vote, round: 1 })
}

test "a divided start is undecided after one round" {
  finished = run(Setup.of("YYYYN", limit: 1).cluster(), Coins { kind: each(Kind.all), seed: 1 })
  expect finished.outcome == :undecided
  expect finished.cluster.nodes.all(node => node.step.round == 2 and node.decision is none)
}

test "a decision in the last round counts, and one round fewer is undecided" (
  kind: Kind,
  seed: Seed,
) {
  coins = Coins { kind, seed }
  outcome = run(Setup.of("YYN").cluster(), coins).outcome
  :decided(decision) = outcome else panic("it was undecided")
  expect run(Setup.of("YYN", limit: decision.round).cluster(), coins).outcome == outcome
  expect run(Setup.of("YYN", limit: decision.round - 1).cluster(), coins).outcome == :undecided
}

// With the most crashes tolerated, the opponent loses only when every coin shows the proposed
// value, and the nodes then decide in the next round. With n private coins that takes 2^n + 1
// rounds on average, and with one, 3. The margins are three standard errors.
test "the opponent holds out for as long as the theory says" {
  expect (mean_rounds(Setup.of("YYN"), :private) - 9.0).abs() < 1.2
  expect (mean_rounds(Setup.of("YYNNY"), :private) - 33.0).abs() < 4.8
  expect (mean_rounds(Setup.of(each("YYN", "YYNNY", "NNNNNNNNY")), :shared) - 3.0).abs() < 0.22
}

// Seven nodes that tolerate one crash stay divided if three coins go against the proposal, which
// fails 1 + 7 + 21 times in 128. If they tolerate two, it takes two coins, and fails 1 + 7 times.
test "the opponent holds out for less long when fewer crashes are tolerated" {
  (tolerated, failures, margin) = each((1, 29.0, 0.6), (2, 8.0, 2.4))
  setup = Setup.of("YYYYNNN", tolerated)
  expect (mean_rounds(setup, :private) - (128.0 / failures + 1.0)).abs() < margin
  expect (mean_rounds(setup, :shared) - 3.0).abs() < 0.22
}

// Predicts a lockstep run from its coins alone, without any nodes or messages.
fn lockstep_model(start: Cluster, coins: Coins) -> Outcome {
  Membership { size, tolerated, .. } = start.membership

  // With a smaller minority than this, every quorum holds a majority of the cluster.
  needed = size - tolerated - size / 2
  var yes: Int = alive_in(start, 1).count(id => start.votes[id] is :yes)
  for round in 1..=start.round_limit {
    alive = alive_in(start, round).size
    no = alive - yes
    leading: Vote = if yes > no { :yes } else { :no }
    if min(yes, no) < needed { return :decided(Decision { vote: leading, round }) }

    survivors = alive_in(start, round + 1)
    yes_coins = survivors.count(id => coins.toss(round, id) is :yes)
    yes = if 2 * max(yes, no) <= size {
      yes_coins
    } else if leading is :no {
      min(yes_coins, needed)
    } else {
      max(yes_coins, survivors.size - needed)
    }
  }

  :undecided
}

fn alive_in(start: Cluster, round: Round) -> List<Size> {
  List
    .filled_by(start.votes.size, id => Size(id))
    .filter(id => not start.crashes.has(id) or round < start.crashes[id])
}

test "lockstep loses in just the round in which too few coins go against the majority" {
  size = each(1..=9)
  (tolerated, yes) = (each(0..=(size - 1) / 2), each(0..=size))
  start = Setup.of(split_votes(size, yes), tolerated, limit: 20).cluster()
  kind = each(Kind.all)
  for index in 0..4 {
    coins = Coins { kind, seed: 4 * yes + index }
    expect run(start, coins).outcome == lockstep_model(start, coins)
  }
}

test "lockstep holds out just as long as the survivors' coins allow, whoever crashes" {
  size = each(3..=9)
  tolerated = each(1..=(size - 1) / 2)
  (crash_count, kind) = (each(1..=tolerated), each(Kind.all))
  var rng = random.new(size)
  for seed in 0..20 {
    start =
      Setup.draw(draw_votes(size, edit rng), edit rng, tolerated, crash_count, limit: 8).cluster()
    coins = Coins { kind, seed }
    expect run(start, coins).outcome == lockstep_model(start, coins)
  }
}

test "the opponent's repeats reach the nodes, and are ignored" {
  // Three nodes each take two steps, and hear two senders twice in each.
  finished = run(Setup.of("YYY").cluster(), Coins { kind: :shared, seed: 1 })
  expect finished.traffic.delivered == 24 and finished.traffic.ignored == 12
}

test "an ambush stalls a shared coin, unless its first toss matches the starting majority" {
  (letters, tolerated) = each(
    ("YYN", 1),
    ("YYNNY", 1),
    ("YYNNY", 2),
    ("YYYYNN", 2),
    ("YYYYNNN", 1),
    ("NYYNYYY", 2),
    ("NYYYYYY", 3),
    ("YNYNYNYY", 2),
  )
  start = Setup.of(letters, tolerated, limit: 60).cluster()
  coins = Coins { kind: :shared, seed: each(0..12) }
  expected: Outcome = if coins.toss(1, 0) == :yes {
    :decided(Decision { vote: :yes, round: 2 })
  } else {
    :undecided
  }

  expect run(start, coins, :ambush).outcome == expected
}

// Each row has the most crashes that leave enough nodes to build a majority for either value.
test "an ambush stalls a shared coin through crashes, until there's one too many" {
  (letters, tolerated, most) = each(
    ("YYYNN", 2, 0),
    ("YYYYNN", 2, 0),
    ("YYYYYNN", 3, 1),
    ("YYYYYYNN", 3, 0),
    ("YYYYYYYNN", 3, 1),
    ("YYYYYYYYYNN", 5, 2),
  )
  (crash_count, round) = (each(most, most + 1), each(1..=3))
  crashes = List.filled_by(crash_count, id => (Size(id), Round(round)))
  start = Setup.of(letters, tolerated, limit: 30, crashes: crashes).cluster()
  for seed in 0..6 {
    coins = Coins { kind: :shared, seed }
    is_stalled = run(start, coins, :ambush).outcome is :undecided
    expect is_stalled == (crash_count == most and coins.toss(1, 0) is :no)
  }
}

// One node that's held back can build a majority for only one of the values.
test "an ambush on a shared coin does no better than lockstep, with an even size and one crash" {
  start = Setup.of(each("YYYN", "YYYYNN", "NYNYNYNN"), tolerated: 1).cluster()
  coins = Coins { kind: :shared, seed: each(0..12) }
  expect run(start, coins, :ambush).outcome == run(start, coins, :lockstep).outcome
}

// How many rounds ended with the nodes still undecided.
fn rounds_held(start: Cluster, coins: Coins, strategy: Strategy) -> Int {
  match run(start, coins, strategy).outcome {
    :decided(decision) => decision.round - 1
    :undecided => start.round_limit
  }
}

test "waiting to see a shared coin never makes the opponent lose sooner, whoever crashes" {
  size = each(1..=9)
  tolerated = each(0..=(size - 1) / 2)
  crash_count = each(0..=tolerated)
  var rng = random.new(size)
  for seed in 0..40 {
    start =
      Setup.draw(draw_votes(size, edit rng), edit rng, tolerated, crash_count, limit: 8).cluster()
    coins = Coins { kind: :shared, seed }
    expect rounds_held(start, coins, :ambush) >= rounds_held(start, coins, :lockstep)
  }
}

// An ambush steers a round's last tosses by the next round's coin, and the last round has none.
test "a higher limit carries on the same run, apart from an ambush's last tosses" {
  size = each(1..=7)
  (strategy, kind) = (each(Strategy.all), each(Kind.all))
  var rng = random.new(size)
  for seed in 0..20 {
    setup = Setup.draw(draw_votes(size, edit rng), edit rng, limit: 8)
    limit = rng.between(1, setup.limit - 1)
    coins = Coins { kind, seed }
    long = run(setup.cluster(), coins, strategy)
    short = run(Setup { ..setup, limit }.cluster(), coins, strategy)
    is_in_time = long.outcome is :decided(last) and last.round <= limit
    expect short.outcome == if is_in_time { long.outcome } else { :undecided }

    for round in 1..=limit {
      for id in 0..size {
        for step in [preferences(round), proposals(round)] {
          expect short.cluster.sent.get(step, id) == long.cluster.sent.get(step, id)
          if strategy is :ambush and round == limit { continue }
          expect short.cluster.tosses.get(step, id) == long.cluster.tosses.get(step, id)
        }
      }
    }
  }
}

test "a shared coin settles a tie in round 2, since nobody can propose against it" {
  start = Setup.of("YNYNYN", tolerated: each(0..=2)).cluster()
  coins = Coins { kind: :shared, seed: each(0..6) }
  expect run(start, coins, each(Strategy.all)).outcome
    == :decided(Decision { vote: coins.toss(1, 0), round: 2 })
}

// With three nodes, a round that has a node held back leads to another such round 14 times in 16,
// and to one with none held back once. From there it's 6 times in 8, and once. Starting with none
// held back, that makes 14 divided rounds on average, and one more to decide.
test "an ambush slows private coins down, but can't stall them" {
  expect (mean_rounds(Setup.of("YYN"), :private, :ambush) - 15.0).abs() < 2.2
}

// With five nodes that tolerate one crash, the same chances are 25 and 3 in 32, and 11 and 2 in 16.
// That makes 464 / 65 divided rounds, where lockstep manages 32 / 6.
test "an ambush slows private coins down when fewer crashes are tolerated" {
  setup = Setup.of("YYYNN", tolerated: 1)
  expect (mean_rounds(setup, :private, :ambush) - (464.0 / 65.0 + 1.0)).abs() < 1.1
}

// Whether these coins show the same as each one that was tossed in the cluster.
fn match_tosses(coins: Coins, cluster: Cluster) -> Bool {
  every round in 1..=cluster.round_limit {
    every id in 0..cluster.nodes.size {
      tossed = cluster.tosses.get(proposals(round), id)
      tossed is none or tossed == coins.toss(round, id)
    }
  }
}

test "a run is the same whatever its untossed coins would have shown" {
  start = Setup.of("YYN", limit: 2).cluster()
  strategy = each(Strategy.all)
  played =
    run(start, Coins { kind: each(Kind.all), seed: each(0..8) }, strategy, records_moves: true)
  others = List
    .filled_by(1000, index => Coins { kind: :private, seed: 100 + index })
    .filter(coins => match_tosses(coins, played.cluster))

  expect others.size >= 5
  for coins in others.first_items(20) {
    expect run(start, coins, strategy, records_moves: true) == played
  }
}

test "moves are kept only if they're asked for, and that changes nothing else" (
  votes: StartingVotes,
  coins: Coins,
  strategy: Strategy,
) {
  start = Setup { votes, tolerated: (votes.size - 1) / 2, limit: 12, crashes: Map() }.cluster()
  recorded = run(start, coins, strategy, records_moves: true)
  expect recorded.moves.size >= 2 * votes.size
  expect run(start, coins, strategy) == Run { ..recorded, moves: [] }
}

test "whoever crashes, the others play on until they agree or reach the limit" (
  votes: StartingVotes,
  coins: Coins,
  strategy: Strategy,
  setup_seed: Int,
) {
  var rng = random.new(setup_seed)
  setup = Setup.draw(votes, edit rng)
  Setup { limit, crashes, .. } = setup
  Run { cluster, outcome, .. } = run(setup.cluster(), coins, strategy)
  expect match_tosses(coins, cluster)

  for id, node in cluster.nodes {
    if crashes.get(id) is some(round) { expect cluster.sent.get(preferences(round), id) is none }
    match outcome {
      :decided(last) => if node.decision is some(decision) {
        expect decision.vote == last.vote and decision.round <= last.round <= limit
      } else {
        expect setup.is_silent(id, last.round + 1)
      }
      :undecided => if node.decision is none and not setup.is_silent(id, limit) {
        expect cluster.sent.get(proposals(limit), id) is not none and node.step.round == limit + 1
      }
    }
  }
}

// All that some quorum of the round's preferences would have a node propose.
fn possible_proposals(cluster: Cluster, round: Round) -> List<Value> {
  alive = alive_in(cluster, round)
  quorums = subsets(alive).filter(group => group.size == cluster.membership.quorum())
  prefers = List.filled_by(cluster.votes.size, id => {
    if cluster.sent.get(preferences(round), id) == :yes { Vote(:yes) } else { Vote(:no) }
  })

  proposable(prefers, quorums, cluster.membership)
}

// If some quorum would hide a majority and another would show it, just one node proposes.
fn check_proposals(cluster: Cluster, round: Round) {
  alive = alive_in(cluster, round)
  possible = possible_proposals(cluster, round)
  expected = if not possible.has(:unsure) { alive.size } else if possible.size > 1 { 1 } else { 0 }
  sent = cluster.sent.tally(proposals(round))
  expect sent.yes + sent.no == expected
}

test "both opponents show and hide a casting vote's majority whenever any quorum could" {
  size = each(1..=8)
  tolerated = each(0..=(size - 1) / 2)
  (crash_count, strategy, kind) = (each(0..=tolerated), each(Strategy.all), each(Kind.all))
  var rng = random.new(size)
  for seed in 0..12 {
    drawn = Setup.draw(draw_votes(size, edit rng), edit rng, tolerated, crash_count, limit: 8)
    for setup in drawn.with_each_caster() {
      start = setup.cluster()
      Run { cluster, outcome, .. } = run(start, Coins { kind, seed }, strategy)
      rounds = if outcome is :decided(last) { last.round } else { start.round_limit }
      for round in 1..=rounds { check_proposals(cluster, round) }
    }
  }
}

test "with a casting vote too, an ambush never loses to a shared coin sooner than lockstep" {
  size = each(1..=9)
  tolerated = each(0..=(size - 1) / 2)
  crash_count = each(0..=tolerated)
  var rng = random.new(size)
  for seed in 0..40 {
    drawn = Setup.draw(draw_votes(size, edit rng), edit rng, tolerated, crash_count, limit: 8)
    coins = Coins { kind: :shared, seed }
    for setup in drawn.with_each_caster() {
      start = setup.cluster()
      expect rounds_held(start, coins, :ambush) >= rounds_held(start, coins, :lockstep)
    }
  }
}

test "lockstep plays a broken tie like any other majority" {
  setup = Setup.of("YYNN").with_each_caster()[each(0..4)]
  expect (mean_rounds(setup, :private) - 17.0).abs() < 2.4
  expect (mean_rounds(setup, :shared) - 3.0).abs() < 0.22
}

test "a broken tie lets an ambush stall a shared coin, unless its first toss matches the caster" {
  caster = each(0..6)
  start = Setup.of("YNYNYN", limit: 30).with_each_caster()[caster].cluster()
  coins = Coins { kind: :shared, seed: each(0..6) }
  is_stalled = run(start, coins, :ambush).outcome is :undecided
  expect is_stalled == (coins.toss(1, 0) != start.votes[caster])
}

// The sum in README.md, for a cluster whose crashes are all from the start.
fn has_enough_to_hold_back(start: Cluster) -> Bool {
  Membership { size, tolerated, caster } = start.membership
  held = tolerated - start.crashes.size
  counts_twice = held >= 1 and caster is some(id) and not start.crashes.has(id)
  2 * (held + Int(counts_twice) + (size - tolerated) / 2) > size
}

test "with enough nodes to hold back, an ambush stalls every first coin against a hidden value" {
  size = each(1..=10)
  tolerated = each(0..=(size - 1) / 2)
  (crash_count, yes) = (each(0..=tolerated), each(0..=size))
  var rng = random.new(size * yes)
  var votes = Setup.of(split_votes(size, yes)).votes
  rng.shuffle(edit votes)
  drawn = Setup.draw(votes, edit rng, tolerated, crash_count, latest_crash: 1, limit: 16)
  for setup in drawn.with_each_caster() + [drawn] {
    start = setup.cluster()
    if not has_enough_to_hold_back(start) { continue }
    [value, :unsure] = possible_proposals(start, 1) else continue
    for _ in 0..6 {
      coins = Coins { kind: :shared, seed: rng.below(1_000_000) }
      if coins.toss(1, 0) != value { expect run(start, coins, :ambush).outcome == :undecided }
    }
  }
}

// From round 2 on every survivor hears all the others, so the opponent's last choice is who tosses.
test "the opponents balance a casting vote that crashes are about to leave in every quorum" {
  (size, tolerated) = each((4, 1), (5, 2), (6, 1), (6, 2), (7, 2), (7, 3), (8, 1), (8, 3))
  crashes = List.filled_by(tolerated, id => (Size(id), Round(2)))
  letters = split_votes(size, yes: size / 2 + 1)
  for setup in Setup.of(letters, tolerated, limit: 9, crashes: crashes).with_each_caster() {
    start = setup.cluster()
    for seed in 0..6 {
      coins = Coins { kind: :shared, seed }
      expected = if coins.toss(1, 0) is :yes { 1 } else { 2 }
      for strategy in Strategy.all { expect rounds_held(start, coins, strategy) == expected }
    }
  }
}
