// What holds of any run. The opponent's skill is tested beside its strategies.
import random
import ./coins { Kind, Seed }
import ./messages { preferences, proposals }
import ./setup { Setup, StartingVotes, draw_votes }

// Whether these coins show the same as each one that was tossed in the cluster.
fn match_tosses(coins: Coins, cluster: Cluster) -> Bool {
  every round in 1..=cluster.round_limit {
    every id in 0..cluster.nodes.size {
      tossed = cluster.tosses.get(proposals(round), id)
      tossed is none or tossed == coins.toss(round, id)
    }
  }
}

test "a unanimous start decides in round 1, even if that's the limit" {
  coins = Coins { kind: each(Kind.all), seed: 1 }
  size = each(1..=8)
  (letter, vote) = each(("Y", Vote(:yes)), ("N", Vote(:no)))
  expect run(Setup.of(letter.repeat(size), limit: 1).cluster(), coins, each(Strategy.all)).outcome
    == :decided(Decision { vote, round: 1 })
}

test "a divided start is undecided after one round" {
  finished = run(Setup.of("YYYYN", limit: 1).cluster(), Coins { kind: each(Kind.all), seed: 1 })
  expect finished.outcome == :undecided
  expect finished.cluster.nodes.all(node => node.step.round == 2 and node.decision is none)
}

test "a decision in the last round counts, and one round fewer is undecided" (
  kind: Kind,
  seed: Seed,
) {
  coins = Coins { kind, seed }
  outcome = run(Setup.of("YYN").cluster(), coins).outcome
  :decided(decision) = outcome else panic("it was undecided")
  expect run(Setup.of("YYN", limit: decision.round).cluster(), coins).outcome == outcome
  expect run(Setup.of("YYN", limit: decision.round - 1).cluster(), coins).outcome == :undecided
}

// An ambush steers a round's last tosses by the next round's coin, and the last round has none.
test "a higher limit carries on the same run, apart from an ambush's last tosses" {
  size = each(1..=7)
  (strategy, kind) = (each(Strategy.all), each(Kind.all))
  var rng = random.new(size)
  for seed in 0..20 {
    setup = Setup.draw(draw_votes(size, edit rng), edit rng, limit: 8)
    limit = rng.between(1, setup.limit - 1)
    coins = Coins { kind, seed }
    long = run(setup.cluster(), coins, strategy)
    short = run(Setup { ..setup, limit }.cluster(), coins, strategy)
    is_in_time = long.outcome is :decided(last) and last.round <= limit
    expect short.outcome == if is_in_time { long.outcome } else { :undecided }

    for round in 1..=limit {
      for id in 0..size {
        for step in [preferences(round), proposals(round)] {
          expect short.cluster.sent.get(step, id) == long.cluster.sent.get(step, id)
          if strategy is :ambush and round == limit { continue }
          expect short.cluster.tosses.get(step, id) == long.cluster.tosses.get(step, id)
        }
      }
    }
  }
}

test "whoever crashes, the others play on until they agree or reach the limit" (
  votes: StartingVotes,
  coins: Coins,
  strategy: Strategy,
  setup_seed: Int,
) {
  var rng = random.new(setup_seed)
  setup = Setup.draw(votes, edit rng)
  Setup { limit, crashes, .. } = setup
  Run { cluster, outcome, .. } = run(setup.cluster(), coins, strategy)
  expect match_tosses(coins, cluster)

  for id, node in cluster.nodes {
    if crashes.get(id) is some(round) { expect cluster.sent.get(preferences(round), id) is none }
    match outcome {
      :decided(last) => if node.decision is some(decision) {
        expect decision.vote == last.vote and decision.round <= last.round <= limit
      } else {
        expect setup.is_silent(id, last.round + 1)
      }
      :undecided => if node.decision is none and not setup.is_silent(id, limit) {
        expect cluster.sent.get(proposals(limit), id) is not none and node.step.round == limit + 1
      }
    }
  }
}

test "a run is the same whatever its untossed coins would have shown" {
  start = Setup.of("YYN", limit: 2).cluster()
  strategy = each(Strategy.all)
  played =
    run(start, Coins { kind: each(Kind.all), seed: each(0..8) }, strategy, records_moves: true)
  others = List
    .filled_by(1000, index => Coins { kind: :private, seed: 100 + index })
    .filter(coins => match_tosses(coins, played.cluster))

  expect others.size >= 5
  for coins in others.first_items(20) {
    expect run(start, coins, strategy, records_moves: true) == played
  }
}

test "the opponent's repeats reach the nodes, and are ignored" {
  // Three nodes each take two steps, and hear two senders twice in each.
  finished = run(Setup.of("YYY").cluster(), Coins { kind: :shared, seed: 1 })
  expect finished.traffic.delivered == 24 and finished.traffic.ignored == 12
}

test "moves are kept only if they're asked for, and that changes nothing else" (
  votes: StartingVotes,
  coins: Coins,
  strategy: Strategy,
) {
  start = Setup { votes, tolerated: (votes.size - 1) / 2, limit: 12, crashes: Map() }.cluster()
  recorded = run(start, coins, strategy, records_moves: true)
  expect recorded.moves.size >= 2 * votes.size
  expect run(start, coins, strategy) == Run { ..recorded, moves: [] }
}
