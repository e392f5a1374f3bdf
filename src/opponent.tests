// What holds of both strategies, and the helpers that their own tests share.
import random
import ./coins { Coins, Kind }
import ./messages { Round, Value, Vote, preferences, proposals }
import ./search { proposable, subsets }
import ./setup { Setup, draw_votes, split_votes }
import ./simulation { Run, run }
import ./node { Decision }

pub fn mean_rounds(setup: Setup, kind: Kind, strategy: Strategy = :lockstep) -> F64 {
  start = setup.cluster()
  var total = 0
  for seed in 0..400 {
    :decided(decision) =
      run(start, Coins { kind, seed }, strategy).outcome else panic("it was undecided")
    total += decision.round
  }

  F64(total) / 400.0
}

// How many rounds ended with the nodes still undecided.
pub fn rounds_held(start: Cluster, coins: Coins, strategy: Strategy) -> Int {
  match run(start, coins, strategy).outcome {
    :decided(decision) => decision.round - 1
    :undecided => start.round_limit
  }
}

pub fn alive_in(start: Cluster, round: Round) -> List<Size> {
  List
    .filled_by(start.votes.size, id => Size(id))
    .filter(id => not start.crashes.has(id) or round < start.crashes[id])
}

// All that some quorum of the round's preferences would have a node propose.
pub fn possible_proposals(cluster: Cluster, round: Round) -> List<Value> {
  alive = alive_in(cluster, round)
  quorums = subsets(alive).filter(group => group.size == cluster.membership.quorum())
  prefers = List.filled_by(cluster.votes.size, id => {
    if cluster.sent.get(preferences(round), id) == :yes { Vote(:yes) } else { Vote(:no) }
  })

  proposable(prefers, quorums, cluster.membership)
}

// If some quorum would hide a majority and another would show it, just one node proposes.
fn check_proposals(cluster: Cluster, round: Round) {
  alive = alive_in(cluster, round)
  possible = possible_proposals(cluster, round)
  expected = if not possible.has(:unsure) { alive.size } else if possible.size > 1 { 1 } else { 0 }
  sent = cluster.sent.tally(proposals(round))
  expect sent.yes + sent.no == expected
}

test "a shared coin settles a tie in round 2, since nobody can propose against it" {
  start = Setup.of("YNYNYN", tolerated: each(0..=2)).cluster()
  coins = Coins { kind: :shared, seed: each(0..6) }
  expect run(start, coins, each(Strategy.all)).outcome
    == :decided(Decision { vote: coins.toss(1, 0), round: 2 })
}

test "both opponents show and hide a casting vote's majority whenever any quorum could" {
  size = each(1..=8)
  tolerated = each(0..=(size - 1) / 2)
  (crash_count, strategy, kind) = (each(0..=tolerated), each(Strategy.all), each(Kind.all))
  var rng = random.new(size)
  for seed in 0..12 {
    drawn = Setup.draw(draw_votes(size, edit rng), edit rng, tolerated, crash_count, limit: 8)
    for setup in drawn.with_each_caster() {
      start = setup.cluster()
      Run { cluster, outcome, .. } = run(start, Coins { kind, seed }, strategy)
      rounds = if outcome is :decided(last) { last.round } else { start.round_limit }
      for round in 1..=rounds { check_proposals(cluster, round) }
    }
  }
}

// From round 2 on every survivor hears all the others, so the opponent's last choice is who tosses.
test "the opponents balance a casting vote that crashes are about to leave in every quorum" {
  (size, tolerated) = each((4, 1), (5, 2), (6, 1), (6, 2), (7, 2), (7, 3), (8, 1), (8, 3))
  crashes = List.filled_by(tolerated, id => (Size(id), Round(2)))
  letters = split_votes(size, yes: size / 2 + 1)
  for setup in Setup.of(letters, tolerated, limit: 9, crashes: crashes).with_each_caster() {
    start = setup.cluster()
    for seed in 0..6 {
      coins = Coins { kind: :shared, seed }
      expected = if coins.toss(1, 0) is :yes { 1 } else { 2 }
      for strategy in Strategy.all { expect rounds_held(start, coins, strategy) == expected }
    }
  }
}
