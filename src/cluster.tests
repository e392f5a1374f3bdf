import random
import ./messages { Value, preferences, proposals }
import ./search { finds_disagreement }
import ./setup { Setup, StartingVotes, split_votes }

// Delivers the messages of a node's current step from these senders, and lets it advance.
fn Cluster.serve(edit self, receiver: NodeId, senders: [NodeId], coin: Vote) {
  step = @nodes[receiver].step
  for sender in senders { @deliver(Delivery { step, sender, receiver }) }
  @advance(receiver, coin)
}

test "a node that decides early binds one that would have tossed the other way" {
  var cluster = Setup.of("YYN").cluster()
  cluster.serve(0, [0, 1], :no)
  cluster.serve(1, [0, 1], :no)
  cluster.serve(2, [1, 2], :no)
  cluster.serve(0, [0, 1], :no)
  expect cluster.nodes[0].decision == node.Decision { vote: :yes, round: 1 }

  cluster.serve(2, [1, 2], :no)
  expect cluster.nodes[2].decision is none and cluster.tosses.get(proposals(1), 2) is none
  expect cluster.sent.get(preferences(2), 2) == :yes
}

test "a coin shows only once it's tossed" {
  var cluster = Setup.of("YN").cluster()
  cluster.serve(0, [0, 1], :yes)
  cluster.serve(1, [0, 1], :yes)
  expect cluster.tosses.get(proposals(1), 0) is none

  cluster.serve(0, [0, 1], :no)
  expect cluster.tosses.get(proposals(1), 0) == :no and cluster.tosses.get(proposals(1), 1) is none
}

test "a crashed node sends nothing more, though its last message can still arrive" {
  var cluster = Setup.of("NNN", crashes: [(0, 2)]).cluster()
  cluster.serve(0, [0, 1], :yes)
  cluster.serve(1, [0, 1], :yes)
  cluster.serve(0, [0, 1], :yes)
  expect cluster.has_crashed(0) and cluster.sent.get(preferences(2), 0) is none

  cluster.serve(1, [0, 1], :yes)
  expect cluster.nodes[1].decision == node.Decision { vote: :no, round: 1 }
}

// Delivers a random message from the steps around the receiver's own, so that it may be early, late
// or a repeat. The receiver then may or may not get to act.
fn Cluster.move_at_random(edit self, edit rng: random.Rng) {
  receiver = rng.below(@nodes.size)
  sender = rng.below(@nodes.size)
  round = max(@nodes[receiver].step.round + rng.between(-1, 1), 1)
  step = if rng.chance(0.5) { preferences(round) } else { proposals(round) }
  if @sent.get(step, sender) is not none { @deliver(Delivery { step, sender, receiver }) }
  if @can_advance(receiver) and rng.chance(0.5) {
    @advance(receiver, if rng.chance(0.5) { :yes } else { :no })
  }
}

test "all nodes decide alike when they act in any order" (votes: StartingVotes, seed: Int) {
  var rng = random.new(seed)
  drawn = Setup.draw(votes, edit rng, crash_count: 0, limit: Int.max_value())
  for setup in drawn.and_with_one_caster(edit rng) { check_any_order(setup, edit rng) }
}

fn check_any_order(setup: Setup, edit rng: random.Rng) {
  var cluster = setup.cluster()
  while cluster.nodes.any(each => each.decision is none) { cluster.move_at_random(edit rng) }

  decisions = cluster.nodes.filter_map(each => each.decision)
  first = decisions[0]
  expect setup.votes.has(first.vote)
  for decision in decisions {
    expect decision.vote == first.vote and (decision.round - first.round).abs() <= 1
    if setup.votes.all(vote => vote == first.vote) { expect decision.round == 1 }
  }
}

test "a casting vote is ruled out just where a search finds two nodes deciding differently" {
  size = each(1..=7)
  (tolerated, yes) = (each(0..=(size - 1) / 2), each(0..=size))
  votes = Setup.of(split_votes(size, yes)).votes
  var plans: List<Crashes> = [Map()]
  if tolerated > 0 {
    for round in 1..=3 { plans.push(Map.of_pairs([(0, round)])) }
  }

  for caster in [0, size - 1] {
    membership = Membership { size, tolerated, caster }
    for crashes in plans {
      expect could_disagree(membership, votes, crashes)
        == finds_disagreement(membership, votes, crashes, 3)
    }
  }
}
