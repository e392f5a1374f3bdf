// Why the nodes agree. Nothing here runs.
//
// The argument is about the set of all messages ever sent, which only grows. Each message has
// grounds in earlier ones, and so does each decision. A Cluster keeps that true at every step, and
// the lemmas show what follows from it.
import ./messages { Mailbox, Round, Step, Value, Vote, opposite, preferences, proposals }
import ./node { Decision, Membership, Node }

spec fn preferring(sent: Mailbox, round: Round, value: Value) -> Int {
  sent.tally(preferences(round)).of(value)
}

spec fn proposing(sent: Mailbox, round: Round, value: Value) -> Int {
  sent.tally(proposals(round)).of(value)
}

// Enough nodes prefer this value for a quorum to hold no majority of the cluster against it.
spec fn can_block(sent: Mailbox, membership: Membership, round: Round, value: Value) -> Bool {
  2 * (membership.size - membership.tolerated - preferring(sent, round, value)) <= membership.size
}

spec fn may_propose(sent: Mailbox, membership: Membership, round: Round, value: Value) -> Bool {
  is_cast = membership.caster is some(id) and sent.get(preferences(round), id) == value
  2 * (preferring(sent, round, value) + Int(is_cast)) > membership.size
    and can_block(sent, membership, round, value)
}

spec fn is_divided(sent: Mailbox, membership: Membership, round: Round) -> Bool {
  can_block(sent, membership, round, :yes) and can_block(sent, membership, round, :no)
}

// Two majorities would share a node, so this takes a casting vote in an odd cluster.
pub spec fn may_propose_both(sent: Mailbox, membership: Membership, round: Round) -> Bool {
  may_propose(sent, membership, round, :yes) and may_propose(sent, membership, round, :no)
}

pub spec fn never_proposes_both(sent: Mailbox, membership: Membership) -> Bool {
  every round: Round { not may_propose_both(sent, membership, round) }
}

// Whether a node that follows the rules could say this, given what has been sent.
pub spec fn may_say(
  sent: Mailbox,
  membership: Membership,
  votes: [Vote],
  step: Step,
  value: Value,
) -> Bool {
  if step.phase is :propose {
    return if value is :unsure {
      is_divided(sent, membership, step.round)
    } else {
      may_propose(sent, membership, step.round, value)
    }
  }

  if value is :unsure { return false }
  if step.round == 1 {
    return any vote in votes { vote == value }
  }

  // It either took up a proposal, or heard a whole quorum with none and tossed.
  may_propose(sent, membership, step.round - 1, value)
    or proposing(sent, step.round - 1, :unsure) >= membership.size - membership.tolerated
}

// Whether a node could end this step having heard a whole quorum with nothing to propose.
pub spec fn may_toss(sent: Mailbox, membership: Membership, step: Step) -> Bool {
  step.phase is :propose and sent.tally(step).unsure >= membership.size - membership.tolerated
}

pub spec fn messages_have_grounds(sent: Mailbox, membership: Membership, votes: [Vote]) -> Bool {
  sent.node_count == membership.size and every step: Step, value: Value {
    if sent.tally(step).of(value) > 0 { may_say(sent, membership, votes, step, value) }
  }
}

// The round in which a node decided, or else the one that it's still trying in.
pub spec fn deciding_round(node: Node) -> Round {
  if node.decision is some(decision) { decision.round } else { node.step.round }
}

// A node has heard only what was sent. It has decided only on more proposals than there can be
// crashes, and has put off deciding only after a divided round.
pub spec fn node_has_grounds(node: Node, sent: Mailbox) -> Bool {
  node.inbox.is_within(sent)
    and (deciding_round(node) == 1 or is_divided(sent, node.membership, deciding_round(node) - 1))
    and if node.decision is some(decision) {
      decision.round < node.step.round
        and proposing(sent, decision.round, decision.vote) > node.membership.tolerated
    }
}

// Sending more takes away nobody's grounds.
pub proof fn grounds_last(before: Mailbox, after: Mailbox, membership: Membership, votes: [Vote]) {
  require before.is_within(after)
  claim every step: Step, value: Value {
    if may_say(before, membership, votes, step, value) {
      may_say(after, membership, votes, step, value)
    }
  }

  claim every step: Step {
    if may_toss(before, membership, step) { may_toss(after, membership, step) }
  }

  claim every node: Node {
    if node_has_grounds(node, before) { node_has_grounds(node, after) }
  }

  prove every step: Step, value: Value {
    before.tally(step).of(value) <= after.tally(step).of(value)
  } by {
    messages.counts_no_more_than(before, after, step)
  }
}

// A node that has grounds for its state has grounds for its next state, and for its next message.
pub proof fn advance_has_grounds(
  before: Node,
  after: Node,
  sent: Mailbox,
  votes: [Vote],
  coin: Vote,
) {
  require messages_have_grounds(sent, before.membership, votes), node_has_grounds(before, sent)
  require before.has_quorum(), node.follows_rules(before, after, coin)
  claim node_has_grounds(after, sent)
  claim may_say(sent, before.membership, votes, after.step, after.value)
  claim if node.must_toss(before) { may_toss(sent, before.membership, before.step) }

  messages.counts_no_more_than(before.inbox, sent, before.step)
}

// Once nobody prefers a value, nobody proposes it or tosses, so it never comes back.
proof fn stays_gone(
  sent: Mailbox,
  membership: Membership,
  votes: [Vote],
  vote: Vote,
  gone: Round,
  later: Round,
) {
  require messages_have_grounds(sent, membership, votes)
  require gone <= later, preferring(sent, gone, vote) == 0
  claim preferring(sent, later, vote) == 0
  decreases later

  if gone < later { stays_gone(sent, membership, votes, vote, gone, later - 1) }
}

// A value that's outvoted in every quorum of round 1 is never proposed.
pub proof fn stays_outvoted(
  sent: Mailbox,
  membership: Membership,
  votes: [Vote],
  vote: Vote,
  round: Round,
) {
  require messages_have_grounds(sent, membership, votes)
  claim can_block(sent, membership, 1, vote) or not may_propose(sent, membership, round, vote)

  if round > 1 and not can_block(sent, membership, 1, vote) {
    stays_gone(sent, membership, votes, vote, 2, round)
  }
}

// A value with enough proposals to decide on leaves no quorum that's all unsure. So nobody tosses,
// and the other value is gone from the next round on.
proof fn decision_binds(
  sent: Mailbox,
  membership: Membership,
  votes: [Vote],
  decision: Decision,
  later: Round,
) {
  require messages_have_grounds(sent, membership, votes)
  require never_proposes_both(sent, membership)
  require proposing(sent, decision.round, decision.vote) > membership.tolerated
  require decision.round < later
  claim preferring(sent, later, opposite(decision.vote)) == 0

  other = opposite(decision.vote)

  // Nobody can have proposed the other value.
  prove may_propose(sent, membership, decision.round, decision.vote)
    and not may_propose_both(sent, membership, decision.round)
    and not may_propose(sent, membership, decision.round, other)

  // And too few nodes are left to make a quorum that's all unsure.
  messages.counts_each_node_once(sent, proposals(decision.round))
  stays_gone(sent, membership, votes, other, decision.round + 1, later)
}

// A node that has decided leaves any other node only the same value, and one more round to find it.
pub proof fn follows_decision(sent: Mailbox, votes: [Vote], leader: Node, follower: Node) {
  require messages_have_grounds(sent, leader.membership, votes)
  require leader.membership == follower.membership, never_proposes_both(sent, leader.membership)
  require node_has_grounds(leader, sent), node_has_grounds(follower, sent)
  claim if leader.decision is some(first) { deciding_round(follower) <= first.round + 1 }
  claim if leader.decision is some(first) and follower.decision is some(second) {
    first.round > second.round or first.vote == second.vote
  }

  if leader.decision is some(first) {
    if deciding_round(follower) - 1 > first.round {
      decision_binds(sent, leader.membership, votes, first, deciding_round(follower) - 1)
    }

    // A later decision can't be for the other value, since nobody prefers that by then.
    if follower.decision is some(second) {
      if first.round < second.round {
        decision_binds(sent, leader.membership, votes, first, second.round)
      }
    }
  }
}

// A node never hears a majority for both values, or both of them proposed. Once it has decided, it
// hears only its decision proposed.
pub spec fn hears_one_value(node: Node) -> Bool {
  heard = node.heard()
  if node.step.phase is :prefer { return 2 * min(heard.yes, heard.no) <= node.membership.size }
  if node.decision is some(decision) { return heard.of(decision.vote) == heard.total() }
  heard.yes == 0 or heard.no == 0
}

pub proof fn never_hears_both(sent: Mailbox, votes: [Vote], node: Node) {
  require messages_have_grounds(sent, node.membership, votes), node_has_grounds(node, sent)
  require never_proposes_both(sent, node.membership)
  claim hears_one_value(node)

  messages.counts_no_more_than(node.inbox, sent, node.step)
  if node.decision is some(decision) {
    decision_binds(sent, node.membership, votes, decision, node.step.round)
  }
}

// After a unanimous start, no round is divided, so a node can't get past round 1 undecided.
pub proof fn follows_unanimity(sent: Mailbox, votes: [Vote], vote: Vote, follower: Node) {
  require messages_have_grounds(sent, follower.membership, votes), node_has_grounds(follower, sent)
  require every each in votes { each == vote }
  claim deciding_round(follower) == 1
  claim if follower.decision is some(decision) { decision.vote == vote }

  if deciding_round(follower) > 1 {
    stays_gone(sent, follower.membership, votes, opposite(vote), 1, deciding_round(follower) - 1)
  }
}
