// What both of the opponent's strategies do to keep the nodes divided.
//
// In each round they let just one node see the majority. Its proposal is too few to decide on, but
// it can be shown to any node that they'd rather not have toss.
import ./cluster { Cluster, is_down }
import ./messages {
  NodeId, Round, Step, Tally, Value, Vote, next_round, opposite, preferences, proposals,
}

// A node to give a quorum to, and what it should find there.
pub data Plan { receiver: NodeId, wanted: Wanted }

// The most of each value that the opponent wants a node to hear, and any sender to keep from it.
pub data Wanted { most: Tally, hidden: NodeId? = none }

// What to show a node in this step. The nodes toss until enough coins have gone against the round's
// proposal, and the rest adopt it. Each strategy says how much is enough: `has_enough_dissent` is
// given the next round, and the value that goes against the proposal.
pub fn keep_divided(
  cluster: Cluster,
  step: Step,
  has_enough_dissent: fn(Round, Vote) -> Bool,
) -> Wanted {
  if step.phase is :prefer { return preferences_to_show(cluster, step.round) }
  proposal = proposed(cluster, step.round) else return no_proposal(cluster)
  next = next_round(step.round)

  // A node that others have left behind is steered away from the next round's coin.
  should_adopt = if tossed(cluster, next) is some(coin) {
    coin != proposal
  } else {
    has_enough_dissent(next, opposite(proposal))
  }

  if should_adopt { one_proposal(cluster, proposal) } else { no_proposal(cluster) }
}

// Shows any majority until one node has proposed it, and then hides it.
fn preferences_to_show(cluster: Cluster, round: Round) -> Wanted {
  majority = cluster.membership.majority()
  if proposed(cluster, round) is none {
    if count_sent(cluster, round, :yes) >= majority {
      return Wanted { most: Tally { yes: majority } }
    }

    if count_sent(cluster, round, :no) >= majority {
      return Wanted { most: Tally { no: majority } }
    }
  }

  no_majority(cluster, round)
}

// Hides the caster if its side has the count to propose, since the same count then holds one more
// sender.
pub fn no_majority(cluster: Cluster, round: Round) -> Wanted {
  majority = cluster.membership.majority()
  is_winning = cluster.membership.casting_vote(cluster.sent, round) is some(value)
    and count_sent(cluster, round, value) >= majority
  Wanted {
    most: Tally { yes: majority - 1, no: majority - 1 },
    hidden: if is_winning { cluster.membership.caster } else { none },
  }
}

// Leaves a node to toss.
pub fn no_proposal(cluster: Cluster) -> Wanted {
  Wanted { most: Tally { unsure: cluster.membership.quorum() } }
}

// Has a node adopt this value.
fn one_proposal(cluster: Cluster, proposal: Vote) -> Wanted {
  var most = Tally { unsure: cluster.membership.quorum() - 1 }
  most.add(proposal)
  Wanted { most }
}

// What a node would count for this value, if it heard every preference sent so far in the round.
pub fn count_sent(cluster: Cluster, round: Round, value: Value) -> Int {
  is_cast = cluster.membership.casting_vote(cluster.sent, round) == value
  cluster.sent.tally(preferences(round)).of(value) + Int(is_cast)
}

// How many of the nodes that are up in this round a quorum can do without.
pub fn left_over(cluster: Cluster, round: Round) -> Int {
  alive = cluster.nodes.count(node => not is_down(cluster.crashes, node.id, round))
  alive - cluster.membership.quorum()
}

pub fn is_caster_up(cluster: Cluster, round: Round) -> Bool {
  cluster.membership.caster is some(id) and not is_down(cluster.crashes, id, round)
}

fn proposed(cluster: Cluster, round: Round) -> Vote? {
  any_vote(cluster.sent.tally(proposals(round)))
}

pub fn tossed(cluster: Cluster, round: Round) -> Vote? {
  any_vote(cluster.tosses.tally(proposals(round)))
}

fn any_vote(tally: Tally) -> Vote? {
  if tally.yes > 0 { :yes } else if tally.no > 0 { :no } else { none }
}
