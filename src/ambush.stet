// The strategy that holds a few nodes back in the round before, until the others have tossed. It
// then uses those few to build a majority against the coin.
//
// Aguilera and Toueg describe this attack on a shared coin in "The correctness proof of Ben-Or's
// randomized consensus algorithm" (2012).
import ./cluster { Cluster }
import ./lockstep
import ./messages { NodeId, Round, preferences, proposals }
import ./tactics {
  Plan, Wanted, is_caster_up, keep_divided, left_over, no_majority, no_proposal, tossed,
}

// Serves the node that's furthest behind, unless others can first be hurried on to a toss.
pub fn plan(cluster: Cluster, behind: NodeId) -> Plan {
  proved require behind < cluster.nodes.size

  round = cluster.nodes[behind].step.next().round
  if not has_nodes_to_hold_back(cluster, round) { return lockstep.plan(cluster, behind) }

  next = draw_out_coin(cluster, round) else split_evenly(cluster, behind)
  Plan { ..next, receiver: hold_back_caster(cluster, next.receiver) }
}

// Whether the nodes that a quorum leaves over in this round can make a majority of either half of
// it. If they can't, an even split may leave nobody able to propose, and a shared coin then unites
// them. A caster that's up is the first to be left over, and counts twice.
fn has_nodes_to_hold_back(cluster: Cluster, round: Round) -> Bool {
  held = left_over(cluster, round)
  holds_caster = held > 0 and is_caster_up(cluster, round)
  cluster.membership.quorum() / 2 + held + Int(holds_caster) >= cluster.membership.majority()
}

// As soon as a divided quorum has entered a round, hurries it on to its first toss.
fn draw_out_coin(cluster: Cluster, round: Round) -> Plan? {
  if tossed(cluster, round) is not none { return none }
  if not can_hide_majority(cluster, round) { return none }
  (step, wanted) = if cluster.sent.tally(proposals(round)).unsure < cluster.membership.quorum() {
    (preferences(round), no_majority(cluster, round))
  } else {
    (proposals(round), no_proposal(cluster))
  }

  receiver = try cluster.nodes.find_where(node => node.step == step and cluster.is_running(node.id))
  Plan { receiver, wanted }
}

fn can_hide_majority(cluster: Cluster, round: Round) -> Bool {
  sent = cluster.sent.tally(preferences(round))
  Wanted { most, hidden } = no_majority(cluster, round)
  unheard = if hidden is some(id) { cluster.sent.get(preferences(round), id) } else { none }
  (yes, no) = (sent.yes - Int(unheard == :yes), sent.no - Int(unheard == :no))
  min(yes, most.yes) + min(no, most.no) >= cluster.membership.quorum()
}

// Aims for half of a quorum on each side, which the nodes that are held back can tip either way.
fn split_evenly(cluster: Cluster, receiver: NodeId) -> Plan {
  wanted = keep_divided(cluster, cluster.nodes[receiver].step, (round, dissent) => {
    cluster.sent.tally(preferences(round)).of(dissent) >= cluster.membership.quorum() / 2
  })

  Plan { receiver, wanted }
}

// Returns the node to serve in this one's turn. The caster gives way to any other in its step, so
// that it's still free to take either side once the next coin has been tossed.
fn hold_back_caster(cluster: Cluster, id: NodeId) -> NodeId {
  if id != cluster.membership.caster { return id }
  step = cluster.nodes[id].step
  other = cluster.nodes.find_where(
    node => node.id != id and node.step == step and cluster.is_running(node.id)
  )
  other else id
}
