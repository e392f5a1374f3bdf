// The opponent, who tries to keep the nodes divided by choosing which messages they hear.
//
// All that it's given is the cluster, which holds the nodes, their messages and the coins that have
// been tossed. It never has the seed.
import ./cluster { Cluster, Delivery }
import ./messages { NodeId, Round, Step, Tally, Vote, opposite, preferences, proposals }

// Returns the next messages to deliver, which give one running node a quorum. It serves whichever
// node is furthest behind, so all of a step's messages are there to choose from.
pub fn next_deliveries(cluster: Cluster) -> List<Delivery> {
  receiver = furthest_behind(cluster)
  step = cluster.nodes[receiver].step
  wanted = match step.phase {
    :prefer => preferences_to_show(cluster, step.round)
    :propose => proposals_to_show(cluster, step.round)
  }

  with_repeats(step, choose_senders(cluster, step, wanted), receiver)
}

fn furthest_behind(cluster: Cluster) -> NodeId {
  var found: NodeId? = none
  for id, node in cluster.nodes {
    if not cluster.is_running(id) { continue }
    if found is some(other) and not node.step.is_before(cluster.nodes[other].step) { continue }
    found = id
  }

  found else panic("the opponent only moves while some node is running")
}

// Lets just one node see the majority. Its proposal is too few to decide on, but it can be shown to
// any node that the opponent would rather not have toss.
fn preferences_to_show(cluster: Cluster, round: Round) -> Tally {
  majority = cluster.membership.majority()
  if proposed(cluster, round) is none {
    sent = cluster.sent.tally(preferences(round))
    if sent.yes >= majority { return Tally { yes: majority } }
    if sent.no >= majority { return Tally { no: majority } }
  }

  Tally { yes: majority - 1, no: majority - 1 }
}

// Has the nodes toss until enough coins have gone against the proposal, and the rest adopt it.
fn proposals_to_show(cluster: Cluster, round: Round) -> Tally {
  quorum = cluster.membership.quorum()
  vote = proposed(cluster, round) else return Tally { unsure: quorum }
  dissenters = cluster.sent.tally(preferences(round + 1)).of(opposite(vote))
  if dissenters < dissenters_needed(cluster) { return Tally { unsure: quorum } }
  match vote {
    :yes => Tally { yes: 1, unsure: quorum - 1 }
    else => Tally { no: 1, unsure: quorum - 1 }
  }
}

// The smallest minority that can fill up a quorum, so that it shows no majority.
fn dissenters_needed(cluster: Cluster) -> Int {
  cluster.membership.quorum() - (cluster.membership.majority() - 1)
}

fn proposed(cluster: Cluster, round: Round) -> Vote? {
  sent = cluster.sent.tally(proposals(round))
  if sent.yes > 0 { :yes } else if sent.no > 0 { :no } else { none }
}

// Returns a quorum of senders with up to the wanted number of each value. If those are too few, it
// has to let others through, since no message between running nodes may be held back for ever.
fn choose_senders(cluster: Cluster, step: Step, wanted: Tally) -> List<NodeId> {
  var chosen = List<NodeId>(), others = List<NodeId>(), seen = Tally {}
  for sender in 0..cluster.nodes.size {
    value = cluster.sent.get(step, sender) else continue
    if seen.of(value) < wanted.of(value) { chosen.push(sender) } else { others.push(sender) }
    seen.add(value)
  }

  var senders = chosen + others
  if senders.size < cluster.membership.quorum() { panic("a quorum has sent in this step") }
  senders.truncate(cluster.membership.quorum())
  senders
}

// Replays each sender's message from the round before, and delivers its current one twice. That
// would fool a node that counted messages and not senders, or that mixed up its rounds.
fn with_repeats(step: Step, senders: [NodeId], receiver: NodeId) -> List<Delivery> {
  var deliveries = List<Delivery>()
  for sender in senders {
    current = Delivery { step, sender, receiver }
    if step.round > 1 {
      deliveries.push(Delivery { ..current, step: Step { ..step, round: step.round - 1 } })
    }

    deliveries.push(current)
    deliveries.push(current)
  }

  deliveries
}
