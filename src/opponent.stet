// The opponent, who tries to keep the nodes divided by choosing which messages they hear.
//
// All that it's given is the cluster, which holds the nodes, their messages and the coins that have
// been tossed. It never has the seed. A strategy makes a plan for each move, and this module finds
// the senders that come closest to it.
import ./ambush
import ./cluster { Cluster, quorum_has_sent }
import ./deliveries { can_hear }
import ./lockstep
import ./messages { NodeId, Step, Tally, next_round }
import ./tactics { Plan, Wanted }

pub type Strategy = lockstep | ambush

// The opponent's next move: the receiver is to hear these senders, in the step that it has reached.
pub data Choice { receiver: NodeId, senders: List<NodeId> }

pub fn choose(cluster: Cluster, strategy: Strategy) -> Choice {
  proved require has_running_node(cluster)
  claim never panics except [next_round]

  // It gives one running node a quorum, and nothing is forged.
  claim can_hear(cluster, result.receiver, result.senders)

  Plan { receiver, wanted } = next_plan(cluster, strategy)
  Choice { receiver, senders: choose_senders(cluster, cluster.nodes[receiver].step, wanted) }
}

fn next_plan(cluster: Cluster, strategy: Strategy) -> Plan {
  proved require has_running_node(cluster)
  claim can_serve(cluster, result.receiver)

  behind = furthest_behind(cluster)
  proof quorum_has_sent(cluster, cluster.nodes[behind].step)
  match strategy {
    :lockstep => lockstep.plan(cluster, behind)
    :ambush => ambush.plan(cluster, behind)
  }
}

fn furthest_behind(cluster: Cluster) -> NodeId {
  proved require has_running_node(cluster)
  claim never panics
  claim result < cluster.nodes.size and cluster.is_running(result)
  claim every id, node in cluster.nodes {
    not (cluster.is_running(id) and node.step.is_before(cluster.nodes[result].step))
  }

  var found: NodeId? = none
  for id, node in cluster.nodes {
    invariant every earlier in 0..id {
      if cluster.is_running(earlier) {
        found is some(last) and not cluster.nodes[earlier].step.is_before(cluster.nodes[last].step)
      }
    }

    if not cluster.is_running(id) { continue }
    if found is some(other) and not node.step.is_before(cluster.nodes[other].step) { continue }
    found = id
  }

  found else panic("the opponent only moves while some node is running")
}

// Returns a quorum of senders with up to the wanted number of each value. If those are too few, it
// has to let others through, since no message between running nodes may be held back for ever.
fn choose_senders(cluster: Cluster, step: Step, wanted: Wanted) -> List<NodeId> {
  proved require cluster.sent.tally(step).total() >= cluster.membership.quorum()
  claim never panics
  claim result.size == cluster.membership.quorum() and result.all_distinct(sender => sender)
  claim every sender in result { cluster.sent.has(step, sender) }

  proof messages.counts_every_sender(cluster.sent, step)
  var chosen = List<NodeId>(), others = List<NodeId>(), seen = Tally {}
  for sender in 0..cluster.nodes.size {
    invariant chosen.size + others.size
      == range_list(0, sender).count(id => cluster.sent.has(step, id))
    invariant every id in chosen { id < sender and cluster.sent.has(step, id) }
    invariant every id in others {
      id < sender and cluster.sent.has(step, id) and not chosen.has(id)
    }

    invariant chosen.all_distinct(id => id) and others.all_distinct(id => id)

    value = cluster.sent.get(step, sender) else continue
    if seen.of(value) < wanted.most.of(value) and sender != wanted.hidden {
      chosen.push(sender)
      seen.add(value)
    } else {
      others.push(sender)
    }
  }

  var senders = chosen + others
  if senders.size < cluster.membership.quorum() { panic("a quorum has sent in this step") }
  senders.truncate(cluster.membership.quorum())
  senders
}

pub spec fn has_running_node(cluster: Cluster) -> Bool {
  any id in 0..cluster.nodes.size { cluster.is_running(id) }
}

// The node is running, and a quorum has sent what it's waiting for.
spec fn can_serve(cluster: Cluster, id: NodeId) -> Bool {
  id < cluster.nodes.size
    and cluster.is_running(id)
    and cluster.sent.tally(cluster.nodes[id].step).total() >= cluster.membership.quorum()
}
