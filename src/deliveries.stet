// Turns a move, whether a script or the opponent chose it, into the messages that are delivered.
import ./cluster { Cluster, Delivery }
import ./messages { Mailbox, NodeId, Step }

// Returns the deliveries by which a node hears these senders.
pub fn deliveries_for(cluster: Cluster, receiver: NodeId, senders: [NodeId]) -> List<Delivery> {
  proved require can_hear(cluster, receiver, senders)
  claim never panics
  claim result.size > 0
    and result[0].receiver == receiver
    and gives_quorum(result, receiver, cluster)

  // Nothing is forged, and nothing comes early.
  claim every delivery in result {
    cluster.sent.get(delivery.step, delivery.sender) is not none
      and not cluster.nodes[receiver].step.is_before(delivery.step)
  }

  step = cluster.nodes[receiver].step
  deliveries = with_repeats(step, senders, receiver)
  prove deliveries.has(Delivery { step, sender: senders[0], receiver })
  prove every inbox: Mailbox {
    if has_heard(inbox, step, deliveries) { inbox.tally(step).total() >= senders.size }
  } by {
    messages.counts_at_least(inbox, step, senders)
  }

  deliveries
}

// Replays each sender's message from the round before, and delivers its current one twice. That
// would fool a node that counted messages and not senders, or that mixed up its rounds.
fn with_repeats(step: Step, senders: [NodeId], receiver: NodeId) -> List<Delivery> {
  claim every sender in senders { result.has(Delivery { step, sender, receiver }) }
  claim every delivery in result {
    delivery.receiver == receiver
      and senders.has(delivery.sender)
      and not step.is_before(delivery.step)
  }

  var deliveries = List<Delivery>()
  for sender in senders {
    current = Delivery { step, sender, receiver }
    if step.round > 1 {
      deliveries.push(Delivery { ..current, step: Step { ..step, round: step.round - 1 } })
    }

    deliveries.push(current)
    deliveries.push(current)
  }

  deliveries
}

// The receiver is running, and the senders are a quorum that has sent what it's waiting for.
pub spec fn can_hear(cluster: Cluster, receiver: NodeId, senders: [NodeId]) -> Bool {
  receiver < cluster.nodes.size
    and cluster.is_running(receiver)
    and senders.size == cluster.membership.quorum()
    and senders.all_distinct(id => id)
    and every sender in senders { cluster.sent.has(cluster.nodes[receiver].step, sender) }
}

// The deliveries all go to one running node, and are enough for it to take its step.
pub spec fn gives_quorum(deliveries: [Delivery], receiver: NodeId, cluster: Cluster) -> Bool {
  if receiver >= cluster.nodes.size or not cluster.is_running(receiver) { return false }
  step = cluster.nodes[receiver].step
  (every delivery in deliveries { delivery.receiver == receiver }) and every inbox: Mailbox {
    if has_heard(inbox, step, deliveries) {
      inbox.tally(step).total() >= cluster.membership.quorum()
    }
  }
}

// The inbox holds each of these deliveries that's for this step.
pub spec fn has_heard(inbox: Mailbox, step: Step, deliveries: [Delivery]) -> Bool {
  every delivery in deliveries {
    delivery.step != step or inbox.get(step, delivery.sender) is not none
  }
}
