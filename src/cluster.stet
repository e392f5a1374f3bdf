// The nodes, and the simulated network between them.
//
// The network keeps every message that has been sent. Whoever drives the cluster chooses which one
// arrives next, so a message can be delayed for ever, reordered or repeated, but never forged.
import ./messages { Mailbox, Message, NodeId, Round, Step, Vote }
import ./node { Membership, Node }

// Names a message that has been sent, and the node that's to get it.
pub data Delivery { step: Step, sender: NodeId, receiver: NodeId }

pub type Cluster {
  pub readonly membership: Membership,
  pub readonly votes: List<Vote>,  // What each node started with.
  pub readonly nodes: List<Node>,
  pub readonly sent: Mailbox,
  tosses: Map<(Round, NodeId), Vote> = Map(),
}

pub fn Cluster.new(membership: Membership, votes: [Vote]) -> Cluster {
  require votes.size == membership.size

  nodes = List.filled_by(votes.size, id => Node.new(id, membership, votes[id]))
  var sent = Mailbox.new(votes.size)
  for each in nodes { sent.add(each.message()) }
  Cluster { membership, votes, nodes, sent }
}

pub fn Cluster.deliver(edit self, delivery: Delivery) {
  Delivery { step, sender, receiver } = delivery
  value = @sent.get(step, sender) else panic("only a message that was sent can be delivered")
  @nodes[receiver].receive(Message { sender, step, value })
}

// Lets a node that has heard a quorum take its step, and sends its next message.
pub fn Cluster.advance(edit self, id: NodeId, coin: Vote) {
  round = @nodes[id].step.round
  if @nodes[id].advance(coin) { @tosses[(round, id)] = coin }
  @sent.add(@nodes[id].message())
}

// What a node's coin showed in a round, if it has tossed it.
pub fn Cluster.toss(self, round: Round, id: NodeId) -> Vote? { @tosses.get((round, id)) }
