// The nodes, and the simulated network between them.
//
// The network keeps every message that has been sent. Whoever drives the cluster chooses which one
// arrives next, so a message can be delayed for ever, reordered or repeated, but never forged.
import ./messages { Mailbox, Message, NodeId, Round, Step, Vote, preferences }
import ./node { Membership, Node, follows_rules, must_toss, only_hears }
import ./safety { may_toss, messages_have_grounds, node_has_grounds }

// Names a message that has been sent, and the node that's to get it.
pub data Delivery { step: Step, sender: NodeId, receiver: NodeId }

// For each node that's going to crash, the first round in which it's silent.
pub type Crashes = Map<NodeId, Round>

pub type Cluster {
  pub readonly membership: Membership,
  pub readonly votes: List<Vote>,  // What each node started with.
  pub readonly round_limit: Round,
  pub readonly crashes: Crashes,
  pub readonly nodes: List<Node>,
  pub readonly sent: Mailbox,
  pub readonly tosses: Mailbox,  // The coins tossed so far, each under the step that it ended.
}
  claim @nodes.size == @membership.size and @crashes.size <= @membership.tolerated
  claim every id, node in @nodes { node.id == id and node.membership == @membership }
  claim messages_have_grounds(@sent, @membership, @votes)
  claim every node in @nodes { node_has_grounds(node, @sent) }
  // Nobody plays, or decides, in a round past the limit.
  claim every node in @nodes {
    node.step.round <= @round_limit + 1
      and if node.decision is some(decision) { decision.round <= @round_limit }
  }
  // A node has sent a message in each step that it reached before it crashed, and in no other.
  claim every id, node in @nodes {
    every step: Step {
      (@sent.get(step, id) is none)
        == (node.step.is_before(step) or is_down(@crashes, id, step.round))
    }
  }
  // Its first message is its starting vote, and its latest is what it says now.
  claim @votes.size == @nodes.size
  claim every id, node in @nodes {
    (is_down(@crashes, id, 1) or @sent.get(preferences(1), id) == @votes[id])
      and (is_down(@crashes, id, node.step.round) or @sent.get(node.step, id) == node.value)
  }
  // Each coin on show ended a round that its node has finished, in which a whole quorum had nothing
  // to propose, and it became that node's next preference.
  claim @tosses.node_count == @nodes.size
  claim every id, node in @nodes {
    every step: Step {
      if @tosses.get(step, id) is some(coin) {
        may_toss(@sent, @membership, step)
          and step.round < node.step.round
          and (is_down(@crashes, id, step.round + 1)
            or @sent.get(preferences(step.round + 1), id) == coin)
      }
    }
  }
  claim not could_disagree(@membership, @votes, @crashes)
  claim every method { @continues(old self) }

// The later cluster has the same setup, and no message or decision has been changed or taken back.
pub spec fn Cluster.continues(self, earlier: Cluster) -> Bool {
  @membership == earlier.membership
    and @votes == earlier.votes
    and @round_limit == earlier.round_limit
    and identical(@crashes, earlier.crashes)
    and earlier.sent.is_within(@sent)
    and every id, node in earlier.nodes {
      node.decision is none or @nodes[id].decision == node.decision
    }
}

pub spec fn Cluster.changes_only(self, changed: NodeId, earlier: Cluster) -> Bool {
  every id, node in earlier.nodes { id == changed or identical(@nodes[id], node) }
}

// How many more steps the nodes could take, in all, before the round limit stops them.
pub spec fn Cluster.steps_left(self) -> Int {
  claim result >= 0

  @nodes.sum(node => steps_from(node.step, @round_limit))
}

spec fn steps_from(step: Step, round_limit: Round) -> Int {
  max(2 * (round_limit - step.round) + if step.phase is :prefer { 2 } else { 1 }, 0)
}

// Whether a casting vote would let some order of messages, with some coins, make two nodes decide
// differently. That takes a round in which both values reach the count to propose, as YNN's do if
// the first node has the casting vote. Only an odd cluster with every node up has enough votes.
pub fn could_disagree(membership: Membership, votes: [Vote], crashes: Crashes) -> Bool {
  require votes.size == membership.size

  caster = membership.caster else return false
  if membership.size % 2 == 0 { return false }

  // If every quorum holds a majority of the cluster, all the nodes decide that value in round 1.
  (yes, no) = (votes.count(vote => vote is :yes), votes.count(vote => vote is :no))
  if max(yes, no) - membership.tolerated >= membership.majority() { return false }

  // Otherwise both values can be proposed in round 1, or else the first tosses can lead to that.
  casters_side = if votes[caster] is :yes { yes } else { no }
  round = if casters_side + 1 == membership.majority() { 1 } else { 2 }
  every id in 0..membership.size { not is_down(crashes, id, round) }
}

pub fn Cluster.new(
  membership: Membership,
  votes: [Vote],
  round_limit: Round,
  crashes: Crashes = Map(),
) -> Cluster {
  require votes.size == membership.size, crashes.size <= membership.tolerated
  proved require not could_disagree(membership, votes, crashes)
  claim result.membership == membership and result.votes == votes
  claim result.round_limit == round_limit and identical(result.crashes, crashes)
  claim identical(result.tosses, Mailbox.new(votes.size))
  claim every node in result.nodes { node.step == preferences(1) and node.inbox.is_empty() }

  nodes = List.filled_by(votes.size, id => Node.new(id, membership, votes[id]))
  var sent = Mailbox.new(votes.size)
  for id, node in nodes {
    invariant every step: Step, sender: NodeId {
      has_sent = step == preferences(1) and sender < id and not is_down(crashes, sender, 1)
      sent.get(step, sender) == if has_sent { votes[sender] } else { none }
    }

    if not is_down(crashes, id, 1) { sent.add(node.message()) }
  }

  Cluster { membership, votes, round_limit, crashes, nodes, sent, tosses: Mailbox.new(votes.size) }
}

pub fn is_down(crashes: Crashes, id: NodeId, round: Round) -> Bool {
  claim result == (crashes.has(id) and round >= crashes[id])

  crashes.get(id) is some(first) and first <= round
}

pub fn Cluster.has_crashed(self, id: NodeId) -> Bool {
  is_down(@crashes, id, @nodes[id].step.round)
}

// A node stops when it crashes, or once it has finished the last round that the limit allows.
pub fn Cluster.is_running(self, id: NodeId) -> Bool {
  @nodes[id].step.round <= @round_limit and not @has_crashed(id)
}

pub fn Cluster.can_advance(self, id: NodeId) -> Bool { @is_running(id) and @nodes[id].has_quorum() }

// Returns false if the receiver ignored the message, as late or as a repeat.
pub fn Cluster.deliver(edit self, delivery: Delivery) -> ignorable Bool {
  proved require delivery.receiver < @nodes.size
  proved require @sent.get(delivery.step, delivery.sender) is not none
  claim never panics

  // The receiver hears what the sender sent, and nothing else changes.
  claim identical(@sent, old @sent) and identical(@tosses, old @tosses)
  claim @changes_only(delivery.receiver, old self) and @steps_left() == (old self).steps_left()
  claim @sent.get(delivery.step, delivery.sender) is some(value)
    and only_hears((old @nodes)[delivery.receiver], @nodes[delivery.receiver], Message {
      sender: delivery.sender,
      step: delivery.step,
      value,
    })

  Delivery { step, sender, receiver } = delivery
  value = @sent.get(step, sender) else panic("only a message that was sent can be delivered")
  @nodes[receiver].receive(Message { sender, step, value })
}

// Lets a node that has heard a quorum take its step, and sends its next message.
pub fn Cluster.advance(edit self, id: NodeId, coin: Vote) {
  require @can_advance(id)
  claim follows_rules((old @nodes)[id], @nodes[id], coin) and @changes_only(id, old self)
  claim @steps_left() == (old self).steps_left() - 1
  claim if (old @nodes)[id].inbox.holds_only((old @nodes)[id].step) { @nodes[id].inbox.is_empty() }

  // The coin goes on show if the node tossed it, and only then.
  claim every step: Step, tosser: NodeId {
    is_tossed = tosser == id and step == (old @nodes)[id].step and must_toss((old @nodes)[id])
    @tosses.get(step, tosser) == if is_tossed { coin } else { (old @tosses).get(step, tosser) }
  }

  step = @nodes[id].step
  if @nodes[id].advance(coin) { @tosses.add(Message { sender: id, step, value: coin }) }
  proof safety.advance_has_grounds((old @nodes)[id], @nodes[id], @sent, @votes, coin)
  message = @nodes[id].message()
  if not is_down(@crashes, id, message.step.round) { @sent.add(message) }
  proof safety.grounds_last(old @sent, @sent, @membership, @votes)
}

fn advanced(cluster: Cluster, id: NodeId, coin: Vote) -> Cluster {
  require cluster.can_advance(id)

  var next = cluster
  next.advance(id, coin)
  next
}

// A coin that isn't tossed leaves no trace anywhere in the cluster, so the opponent can't see it.
pub proof fn untossed_coin_is_hidden(cluster: Cluster, id: NodeId) {
  require id < cluster.nodes.size, cluster.can_advance(id), not must_toss(cluster.nodes[id])
  claim identical(advanced(cluster, id, :yes), advanced(cluster, id, :no))
}

// This is why it's enough to refuse the starts that `could_disagree` names.
proof fn round_has_one_value(cluster: Cluster, round: Round) {
  claim not safety.may_propose_both(cluster.sent, cluster.membership, round)

  messages.counts_each_node_once(cluster.sent, preferences(round))
  messages.counts_only_votes(cluster.sent, preferences(1), cluster.votes)
  safety.stays_outvoted(cluster.sent, cluster.membership, cluster.votes, :yes, round)
  safety.stays_outvoted(cluster.sent, cluster.membership, cluster.votes, :no, round)
  prove every id in 0..cluster.nodes.size {
    if is_down(cluster.crashes, id, round) {
      cluster.sent.tally(preferences(round)).total() < cluster.nodes.size
    }
  } by {
    messages.counts_one_short(cluster.sent, preferences(round), id)
  }
}

pub proof fn proposals_agree(cluster: Cluster) {
  claim safety.never_proposes_both(cluster.sent, cluster.membership)

  // Even with a casting vote, Y and N are never both proposed in one round.
  claim every round: Round {
    proposed = cluster.sent.tally(messages.proposals(round))
    proposed.yes == 0 or proposed.no == 0
  }

  prove every round: Round {
    not safety.may_propose_both(cluster.sent, cluster.membership, round)
  } by {
    round_has_one_value(cluster, round)
  }
}

// This holds for every Cluster, and so after any deliveries, crashes and coins.
pub proof fn nodes_agree(cluster: Cluster) {
  // No two nodes ever decide differently.
  claim every a in cluster.nodes {
    every b in cluster.nodes {
      if a.decision is some(first) and b.decision is some(second) { first.vote == second.vote }
    }
  } by {
    safety.follows_decision(cluster.sent, cluster.votes, a, b)
    safety.follows_decision(cluster.sent, cluster.votes, b, a)
  }

  // Once a node has decided, no node gets past the next round without deciding.
  claim every a in cluster.nodes {
    every b in cluster.nodes {
      if a.decision is some(first) { safety.deciding_round(b) <= first.round + 1 }
    }
  } by {
    safety.follows_decision(cluster.sent, cluster.votes, a, b)
  }

  proposals_agree(cluster)
}

// After a unanimous start, each node has decided that value in round 1, or is still in round 1.
pub proof fn unanimity_wins_at_once(cluster: Cluster, vote: Vote) {
  require every each in cluster.votes { each == vote }
  claim every node in cluster.nodes {
    if node.decision is some(decision) {
      decision.vote == vote and decision.round == 1
    } else {
      node.step.round == 1
    }
  } by {
    safety.follows_unanimity(cluster.sent, cluster.votes, vote, node)
  }
}

pub spec fn Cluster.survives(self, id: Int) -> Bool {
  0 <= id < @nodes.size and not @crashes.has(id)
}

// The nodes that never crash are a quorum by themselves.
pub proof fn quorum_survives(cluster: Cluster) {
  claim range_list(0, cluster.nodes.size).count(id => cluster.survives(id))
    >= cluster.membership.quorum()

  doomed = range_list(0, cluster.nodes.size).filter(id => not cluster.survives(id))
  pigeonhole(doomed, id => id, cluster.crashes.keys().map(id => Int(id)))
}

// Nobody waits for a crashed node. Once every running node has reached a step within the limit, a
// quorum has sent its messages for that step.
pub proof fn quorum_has_sent(cluster: Cluster, step: Step) {
  require step.round <= cluster.round_limit
  require every id, node in cluster.nodes {
    not (cluster.is_running(id) and node.step.is_before(step))
  }

  claim cluster.sent.tally(step).total() >= cluster.membership.quorum()

  quorum_survives(cluster)
  prove every id in 0..cluster.nodes.size {
    if cluster.survives(id) { cluster.sent.has(step, id) }
  }

  messages.counts_every_sender(cluster.sent, step)
}
