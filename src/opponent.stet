// The opponent, who tries to keep the nodes divided by choosing which messages they hear.
//
// All that it's given is the cluster, which holds the nodes, their messages and the coins that have
// been tossed. It never has the seed.
import ./cluster { Cluster, is_down, quorum_has_sent }
import ./deliveries { can_hear }
import ./messages {
  NodeId, Round, Step, Tally, Value, Vote, next_round, opposite, preferences, proposals,
}

// `lockstep` takes all the nodes through each step together. So a round's proposal is fixed before
// its coins are tossed, and a shared coin matches it half of the time.
//
// `ambush` holds a few nodes back in the round before, until the others have tossed. It then uses
// those few to build a majority against the coin. Aguilera and Toueg describe this attack on a
// shared coin in "The correctness proof of Ben-Or's randomized consensus algorithm" (2012). With
// too few nodes to hold back, it plays `lockstep`.
pub type Strategy = lockstep | ambush

// The most of each value that the opponent wants a node to hear, and any sender to keep from it.
type Wanted { most: Tally, hidden: NodeId? = none }

// A node to give a quorum to, and what it should find there.
type Plan { receiver: NodeId, wanted: Wanted }

// The opponent's next move: the receiver is to hear these senders, in the step that it has reached.
pub data Choice { receiver: NodeId, senders: List<NodeId> }

pub fn choose(cluster: Cluster, strategy: Strategy) -> Choice {
  proved require has_running_node(cluster)
  claim never panics except [next_round]

  // It gives one running node a quorum, and nothing is forged.
  claim can_hear(cluster, result.receiver, result.senders)

  Plan { receiver, wanted } = next_plan(cluster, strategy)
  Choice { receiver, senders: choose_senders(cluster, cluster.nodes[receiver].step, wanted) }
}

pub spec fn has_running_node(cluster: Cluster) -> Bool {
  any id in 0..cluster.nodes.size { cluster.is_running(id) }
}

// The node is running, and a quorum has sent what it's waiting for.
spec fn can_serve(cluster: Cluster, id: NodeId) -> Bool {
  id < cluster.nodes.size
    and cluster.is_running(id)
    and cluster.sent.tally(cluster.nodes[id].step).total() >= cluster.membership.quorum()
}

// Usually serves the node that's furthest behind, so all of a step's messages are there to choose
// from.
fn next_plan(cluster: Cluster, strategy: Strategy) -> Plan {
  proved require has_running_node(cluster)
  claim can_serve(cluster, result.receiver)

  behind = furthest_behind(cluster)
  step = cluster.nodes[behind].step
  proof quorum_has_sent(cluster, step)
  round = step.next().round
  played = if has_nodes_for_ambush(cluster, round) { strategy } else { :lockstep }
  if played is :ambush and draw_out_coin(cluster, round) is some(plan) { return plan }
  receiver = if played is :ambush { hold_back_caster(cluster, behind) } else { behind }
  wanted = match step.phase {
    :prefer => preferences_to_show(cluster, step.round)
    :propose => Wanted { most: proposals_to_show(cluster, receiver, step.round, played) }
  }

  Plan { receiver, wanted }
}

// Whether the nodes that a quorum leaves over in this round can make a majority of either half of
// it. If they can't, an even split may leave nobody able to propose, and a shared coin then unites
// them. A caster that's up is the first to be left over, and counts twice.
fn has_nodes_for_ambush(cluster: Cluster, round: Round) -> Bool {
  held = left_over(cluster, round)
  holds_caster = held > 0 and is_caster_up(cluster, round)
  cluster.membership.quorum() / 2 + held + Int(holds_caster) >= cluster.membership.majority()
}

// Returns the node to serve in this one's turn. The caster gives way to any other in its step, so
// that it's still free to take either side once the next coin has been tossed.
fn hold_back_caster(cluster: Cluster, id: NodeId) -> NodeId {
  if id != cluster.membership.caster { return id }
  step = cluster.nodes[id].step
  other = cluster.nodes.find_where(
    node => node.id != id and node.step == step and cluster.is_running(node.id)
  )
  other else id
}

// How many of the nodes that are up in this round a quorum can do without.
fn left_over(cluster: Cluster, round: Round) -> Int {
  alive = cluster.nodes.count(node => not is_down(cluster.crashes, node.id, round))
  alive - cluster.membership.quorum()
}

// As soon as a divided quorum has entered a round, hurries it on to its first toss.
fn draw_out_coin(cluster: Cluster, round: Round) -> Plan? {
  if tossed(cluster, round) is not none { return none }
  if not can_hide_majority(cluster, round) { return none }
  quorum = cluster.membership.quorum()
  (step, wanted) = if cluster.sent.tally(proposals(round)).unsure < quorum {
    (preferences(round), no_majority(cluster, round))
  } else {
    (proposals(round), Wanted { most: Tally { unsure: quorum } })
  }

  first = try cluster.nodes.find_where(node => node.step == step and cluster.is_running(node.id))
  Plan { receiver: hold_back_caster(cluster, first), wanted }
}

fn can_hide_majority(cluster: Cluster, round: Round) -> Bool {
  sent = cluster.sent.tally(preferences(round))
  Wanted { most, hidden } = no_majority(cluster, round)
  unheard = if hidden is some(id) { cluster.sent.get(preferences(round), id) } else { none }
  (yes, no) = (sent.yes - Int(unheard == :yes), sent.no - Int(unheard == :no))
  min(yes, most.yes) + min(no, most.no) >= cluster.membership.quorum()
}

// Hides the caster if its side has the count to propose, since the same count then holds one more
// sender.
fn no_majority(cluster: Cluster, round: Round) -> Wanted {
  majority = cluster.membership.majority()
  is_winning = cluster.membership.casting_vote(cluster.sent, round) is some(value)
    and count_sent(cluster, round, value) >= majority
  Wanted {
    most: Tally { yes: majority - 1, no: majority - 1 },
    hidden: if is_winning { cluster.membership.caster } else { none },
  }
}

// What a node would count for this value, if it heard every preference sent so far in the round.
fn count_sent(cluster: Cluster, round: Round, value: Value) -> Int {
  is_cast = cluster.membership.casting_vote(cluster.sent, round) == value
  cluster.sent.tally(preferences(round)).of(value) + Int(is_cast)
}

fn furthest_behind(cluster: Cluster) -> NodeId {
  proved require has_running_node(cluster)
  claim never panics
  claim result < cluster.nodes.size and cluster.is_running(result)
  claim every id, node in cluster.nodes {
    not (cluster.is_running(id) and node.step.is_before(cluster.nodes[result].step))
  }

  var found: NodeId? = none
  for id, node in cluster.nodes {
    invariant every earlier in 0..id {
      if cluster.is_running(earlier) {
        found is some(last) and not cluster.nodes[earlier].step.is_before(cluster.nodes[last].step)
      }
    }

    if not cluster.is_running(id) { continue }
    if found is some(other) and not node.step.is_before(cluster.nodes[other].step) { continue }
    found = id
  }

  found else panic("the opponent only moves while some node is running")
}

// Lets just one node see the majority. Its proposal is too few to decide on, but it can be shown to
// any node that the opponent would rather not have toss.
fn preferences_to_show(cluster: Cluster, round: Round) -> Wanted {
  majority = cluster.membership.majority()
  if proposed(cluster, round) is none {
    if count_sent(cluster, round, :yes) >= majority {
      return Wanted { most: Tally { yes: majority } }
    }

    if count_sent(cluster, round, :no) >= majority {
      return Wanted { most: Tally { no: majority } }
    }
  }

  no_majority(cluster, round)
}

// Shows a node the round's one proposal if it's to adopt that, and otherwise leaves it to toss.
fn proposals_to_show(
  cluster: Cluster,
  receiver: NodeId,
  round: Round,
  strategy: Strategy,
) -> Tally {
  quorum = cluster.membership.quorum()
  if proposed(cluster, round) is some(vote)
      and should_adopt(cluster, receiver, round, vote, strategy) {
    var wanted = Tally { unsure: quorum - 1 }
    wanted.add(vote)
    return wanted
  }

  Tally { unsure: quorum }
}

// The nodes toss until enough coins have gone against the proposal, and the rest adopt it.
fn should_adopt(
  cluster: Cluster,
  receiver: NodeId,
  round: Round,
  proposal: Vote,
  strategy: Strategy,
) -> Bool {
  // A node that was held back is steered away from the next round's coin.
  next = next_round(round)
  if tossed(cluster, next) is some(coin) { return coin != proposal }

  quorum = cluster.membership.quorum()
  dissenters_needed = match strategy {
    // The smallest minority that can fill up a quorum, so that it shows no majority.
    :lockstep => quorum - (cluster.membership.majority() - 1)
    // An even split, which the nodes that are held back can tip either way.
    :ambush => quorum / 2
  }

  if not must_hear_caster(cluster, next) {
    return cluster.sent.tally(preferences(next)).of(opposite(proposal)) >= dissenters_needed
  }

  // A casting vote that can't be hidden takes one more to balance. The caster's own toss mustn't
  // give the dissenters a majority.
  dissent = count_sent(cluster, next, opposite(proposal))
  dissent > dissenters_needed
    or (receiver == cluster.membership.caster and dissent + 2 >= cluster.membership.majority())
}

fn must_hear_caster(cluster: Cluster, round: Round) -> Bool {
  is_caster_up(cluster, round) and left_over(cluster, round) == 0
}

fn is_caster_up(cluster: Cluster, round: Round) -> Bool {
  cluster.membership.caster is some(id) and not is_down(cluster.crashes, id, round)
}

fn proposed(cluster: Cluster, round: Round) -> Vote? {
  any_vote(cluster.sent.tally(proposals(round)))
}

fn tossed(cluster: Cluster, round: Round) -> Vote? {
  any_vote(cluster.tosses.tally(proposals(round)))
}

fn any_vote(tally: Tally) -> Vote? {
  if tally.yes > 0 { :yes } else if tally.no > 0 { :no } else { none }
}

// Returns a quorum of senders with up to the wanted number of each value. If those are too few, it
// has to let others through, since no message between running nodes may be held back for ever.
fn choose_senders(cluster: Cluster, step: Step, wanted: Wanted) -> List<NodeId> {
  proved require cluster.sent.tally(step).total() >= cluster.membership.quorum()
  claim never panics
  claim result.size == cluster.membership.quorum() and result.all_distinct(sender => sender)
  claim every sender in result { cluster.sent.has(step, sender) }

  proof messages.counts_every_sender(cluster.sent, step)
  var chosen = List<NodeId>(), others = List<NodeId>(), seen = Tally {}
  for sender in 0..cluster.nodes.size {
    invariant chosen.size + others.size
      == range_list(0, sender).count(id => cluster.sent.has(step, id))
    invariant every id in chosen { id < sender and cluster.sent.has(step, id) }
    invariant every id in others {
      id < sender and cluster.sent.has(step, id) and not chosen.has(id)
    }

    invariant chosen.all_distinct(id => id) and others.all_distinct(id => id)

    value = cluster.sent.get(step, sender) else continue
    if seen.of(value) < wanted.most.of(value) and sender != wanted.hidden {
      chosen.push(sender)
      seen.add(value)
    } else {
      others.push(sender)
    }
  }

  var senders = chosen + others
  if senders.size < cluster.membership.quorum() { panic("a quorum has sent in this step") }
  senders.truncate(cluster.membership.quorum())
  senders
}
