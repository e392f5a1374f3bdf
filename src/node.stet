// The rules that each node follows: Ben-Or's protocol for crash faults (PODC 1983).
//
// A node knows only the cluster's membership and the messages that it's given. It has no clock, and
// never asks who has crashed. It just waits for a quorum, which the survivors can always supply.
import ./messages { Mailbox, Message, NodeId, Round, Step, Tally, Value, Vote, preferences }

// How many nodes there are, how many of them may crash, and which one has the casting vote, if any.
pub data Membership { size: Size, tolerated: Size, caster: NodeId? = none }
  where 2 * tolerated < size and if caster is some(id) { id < size }

// How many nodes to wait for in each step.
pub fn Membership.quorum(self) -> Size { @size - @tolerated }

// The fewest nodes that are more than half of the whole cluster.
pub fn Membership.majority(self) -> Size { @size / 2 + 1 }

// The caster's preference in this round, if the mailbox holds it.
pub fn Membership.casting_vote(self, mailbox: Mailbox, round: Round) -> Value? {
  mailbox.get(preferences(round), try @caster)
}

// Proposes a value that a majority of the cluster prefers. A majority of those heard isn't enough,
// since two nodes could then propose different values.
pub fn proposal_for(heard: Tally, membership: Membership, casting_vote: Value? = none) -> Value {
  if heard.yes >= membership.majority() { return :yes }
  if heard.no >= membership.majority() { return :no }

  // The tally has counted the casting vote once already.
  if casting_vote is some(value) and heard.of(value) + 1 >= membership.majority() { return value }
  :unsure
}

pub type Conclusion = decide(Vote) | adopt(Vote) | toss

// A value with more proposals than there can be crashes is in every quorum. So every other node
// will adopt it in this round, and it's safe to decide.
pub fn conclusion_for(heard: Tally, membership: Membership) -> Conclusion {
  if heard.yes > membership.tolerated { return :decide(:yes) }
  if heard.no > membership.tolerated { return :decide(:no) }
  if heard.yes > 0 { return :adopt(:yes) }
  if heard.no > 0 { return :adopt(:no) }
  :toss
}

pub data Decision { vote: Vote, round: Round }

pub type Node {
  pub readonly id: NodeId,
  pub readonly membership: Membership,
  pub readonly step: Step,
  pub readonly value: Value,  // What this node says in its current step.
  pub readonly decision: Decision? = none,
  pub readonly inbox: Mailbox,
}

pub fn Node.new(id: NodeId, membership: Membership, vote: Vote) -> Node {
  Node { id, membership, step: preferences(1), value: vote, inbox: Mailbox.new(membership.size) }
}

// What to send to every node, including this one, at the start and after each `advance`.
pub fn Node.message(self) -> Message { Message { sender: @id, step: @step, value: @value } }

// Keeps a message for this step or a later one. Returns false, and changes nothing, if it's late or
// a repeat.
pub fn Node.receive(edit self, message: Message) -> ignorable Bool {
  claim only_hears(old self, self, message)

  if message.step.is_before(@step) { return false }
  @inbox.add(message)
}

pub fn Node.heard(self) -> Tally { @inbox.tally(@step) }

// What the preferences that it has heard would have it propose.
pub fn Node.proposal(self) -> Value {
  proposal_for(@heard(), @membership, @membership.casting_vote(@inbox, @step.round))
}

pub fn Node.has_quorum(self) -> Bool { @heard().total() >= @membership.quorum() }

// Acts on what it has heard, and moves to the next step. Returns true if it tossed, and so took
// `coin` as its preference. A node carries on after it decides, since the others may still need it.
pub fn Node.advance(edit self, coin: Vote) -> Bool {
  require @has_quorum()
  claim follows_rules(old self, self, coin)
  claim result == must_toss(old self)

  // A decision is never taken back.
  claim if old @decision is not none { @decision == old @decision }

  // It drops the finished step's messages, and keeps any that came early for a later one.
  claim every step: Step, sender: NodeId {
    @inbox.get(step, sender)
      == if step == old @step { none } else { (old @inbox).get(step, sender) }
  }

  heard = @heard()
  finished = @step
  if finished.phase is :prefer { @value = @proposal() }
  @inbox.forget(finished)
  @step = finished.next()
  if finished.phase is :prefer { return false }

  conclusion = conclusion_for(heard, @membership)
  @value = match conclusion {
    :decide(vote) | :adopt(vote) => vote
    :toss => coin
  }

  if conclusion is :decide(vote) and @decision is none {
    @decision = Decision { vote, round: finished.round }
  }

  conclusion is :toss
}

// The node keeps the message unless it's late or a repeat, and is otherwise as it was.
pub spec fn only_hears(before: Node, after: Node, message: Message) -> Bool {
  identical(after, Node { ..before, inbox: after.inbox }) and every step: Step, sender: NodeId {
    had = before.inbox.get(step, sender)
    is_kept = step == message.step
      and sender == message.sender
      and had is none
      and not step.is_before(before.step)
    after.inbox.get(step, sender) == if is_kept { message.value } else { had }
  }
}

// A node tosses when it ends a round without having heard a proposal.
pub spec fn must_toss(node: Node) -> Bool {
  node.step.phase is :propose and node.heard().yes + node.heard().no == 0
}

// The caster's preference counts twice, if the node has heard it in this step.
pub spec fn count_for(node: Node, value: Value) -> Int {
  is_cast = node.membership.caster is some(id) and node.inbox.get(node.step, id) == value
  node.heard().of(value) + Int(is_cast)
}

// One step of the protocol, as Ben-Or states it, but for the casting vote.
pub spec fn follows_rules(before: Node, after: Node, coin: Vote) -> Bool {
  heard = before.heard()
  size = before.membership.size
  tolerated = before.membership.tolerated
  round = before.step.round
  if after.id != before.id or after.membership != before.membership { return false }
  if not after.inbox.is_within(before.inbox) { return false }

  if before.step.phase is :prefer {
    return after.step.round == round
      and after.step.phase is :propose
      and after.decision == before.decision
      and if 2 * heard.yes > size or 2 * heard.no > size {
        after.value is not :unsure and 2 * heard.of(after.value) > size
      } else if 2 * count_for(before, :yes) > size or 2 * count_for(before, :no) > size {
        after.value is not :unsure and 2 * count_for(before, after.value) > size
      } else {
        after.value is :unsure
      }
  }

  after.step.round == round + 1
    and after.step.phase is :prefer
    and (if heard.yes + heard.no == 0 {
      after.value == coin
    } else {
      after.value is not :unsure and heard.of(after.value) > 0
    })
    and if before.decision is none and (heard.yes > tolerated or heard.no > tolerated) {
      after.decision is some(decision)
        and decision.round == round
        and heard.of(decision.vote) > tolerated
    } else {
      after.decision == before.decision
    }
}
