// What the nodes say to each other, and a mailbox that counts each sender once.

// A node that has seen no majority proposes `unsure`.
pub table Value | letter: Char {
  yes           | 'Y'
  no            | 'N'
  unsure        | '?'
}

pub type Vote = Value where it is not :unsure

pub fn opposite(vote: Vote) -> Vote {
  if vote is :yes { :no } else { :yes }
}

pub type Round = Int where it >= 1

// This overflows after 2^63 rounds. It's a function so that claims can allow just that panic.
pub fn next_round(round: Round) -> Round { round + 1 }

// In each round the nodes exchange their preferences, and then their proposals.
pub type Phase = prefer | propose
pub data Step { round: Round, phase: Phase }

pub fn preferences(round: Round) -> Step { Step { round, phase: :prefer } }
pub fn proposals(round: Round) -> Step { Step { round, phase: :propose } }

pub fn Step.next(self) -> Step {
  match @phase {
    :prefer => proposals(@round)
    :propose => preferences(next_round(@round))
  }
}

pub fn Step.title(self) -> Text {
  match @phase {
    :prefer => "round {@round} preferences"
    :propose => "round {@round} proposals"
  }
}

pub fn Step.is_before(self, other: Step) -> Bool {
  @round < other.round or (@round == other.round and @phase is :prefer and other.phase is :propose)
}

// How many steps come before this one.
pub spec fn Step.number(self) -> Int {
  2 * (@round - 1) + if @phase is :prefer { 0 } else { 1 }
}

// A node's id is its position in the cluster, from 0.
pub type NodeId = Size
pub data Message { sender: NodeId, step: Step, value: Value }

// How many different nodes said each value in one step.
pub data Tally { yes: Size = 0, no: Size = 0, unsure: Size = 0 }

pub fn Tally.of(self, value: Value) -> Size {
  match value {
    :yes => @yes
    :no => @no
    :unsure => @unsure
  }
}

pub fn Tally.total(self) -> Int { @yes + @no + @unsure }

pub fn Tally.add(edit self, value: Value) {
  match value {
    :yes => @yes += 1
    :no => @no += 1
    :unsure => @unsure += 1
  }
}

// What each node said in one step.
type Poll { values: List<Value?>, tally: Tally = Tally {} }
  claim @tally.yes == @values.count(value => value == :yes)
  claim @tally.no == @values.count(value => value == :no)
  claim @tally.unsure == @values.count(value => value == :unsure)

fn Poll.add(edit self, sender: NodeId, value: Value) -> Bool {
  if @values[sender] is not none { return false }
  @values[sender] = value
  @tally.add(value)
  true
}

// Holds at most one message from each sender for each step.
pub type Mailbox { pub readonly node_count: Size, polls: Map<Step, Poll> = Map() }
  claim every _, poll in @polls { poll.values.size == @node_count }

pub fn Mailbox.new(node_count: Size) -> Mailbox { Mailbox { node_count } }

pub fn Mailbox.get(self, step: Step, sender: NodeId) -> Value? {
  poll = try @polls.get(step)
  try poll.values.get(sender)
}

pub fn Mailbox.tally(self, step: Step) -> Tally { @polls.get(step)?.tally else Tally {} }

// Returns false, and changes nothing, if the sender has already been heard in that step.
pub fn Mailbox.add(edit self, message: Message) -> ignorable Bool {
  require message.sender < @node_count
  claim @node_count == old @node_count
  claim result == ((old self).get(message.step, message.sender) is none)
  claim every step: Step, sender: NodeId {
    is_added = result and step == message.step and sender == message.sender
    @get(step, sender) == if is_added { message.value } else { (old self).get(step, sender) }
  }

  claim every step: Step, value: Value {
    is_added = result and step == message.step and value == message.value
    @tally(step).of(value) == (old self).tally(step).of(value) + Int(is_added)
  }

  if not @polls.has(message.step) {
    @polls[message.step] = Poll { values: List.filled(@node_count, none) }
  }

  @polls[message.step].add(message.sender, message.value)
}

pub fn Mailbox.forget(edit self, step: Step) {
  claim @node_count == old @node_count and @is_within(old self)
  claim every other: Step, sender: NodeId {
    @get(other, sender) == if other == step { none } else { (old self).get(other, sender) }
  }

  _ = @polls.swap_remove(step)
}

// Every message in this mailbox is also in the other.
pub spec fn Mailbox.is_within(self, other: Mailbox) -> Bool {
  @node_count == other.node_count and every step: Step, sender: NodeId {
    @get(step, sender) is none or @get(step, sender) == other.get(step, sender)
  }
}

pub proof fn counts_each_node_once(mailbox: Mailbox, step: Step) {
  claim mailbox.tally(step).total() <= mailbox.node_count
}

pub spec fn Mailbox.has(self, step: Step, sender: Int) -> Bool {
  0 <= sender < @node_count and @get(step, sender) is not none
}

pub proof fn counts_every_sender(mailbox: Mailbox, step: Step) {
  claim mailbox.tally(step).total()
    == range_list(0, mailbox.node_count).count(sender => mailbox.has(step, sender))
}

pub spec fn Mailbox.is_empty(self) -> Bool {
  every step: Step, sender: NodeId { @get(step, sender) is none }
}

pub spec fn Mailbox.holds_only(self, only: Step) -> Bool {
  every step: Step, sender: NodeId { step == only or @get(step, sender) is none }
}

pub proof fn counts_nobody(mailbox: Mailbox, step: Step) {
  claim if mailbox.is_empty() { mailbox.tally(step).total() == 0 }
}

pub proof fn counts_at_least(mailbox: Mailbox, step: Step, senders: [Int]) {
  require senders.all_distinct(sender => sender)
  require every sender in senders { mailbox.has(step, sender) }
  claim mailbox.tally(step).total() >= senders.size

  counts_every_sender(mailbox, step)
  heard = range_list(0, mailbox.node_count).filter(sender => mailbox.has(step, sender))
  prove every sender in senders {
    mailbox.has(step, sender) and range_list(0, mailbox.node_count)[sender] == sender
  }

  pigeonhole(senders, sender => sender, heard)
}

pub proof fn counts_no_more_than(inner: Mailbox, outer: Mailbox, step: Step) {
  require inner.is_within(outer)
  claim every value: Value { inner.tally(step).of(value) <= outer.tally(step).of(value) }

  if inner.polls.get(step) is some(few) {
    all = if outer.polls.get(step) is some(poll) { poll.values } else { few.values }
    prove every sender in 0..inner.node_count { inner.get(step, sender) == few.values[sender] }
    prove every sender in 0..inner.node_count {
      few.values[sender] is none or few.values[sender] == all[sender]
    }

    counts_grow(few.values, all, :yes)
    counts_grow(few.values, all, :no)
    counts_grow(few.values, all, :unsure)
  }
}

pub proof fn counts_one_short(mailbox: Mailbox, step: Step, silent: NodeId) {
  require silent < mailbox.node_count, mailbox.get(step, silent) is none
  claim mailbox.tally(step).total() < mailbox.node_count
}

pub proof fn counts_only_votes(mailbox: Mailbox, step: Step, votes: [Vote]) {
  require votes.size == mailbox.node_count
  require every id, vote in votes {
    mailbox.get(step, id) is none or mailbox.get(step, id) == vote
  }

  claim mailbox.tally(step).yes <= votes.count(vote => vote is :yes)
  claim mailbox.tally(step).no <= votes.count(vote => vote is :no)

  if mailbox.polls.get(step) is some(poll) {
    prove every id in 0..votes.size { poll.values[id] is none or poll.values[id] == votes[id] }
  }
}

proof fn counts_grow(few: [Value?], all: [Value?], counted: Value) {
  require few.size == all.size, every i in 0..few.size { few[i] is none or few[i] == all[i] }
  claim few.count(value => value == counted) <= all.count(value => value == counted)
}
