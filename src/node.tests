import ./messages { proposals }

const five = Membership { size: 5, tolerated: 2 }

// Gives the node one message from each of the first few senders.
fn Node.hear(edit self, step: Step, values: [Value]) {
  for sender, value in values { @receive(Message { sender, step, value }) }
}

// Returns a node that's waiting for the proposals of round 1.
fn undecided_node() -> Node {
  var node = Node.new(0, five, :yes)
  node.hear(preferences(1), [:yes, :no, :no])
  _ = node.advance(:yes)
  node
}

test "a proposal needs a majority of the cluster, and not just of those heard" {
  expect proposal_for(Tally { yes: 3 }, five) == :yes
  expect proposal_for(Tally { yes: 2, no: 3 }, five) == :no
  expect proposal_for(Tally { yes: 2, no: 1 }, five) == :unsure
}

test "half of the cluster isn't a majority" {
  four = Membership { size: 4, tolerated: 1 }
  expect proposal_for(Tally { yes: 2, no: 2 }, four) == :unsure
  expect proposal_for(Tally { yes: 1, no: 3 }, four) == :no
}

test "one node's repeats don't make a quorum" {
  var node = Node.new(0, five, :yes)
  for _ in 0..5 { node.hear(preferences(1), [:yes, :yes]) }
  expect not node.has_quorum()
}

test "with no proposal, a node takes the coin" {
  var node = undecided_node()
  coin: Vote = each(:yes, :no)
  node.hear(proposals(1), [:unsure, :unsure, :unsure])
  expect node.advance(coin)
  expect node.message() == Message { sender: 0, step: preferences(2), value: coin }
  expect node.decision is none
}

test "a few proposals are adopted, but not decided" {
  var node = undecided_node()
  node.hear(proposals(1), [:unsure, :no, each(:unsure, :no)])
  expect not node.advance(:yes)
  expect node.value == :no and node.decision is none
}

test "more proposals than tolerated crashes decide, once" {
  var node = undecided_node()
  for step in [proposals(1), preferences(2), proposals(2)] {
    node.hear(step, [:no, :no, :no])
    expect not node.advance(:yes)
    expect node.value == :no and node.decision == Decision { vote: :no, round: 1 }
  }
}

test "an early message waits for its step, and a late one is dropped" {
  var node = Node.new(0, five, :yes)
  node.hear(proposals(1), [:yes, :yes, :yes])
  expect not node.has_quorum()

  node.hear(preferences(1), [:yes, :yes, :yes])
  _ = node.advance(:no)
  expect node.heard() == Tally { yes: 3 }

  node.hear(preferences(1), [:yes, :yes, :yes, :no])
  expect node.inbox.tally(preferences(1)) == Tally {}
}

fn one_of_four(caster: NodeId) -> Node {
  Node.new(3, Membership { size: 4, tolerated: 1, caster }, :yes)
}

test "the casting vote counts twice, however often it's heard, but only if it's heard" {
  (caster, expected) = each((0, Value.yes), (1, Value.yes), (2, Value.unsure), (3, Value.unsure))
  var node = one_of_four(caster)
  for _ in 0..each(1, 3) { node.hear(preferences(1), [:yes, :yes, :no]) }
  _ = node.advance(:no)
  expect node.value == expected
}

test "the caster's messages for other steps add nothing" {
  var node = one_of_four(caster: 3)
  node.receive(Message { sender: 3, step: each(proposals(1), preferences(2)), value: :yes })
  node.hear(preferences(1), [:yes, :yes, :no])
  _ = node.advance(:no)
  expect node.value == :unsure
}

test "the caster counts once toward a quorum, and once toward a decision" {
  var node = one_of_four(caster: 0)
  node.hear(preferences(1), [:yes, :yes])
  expect not node.has_quorum()

  node.hear(preferences(1), [:yes, :yes, :no])
  _ = node.advance(:no)
  node.hear(proposals(1), [:yes, :unsure, :unsure])
  expect not node.advance(:no)
  expect node.value == :yes and node.decision is none
}

test "a casting vote doesn't overturn a majority of the cluster" {
  three = Membership { size: 3, tolerated: 0, caster: 0 }
  expect proposal_for(Tally { yes: 1, no: 2 }, three, casting_vote: :yes) == :no
  expect proposal_for(Tally { yes: 2, no: 1 }, three, casting_vote: :no) == :yes
}
