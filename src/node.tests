import ./messages { proposals }

const five = Membership { size: 5, tolerated: 2 }

// Gives the node one message from each of the first few senders.
fn Node.hear(edit self, step: Step, values: [Value]) {
  for sender, value in values { @receive(Message { sender, step, value }) }
}

// Returns a node that's waiting for the proposals of round 1.
fn undecided_node() -> Node {
  var node = Node.new(0, five, :yes)
  node.hear(preferences(1), [:yes, :no, :no])
  _ = node.advance(:yes)
  node
}

test "a proposal needs a majority of the cluster, and not just of those heard" {
  expect proposal_for(Tally { yes: 3 }, five) == :yes
  expect proposal_for(Tally { yes: 2, no: 3 }, five) == :no
  expect proposal_for(Tally { yes: 2, no: 1 }, five) == :unsure
}

test "half of the cluster isn't a majority" {
  four = Membership { size: 4, tolerated: 1 }
  expect proposal_for(Tally { yes: 2, no: 2 }, four) == :unsure
  expect proposal_for(Tally { yes: 1, no: 3 }, four) == :no
}

test "one node's repeats don't make a quorum" {
  var node = Node.new(0, five, :yes)
  for _ in 0..5 { node.hear(preferences(1), [:yes, :yes]) }
  expect not node.has_quorum()
}

test "with no proposal, a node takes the coin" {
  var node = undecided_node()
  coin: Vote = each(:yes, :no)
  node.hear(proposals(1), [:unsure, :unsure, :unsure])
  expect node.advance(coin)
  expect node.message() == Message { sender: 0, step: preferences(2), value: coin }
  expect node.decision is none
}

test "a few proposals are adopted, but not decided" {
  var node = undecided_node()
  node.hear(proposals(1), [:unsure, :no, each(:unsure, :no)])
  expect not node.advance(:yes)
  expect node.value == :no and node.decision is none
}

test "more proposals than tolerated crashes decide, once" {
  var node = undecided_node()
  for step in [proposals(1), preferences(2), proposals(2)] {
    node.hear(step, [:no, :no, :no])
    expect not node.advance(:yes)
    expect node.value == :no and node.decision == Decision { vote: :no, round: 1 }
  }
}

test "an early message waits for its step, and a late one is dropped" {
  var node = Node.new(0, five, :yes)
  node.hear(proposals(1), [:yes, :yes, :yes])
  expect not node.has_quorum()

  node.hear(preferences(1), [:yes, :yes, :yes])
  _ = node.advance(:no)
  expect node.heard() == Tally { yes: 3 }

  node.hear(preferences(1), [:yes, :yes, :yes, :no])
  expect node.inbox.tally(preferences(1)) == Tally {}
}
