test "steps follow each other in order" {
  expect preferences(1).next() == proposals(1)
  expect proposals(1).next() == preferences(2)
  expect preferences(1).is_before(proposals(1)) and proposals(1).is_before(preferences(2))
  expect not proposals(1).is_before(proposals(1)) and not preferences(2).is_before(proposals(1))
}

test "a sender counts once in a step, however often it's heard" {
  var mailbox = Mailbox.new(3)
  expect mailbox.add(Message { sender: 2, step: proposals(1), value: :yes })
  expect not mailbox.add(Message { sender: 2, step: proposals(1), value: each(Value.all) })
  expect mailbox.tally(proposals(1)) == Tally { yes: 1 }
  expect mailbox.get(proposals(1), 2) == :yes
  expect mailbox.get(proposals(1), 0) is none
}

test "each step is counted, and forgotten, by itself" {
  var mailbox = Mailbox.new(2)
  mailbox.add(Message { sender: 0, step: preferences(1), value: :no })
  mailbox.add(Message { sender: 0, step: proposals(1), value: :unsure })
  mailbox.add(Message { sender: 1, step: proposals(1), value: :no })
  expect mailbox.tally(preferences(1)) == Tally { no: 1 }
  expect mailbox.tally(preferences(2)) == Tally {}

  mailbox.forget(preferences(1))
  expect mailbox.tally(preferences(1)) == Tally {}
  expect mailbox.tally(proposals(1)) == Tally { no: 1, unsure: 1 }
}
