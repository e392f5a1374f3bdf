import ./messages { proposals }

// A script for three nodes, of which the third crashes before round 2.
fn script_of(lines: [Str]) -> Script {
  var script = Script.new(Membership { size: 3, tolerated: 1 }, Map.of_pairs([(2, 2)]))
  for line in lines { script.add_line(line) }
  script
}

fn refusal_of(lines: [Str]) -> Text {
  _ = script_of(lines) catch e { return "{e}" }
  "accepted"
}

const first_round: List<Str> = [
  "1 hears 1 2", "2 hears 1 2", "3 hears 1 2", "1 hears 1 2", "2 hears 1 2", "3 hears 1 2",
]

test "a move applies to the step that its node has reached" {
  expect script_of(["2 hears 3 1", "1 hears 2 3", "2 hears 1 2"]).moves == [
    ScriptedMove { receiver: 1, step: preferences(1), senders: [2, 0] },
    ScriptedMove { receiver: 0, step: preferences(1), senders: [1, 2] },
    ScriptedMove { receiver: 1, step: proposals(1), senders: [0, 1] },
  ]
}

test "spaces, tabs, blank lines and comments are ignored" {
  line = each(" \t2\thears  1 \t3\t", "2 hears 1 3#2", "2 hears 1 3  # round 9 é # -> ?")
  expect script_of(["", " \t", "# 1 hears 1 2", line]).moves == script_of(["2 hears 1 3"]).moves
}

test "a line in any other form is refused" {
  line = each(
    "1",
    "hears",
    "hears 1 2",
    "1 1 2",
    "1 hear 1 2",
    "1 HEARS 1 2",
    "1hears 1 2",
    "1 2 hears 1",
    "1 hears 1,2",
    "1 hears 1 two",
    "1 hears 1 2 hears",
    "+1 hears 1 2",
    "1 hears -1 2",
    "1 # hears 1 2",
  )
  expect refusal_of([line]) == "a move must be NODE hears SENDER..., as in 2 hears 1 3"
}

test "a node outside the cluster is refused" {
  number = each("0", "4", "18446744073709551617")
  expect refusal_of([each("{number} hears 1 2", "1 hears 1 {number}")])
    == "there's no node {number} in a cluster of 3"
}

test "a move needs exactly a quorum of different senders" {
  expect refusal_of(["1 hears"]) == "a move needs exactly 2 senders, but this has 0"
  expect refusal_of(["1 hears 1 # 2"]) == "a move needs exactly 2 senders, but this has 1"
  expect refusal_of(["1 hears 1 2 3"]) == "a move needs exactly 2 senders, but this has 3"
  expect refusal_of(["1 hears 2 02"]) == "node 2 is named twice as a sender"
}

test "a sender that's behind is refused, and one that's ahead isn't" {
  expect refusal_of(["1 hears 1 2", "1 hears 1 2"])
    == "node 2 is behind, and hasn't yet sent its message for the round 1 proposals"
  expect script_of(["1 hears 1 2", "2 hears 1 2", "1 hears 1 2", "3 hears 1 2"]).moves.size == 4
}

test "a crashed node can't move or send, though what it sent before can be heard" {
  expect refusal_of(first_round + ["3 hears 1 2"])
    == "node 3 can't move, since it crashed before round 2"
  expect refusal_of(first_round + ["1 hears 1 3"])
    == "node 3 sends nothing for the round 2 preferences, since it crashes first"
  expect script_of(first_round[..3] + ["3 hears 1 2", "1 hears 1 3"]).moves.size == 5
}
