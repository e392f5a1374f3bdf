// How the command reads a script's file, and when it refuses one.
import random
import server/scenarios { CommandResult, run_command }
import ./coins { Coins }
import ./main { bad_line, output_of, run_script, untossed_result, with_tool }
import ./model { check_moves, draw_script }
import ./setup { Setup, StartingVotes }

const line_endings: List<Str> = ["\n", "\r\n", "\r"]

fn with_mixed_endings(lines: [Text], edit rng: random.Rng) -> Text {
  var text = ""
  for line in lines {
    text.add(line)

    // An LF just after a bare CR would make one CRLF, and not end another line.
    choices = if text.ends_with("\r") { line_endings[1..] } else { line_endings[..] }
    text.add(choices[rng.below(choices.size)])
  }

  text
}

test "a byte-order mark doesn't hide the first move" with scenarios {
  script = "\u{feff}1 hears 1 2\n2 hears 1 2\n3 hears 1 3\n1 hears 1 2\n2 hears 2 3\n3 hears 2 3\n"
  expected = """
    3 nodes, of which 1 may crash. Each waits to hear from 2.
    Each letter is one node: Y yes, N no, ? saw no majority, . nothing, x crashed.

    Seed 1, private coins
    round  prefers  proposes  tosses  decides
        1  YYN      YY?       ...     Y..
    Undecided at the limit of 1 round. Messages: 24 delivered, 12 of them repeated or late.

    Seed 1, shared coin
    round  prefers  proposes  tosses  decides
        1  YYN      YY?       ...     Y..
    Undecided at the limit of 1 round. Messages: 24 delivered, 12 of them repeated or late.

    How the runs ended, and how many rounds they took
                   runs  yes  no  undecided  fewest  mean  most
    private coins     1    0   0          1      >1  >1.0    >1
    shared coin       1    0   0          1      >1  >1.0    >1

    """
  with_tool(() => {
    expect run_script("YYN 1 -r 1", script) == CommandResult { exit_code: 0, stdout: expected }
  })
}

test "a comment needn't be UTF-8" with scenarios {
  with_tool(() => {
    expect run_script("YYY 1", concat(["1 hears 1 2 # caf", [0xe9]])).stdout == output_of("YYY 1")
  })
}

test "a bare CR ends a line, and any comment on it" with scenarios {
  history = """
    round  prefers  proposes  tosses  decides
        1  YYN      YYY       ...     YYY
    Decided yes in round 1. Messages: 24 delivered, 12 of them repeated or late.
    """
  with_tool(() => {
    expect run_script("YYN 1", "# demo\r1 hears 1 2\r2 hears 1 2\r3 hears 1 2\r")
      == untossed_result(history, 1)
  })
}

test "any script plays the same moves, or is refused at the same line, however its lines end" (
  votes: StartingVotes,
  has_bad_line: Bool,
  seed: Int,
) with scenarios {
  var rng = random.new(seed), lines = List<Text>()
  setup = Setup.draw(votes, edit rng)
  script = draw_script(setup, seed)
  for move in script {
    while rng.chance(0.3) {
      lines.push(if rng.chance(0.5) { "" } else { "# a comment" })
    }

    lines.push(move.text() + if rng.chance(0.3) { " # why" } else { "" })
  }

  bad_at = rng.between(0, lines.size)
  if has_bad_line { lines.insert(bad_at, "0 hears 1") }

  command = "-m {setup.arguments()} 1"
  mixed = with_mixed_endings(lines, edit rng)
  with_tool(() => {
    finished = run_script(command, mixed)
    if has_bad_line {
      expect finished
        == bad_line("line {bad_at + 1}: there's no node 0 in a cluster of {votes.size}")
    } else {
      expect finished.exit_code == 0
      history = finished.stdout.split_text("\n\n").list()[1]
      check_moves(history, setup, Coins { kind: :private, seed: 1 }, script)
    }

    for ending in line_endings {
      expect run_script(command, lines.join(ending)) == finished
      expect run_script(command, "\u{feff}{lines.join(ending)}{ending}") == finished
    }
  })
}

test "a script that can't be read is refused" with scenarios {
  with_tool(() => {
    expect run_command("YYN 1 --script missing.txt") == CommandResult {
      exit_code: 2,
      stderr: "coin-toss: the script can't be read: \"missing.txt\": no such file or folder\n",
    }
  })
}

test "a script's first bad line is reported, even if its move would be skipped" with scenarios {
  with_tool(() => {
    expect run_script(
      "YYN 1",
      "# Node 2 hasn't proposed yet.\n1 hears 1 2\n\n1 hears 1 2\n9 hears 1 2\n",
    )
      == bad_line(
        "line 4: node 2 is behind, and hasn't yet sent its message for the round 1 proposals"
      )
    expect run_script(
      "YYY 1 -r 1 -c 3@2",
      "1 hears 1 2\n2 hears 1 2\n3 hears 1 2\n".repeat(2) + "1 hears 1 3\n",
    )
      == bad_line(
        "line 7: node 3 sends nothing for the round 2 preferences, since it crashes first"
      )
    expect run_script("YYN 1", "1 hears 1 2\n2 hears 2 2\n")
      == bad_line("line 2: node 2 is named twice as a sender")
  })
}

test "the caster is one sender in a scripted quorum" with scenarios {
  with_tool(() => {
    expect run_script("YYNN 1 --casting-vote 1", "1 hears 1 2 3\n2 hears 1 2\n")
      == bad_line("line 2: a move needs exactly 3 senders, but this has 2")
  })
}

test "a bare CR in the middle of a move cuts it short" with scenarios {
  with_tool(() => {
    expect run_script("YYN 1", "1 hears 1\r2")
      == bad_line("line 1: a move needs exactly 2 senders, but this has 1")
  })
}

test "a refusal counts lines that end in LF, CRLF and a bare CR alike" with scenarios {
  with_tool(() => {
    expect run_script("YYN 1", "# demo\r1 hears 1 2\r\n\r2 hears 1 2\n# next\r3 hears 3 3\r\n")
      == bad_line("line 6: node 3 is named twice as a sender")
  })
}
