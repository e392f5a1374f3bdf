// What the command prints when it plays a script.
import server/scenarios { CommandResult }
import ./main { output_of, run_script, untossed_result, with_tool }

// Only node 3 ends the round without deciding, if the nodes began it with YYN.
const round_that_leaves_node_3 = "1 hears 1 2\n2 hears 1 2\n3 hears 2 3\n".repeat(2)

test "a script can have one node decide early and then crash" with scenarios {
  script = """
    # Node 1 decides alone, and then crashes.
    1 hears 1 2
    2 hears 2 1
    3 hears 3 1

    1 hears 1 2  # two proposals
    2 hears 2 3
    3 hears 2 3

    """
  history = """
    round  prefers  proposes  tosses  decides
        1  YYN      YY?       ...     Y..
        2  xYY      xYY       x..     xYY
    1 hears 1 2  # round 1 preferences YY. -> proposes Y
    2 hears 1 2  # round 1 preferences YY. -> proposes Y
    3 hears 1 3  # round 1 preferences Y.N -> proposes ?
    1 hears 1 2  # round 1 proposals YY. -> decides Y
    2 hears 2 3  # round 1 proposals .Y? -> adopts Y
    3 hears 2 3  # round 1 proposals .Y? -> adopts Y
    2 hears 2 3  # round 2 preferences .YY -> proposes Y
    3 hears 2 3  # round 2 preferences .YY -> proposes Y
    2 hears 2 3  # round 2 proposals .YY -> decides Y
    3 hears 2 3  # round 2 proposals .YY -> decides Y
    Decided yes in round 2. Messages: 48 delivered, 28 of them repeated or late.
    """
  with_tool(() => {
    expect run_script("YYN 1 -c 1@2 -m", script) == untossed_result(history, 2)
  })
}

test "the table follows nodes that run ahead, and the verdict stops at the last decision"
    with scenarios {
  script = "1 hears 1 2\n2 hears 1 2\n".repeat(5)
  history = """
    round  prefers  proposes  tosses  decides
        1  YYN      YY?       ...     YY.
        2  YYY      YYY       ...     ..Y
        3  YYY      YY.       ...     ...
    1 hears 1 2  # round 1 preferences YY. -> proposes Y
    2 hears 1 2  # round 1 preferences YY. -> proposes Y
    1 hears 1 2  # round 1 proposals YY. -> decides Y
    2 hears 1 2  # round 1 proposals YY. -> decides Y
    1 hears 1 2  # round 2 preferences YY. -> proposes Y
    2 hears 1 2  # round 2 preferences YY. -> proposes Y
    1 hears 1 2  # round 2 proposals YY. -> keeps Y
    2 hears 1 2  # round 2 proposals YY. -> keeps Y
    1 hears 1 2  # round 3 preferences YY. -> proposes Y
    2 hears 1 2  # round 3 preferences YY. -> proposes Y
    3 hears 1 3  # round 1 preferences Y.N -> proposes ?
    3 hears 1 3  # round 1 proposals Y.? -> adopts Y
    3 hears 1 2  # round 2 preferences YY. -> proposes Y
    3 hears 1 2  # round 2 proposals YY. -> decides Y
    Decided yes in round 2. Messages: 72 delivered, 44 of them repeated or late.
    """
  with_tool(() => {
    expect run_script("YYN 1 -m", script) == untossed_result(history, 2)
  })
}

test "every seed plays the script, and tosses its own coins" with scenarios {
  stdout = """
    3 nodes, of which 1 may crash. Each waits to hear from 2.

    How the runs ended, and how many rounds they took
                   runs  yes  no  undecided  fewest  mean  most
    private coins     6    3   3          0       2  11.7    36
    shared coin       6    3   3          0       2   2.0     2

    """
  with_tool(() => {
    expect run_script("YYN 1..6 -s -m", "1 hears 1 3\n2 hears 2 3\n3 hears 1 3\n")
      == CommandResult { exit_code: 0, stdout }
  })
}

test "a scripted move counts the casting vote only if it hears it" with scenarios {
  script = "1 hears 1 2 3\n2 hears 2 3 4\n3 hears 1 3 4\n4 hears 2 3 4\n"
    + "1 hears 1 2 3\n2 hears 1 2 3\n3 hears 1 2 3\n4 hears 1 2 3\n"
    + "1 hears 2 3 4\n2 hears 2 3 4\n3 hears 2 3 4\n4 hears 2 3 4\n".repeat(2)
  history = """
    round  prefers  proposes  tosses  decides
        1  YYNN     Y???      ....    ....
        2  YYYY     YYYY      ....    YYYY
    1 hears 1 2 3  # round 1 preferences YYN. -> proposes Y
    2 hears 2 3 4  # round 1 preferences .YNN -> proposes ?
    3 hears 1 3 4  # round 1 preferences Y.NN -> proposes ?
    4 hears 2 3 4  # round 1 preferences .YNN -> proposes ?
    1 hears 1 2 3  # round 1 proposals Y??. -> adopts Y
    2 hears 1 2 3  # round 1 proposals Y??. -> adopts Y
    3 hears 1 2 3  # round 1 proposals Y??. -> adopts Y
    4 hears 1 2 3  # round 1 proposals Y??. -> adopts Y
    1 hears 2 3 4  # round 2 preferences .YYY -> proposes Y
    2 hears 2 3 4  # round 2 preferences .YYY -> proposes Y
    3 hears 2 3 4  # round 2 preferences .YYY -> proposes Y
    4 hears 2 3 4  # round 2 preferences .YYY -> proposes Y
    1 hears 2 3 4  # round 2 proposals .YYY -> decides Y
    2 hears 2 3 4  # round 2 proposals .YYY -> decides Y
    3 hears 2 3 4  # round 2 proposals .YYY -> decides Y
    4 hears 2 3 4  # round 2 proposals .YYY -> decides Y
    Decided yes in round 2. Messages: 120 delivered, 72 of them repeated or late.
    """
  with_tool(() => {
    expect run_script("YYNN 1 --casting-vote 1 --moves", script)
      == untossed_result(history, 2, size: 4, casting_vote: 1)
  })
}

test "moves that are left over are skipped, and a script with none changes nothing" with scenarios {
  script =
    each("", "\n# \n", "\u{feff}1 hears 1 2\n", "1 hears 1 2\n2 hears 1 2\n3 hears 1 2\n".repeat(6))
  with_tool(() => {
    expect run_script("YYY 1 -m", script).stdout == output_of("YYY 1 -m")
  })
}

test "a move past the limit is skipped, and a crash just after the limit counts" with scenarios {
  script = "1 hears 1 2\r\n2\thears 1 2\r\n1 hears 1 2\r\n2 hears 1 2\r\n1 hears 1 2 # round 2, past the limit\r\n3 hears 2 3\r\n3 hears 3 2"
  history = """
    round  prefers  proposes  tosses  decides
        1  YYN      YY?       ...     YY.
    1 hears 1 2  # round 1 preferences YY. -> proposes Y
    2 hears 1 2  # round 1 preferences YY. -> proposes Y
    1 hears 1 2  # round 1 proposals YY. -> decides Y
    2 hears 1 2  # round 1 proposals YY. -> decides Y
    3 hears 2 3  # round 1 preferences .YN -> proposes ?
    3 hears 2 3  # round 1 proposals .Y? -> adopts Y
    Node 3 crashed after round 1, without deciding.
    Decided yes in round 1. Messages: 24 delivered, 12 of them repeated or late.
    """
  with_tool(() => {
    expect run_script("YYN 1 -r 1 -c 3@2 -m", script) == untossed_result(history, 1)
  })
}

test "a decided history tells of an undecided node whose crash is past the table" with scenarios {
  history = """
    round  prefers  proposes  tosses  decides
        1  YYN      YY?       ...     YY.
    Node 3 crashed after round 1, without deciding.
    Decided yes in round 1. Messages: 24 delivered, 12 of them repeated or late.
    """
  with_tool(() => {
    expect run_script("YYN 1 -c 3@2", round_that_leaves_node_3) == untossed_result(history, 1)
  })
}

test "--summary and an undecided history leave out a crash past the table" with scenarios {
  with_tool(() => {
    summary = run_script("YYN 1 -c 3@2 -s", round_that_leaves_node_3)
    expect summary.stdout == output_of("YYY 1 -s")
    expect output_of("YYN 1 -c 3@2 -r 1").count("...\nUndecided at the limit of 1 round.") == 2
  })
}

test "crashes past the table go in rising order, between the moves and the verdict" with scenarios {
  script = "1 hears 1 2 3\n2 hears 1 2 3\n3 hears 1 2 3\n4 hears 3 4 5\n5 hears 3 4 5\n".repeat(2)
  history = """
    round  prefers  proposes  tosses  decides
        1  YYYNN    YYY??     .....   YYY..
    1 hears 1 2 3  # round 1 preferences YYY.. -> proposes Y
    2 hears 1 2 3  # round 1 preferences YYY.. -> proposes Y
    3 hears 1 2 3  # round 1 preferences YYY.. -> proposes Y
    4 hears 3 4 5  # round 1 preferences ..YNN -> proposes ?
    5 hears 3 4 5  # round 1 preferences ..YNN -> proposes ?
    1 hears 1 2 3  # round 1 proposals YYY.. -> decides Y
    2 hears 1 2 3  # round 1 proposals YYY.. -> decides Y
    3 hears 1 2 3  # round 1 proposals YYY.. -> decides Y
    4 hears 3 4 5  # round 1 proposals ..Y?? -> adopts Y
    5 hears 3 4 5  # round 1 proposals ..Y?? -> adopts Y
    Node 4 crashed after round 1, without deciding.
    Node 5 crashed after round 1, without deciding.
    Decided yes in round 1. Messages: 60 delivered, 30 of them repeated or late.
    """
  with_tool(() => {
    expect run_script("YYYNN 1 -c 5@2 -c 4@2 -m", script) == untossed_result(history, 1, size: 5)
  })
}

test "no line tells of a crash if the table has that node's x or its decision" with scenarios {
  script = "1 hears 1 2 3\n2 hears 1 2 3\n3 hears 1 2 3\n4 hears 1 2 3\n"
  history = """
    round  prefers  proposes  tosses  decides
        1  YYYNx    YYYYx     ....x   YYYYx
    Decided yes in round 1. Messages: 48 delivered, 24 of them repeated or late.
    """
  with_tool(() => {
    expect run_script("YYYNN 1 -c 5 -c 4@2", script) == untossed_result(history, 1, size: 5)
  })
}
