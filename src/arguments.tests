// The command lines that are accepted, and the words in which the rest are refused.
import server/scenarios { run_command }
import ./main { output_of, refusal, with_tool }

test "the same votes and seeds give the same output, however they're written" with scenarios {
  with_tool(() => {
    expect output_of("YNNYY 4..6") == output_of("ynnyy 4 5..5 6 -f 2")
  })
}

test "votes may mix cases, and seeds may be negative or overlap" with scenarios {
  expected = """
    3 nodes, of which 1 may crash. Each waits to hear from 2.

    How the runs ended, and how many rounds they took
                   runs  yes  no  undecided  fewest  mean  most
    private coins     5    2   0          3       2  >3.2    >4
    shared coin       5    5   0          0       2   2.6     3

    """
  with_tool(() => { expect output_of("yYn -r 4 -s -- -2..1 1") == expected })
}

test "the largest seeds and limit work, and a seed that's given twice is played twice"
    with scenarios {
  with_tool(() => {
    (least, most) = (Int.min_value(), Int.max_value())
    output = output_of("YYN {least} {most - 1}..{most} {most} -r {most} -c 1@{most}")
    expect output.count("Seed {least},") == 2 and output.count("Seed {most},") == 4
    expect output.count("\nDecided yes") == 8
  })
}

test "a second number after --crash is a seed" with scenarios {
  expected = """
    5 nodes, of which 2 may crash. Each waits to hear from 3.

    How the runs ended, and how many rounds they took
                   runs  yes  no  undecided  fewest  mean  most
    private coins     2    1   1          0       5   7.5    10
    shared coin       2    0   2          0       2   2.0     2

    """
  with_tool(() => { expect output_of("YYNNY 1 -s -c 1 2") == expected })
}

test "a wrong command line is refused" with scenarios {
  with_tool(() => {
    expect run_command("Y?N 1") == refusal("VOTES must have a Y or an N for each node, as in YYN")
    expect run_command("YN") == refusal("too few arguments for VOTES SEED...: expected at least 2")
    expect run_command("YN 1 -r 0") == refusal("--rounds must be at least 1")
    expect run_command("YYNN 1 -f 2") == refusal("--tolerate must be less than half of the nodes")
    for seeds in ["3..1", "1..", "x", "9223372036854775808"] {
      expect run_command("YN {seeds}")
        == refusal("SEED must be a 64-bit whole number, or a rising range such as 1..100")
    }
  })
}

test "a crash that can't happen is refused" with scenarios {
  with_tool(() => {
    expect run_command("YYN 1 -c 4") == refusal("--crash names a node that has no vote")
    expect run_command("YYNNY 1 -c 2 -c 2@3") == refusal("--crash names a node twice")
    expect run_command("YYN 1 -c 1 -c 2")
      == refusal("--crash names more nodes than the 1 tolerated")
    for crash in ["0", "1@0", "1@", "@2"] {
      expect run_command("YYN 1 -c {crash}")
        == refusal("--crash must be a node, or a node and a round, counted from 1, as in 2 or 2@5")
    }
  })
}

test "--casting-vote is in the help, and has to name a node" with scenarios {
  with_tool(() => {
    expect output_of("--help").contains("\n  --casting-vote NODE ")
    for position in [5, 0, -1, Int.min_value(), Int.max_value()] {
      expect run_command("YYNN 1 --casting-vote {position}")
        == refusal("--casting-vote names a node that has no vote")
    }

    expect run_command("YYNN 1 --casting-vote Y") == refusal("--casting-vote has to be an integer")
  })
}

test "a casting vote in an odd cluster is refused only if it could break agreement" with scenarios {
  with_tool(() => {
    for start in ["YNN", "YYN", "YNN -c 1@2", "YYN -c 1@3", "YYNNN -f 1", "YYN -r 1"] {
      expect run_command("{start} 1 --casting-vote 1") == refusal(
        "--casting-vote could make two nodes decide differently, since both Y and N could be proposed in this odd cluster"
      )
    }

    for start in ["N", "NNN", "YNN -f 0", "YNNNN -f 1", "YNN -c 1", "NYY -c 3", "NNY -c 3@2"] {
      expect output_of("{start} 1 --casting-vote 1").count("\nDecided ") == 2
    }
  })
}
