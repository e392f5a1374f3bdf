// What the command prints when a node has the casting vote.
import server/scenarios
import ./main { output_of, with_tool }

test "--casting-vote breaks a tie" with scenarios {
  expected = """
    4 nodes, of which 0 may crash. Each waits to hear from 4.
    Node 3 has the casting vote.
    Each letter is one node: Y yes, N no, ? saw no majority, . nothing, x crashed.

    Seed 1, private coins
    round  prefers  proposes  tosses  decides
        1  YYNN     NNNN      ....    NNNN
    Decided no in round 1. Messages: 64 delivered, 32 of them repeated or late.

    Seed 1, shared coin
    round  prefers  proposes  tosses  decides
        1  YYNN     NNNN      ....    NNNN
    Decided no in round 1. Messages: 64 delivered, 32 of them repeated or late.

    How the runs ended, and how many rounds they took
                   runs  yes  no  undecided  fewest  mean  most
    private coins     1    0   1          0       1   1.0     1
    shared coin       1    0   1          0       1   1.0     1

    """
  with_tool(() => { expect output_of("YYNN 1 -f 0 --casting-vote 3") == expected })
}

test "a casting vote loses to a majority, and is announced with --summary too" with scenarios {
  expected = """
    6 nodes, of which 0 may crash. Each waits to hear from 6.
    Node 6 has the casting vote.

    How the runs ended, and how many rounds they took
                   runs  yes  no  undecided  fewest  mean  most
    private coins    20   20   0          0       1   1.0     1
    shared coin      20   20   0          0       1   1.0     1

    """
  with_tool(() => {
    expect output_of("YYYYNN 1..20 -s -f 0 --casting-vote 6") == expected
  })
}

test "if both values have the count, the one that more nodes prefer wins" with scenarios {
  expected = """
    3 nodes, of which 0 may crash. Each waits to hear from 3.
    Node 1 has the casting vote.
    Each letter is one node: Y yes, N no, ? saw no majority, . nothing, x crashed.

    Seed 1, private coins
    round  prefers  proposes  tosses  decides
        1  YNN      NNN       ...     NNN
    1 hears 1 2 3  # round 1 preferences YNN -> proposes N
    2 hears 1 2 3  # round 1 preferences YNN -> proposes N
    3 hears 1 2 3  # round 1 preferences YNN -> proposes N
    1 hears 1 2 3  # round 1 proposals NNN -> decides N
    2 hears 1 2 3  # round 1 proposals NNN -> decides N
    3 hears 1 2 3  # round 1 proposals NNN -> decides N
    Decided no in round 1. Messages: 36 delivered, 18 of them repeated or late.

    Seed 1, shared coin
    round  prefers  proposes  tosses  decides
        1  YNN      NNN       ...     NNN
    1 hears 1 2 3  # round 1 preferences YNN -> proposes N
    2 hears 1 2 3  # round 1 preferences YNN -> proposes N
    3 hears 1 2 3  # round 1 preferences YNN -> proposes N
    1 hears 1 2 3  # round 1 proposals NNN -> decides N
    2 hears 1 2 3  # round 1 proposals NNN -> decides N
    3 hears 1 2 3  # round 1 proposals NNN -> decides N
    Decided no in round 1. Messages: 36 delivered, 18 of them repeated or late.

    How the runs ended, and how many rounds they took
                   runs  yes  no  undecided  fewest  mean  most
    private coins     1    0   1          0       1   1.0     1
    shared coin       1    0   1          0       1   1.0     1

    """
  with_tool(() => {
    expect output_of("YNN 1 -f 0 --casting-vote 1 -m") == expected
  })
}

test "a casting vote makes a majority of three survivors in six" with scenarios {
  expected = """
    6 nodes, of which 2 may crash. Each waits to hear from 4.
    Node 4 has the casting vote.

    How the runs ended, and how many rounds they took
                   runs  yes  no  undecided  fewest  mean  most
    private coins    20    0  20          0       1   1.0     1
    shared coin      20    0  20          0       1   1.0     1

    """
  with_tool(() => {
    expect output_of("YYYNNN 1..20 -s -c 1 -c 2 -o ambush --casting-vote 4") == expected
  })
}

test "a casting vote counts in later rounds too" with scenarios {
  expected = """
    4 nodes, of which 1 may crash. Each waits to hear from 3.
    Node 3 has the casting vote.
    Each letter is one node: Y yes, N no, ? saw no majority, . nothing, x crashed.

    Seed 2, private coins
    round  prefers  proposes  tosses  decides
        1  YYNx     ???x      YNNx    ...x
        2  YNNx     NNNx      ...x    NNNx
    Decided no in round 2. Messages: 90 delivered, 54 of them repeated or late.

    Seed 2, shared coin
    round  prefers  proposes  tosses  decides
        1  YYNx     ???x      NNNx    ...x
        2  NNNx     NNNx      ...x    NNNx
    Decided no in round 2. Messages: 90 delivered, 54 of them repeated or late.

    How the runs ended, and how many rounds they took
                   runs  yes  no  undecided  fewest  mean  most
    private coins     1    0   1          0       2   2.0     2
    shared coin       1    0   1          0       2   2.0     2

    """
  with_tool(() => { expect output_of("YYNN 2 -c 4 --casting-vote 3") == expected })
}

test "nobody inherits a crashed node's casting vote" with scenarios {
  expected = """
    4 nodes, of which 1 may crash. Each waits to hear from 3.
    Node 1 has the casting vote.
    Each letter is one node: Y yes, N no, ? saw no majority, . nothing, x crashed.

    Seed 1, private coins
    round  prefers  proposes  tosses  decides
        1  xNNY     x???      xYYN    x...
        2  xYYN     x???      xNYN    x...
    Undecided at the limit of 2 rounds. Messages: 90 delivered, 54 of them repeated or late.

    Seed 1, shared coin
    round  prefers  proposes  tosses  decides
        1  xNNY     x???      xNNN    x...
        2  xNNN     xNNN      x...    xNNN
    Decided no in round 2. Messages: 90 delivered, 54 of them repeated or late.

    How the runs ended, and how many rounds they took
                   runs  yes  no  undecided  fewest  mean  most
    private coins     1    0   0          1      >2  >2.0    >2
    shared coin       1    0   1          0       2   2.0     2

    """
  with_tool(() => {
    expect output_of("YNNY 1 -c 1 -r 2 --casting-vote 1") == expected
  })
}

test "lockstep balances a casting vote that a crash is about to leave in every quorum"
    with scenarios {
  expected = """
    4 nodes, of which 1 may crash. Each waits to hear from 3.
    Node 2 has the casting vote.
    Each letter is one node: Y yes, N no, ? saw no majority, . nothing, x crashed.

    Seed 1, private coins
    round  prefers  proposes  tosses  decides
        1  YYYN     Y???      YYYN    ....
        2  xYYN     xYYY      x...    xYYY
    1 hears 1 2 3  # round 1 preferences YYY. -> proposes Y
    2 hears 1 3 4  # round 1 preferences Y.YN -> proposes ?
    3 hears 1 3 4  # round 1 preferences Y.YN -> proposes ?
    4 hears 1 3 4  # round 1 preferences Y.YN -> proposes ?
    1 hears 2 3 4  # round 1 proposals .??? -> tosses Y
    2 hears 2 3 4  # round 1 proposals .??? -> tosses Y
    3 hears 2 3 4  # round 1 proposals .??? -> tosses Y
    4 hears 2 3 4  # round 1 proposals .??? -> tosses N
    2 hears 2 3 4  # round 2 preferences .YYN -> proposes Y
    3 hears 2 3 4  # round 2 preferences .YYN -> proposes Y
    4 hears 2 3 4  # round 2 preferences .YYN -> proposes Y
    2 hears 2 3 4  # round 2 proposals .YYY -> decides Y
    3 hears 2 3 4  # round 2 proposals .YYY -> decides Y
    4 hears 2 3 4  # round 2 proposals .YYY -> decides Y
    Decided yes in round 2. Messages: 102 delivered, 60 of them repeated or late.

    Seed 1, shared coin
    round  prefers  proposes  tosses  decides
        1  YYYN     Y???      NN..    ....
        2  xNYY     x???      xYYY    x...
    1 hears 1 2 3  # round 1 preferences YYY. -> proposes Y
    2 hears 1 3 4  # round 1 preferences Y.YN -> proposes ?
    3 hears 1 3 4  # round 1 preferences Y.YN -> proposes ?
    4 hears 1 3 4  # round 1 preferences Y.YN -> proposes ?
    1 hears 2 3 4  # round 1 proposals .??? -> tosses N
    2 hears 2 3 4  # round 1 proposals .??? -> tosses N
    3 hears 1 2 3  # round 1 proposals Y??. -> adopts Y
    4 hears 1 2 3  # round 1 proposals Y??. -> adopts Y
    2 hears 2 3 4  # round 2 preferences .NYY -> proposes ?
    3 hears 2 3 4  # round 2 preferences .NYY -> proposes ?
    4 hears 2 3 4  # round 2 preferences .NYY -> proposes ?
    2 hears 2 3 4  # round 2 proposals .??? -> tosses Y
    3 hears 2 3 4  # round 2 proposals .??? -> tosses Y
    4 hears 2 3 4  # round 2 proposals .??? -> tosses Y
    Undecided at the limit of 2 rounds. Messages: 102 delivered, 60 of them repeated or late.

    How the runs ended, and how many rounds they took
                   runs  yes  no  undecided  fewest  mean  most
    private coins     1    1   0          0       2   2.0     2
    shared coin       1    0   0          1      >2  >2.0    >2

    """
  with_tool(() => {
    expect output_of("YYYN 1 -c 1@2 --casting-vote 2 -r 2 -m") == expected
  })
}

test "an ambush moves the caster after the others in its step" with scenarios {
  expected = """
    4 nodes, of which 1 may crash. Each waits to hear from 3.
    Node 1 has the casting vote.
    Each letter is one node: Y yes, N no, ? saw no majority, . nothing, x crashed.

    Seed 1, private coins
    round  prefers  proposes  tosses  decides
        1  YYNN     Y???      .YYN    ....
        2  YYYN     Y???      .N..    ....
    2 hears 2 3 4  # round 1 preferences .YNN -> proposes ?
    3 hears 2 3 4  # round 1 preferences .YNN -> proposes ?
    4 hears 2 3 4  # round 1 preferences .YNN -> proposes ?
    2 hears 2 3 4  # round 1 proposals .??? -> tosses Y
    1 hears 1 2 3  # round 1 preferences YYN. -> proposes Y
    3 hears 2 3 4  # round 1 proposals .??? -> tosses Y
    4 hears 2 3 4  # round 1 proposals .??? -> tosses N
    2 hears 2 3 4  # round 2 preferences .YYN -> proposes ?
    3 hears 2 3 4  # round 2 preferences .YYN -> proposes ?
    4 hears 2 3 4  # round 2 preferences .YYN -> proposes ?
    2 hears 2 3 4  # round 2 proposals .??? -> tosses N
    1 hears 1 2 3  # round 1 proposals Y??. -> adopts Y
    1 hears 1 2 3  # round 2 preferences YYY. -> proposes Y
    3 hears 1 2 3  # round 2 proposals Y??. -> adopts Y
    4 hears 1 2 3  # round 2 proposals Y??. -> adopts Y
    1 hears 1 2 3  # round 2 proposals Y??. -> adopts Y
    Undecided at the limit of 2 rounds. Messages: 120 delivered, 72 of them repeated or late.

    Seed 1, shared coin
    round  prefers  proposes  tosses  decides
        1  YYNN     Y???      NN..    ....
        2  NNYY     N???      .Y..    ....
    2 hears 2 3 4  # round 1 preferences .YNN -> proposes ?
    3 hears 2 3 4  # round 1 preferences .YNN -> proposes ?
    4 hears 2 3 4  # round 1 preferences .YNN -> proposes ?
    2 hears 2 3 4  # round 1 proposals .??? -> tosses N
    1 hears 1 2 3  # round 1 preferences YYN. -> proposes Y
    3 hears 1 2 3  # round 1 proposals Y??. -> adopts Y
    4 hears 1 2 3  # round 1 proposals Y??. -> adopts Y
    2 hears 2 3 4  # round 2 preferences .NYY -> proposes ?
    3 hears 2 3 4  # round 2 preferences .NYY -> proposes ?
    4 hears 2 3 4  # round 2 preferences .NYY -> proposes ?
    2 hears 2 3 4  # round 2 proposals .??? -> tosses Y
    1 hears 2 3 4  # round 1 proposals .??? -> tosses N
    1 hears 1 2 3  # round 2 preferences NNY. -> proposes N
    3 hears 1 2 3  # round 2 proposals N??. -> adopts N
    4 hears 1 2 3  # round 2 proposals N??. -> adopts N
    1 hears 1 2 3  # round 2 proposals N??. -> adopts N
    Undecided at the limit of 2 rounds. Messages: 120 delivered, 72 of them repeated or late.

    How the runs ended, and how many rounds they took
                   runs  yes  no  undecided  fewest  mean  most
    private coins     1    0   0          1      >2  >2.0    >2
    shared coin       1    0   0          1      >2  >2.0    >2

    """
  with_tool(() => {
    expect output_of("YYNN 1 -o ambush --casting-vote 1 -r 2 -m") == expected
  })
}

test "an ambush stalls four nodes by holding back the casting vote" with scenarios {
  with_tool(() => {
    expect output_of("YYNN 1..100 -s -o ambush --casting-vote 1 -r 30")
      .contains("\nshared coin     100   54   0         46 ")
  })
}

test "an ambush counts the casting vote twice, with a low tolerance or a crash too" with scenarios {
  (start, size, tolerated, caster, yes) =
    each(("YYNN 43", 4, 1, 1, 1), ("YYYNNN 126 -f 1", 6, 1, 6, 0), ("YYYNNN 182 -c 6", 6, 2, 1, 1))
  expected = """
    {size} nodes, of which {tolerated} may crash. Each waits to hear from {size - tolerated}.
    Node {caster} has the casting vote.

    How the runs ended, and how many rounds they took
                   runs  yes  no  undecided  fewest   mean  most
    private coins     1    {yes}   {1 - yes}          0       2    2.0     2
    shared coin       1    0   0          1     >30  >30.0   >30

    """
  with_tool(() => {
    expect output_of("{start} -s -o ambush -r 30 --casting-vote {caster}") == expected
  })
}
