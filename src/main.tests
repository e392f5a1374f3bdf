// These tests run the real main on a simulated machine. Other files share the helpers at the top.
import random
import server/scenarios { CommandResult, run_command, write_file }
import ./messages { Round }
import ./model { check_moves, draw_script }
import ./opponent { Strategy }
import ./readback { check_figures, check_history, check_traffic }
import ./setup { Setup, StartingVotes }

pub fn with_tool(scene: fn()) { scenarios.run(main, autostart: false, scene) }

pub fn output_of(command: Str) -> Text {
  finished = run_command(command)
  expect finished.exit_code == 0 and finished.stderr == ""
  finished.stdout
}

pub fn run_script(command: Str, script: [u8]) -> CommandResult {
  write_file("script.txt", script)
  run_command("--script script.txt {command}")
}

pub fn refusal(message: Str) -> CommandResult {
  CommandResult { exit_code: 2, stderr: "coin-toss: {message} (see --help)\n" }
}

pub fn bad_line(message: Str) -> CommandResult {
  CommandResult { exit_code: 2, stderr: "coin-toss: script {message}\n" }
}

// The result of playing seed 1 with the default tolerance, if it decides yes with no toss.
pub fn untossed_result(
  history: Str,
  rounds: Round,
  size: Size = 3,
  casting_vote: Int? = none,
) -> CommandResult {
  tolerated = (size - 1) / 2
  casting = if casting_vote is some(node) { "Node {node} has the casting vote.\n" } else { "" }
  stdout = """
    {size} nodes, of which {tolerated} may crash. Each waits to hear from {size - tolerated}.
    {casting}Each letter is one node: Y yes, N no, ? saw no majority, . nothing, x crashed.

    Seed 1, private coins
    {history}

    Seed 1, shared coin
    {history}

    How the runs ended, and how many rounds they took
                   runs  yes  no  undecided  fewest  mean  most
    private coins     1    1   0          0       {rounds}   {rounds}.0     {rounds}
    shared coin       1    1   0          0       {rounds}   {rounds}.0     {rounds}

    """
  CommandResult { exit_code: 0, stdout }
}

test "prints each coin's history, and how long it took" with scenarios {
  expected = """
    3 nodes, of which 1 may crash. Each waits to hear from 2.
    Each letter is one node: Y yes, N no, ? saw no majority, . nothing, x crashed.

    Seed 1, private coins
    round  prefers  proposes  tosses  decides
        1  YYN      Y??       YYY     ...
        2  YYY      YYY       ...     YYY
    Decided yes in round 2. Messages: 60 delivered, 36 of them repeated or late.

    Seed 1, shared coin
    round  prefers  proposes  tosses  decides
        1  YYN      Y??       N..     ...
        2  NYY      Y??       YYY     ...
        3  YYY      YYY       ...     YYY
    Decided yes in round 3. Messages: 96 delivered, 60 of them repeated or late.

    How the runs ended, and how many rounds they took
                   runs  yes  no  undecided  fewest  mean  most
    private coins     1    1   0          0       2   2.0     2
    shared coin       1    1   0          0       3   3.0     3

    """
  with_tool(() => { expect output_of("YYN 1") == expected })
}

test "the histories follow from the command line, and the comparison from the histories" (
  votes: StartingVotes,
  strategy: Strategy,
  first_seed: i32,
  other_seed: Int,
  setup_seed: Int,
) with scenarios {
  var rng = random.new(setup_seed)
  for setup in Setup.draw(votes, edit rng).and_with_one_caster(edit rng) {
    check_output(setup, strategy, first_seed, other_seed)
  }
}

fn check_output(setup: Setup, strategy: Strategy, first_seed: i32, other_seed: Int) {
  votes = setup.votes
  seeds = List.filled_by(6, index => Int(first_seed) + index) + [other_seed]
  command = "{setup.arguments()} -o {strategy.name} -- {seeds[0]}..{seeds[5]} {other_seed}"
  with_tool(() => {
    parts = output_of(command).split_text("\n\n").list()
    expect parts.size == 2 * seeds.size + 2
    expect parts[0].starts_with("{votes.size} node")
      and parts[0].contains(
        "of which {setup.tolerated} may crash. Each waits to hear from {votes.size - setup.tolerated}."
      )

    comparison = parts[parts.size - 1]
    expect comparison.lines().size == 4 and output_of("-s {command}").ends_with("\n\n{comparison}")
    for row, kind in [Kind.private, :shared] {
      histories = List.filled_by(seeds.size, index => "{parts[1 + 2 * index + row]}")
      for index, seed in seeds { check_history(histories[index], setup, Coins { kind, seed }) }
      for history in histories { check_traffic(history, setup) }
      check_figures(comparison.lines()[2 + row], kind, histories, setup.limit)
    }
  })
}

test "the largest seeds and limit work, and a seed that's given twice is played twice"
    with scenarios {
  with_tool(() => {
    (least, most) = (Int.min_value(), Int.max_value())
    output = output_of("YYN {least} {most - 1}..{most} {most} -r {most} -c 1@{most}")
    expect output.count("Seed {least},") == 2 and output.count("Seed {most},") == 4
    expect output.count("\nDecided yes") == 8
  })
}

test "a run that reaches the limit is reported as undecided" with scenarios {
  with_tool(() => {
    output = output_of("YYN 1 --rounds 2")
    expect output.contains("    2  YYY      YYY       ...     YYY\nDecided yes in round 2.")
    expect output.contains(
      "    2  NYY      Y??       YYY     ...\nUndecided at the limit of 2 rounds."
    )
  })
}

test "--summary prints the same comparison, without the histories" with scenarios {
  with_tool(() => {
    full = output_of("YYNNY 1..5 -r 20")
    lines = full.lines()
    expect output_of("YYNNY 1..5 -r 20 --summary").lines() == lines[..1] + lines.last_items(5)
  })
}

test "the opponent plays the last round like any other" with scenarios {
  with_tool(() => {
    row = "    1  YYN      Y??       N..     ...\n"
    expect output_of("YYN 1").contains(row) and output_of("YYN 1 --rounds 1").contains(row)
  })
}

test "a unanimous start decides that value in round 1" with scenarios {
  with_tool(() => {
    expect output_of("NNNN 1..3 -r 1").count("Decided no in round 1.") == 6
    expect output_of("Y -3").count("Decided yes in round 1.") == 2
  })
}

test "the same votes and seeds give the same output, however they're written" with scenarios {
  with_tool(() => {
    expect output_of("YNNYY 4..6") == output_of("ynnyy 4 5..5 6 -f 2")
  })
}

test "tolerating no crashes makes every node hear all the others" with scenarios {
  with_tool(() => {
    expect output_of("YNN 1 -f 0").count("Decided no in round 1.") == 2
  })
}

test "--opponent ambush turns the tables on the shared coin" with scenarios {
  with_tool(() => {
    output = output_of("YYN 1 --opponent ambush -r 50")
    expect output.contains("\nprivate coins     1    1   0          0")
    expect output.contains("\nshared coin       1    0   0          1")
  })
}

// This seed's shared coin goes against the majority until round 7.
test "an ambush that a crash has left short of nodes still keeps them divided" with scenarios {
  with_tool(() => {
    output = output_of("YYYYYN 4 --crash 1 --opponent ambush --summary")
    expect output.ends_with("\nshared coin       1    1   0          0       8   8.0     8\n")
  })
}

test "the others decide without a node that has crashed" with scenarios {
  with_tool(() => {
    expect output_of("NYY 1 --crash 1")
        .count("    1  xYY      xYY       x..     xYY\nDecided yes in round 1.")
      == 2
    expect output_of("YYN 1 --crash 3@2").contains(
      "    1  YYN      Y??       N..     ...\n    2  NYx      ??x       YYx     ..x\n    3  YYx      YYx       ..x     YYx\nDecided yes in round 3."
    )
  })
}

test "a crash that can't happen is refused" with scenarios {
  with_tool(() => {
    expect run_command("YYN 1 -c 4") == refusal("--crash names a node that has no vote")
    expect run_command("YYNNY 1 -c 2 -c 2@3") == refusal("--crash names a node twice")
    expect run_command("YYN 1 -c 1 -c 2")
      == refusal("--crash names more nodes than the 1 tolerated")
    for crash in ["0", "1@0", "1@", "@2"] {
      expect run_command("YYN 1 -c {crash}")
        == refusal("--crash must be a node, or a node and a round, counted from 1, as in 2 or 2@5")
    }
  })
}

test "a wrong command line is refused" with scenarios {
  with_tool(() => {
    expect run_command("Y?N 1") == refusal("VOTES must have a Y or an N for each node, as in YYN")
    expect run_command("YN") == refusal("too few arguments for VOTES SEED...: expected at least 2")
    expect run_command("YN 1 -r 0") == refusal("--rounds must be at least 1")
    expect run_command("YYNN 1 -f 2") == refusal("--tolerate must be less than half of the nodes")
    for seeds in ["3..1", "1..", "x", "9223372036854775808"] {
      expect run_command("YN {seeds}")
        == refusal("SEED must be a 64-bit whole number, or a rising range such as 1..100")
    }
  })
}

test "--moves shows who heard whom, between each table and its verdict" with scenarios {
  expected = """
    3 nodes, of which 1 may crash. Each waits to hear from 2.
    Each letter is one node: Y yes, N no, ? saw no majority, . nothing, x crashed.

    Seed 1, private coins
    round  prefers  proposes  tosses  decides
        1  YYN      ??Y       YYY     ...
        2  YYY      YYY       ...     YYY
    1 hears 1 3  # round 1 preferences Y.N -> proposes ?
    2 hears 1 3  # round 1 preferences Y.N -> proposes ?
    1 hears 1 2  # round 1 proposals ??. -> tosses Y
    3 hears 1 2  # round 1 preferences YY. -> proposes Y
    2 hears 1 2  # round 1 proposals ??. -> tosses Y
    3 hears 1 2  # round 1 proposals ??. -> tosses Y
    1 hears 1 2  # round 2 preferences YY. -> proposes Y
    2 hears 1 2  # round 2 preferences YY. -> proposes Y
    3 hears 1 2  # round 2 preferences YY. -> proposes Y
    1 hears 1 2  # round 2 proposals YY. -> decides Y
    2 hears 1 2  # round 2 proposals YY. -> decides Y
    3 hears 1 2  # round 2 proposals YY. -> decides Y
    Decided yes in round 2. Messages: 60 delivered, 36 of them repeated or late.

    Seed 1, shared coin
    round  prefers  proposes  tosses  decides
        1  YYN      ??Y       N.N     ...
        2  NYN      ??N       Y..     ...
    1 hears 1 3  # round 1 preferences Y.N -> proposes ?
    2 hears 1 3  # round 1 preferences Y.N -> proposes ?
    1 hears 1 2  # round 1 proposals ??. -> tosses N
    3 hears 1 2  # round 1 preferences YY. -> proposes Y
    2 hears 1 3  # round 1 proposals ?.Y -> adopts Y
    1 hears 1 2  # round 2 preferences NY. -> proposes ?
    2 hears 1 2  # round 2 preferences NY. -> proposes ?
    1 hears 1 2  # round 2 proposals ??. -> tosses Y
    3 hears 1 2  # round 1 proposals ??. -> tosses N
    3 hears 1 3  # round 2 preferences N.N -> proposes N
    2 hears 1 3  # round 2 proposals ?.N -> adopts N
    3 hears 1 3  # round 2 proposals ?.N -> adopts N
    Undecided at the limit of 2 rounds. Messages: 60 delivered, 36 of them repeated or late.

    How the runs ended, and how many rounds they took
                   runs  yes  no  undecided  fewest  mean  most
    private coins     1    1   0          0       2   2.0     2
    shared coin       1    0   0          1      >2  >2.0    >2

    """
  with_tool(() => { expect output_of("YYN 1 -o ambush -r 2 --moves") == expected })
}

test "--summary leaves out the moves too" with scenarios {
  with_tool(() => {
    expect output_of("YYN 1..3 -s -m") == output_of("YYN 1..3 -s")
  })
}

fn without_moves(output: Str) -> Text {
  output.split('\n').filter(line => not line.contains(" hears ")).join("\n")
}

test "any run matches a plain model, and its printed moves repeat it against either opponent" (
  votes: StartingVotes,
  strategy: Strategy,
  seed: Int,
  setup_seed: Int,
  script_seed: Int,
) with scenarios {
  var rng = random.new(setup_seed)
  for setup in Setup.draw(votes, edit rng).and_with_one_caster(edit rng) {
    check_replay(setup, strategy, seed, script_seed)
  }
}

fn check_replay(setup: Setup, strategy: Strategy, seed: Int, script_seed: Int) {
  command = "{setup.arguments()} -- {seed}"
  with_tool(() => {
    for script in [List<model.Line>(), draw_script(setup, script_seed)] {
      write_file("drawn.txt", script.map(line => line.text()).join("\n"))
      options = "-o {strategy.name}{if script.is_empty() { "" } else { " --script drawn.txt" }}"
      output = output_of("-m {options} {command}")
      expect without_moves(output) == output_of("{options} {command}")

      parts = output.split_text("\n\n").list()
      for row, kind in [Kind.private, :shared] {
        history = parts[1 + row]
        check_moves(history, setup, Coins { kind, seed }, script)
        check_figures(parts[3].lines()[2 + row], kind, ["{history}"], setup.limit)

        moves = history.lines().filter(line => line.contains(" hears ")).join("\n")
        for other in Strategy.all {
          replayed = run_script("-m -o {other.name} {command}", moves)
          expect replayed.exit_code == 0
          expect replayed.stdout.split_text("\n\n").get(1 + row) == history
        }
      }
    }
  })
}

test "--casting-vote breaks a tie" with scenarios {
  expected = """
    4 nodes, of which 0 may crash. Each waits to hear from 4.
    Node 3 has the casting vote.
    Each letter is one node: Y yes, N no, ? saw no majority, . nothing, x crashed.

    Seed 1, private coins
    round  prefers  proposes  tosses  decides
        1  YYNN     NNNN      ....    NNNN
    Decided no in round 1. Messages: 64 delivered, 32 of them repeated or late.

    Seed 1, shared coin
    round  prefers  proposes  tosses  decides
        1  YYNN     NNNN      ....    NNNN
    Decided no in round 1. Messages: 64 delivered, 32 of them repeated or late.

    How the runs ended, and how many rounds they took
                   runs  yes  no  undecided  fewest  mean  most
    private coins     1    0   1          0       1   1.0     1
    shared coin       1    0   1          0       1   1.0     1

    """
  with_tool(() => { expect output_of("YYNN 1 -f 0 --casting-vote 3") == expected })
}

test "a casting vote loses to a majority, and is announced with --summary too" with scenarios {
  expected = """
    6 nodes, of which 0 may crash. Each waits to hear from 6.
    Node 6 has the casting vote.

    How the runs ended, and how many rounds they took
                   runs  yes  no  undecided  fewest  mean  most
    private coins    20   20   0          0       1   1.0     1
    shared coin      20   20   0          0       1   1.0     1

    """
  with_tool(() => {
    expect output_of("YYYYNN 1..20 -s -f 0 --casting-vote 6") == expected
  })
}

test "a casting vote makes a majority of three survivors in six" with scenarios {
  expected = """
    6 nodes, of which 2 may crash. Each waits to hear from 4.
    Node 4 has the casting vote.

    How the runs ended, and how many rounds they took
                   runs  yes  no  undecided  fewest  mean  most
    private coins    20    0  20          0       1   1.0     1
    shared coin      20    0  20          0       1   1.0     1

    """
  with_tool(() => {
    expect output_of("YYYNNN 1..20 -s -c 1 -c 2 -o ambush --casting-vote 4") == expected
  })
}

test "a casting vote counts in later rounds too" with scenarios {
  expected = """
    4 nodes, of which 1 may crash. Each waits to hear from 3.
    Node 3 has the casting vote.
    Each letter is one node: Y yes, N no, ? saw no majority, . nothing, x crashed.

    Seed 2, private coins
    round  prefers  proposes  tosses  decides
        1  YYNx     ???x      YNNx    ...x
        2  YNNx     NNNx      ...x    NNNx
    Decided no in round 2. Messages: 90 delivered, 54 of them repeated or late.

    Seed 2, shared coin
    round  prefers  proposes  tosses  decides
        1  YYNx     ???x      NNNx    ...x
        2  NNNx     NNNx      ...x    NNNx
    Decided no in round 2. Messages: 90 delivered, 54 of them repeated or late.

    How the runs ended, and how many rounds they took
                   runs  yes  no  undecided  fewest  mean  most
    private coins     1    0   1          0       2   2.0     2
    shared coin       1    0   1          0       2   2.0     2

    """
  with_tool(() => { expect output_of("YYNN 2 -c 4 --casting-vote 3") == expected })
}

test "nobody inherits a crashed node's casting vote" with scenarios {
  expected = """
    4 nodes, of which 1 may crash. Each waits to hear from 3.
    Node 1 has the casting vote.
    Each letter is one node: Y yes, N no, ? saw no majority, . nothing, x crashed.

    Seed 1, private coins
    round  prefers  proposes  tosses  decides
        1  xNNY     x???      xYYN    x...
        2  xYYN     x???      xNYN    x...
    Undecided at the limit of 2 rounds. Messages: 90 delivered, 54 of them repeated or late.

    Seed 1, shared coin
    round  prefers  proposes  tosses  decides
        1  xNNY     x???      xNNN    x...
        2  xNNN     xNNN      x...    xNNN
    Decided no in round 2. Messages: 90 delivered, 54 of them repeated or late.

    How the runs ended, and how many rounds they took
                   runs  yes  no  undecided  fewest  mean  most
    private coins     1    0   0          1      >2  >2.0    >2
    shared coin       1    0   1          0       2   2.0     2

    """
  with_tool(() => {
    expect output_of("YNNY 1 -c 1 -r 2 --casting-vote 1") == expected
  })
}

test "--casting-vote is in the help, and has to name a node" with scenarios {
  with_tool(() => {
    expect output_of("--help").contains("\n  --casting-vote NODE ")
    for position in [5, 0, -1, Int.min_value(), Int.max_value()] {
      expect run_command("YYNN 1 --casting-vote {position}")
        == refusal("--casting-vote names a node that has no vote")
    }

    expect run_command("YYNN 1 --casting-vote Y") == refusal("--casting-vote has to be an integer")
  })
}

test "a casting vote in an odd cluster is refused only if it could break agreement" with scenarios {
  with_tool(() => {
    for start in ["YNN", "YYN", "YNN -c 1@2", "YYN -c 1@3", "YYNNN -f 1", "YYN -r 1"] {
      expect run_command("{start} 1 --casting-vote 1") == refusal(
        "--casting-vote could make two nodes decide differently, since both Y and N could be proposed in this odd cluster"
      )
    }

    for start in ["N", "NNN", "YNN -f 0", "YNNNN -f 1", "YNN -c 1", "NYY -c 3", "NNY -c 3@2"] {
      expect output_of("{start} 1 --casting-vote 1").count("\nDecided ") == 2
    }
  })
}

test "an ambush stalls four nodes by holding back the casting vote" with scenarios {
  with_tool(() => {
    expect output_of("YYNN 1..100 -s -o ambush --casting-vote 1 -r 30")
      .contains("\nshared coin     100   54   0         46 ")
  })
}

test "an ambush counts the casting vote twice, with a low tolerance or a crash too" with scenarios {
  (start, size, tolerated, caster, yes) =
    each(("YYNN 43", 4, 1, 1, 1), ("YYYNNN 126 -f 1", 6, 1, 6, 0), ("YYYNNN 182 -c 6", 6, 2, 1, 1))
  expected = """
    {size} nodes, of which {tolerated} may crash. Each waits to hear from {size - tolerated}.
    Node {caster} has the casting vote.

    How the runs ended, and how many rounds they took
                   runs  yes  no  undecided  fewest   mean  most
    private coins     1    {yes}   {1 - yes}          0       2    2.0     2
    shared coin       1    0   0          1     >30  >30.0   >30

    """
  with_tool(() => {
    expect output_of("{start} -s -o ambush -r 30 --casting-vote {caster}") == expected
  })
}
