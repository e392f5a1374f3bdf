// These tests run the real main on a simulated machine. Other files share the helpers at the top.
import random
import server/scenarios { CommandResult, run_command, write_file }
import ./messages { Round }
import ./model { check_moves, draw_script }
import ./opponent { Strategy }
import ./readback { check_figures, check_history, check_traffic }
import ./setup { Setup, StartingVotes }

pub fn with_tool(scene: fn()) { scenarios.run(main, autostart: false, scene) }

pub fn output_of(command: Str) -> Text {
  finished = run_command(command)
  expect finished.exit_code == 0 and finished.stderr == ""
  finished.stdout
}

pub fn run_script(command: Str, script: [u8]) -> CommandResult {
  write_file("script.txt", script)
  run_command("--script script.txt {command}")
}

pub fn refusal(message: Str) -> CommandResult {
  CommandResult { exit_code: 2, stderr: "coin-toss: {message} (see --help)\n" }
}

pub fn bad_line(message: Str) -> CommandResult {
  CommandResult { exit_code: 2, stderr: "coin-toss: script {message}\n" }
}

// The result of playing seed 1 with the default tolerance, if it decides yes with no toss.
pub fn untossed_result(
  history: Str,
  rounds: Round,
  size: Size = 3,
  casting_vote: Int? = none,
) -> CommandResult {
  tolerated = (size - 1) / 2
  casting = if casting_vote is some(node) { "Node {node} has the casting vote.\n" } else { "" }
  stdout = """
    {size} nodes, of which {tolerated} may crash. Each waits to hear from {size - tolerated}.
    {casting}Each letter is one node: Y yes, N no, ? saw no majority, . nothing, x crashed.

    Seed 1, private coins
    {history}

    Seed 1, shared coin
    {history}

    How the runs ended, and how many rounds they took
                   runs  yes  no  undecided  fewest  mean  most
    private coins     1    1   0          0       {rounds}   {rounds}.0     {rounds}
    shared coin       1    1   0          0       {rounds}   {rounds}.0     {rounds}

    """
  CommandResult { exit_code: 0, stdout }
}

fn without_moves(output: Str) -> Text {
  output.split('\n').filter(line => not line.contains(" hears ")).join("\n")
}

fn check_output(setup: Setup, strategy: Strategy, first_seed: i32, other_seed: Int) {
  votes = setup.votes
  seeds = List.filled_by(6, index => Int(first_seed) + index) + [other_seed]
  command = "{setup.arguments()} -o {strategy.name} -- {seeds[0]}..{seeds[5]} {other_seed}"
  with_tool(() => {
    parts = output_of(command).split_text("\n\n").list()
    expect parts.size == 2 * seeds.size + 2
    expect parts[0].starts_with("{votes.size} node")
      and parts[0].contains(
        "of which {setup.tolerated} may crash. Each waits to hear from {votes.size - setup.tolerated}."
      )

    comparison = parts[parts.size - 1]
    expect comparison.lines().size == 4 and output_of("-s {command}").ends_with("\n\n{comparison}")
    for row, kind in [Kind.private, :shared] {
      histories = List.filled_by(seeds.size, index => "{parts[1 + 2 * index + row]}")
      for index, seed in seeds { check_history(histories[index], setup, Coins { kind, seed }) }
      for history in histories { check_traffic(history, setup) }
      check_figures(comparison.lines()[2 + row], kind, histories, setup.limit)
    }
  })
}

fn check_replay(setup: Setup, strategy: Strategy, seed: Int, script_seed: Int) {
  command = "{setup.arguments()} -- {seed}"
  with_tool(() => {
    for script in [List<model.Line>(), draw_script(setup, script_seed)] {
      write_file("drawn.txt", script.map(line => line.text()).join("\n"))
      options = "-o {strategy.name}{if script.is_empty() { "" } else { " --script drawn.txt" }}"
      output = output_of("-m {options} {command}")
      expect without_moves(output) == output_of("{options} {command}")

      parts = output.split_text("\n\n").list()
      for row, kind in [Kind.private, :shared] {
        history = parts[1 + row]
        check_moves(history, setup, Coins { kind, seed }, script)
        check_figures(parts[3].lines()[2 + row], kind, ["{history}"], setup.limit)

        moves = history.lines().filter(line => line.contains(" hears ")).join("\n")
        for other in Strategy.all {
          replayed = run_script("-m -o {other.name} {command}", moves)
          expect replayed.exit_code == 0
          expect replayed.stdout.split_text("\n\n").get(1 + row) == history
        }
      }
    }
  })
}

test "prints each coin's history, and how long it took" with scenarios {
  expected = """
    3 nodes, of which 1 may crash. Each waits to hear from 2.
    Each letter is one node: Y yes, N no, ? saw no majority, . nothing, x crashed.

    Seed 1, private coins
    round  prefers  proposes  tosses  decides
        1  YYN      Y??       YYY     ...
        2  YYY      YYY       ...     YYY
    Decided yes in round 2. Messages: 60 delivered, 36 of them repeated or late.

    Seed 1, shared coin
    round  prefers  proposes  tosses  decides
        1  YYN      Y??       N..     ...
        2  NYY      Y??       YYY     ...
        3  YYY      YYY       ...     YYY
    Decided yes in round 3. Messages: 96 delivered, 60 of them repeated or late.

    How the runs ended, and how many rounds they took
                   runs  yes  no  undecided  fewest  mean  most
    private coins     1    1   0          0       2   2.0     2
    shared coin       1    1   0          0       3   3.0     3

    """
  with_tool(() => { expect output_of("YYN 1") == expected })
}

test "--summary prints the same comparison, without the histories" with scenarios {
  with_tool(() => {
    full = output_of("YYNNY 1..5 -r 20")
    lines = full.lines()
    expect output_of("YYNNY 1..5 -r 20 --summary").lines() == lines[..1] + lines.last_items(5)
  })
}

test "--moves shows who heard whom, between each table and its verdict" with scenarios {
  expected = """
    3 nodes, of which 1 may crash. Each waits to hear from 2.
    Each letter is one node: Y yes, N no, ? saw no majority, . nothing, x crashed.

    Seed 1, private coins
    round  prefers  proposes  tosses  decides
        1  YYN      ??Y       YYY     ...
        2  YYY      YYY       ...     YYY
    1 hears 1 3  # round 1 preferences Y.N -> proposes ?
    2 hears 1 3  # round 1 preferences Y.N -> proposes ?
    1 hears 1 2  # round 1 proposals ??. -> tosses Y
    3 hears 1 2  # round 1 preferences YY. -> proposes Y
    2 hears 1 2  # round 1 proposals ??. -> tosses Y
    3 hears 1 2  # round 1 proposals ??. -> tosses Y
    1 hears 1 2  # round 2 preferences YY. -> proposes Y
    2 hears 1 2  # round 2 preferences YY. -> proposes Y
    3 hears 1 2  # round 2 preferences YY. -> proposes Y
    1 hears 1 2  # round 2 proposals YY. -> decides Y
    2 hears 1 2  # round 2 proposals YY. -> decides Y
    3 hears 1 2  # round 2 proposals YY. -> decides Y
    Decided yes in round 2. Messages: 60 delivered, 36 of them repeated or late.

    Seed 1, shared coin
    round  prefers  proposes  tosses  decides
        1  YYN      ??Y       N.N     ...
        2  NYN      ??N       Y..     ...
    1 hears 1 3  # round 1 preferences Y.N -> proposes ?
    2 hears 1 3  # round 1 preferences Y.N -> proposes ?
    1 hears 1 2  # round 1 proposals ??. -> tosses N
    3 hears 1 2  # round 1 preferences YY. -> proposes Y
    2 hears 1 3  # round 1 proposals ?.Y -> adopts Y
    1 hears 1 2  # round 2 preferences NY. -> proposes ?
    2 hears 1 2  # round 2 preferences NY. -> proposes ?
    1 hears 1 2  # round 2 proposals ??. -> tosses Y
    3 hears 1 2  # round 1 proposals ??. -> tosses N
    3 hears 1 3  # round 2 preferences N.N -> proposes N
    2 hears 1 3  # round 2 proposals ?.N -> adopts N
    3 hears 1 3  # round 2 proposals ?.N -> adopts N
    Undecided at the limit of 2 rounds. Messages: 60 delivered, 36 of them repeated or late.

    How the runs ended, and how many rounds they took
                   runs  yes  no  undecided  fewest  mean  most
    private coins     1    1   0          0       2   2.0     2
    shared coin       1    0   0          1      >2  >2.0    >2

    """
  with_tool(() => { expect output_of("YYN 1 -o ambush -r 2 --moves") == expected })
}

test "--summary leaves out the moves too" with scenarios {
  with_tool(() => {
    expect output_of("YYN 1..3 -s -m") == output_of("YYN 1..3 -s")
  })
}

test "a unanimous start decides that value in round 1" with scenarios {
  with_tool(() => {
    expect output_of("NNNN 1..3 -r 1").count("Decided no in round 1.") == 6
    expect output_of("Y -3").count("Decided yes in round 1.") == 2
  })
}

test "a run that reaches the limit is reported as undecided" with scenarios {
  with_tool(() => {
    output = output_of("YYN 1 --rounds 2")
    expect output.contains("    2  YYY      YYY       ...     YYY\nDecided yes in round 2.")
    expect output.contains(
      "    2  NYY      Y??       YYY     ...\nUndecided at the limit of 2 rounds."
    )
  })
}

test "the opponent plays the last round like any other" with scenarios {
  with_tool(() => {
    row = "    1  YYN      Y??       N..     ...\n"
    expect output_of("YYN 1").contains(row) and output_of("YYN 1 --rounds 1").contains(row)
  })
}

test "tolerating no crashes makes every node hear all the others" with scenarios {
  with_tool(() => {
    expect output_of("YNN 1 -f 0").count("Decided no in round 1.") == 2
  })
}

test "the others decide without a node that has crashed" with scenarios {
  with_tool(() => {
    expect output_of("NYY 1 --crash 1")
        .count("    1  xYY      xYY       x..     xYY\nDecided yes in round 1.")
      == 2
    expect output_of("YYN 1 --crash 3@2").contains(
      "    1  YYN      Y??       N..     ...\n    2  NYx      ??x       YYx     ..x\n    3  YYx      YYx       ..x     YYx\nDecided yes in round 3."
    )
  })
}

test "the survivors carry on through crashes in different rounds" with scenarios {
  expected = """
    5 nodes, of which 2 may crash. Each waits to hear from 3.
    Each letter is one node: Y yes, N no, ? saw no majority, . nothing, x crashed.

    Seed 2, private coins
    round  prefers  proposes  tosses  decides
        1  YYNNY    Y????     YN...   .....
        2  xNYYY    xY???     xN...   x....
        3  xNYYx    x???x     xNNYx   x...x
        4  xNNYx    x???x     xNNNx   x...x
        5  xNNNx    xNNNx     x...x   xNNNx
    Decided no in round 5. Messages: 294 delivered, 186 of them repeated or late.

    Seed 2, shared coin
    round  prefers  proposes  tosses  decides
        1  YYNNY    Y????     NN...   .....
        2  xNYYY    xY???     xYYYY   x....
        3  xYYYx    xYYYx     x...x   xYYYx
    Decided yes in round 3. Messages: 186 delivered, 114 of them repeated or late.

    How the runs ended, and how many rounds they took
                   runs  yes  no  undecided  fewest  mean  most
    private coins     1    0   1          0       5   5.0     5
    shared coin       1    1   0          0       3   3.0     3

    """
  with_tool(() => {
    expect output_of("YYNNY 2 --crash 1@2 --crash 5@3") == expected
  })
}

test "--opponent ambush turns the tables on the shared coin" with scenarios {
  with_tool(() => {
    output = output_of("YYN 1 --opponent ambush -r 50")
    expect output.contains("\nprivate coins     1    1   0          0")
    expect output.contains("\nshared coin       1    0   0          1")
  })
}

// This seed's shared coin goes against the majority until round 7.
test "an ambush that a crash has left short of nodes still keeps them divided" with scenarios {
  with_tool(() => {
    output = output_of("YYYYYN 4 --crash 1 --opponent ambush --summary")
    expect output.ends_with("\nshared coin       1    1   0          0       8   8.0     8\n")
  })
}

test "the histories follow from the command line, and the comparison from the histories" (
  votes: StartingVotes,
  strategy: Strategy,
  first_seed: i32,
  other_seed: Int,
  setup_seed: Int,
) with scenarios {
  var rng = random.new(setup_seed)
  for setup in Setup.draw(votes, edit rng).and_with_one_caster(edit rng) {
    check_output(setup, strategy, first_seed, other_seed)
  }
}

test "any run matches a plain model, and its printed moves repeat it against either opponent" (
  votes: StartingVotes,
  strategy: Strategy,
  seed: Int,
  setup_seed: Int,
  script_seed: Int,
) with scenarios {
  var rng = random.new(setup_seed)
  for setup in Setup.draw(votes, edit rng).and_with_one_caster(edit rng) {
    check_replay(setup, strategy, seed, script_seed)
  }
}
