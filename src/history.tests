import random
import ./cluster { Crashes }
import ./coins { Kind }
import ./model { Line, check_moves, draw_script, read_line, read_lines }
import ./opponent { Strategy }
import ./readback { check_history }
import ./script { Script }
import ./setup { Setup, StartingVotes, draw_votes }

fn text_of(run: Run, coins: Coins) -> Text {
  var text = ""
  write(run, coins, piece => text.add(piece))
  text
}

// Plays a script, and checks its history against the model.
fn checked_run(setup: Setup, coins: Coins, strategy: Strategy, lines: [Line]) -> Run {
  var script = Script.new(setup.membership(), setup.crashes)
  for line in lines { script.add_line(line.text()) }

  run = simulation.run(setup.cluster(), coins, strategy, script.moves, records_moves: true)
  check_moves(text_of(run, coins), setup, coins, lines)
  run
}

test "a printed history follows the rules, and its verdict follows from its rows" (
  votes: StartingVotes,
  coins: Coins,
  strategy: Strategy,
  setup_seed: Int,
) {
  var rng = random.new(setup_seed)
  for setup in Setup.draw(votes, edit rng).and_with_one_caster(edit rng) {
    check_history(text_of(simulation.run(setup.cluster(), coins, strategy), coins), setup, coins)
  }
}

// Only the first node decides in round 1. That takes a script, since the opponents put off every
// decision.
fn after_an_early_decision(limit: Round, crashes: [(NodeId, Round)] = []) -> Text {
  setup = Setup.of("YYN", limit: limit, crashes: crashes)
  coins = Coins { kind: :private, seed: 1 }
  lines = read_lines("1 hears 1 2\n2 hears 1 2\n3 hears 2 3\n1 hears 1 2\n2 hears 2 3\n3 hears 2 3")
  text = text_of(Run { ..checked_run(setup, coins, :lockstep, lines), moves: [] }, coins)
  check_history(text, setup, coins)
  expect text.contains("    1  YYN      YY?       ...     Y..\n")
  text
}

test "a run takes as many rounds as its slowest node" {
  expect after_an_early_decision(5).contains("...     .YY\nDecided yes in round 2.")
}

test "a run is undecided if only some nodes have decided at the limit" {
  expect after_an_early_decision(1).contains("Y..\nUndecided at the limit of 1 round.")
}

test "a decision still shows after its node has crashed" {
  expect after_an_early_decision(5, [(0, 2)]).contains("x..     xYY\nDecided yes in round 2.")
}

// These need no simulated machine, so they can try many more scripts than src/main.tests does.
test "drawn scripts give the model's history, at every size" {
  (size, kind, strategy) = (each(1..=7), each(Kind.all), each(Strategy.all))
  var rng = random.new(size)
  for seed in 0..60 {
    votes = draw_votes(size, edit rng)
    for setup in Setup.draw(votes, edit rng).and_with_one_caster(edit rng) {
      _ = checked_run(setup, Coins { kind, seed }, strategy, draw_script(setup, seed))
    }
  }
}

fn moves_up_to(run: Run, round: Round) -> List<Line> {
  run.moves.filter(move => move.step.round <= round).map(move => read_line(move_line(move)))
}

// Drawn crashes seldom fall just after a round that only some nodes decide in. So this finds such a
// round first, and then plays up to it again with crashes among the rest.
test "a decided history shows what became of each node that missed the first decision" {
  size = each(3..=7)
  var rng = random.new(size), explained = 0
  for seed in 0..300 {
    votes = draw_votes(size, edit rng)
    intact = Setup.draw(votes, edit rng, tolerated: (size - 1) / 2, crash_count: 0, limit: 4)
    coins = Coins { kind: :private, seed }
    run = checked_run(intact, coins, :lockstep, draw_script(intact, seed))
    round = run.cluster.nodes.filter_map(node => node.decision?.round).min() else continue
    lines = moves_up_to(run, round)

    var late = run.cluster.nodes.filter(node => node.decision?.round != round).map(node => node.id)
    rng.shuffle(edit late)
    var crashes: Crashes = Map()
    for id in late.first_items(intact.tolerated) {
      crashes[id] = round + 1
      for limit in round..=round + 1 {
        replayed = checked_run(Setup { ..intact, limit, crashes }, coins, :lockstep, lines)
        if text_of(replayed, coins).contains(" crashed ") { explained += 1 }
      }
    }
  }

  expect explained > 0
}

test "a crash's round has no commas, like the verdict's" {
  setup = Setup.of("YYN", limit: 1000)
  coins = Coins { kind: :shared, seed: 1 }

  // The ambush brings the nodes to round 1000 with NYY.
  stalled = moves_up_to(checked_run(setup, coins, :ambush, []), 999)
  last_round = "1 hears 1 2\n2 hears 2 3\n3 hears 2 3\n".repeat(2)
  lines = stalled + read_lines(last_round)
  run = checked_run(Setup { ..setup, crashes: Map.of_pairs([(0, 1001)]) }, coins, :ambush, lines)
  expect text_of(run, coins)
    .contains("\nNode 1 crashed after round 1000, without deciding.\nDecided yes in round 1000.")
}
