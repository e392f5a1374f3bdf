import random
import ./cluster { Crashes, Delivery }
import ./coins { Kind }
import ./messages { Vote }
import ./model { check_moves, draw_script }
import ./node { Membership }
import ./opponent { Strategy }
import ./readback { Setup, Votes, check_history }
import ./script { Script }

fn text_of(run: Run, coins: Coins) -> Text {
  var text = ""
  write(run, coins, piece => text.add(piece))
  text
}

test "a printed history follows the rules, and its verdict follows from its rows" (
  votes: Votes,
  coins: Coins,
  strategy: Strategy,
  setup_seed: Int,
) {
  for setup in Setup.draw(votes, setup_seed).without_and_with_caster(setup_seed) {
    start = Cluster.new(setup.membership(), votes, setup.limit, setup.crashes)
    check_history(text_of(simulation.run(start, coins, strategy), coins), setup, coins)
  }
}

// The opponents put off every decision, so this plays round 1 by hand. Only the first node decides
// in it.
fn after_an_early_decision(limit: Round, crashes: Crashes = Map()) -> Text {
  setup = Setup { votes: [:yes, :yes, :no], tolerated: 1, limit, crashes }
  var cluster = Cluster.new(Membership { size: 3, tolerated: 1 }, setup.votes, limit, crashes)
  for (receiver, senders) in [
    (0, [0, 1]),
    (1, [0, 1]),
    (2, [1, 2]),
    (0, [0, 1]),
    (1, [1, 2]),
    (2, [1, 2]),
  ] {
    step = cluster.nodes[receiver].step
    for sender in senders { cluster.deliver(Delivery { step, sender, receiver }) }
    cluster.advance(receiver, :no)
  }

  coins = Coins { kind: :private, seed: 1 }
  text = text_of(simulation.run(cluster, coins), coins)
  check_history(text, setup, coins)
  expect text.contains("    1  YYN      YY?       ...     Y..\n")
  text
}

test "a run takes as many rounds as its slowest node" {
  expect after_an_early_decision(5).contains("...     .YY\nDecided yes in round 2.")
}

test "a run is undecided if only some nodes have decided at the limit" {
  expect after_an_early_decision(1).contains("Y..\nUndecided at the limit of 1 round.")
}

test "a decision still shows after its node has crashed" {
  expect after_an_early_decision(5, Map.of_pairs([(0, 2)]))
    .contains("x..     xYY\nDecided yes in round 2.")
}

// These need no simulated machine, so they can try many more scripts than src/main.tests does.
test "drawn scripts give the model's history, at every size" {
  (size, kind, strategy) = (each(1..=7), each(Kind.all), each(Strategy.all))
  var rng = random.new(size)
  for seed in 0..60 {
    votes = List.filled_by(size, _ => if rng.chance(0.6) { Vote(:yes) } else { Vote(:no) })
    for setup in Setup.draw(votes, seed).without_and_with_caster(seed) {
      lines = draw_script(setup, seed)
      var script = Script.new(setup.membership(), setup.crashes)
      for line in lines { script.add_line(line.text()) }

      start = Cluster.new(setup.membership(), votes, setup.limit, setup.crashes)
      coins = Coins { kind, seed }
      run = simulation.run(start, coins, strategy, script.moves, records_moves: true)
      check_moves(text_of(run, coins), setup, coins, lines)
    }
  }
}
