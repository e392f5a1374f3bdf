// coin-toss VOTES SEED...
//
// Plays each seed with private coins and with a shared coin, and prints what happened.
import cli
import io
import system
import ./arguments { Options, starting_cluster }
import ./cluster { Cluster }
import ./coins { Coins, Kind }
import ./comparison { Comparison }
import ./history
import ./script { BadLine, Script, ScriptedMove }
import ./simulation

// With no file, the script has no moves.
fn script_for(file: cli.File?, start: Cluster) -> Script {
  claim if succeeds {
    result.membership == start.membership and identical(result.crashes, start.crashes)
  }

  var script = Script.new(start.membership, start.crashes)
  if file is some(named) { script.add_file(named.path()) }
  script
}

fn play(options: Options, start: Cluster, script: [ScriptedMove], print: fn([u8]) fails io.Error) {
  proved require simulation.can_play(script, start)

  // Both kinds of coin face the same start, the same script and the same opponent.
  claim before simulation.run(from, _, strategy, moves, _) {
    identical(from, start) and moves == script and strategy == options.opponent
  }

  // An outcome is counted for the kind of coin that its run was played with.
  claim before Comparison.add(_, kind, outcome) {
    last simulation.run(_, played, _, _, _) returned run
      and played.kind == kind
      and run.outcome == outcome
  }

  print(history.heading(start))
  if not options.summary { print(history.legend) }
  records_moves = options.moves and not options.summary
  var comparison = Comparison.new(start.round_limit)
  for seeds in options.seeds {
    for seed in seeds.first..=seeds.last {
      for kind in Kind.all {
        coins = Coins { kind, seed }
        run = simulation.run(start, coins, options.opponent, script, records_moves)
        comparison.add(kind, run.outcome)
        if options.summary { continue }
        print("\n")
        history.write(run, coins, text => print(text))
      }
    }
  }

  print("\n{comparison.report()}")
}

fn main() -> u8 {
  options = cli.read<Options>("coin-toss") catch e { return cli.report(e) }
  start = starting_cluster(options) catch e { return cli.report(e) }
  script = script_for(options.script, start) catch e {
    return io.report(2, match e {
      BadLine(bad) => "coin-toss: script line {bad.number}: {system.unquoted_line("{bad.problem}")}"
      io.Error(reason) => "coin-toss: the script can't be read: {reason}"
    })
  }

  io.with_stdout(print => play(options, start, script.moves, print)) catch e {
    return io.report(101, "coin-toss: the output is incomplete: {e}")
  }

  0
}
