// coin-toss VOTES SEED...
//
// Plays each seed with private coins and with a shared coin, and prints what happened.
import cli
import io
import system
import ./arguments { Crash, Seeds, Votes }
import ./cluster { Cluster, Crashes, could_disagree }
import ./coins { Coins, Kind }
import ./comparison { Comparison }
import ./history
import ./messages { NodeId, Round }
import ./node { Membership }
import ./opponent { Strategy }
import ./script { BadLine, Script, ScriptedMove }
import ./simulation

type SeedList = List<Seeds> where it.size > 0

// Settles a yes-or-no question by Ben-Or's protocol, with private coins and with a shared one.
data Options {
  votes: Votes,  // each node's starting vote, as in YYNNY
  seeds: SeedList,  // seeds to play, as in 7 or 1..100
  rounds: Round = 1000,  // give up as undecided after this many rounds
  tolerate: Size?,  // how many nodes may crash (default: the most that's under half)
  crashes: List<Crash>,  // silence a node from a round on, as in 2@5, or from the start, as in 2
  casting_vote: Int?,  // count this node's preference twice (nodes count from 1)
  opponent: Strategy = :lockstep,  // ambush holds nodes back until it has seen a coin
  script: cli.File?,  // play this file's moves, such as 2 hears 1 3, before the opponent's
  moves: Bool,  // show who heard whom in each history
  summary: Bool,  // leave out the round histories
}

Options is cli.Cli {
  votes as "VOTES",
  seeds as "SEED",
  rounds as "-r --rounds N",
  tolerate as "-f --tolerate N",
  crashes as "-c --crash NODE@ROUND",
  casting_vote as "--casting-vote NODE",
  opponent as "-o --opponent",
  script as "--script FILE",
  moves as "-m --moves",
  summary as "-s --summary"
}

fn starting_cluster(options: Options) -> Cluster {
  claim if succeeds { simulation.has_played([], result) }
  claim if succeeds {
    result.membership.caster.map(id => id + 1) == options.casting_vote
  }

  votes = options.votes.each
  most_tolerated = (votes.size - 1) / 2
  tolerated = options.tolerate else most_tolerated
  if tolerated > most_tolerated {
    fail invalid("--tolerate must be less than half of the nodes")
  }

  var crashes: Crashes = Map()
  for crash in options.crashes {
    id = crash.position - 1
    if id >= votes.size { fail invalid("--crash names a node that has no vote") }
    if crashes.has(id) { fail invalid("--crash names a node twice") }
    crashes[id] = crash.round
  }

  if crashes.size > tolerated {
    fail invalid("--crash names more nodes than the {tolerated} tolerated")
  }

  membership = Membership { size: votes.size, tolerated, caster: caster_of(options) }
  if could_disagree(membership, votes, crashes) {
    fail invalid(
      "--casting-vote could make two nodes decide differently, since both Y and N could be proposed in this odd cluster"
    )
  }

  Cluster.new(membership, votes, options.rounds, crashes)
}

fn caster_of(options: Options) -> NodeId? {
  position = try options.casting_vote
  if not (1 <= position <= options.votes.each.size) {
    fail invalid("--casting-vote names a node that has no vote")
  }

  position - 1
}

fn invalid(message: LogLine) -> cli.Error { cli.invalid("coin-toss", message) }

// With no file, the script has no moves.
fn script_for(file: cli.File?, start: Cluster) -> Script {
  claim if succeeds {
    result.membership == start.membership and identical(result.crashes, start.crashes)
  }

  var script = Script.new(start.membership, start.crashes)
  if file is some(named) { script.add_file(named.path()) }
  script
}

fn play(options: Options, start: Cluster, script: [ScriptedMove], print: fn([u8]) fails io.Error) {
  proved require simulation.can_play(script, start)

  // Both kinds of coin face the same start, the same script and the same opponent.
  claim before simulation.run(from, _, strategy, moves, _) {
    identical(from, start) and moves == script and strategy == options.opponent
  }

  // An outcome is counted for the kind of coin that its run was played with.
  claim before Comparison.add(_, kind, outcome) {
    last simulation.run(_, played, _, _, _) returned run
      and played.kind == kind
      and run.outcome == outcome
  }

  print(history.heading(start))
  if not options.summary { print(history.legend) }
  records_moves = options.moves and not options.summary
  var comparison = Comparison.new(start.round_limit)
  for seeds in options.seeds {
    for seed in seeds.first..=seeds.last {
      for kind in Kind.all {
        coins = Coins { kind, seed }
        run = simulation.run(start, coins, options.opponent, script, records_moves)
        comparison.add(kind, run.outcome)
        if options.summary { continue }
        print("\n")
        history.write(run, coins, text => print(text))
      }
    }
  }

  print("\n{comparison.report()}")
}

fn main() -> u8 {
  options = cli.read<Options>("coin-toss") catch e { return cli.report(e) }
  start = starting_cluster(options) catch e { return cli.report(e) }
  script = script_for(options.script, start) catch e {
    return io.report(2, match e {
      BadLine(bad) => "coin-toss: script line {bad.number}: {system.unquoted_line("{bad.problem}")}"
      io.Error(reason) => "coin-toss: the script can't be read: {reason}"
    })
  }

  io.with_stdout(print => play(options, start, script.moves, print)) catch e {
    return io.report(101, "coin-toss: the output is incomplete: {e}")
  }

  0
}
