// The command line: its options, the start that they describe, and the forms in which votes, seeds
// and crashes are written.
import cli
import ./cluster { Cluster, Crashes, could_disagree }
import ./coins { Seed }
import ./messages { NodeId, Round, Vote }
import ./node { Membership }
import ./opponent { Strategy }
import ./simulation

type SeedList = List<Seeds> where it.size > 0

// Settles a yes-or-no question by Ben-Or's protocol, with private coins and with a shared one.
pub data Options {
  votes: Votes,  // each node's starting vote, as in YYNNY
  seeds: SeedList,  // seeds to play, as in 7 or 1..100
  rounds: Round = 1000,  // give up as undecided after this many rounds
  tolerate: Size?,  // how many nodes may crash (default: the most that's under half)
  crashes: List<Crash>,  // silence a node from a round on, as in 2@5, or from the start, as in 2
  casting_vote: Int?,  // count this node's preference twice (nodes count from 1)
  opponent: Strategy = :lockstep,  // ambush holds nodes back until it has seen a coin
  script: cli.File?,  // play this file's moves, such as 2 hears 1 3, before the opponent's
  moves: Bool,  // show who heard whom in each history
  summary: Bool,  // leave out the round histories
}

pub Options is cli.Cli {
  votes as "VOTES",
  seeds as "SEED",
  rounds as "-r --rounds N",
  tolerate as "-f --tolerate N",
  crashes as "-c --crash NODE@ROUND",
  casting_vote as "--casting-vote NODE",
  opponent as "-o --opponent",
  script as "--script FILE",
  moves as "-m --moves",
  summary as "-s --summary"
}

// Refuses options that don't fit the votes, or each other.
pub fn starting_cluster(options: Options) -> Cluster {
  claim if succeeds { simulation.has_played([], result) }
  claim if succeeds {
    result.membership.caster.map(id => id + 1) == options.casting_vote
  }

  votes = options.votes.each
  most_tolerated = (votes.size - 1) / 2
  tolerated = options.tolerate else most_tolerated
  if tolerated > most_tolerated {
    fail invalid("--tolerate must be less than half of the nodes")
  }

  var crashes: Crashes = Map()
  for crash in options.crashes {
    id = crash.position - 1
    if id >= votes.size { fail invalid("--crash names a node that has no vote") }
    if crashes.has(id) { fail invalid("--crash names a node twice") }
    crashes[id] = crash.round
  }

  if crashes.size > tolerated {
    fail invalid("--crash names more nodes than the {tolerated} tolerated")
  }

  membership = Membership { size: votes.size, tolerated, caster: caster_of(options) }
  if could_disagree(membership, votes, crashes) {
    fail invalid(
      "--casting-vote could make two nodes decide differently, since both Y and N could be proposed in this odd cluster"
    )
  }

  Cluster.new(membership, votes, options.rounds, crashes)
}

fn caster_of(options: Options) -> NodeId? {
  position = try options.casting_vote
  if not (1 <= position <= options.votes.each.size) {
    fail invalid("--casting-vote names a node that has no vote")
  }

  position - 1
}

fn invalid(message: LogLine) -> cli.Error { cli.invalid("coin-toss", message) }

// A letter for each node, as in YYN.
pub data Votes { each: List<Vote> } where each.size >= 1

pub Votes is Shown {
  fn text(self) -> Text { @each.map(vote => "{vote.letter}").join("") }
}

pub Votes is FromText {
  misfit = "must have a Y or an N for each node, as in YYN"

  fn read(text: Str) -> Votes? {
    var votes = List<Vote>()
    for letter in text.bytes {
      match letter {
        'Y' | 'y' => votes.push(:yes)
        'N' | 'n' => votes.push(:no)
        else => return none
      }
    }

    if votes.is_empty() { none } else { Votes { each: votes } }
  }
}

// One seed, or a range that includes both of its ends, as in 1..100.
pub data Seeds { first: Seed, last: Seed } where first <= last

pub Seeds is Shown {
  fn text(self) -> Text { "{@first}..{@last}" }
}

pub Seeds is FromText {
  misfit = "must be a 64-bit whole number, or a rising range such as 1..100"

  fn read(text: Str) -> Seeds? {
    (before, after) = text.cut_text("..")
    first = try before.to_int()
    last = try (after else before).to_int()
    if first <= last { Seeds { first, last } } else { none }
  }
}

// A node's position in the votes, from 1, and the first round in which it's silent, as in 2@5.
pub data Crash { position: Int, round: Round } where position >= 1

pub Crash is Shown {
  fn text(self) -> Text { "{@position}@{@round}" }
}

pub Crash is FromText {
  misfit = "must be a node, or a node and a round, counted from 1, as in 2 or 2@5"

  fn read(text: Str) -> Crash? {
    (before, after) = text.cut('@')
    position = try before.to_int()
    round = try Round.of(try (after else "1").to_int())
    if position >= 1 { Crash { position, round } } else { none }
  }
}
