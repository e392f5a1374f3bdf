// How a test's run starts. A Setup is written out or drawn, and then made into a cluster or a
// command line.
import random
import ./cluster { Cluster, Crashes, could_disagree }
import ./messages { NodeId, Round, Vote }
import ./node { Membership }

// For a test's generated parameter.
pub type StartingVotes = List<Vote> where 1 <= it.size <= 9

pub data Setup {
  votes: List<Vote>,
  tolerated: Size,
  limit: Round,
  crashes: Crashes,
  caster: NodeId? = none,
}

// Reads votes such as "YYN", and by default tolerates as many crashes as their number allows.
pub fn Setup.of(
  letters: Str,
  tolerated: Size? = none,
  limit: Round = 1000,
  crashes: [(NodeId, Round)] = [],
) -> Setup {
  Setup {
    votes: letters.bytes.map(letter => if letter == 'Y' { Vote(:yes) } else { Vote(:no) }),
    tolerated: tolerated else ((letters.size - 1) / 2),
    limit,
    crashes: Map.of_pairs(crashes),
  }
}

// The letters of a start in which the first few nodes vote yes, and the rest no.
pub fn split_votes(size: Size, yes: Size) -> Text { "Y".repeat(yes).pad_end(size, 'N') }

// Leans toward yes, so that most starts have a majority for an opponent to hide.
pub fn draw_votes(size: Size, edit rng: random.Rng) -> List<Vote> {
  List.filled_by(size, _ => if rng.chance(0.65) { Vote(:yes) } else { Vote(:no) })
}

// Draws each part that isn't given. A crash may fall before or after the limit.
pub fn Setup.draw(
  votes: [Vote],
  edit rng: random.Rng,
  tolerated: Size? = none,
  crash_count: Size? = none,
  latest_crash: Round = 5,
  limit: Round? = none,
) -> Setup {
  most = (votes.size - 1) / 2
  tolerance = tolerated else if rng.chance(0.5) { most } else { rng.between(0, most) }
  count = crash_count else rng.between(0, tolerance)
  var crashes: Crashes = Map()
  while crashes.size < count {
    crashes[rng.below(votes.size)] = rng.between(1, latest_crash)
  }

  Setup { votes, tolerated: tolerance, limit: limit else rng.between(1, 12), crashes }
}

// The same setup, with each node in turn that may have the casting vote.
pub fn Setup.with_each_caster(self) -> List<Setup> {
  List
    .filled_by(@votes.size, caster => Setup { ..self, caster })
    .filter(setup => not could_disagree(setup.membership(), setup.votes, setup.crashes))
}

// This setup, and one of `with_each_caster` if there is any, for a test that's too slow to try all.
pub fn Setup.and_with_one_caster(self, edit rng: random.Rng) -> List<Setup> {
  if rng.choice(@with_each_caster()) is some(casting) { [self, casting] } else { [self] }
}

pub fn Setup.membership(self) -> Membership {
  Membership { size: @votes.size, tolerated: @tolerated, caster: @caster }
}

pub fn Setup.cluster(self) -> Cluster { Cluster.new(@membership(), @votes, @limit, @crashes) }

pub fn Setup.arguments(self) -> Text {
  var text = "{@votes.map(vote => "{vote.letter}").join("")} -f {@tolerated} -r {@limit}"
  for id, round in @crashes { text.add(" -c {id + 1}@{round}") }
  if @caster is some(id) { text.add(" --casting-vote {id + 1}") }
  text
}

// The models ask this, so that they don't share a mistake with the cluster's `is_down`.
pub fn Setup.is_silent(self, id: NodeId, round: Round) -> Bool {
  @crashes.has(id) and round >= @crashes[id]
}
