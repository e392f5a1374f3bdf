// The coins of one run. A toss depends only on the seed, the round and who tosses, so the opponent
// can't change it by reordering the tosses.
import random
import ./messages { NodeId, Round, Vote }

// With private coins each node tosses its own. A shared coin shows every node the same in a round.
pub table Kind | title: Str {
  private      | "private coins"
  shared       | "shared coin"
}

pub type Seed = Int
pub data Coins { kind: Kind, seed: Seed }

pub fn Coins.toss(self, round: Round, id: NodeId) -> Vote {
  round_seed = random.stream(@seed, round).next()
  coin = match @kind {
    :shared => 0
    :private => id + 1
  }

  if random.stream(round_seed, coin).below(2) == 0 { :no } else { :yes }
}

// A shared coin shows every node the same in a round.
pub proof fn shared_coin_is_shared(coins: Coins, round: Round, a: NodeId, b: NodeId) {
  require coins.kind is :shared
  claim coins.toss(round, a) == coins.toss(round, b)
}
