// Plays one run, in which the opponent delivers the messages and the coins settle the rest.
import ./cluster { Cluster }
import ./coins { Coins }
import ./node { Decision }
import ./opponent { Strategy }

// A run is decided once every node that hasn't crashed has decided. The round is that of the last
// decision.
pub type Outcome = decided(Decision) | undecided

pub data Run { cluster: Cluster, outcome: Outcome, delivered: Int, ignored: Int }

pub fn run(start: Cluster, coins: Coins, strategy: Strategy = :lockstep) -> Run {
  var cluster = start, delivered = 0, ignored = 0
  while not is_over(cluster) {
    for delivery in opponent.next_deliveries(cluster, strategy) {
      delivered += 1
      if not cluster.deliver(delivery) { ignored += 1 }

      id = delivery.receiver
      while cluster.can_advance(id) {
        cluster.advance(id, coins.toss(cluster.nodes[id].step.round, id))
      }
    }
  }

  Run { outcome: outcome_of(cluster), cluster, delivered, ignored }
}

fn is_over(cluster: Cluster) -> Bool {
  for id, node in cluster.nodes {
    if node.decision is none and cluster.is_running(id) { return false }
  }

  true
}

fn outcome_of(cluster: Cluster) -> Outcome {
  for id, node in cluster.nodes {
    if node.decision is none and not cluster.has_crashed(id) { return :undecided }
  }

  last = cluster.nodes.filter_map(node => node.decision).max_by(decision => decision.round)
  :decided(last else panic("fewer than half of the nodes crash"))
}
