// Plays one run, in which the opponent delivers the messages and the coins settle the rest.
import ./cluster { Cluster, nodes_agree, unanimity_wins_at_once }
import ./coins { Coins }
import ./messages { NodeId, Step, Vote }
import ./node { Decision, Node }
import ./opponent { Strategy }

// A run is decided once every node that hasn't crashed has decided. The round is that of the last
// decision.
pub type Outcome = decided(Decision) | undecided

pub data Run { cluster: Cluster, outcome: Outcome, delivered: Int, ignored: Int }

pub fn run(start: Cluster, coins: Coins, strategy: Strategy = :lockstep) -> Run {
  claim result.cluster.continues(start)
  claim describes(result.outcome, result.cluster)

  // A unanimous start decides that value in the first round.
  claim every vote: Vote {
    if every each in start.votes { each == vote } {
      result.outcome == :decided(Decision { vote, round: 1 })
    }
  }

  // Each node is given its own coin, for the round that it's in.
  claim before Cluster.advance(cluster, id, coin) {
    coin == coins.toss(cluster.nodes[id].step.round, id)
  }

  claim if shows_only(start, coins) { shows_only(result.cluster, coins) }

  var cluster = start, delivered = 0, ignored = 0
  while not is_over(cluster) {
    for delivery in opponent.next_deliveries(cluster, strategy) {
      delivered += 1
      if not cluster.deliver(delivery) { ignored += 1 }

      id = delivery.receiver
      while cluster.can_advance(id) {
        cluster.advance(id, coins.toss(cluster.nodes[id].step.round, id))
      }
    }
  }

  outcome = outcome_of(cluster)
  prove every vote: Vote {
    if every each in start.votes { each == vote } {
      outcome == :decided(Decision { vote, round: 1 })
    }
  } by {
    unanimity_wins_at_once(cluster, vote)
  }

  Run { outcome, cluster, delivered, ignored }
}

// What a reported outcome says about the nodes.
pub spec fn describes(outcome: Outcome, cluster: Cluster) -> Bool {
  match outcome {
    :decided(last) => last.round <= cluster.round_limit
      and (any node in cluster.nodes { node.decision == last })
      and every node in cluster.nodes {
        if node.decision is some(decision) {
          decision.vote == last.vote and decision.round <= last.round
        } else {
          has_crashed(node, cluster)
        }
      }
    :undecided => any node in cluster.nodes {
      node.decision is none
        and not has_crashed(node, cluster)
        and node.step.round == cluster.round_limit + 1
    }
  }
}

// Each toss in the cluster is what these coins show for that node in that round.
pub spec fn shows_only(cluster: Cluster, coins: Coins) -> Bool {
  every step: Step, id: NodeId {
    if cluster.tosses.get(step, id) is some(coin) { coin == coins.toss(step.round, id) }
  }
}

spec fn has_crashed(node: Node, cluster: Cluster) -> Bool {
  cluster.crashes.has(node.id) and cluster.crashes[node.id] <= node.step.round
}

fn is_over(cluster: Cluster) -> Bool {
  claim result == every node in cluster.nodes {
    node.decision is not none or has_crashed(node, cluster) or node.step.round > cluster.round_limit
  }

  for id, node in cluster.nodes {
    if node.decision is none and cluster.is_running(id) { return false }
  }

  true
}

fn outcome_of(cluster: Cluster) -> Outcome {
  proved require is_over(cluster)
  claim describes(result, cluster)

  proof nodes_agree(cluster)
  for id, node in cluster.nodes {
    if node.decision is none and not cluster.has_crashed(id) { return :undecided }
  }

  last = cluster.nodes.filter_map(node => node.decision).max_by(decision => decision.round)
  :decided(last else panic("fewer than half of the nodes crash"))
}
