// Plays one run, in which any script and then the opponent deliver the messages, and the coins
// settle the rest.
import ./cluster {
  Cluster, Delivery, nodes_agree, proposals_agree, quorum_survives, unanimity_wins_at_once,
}
import ./coins { Coins }
import ./deliveries { deliveries_for, gives_quorum, has_heard }
import ./messages { NodeId, Step, Vote, next_round }
import ./moves { Move, MoveLog, is_record_of }
import ./node { Decision, Node }
import ./opponent { Choice, Strategy }
import ./safety
import ./script { ScriptedMove, is_legal, may_follow, moves_made }

// A run is decided once every node that hasn't crashed has decided. The round is that of the last
// decision.
pub type Outcome = decided(Decision) | undecided

// How many messages were delivered, and how many of those were ignored as repeated or late.
pub data Traffic { delivered: Int = 0, ignored: Int = 0 }

fn Traffic.count(edit self, was_kept: Bool) {
  @delivered += 1
  if not was_kept { @ignored += 1 }
}

// `moves` is empty unless the run was asked to record them.
pub data Run { cluster: Cluster, outcome: Outcome, traffic: Traffic, moves: List<Move> }

pub fn run(
  start: Cluster,
  coins: Coins,
  strategy: Strategy = :lockstep,
  script: [ScriptedMove] = [],
  records_moves: Bool = false,
) -> Run {
  proved require can_play(script, start)

  // Whoever crashes, the run ends, and could only panic by counting past 2^63.
  claim terminates
  claim never panics except [next_round, Traffic.count]
  claim result.cluster.continues(start)
  claim describes(result.outcome, result.cluster)

  // A unanimous start decides that value in the first round.
  claim every vote: Vote {
    if every each in start.votes { each == vote } {
      result.outcome == :decided(Decision { vote, round: 1 })
    }
  }

  // Each node is given its own coin, for the round that it's in.
  claim before Cluster.advance(cluster, id, coin) {
    coin == coins.toss(cluster.nodes[id].step.round, id)
  }

  claim if shows_only(start, coins) { shows_only(result.cluster, coins) }

  // There's a move for each step that was taken, or none at all.
  claim result.moves.size
    == if records_moves { start.steps_left() - result.cluster.steps_left() } else { 0 }

  var cluster = start, traffic = Traffic {}, log = MoveLog.new(records_moves)
  play_script(edit cluster, script, coins, edit traffic, edit log)
  while not is_over(cluster) {
    decreases cluster.steps_left()

    Choice { receiver, senders } = opponent.choose(cluster, strategy)
    deliveries = deliveries_for(cluster, receiver, senders)
    serve(edit cluster, deliveries, coins, edit traffic, edit log)
  }

  outcome = outcome_of(cluster)
  prove every vote: Vote {
    if every each in start.votes { each == vote } {
      outcome == :decided(Decision { vote, round: 1 })
    }
  } by {
    unanimity_wins_at_once(cluster, vote)
  }

  Run { outcome, cluster, traffic, moves: log.moves }
}

// Any moves were checked for this cluster, in which nothing has happened yet.
pub spec fn can_play(script: [ScriptedMove], cluster: Cluster) -> Bool {
  is_legal(script, cluster.membership, cluster.crashes)
    and (script.size == 0 or has_played([], cluster))
}

// Each node has made its moves, as far as the limit allows, and has heard nothing since.
pub spec fn has_played(moves: [ScriptedMove], cluster: Cluster) -> Bool {
  every id, node in cluster.nodes {
    node.inbox.is_empty()
      and node.step.number() == min(moves_made(moves, id), 2 * cluster.round_limit)
  }
}

// Skipping a move past the limit holds up no other, since a move only hears its own round.
fn play_script(
  edit cluster: Cluster,
  script: [ScriptedMove],
  coins: Coins,
  edit traffic: Traffic,
  edit log: MoveLog,
) {
  proved require can_play(script, cluster)
  claim never panics except [next_round, Traffic.count]
  claim cluster.continues(old cluster)
  claim if shows_only(old cluster, coins) { shows_only(cluster, coins) }
  claim log.has_gained((old cluster).steps_left() - cluster.steps_left(), old log)

  // It plays the whole script, unless the run ends first.
  claim script.size == 0 or is_over(cluster) or has_played(script, cluster)

  for at, move in script {
    invariant cluster.continues(old cluster)
    invariant script.size == 0 or has_played(script[..at], cluster)

    prove may_follow(script[..at], move, cluster.membership, cluster.crashes)
    if is_over(cluster) { return }
    if move.step.round > cluster.round_limit { continue }
    deliveries = deliveries_for(cluster, move.receiver, move.senders)
    serve(edit cluster, deliveries, coins, edit traffic, edit log)
  }
}

// Makes one move's deliveries, and lets the receiver act as soon as it can.
fn serve(
  edit cluster: Cluster,
  deliveries: [Delivery],
  coins: Coins,
  edit traffic: Traffic,
  edit log: MoveLog,
) {
  proved require deliveries.size > 0 and gives_quorum(deliveries, deliveries[0].receiver, cluster)
  proved require every delivery in deliveries {
    cluster.sent.get(delivery.step, delivery.sender) is not none
  }

  claim never panics except [next_round, Traffic.count]
  claim cluster.continues(old cluster) and cluster.steps_left() < (old cluster).steps_left()
  claim if shows_only(old cluster, coins) { shows_only(cluster, coins) }
  claim log.has_gained((old cluster).steps_left() - cluster.steps_left(), old log)

  // The receiver takes just one step, unless it's given messages early.
  spec id = deliveries[0].receiver
  spec step = (old cluster).nodes[id].step
  spec has_nothing_early = (old cluster).nodes[id].inbox.is_empty()
    and every delivery in deliveries { not step.is_before(delivery.step) }
  claim cluster.changes_only(id, old cluster)
  claim if has_nothing_early { has_finished(cluster.nodes[id], step) }

  for at, delivery in deliveries {
    invariant cluster.continues(old cluster) and cluster.steps_left() <= (old cluster).steps_left()

    // Until the receiver takes its step, it keeps all that it hears, and that's short of a quorum.
    invariant if cluster.steps_left() == (old cluster).steps_left() {
      cluster.nodes[id].step == step
        and has_heard(cluster.nodes[id].inbox, step, deliveries[..at])
        and (at == 0 or not cluster.nodes[id].has_quorum())
    }

    invariant if has_nothing_early {
      if cluster.steps_left() == (old cluster).steps_left() {
        cluster.nodes[id].inbox.holds_only(step)
      } else {
        has_finished(cluster.nodes[id], step)
      }
    }

    prove delivery.receiver == id and id < cluster.nodes.size
    traffic.count(cluster.deliver(delivery))
    proof messages.counts_nobody(cluster.nodes[id].inbox, cluster.nodes[id].step)
    catch_up(edit cluster, delivery.receiver, coins, edit log)
  }
}

// Lets a node take every step for which it has heard a quorum.
fn catch_up(edit cluster: Cluster, id: NodeId, coins: Coins, edit log: MoveLog) {
  proved require id < cluster.nodes.size
  claim never panics except [next_round]
  claim cluster.continues(old cluster) and not cluster.can_advance(id)
  claim identical(cluster, old cluster) or cluster.steps_left() < (old cluster).steps_left()
  claim if shows_only(old cluster, coins) { shows_only(cluster, coins) }
  claim log.has_gained((old cluster).steps_left() - cluster.steps_left(), old log)

  spec step = (old cluster).nodes[id].step
  spec has_nothing_early = (old cluster).nodes[id].inbox.holds_only(step)
  claim cluster.changes_only(id, old cluster)
  claim if not (old cluster).can_advance(id) { identical(cluster, old cluster) }
  claim if has_nothing_early {
    identical(cluster, old cluster) or has_finished(cluster.nodes[id], step)
  }

  while cluster.can_advance(id) {
    invariant if has_nothing_early {
      identical(cluster, old cluster) or has_finished(cluster.nodes[id], step)
    }

    decreases cluster.steps_left()

    take_step(edit cluster, id, coins.toss(cluster.nodes[id].step.round, id), edit log)
    proof messages.counts_nobody(cluster.nodes[id].inbox, cluster.nodes[id].step)
  }
}

fn take_step(edit cluster: Cluster, id: NodeId, coin: Vote, edit log: MoveLog) {
  proved require id < cluster.nodes.size and cluster.can_advance(id)

  // The move that's recorded is the one that the node makes.
  claim if log.is_wanted {
    log.moves.last() is some(move)
      and log.moves == (old log).moves + [move]
      and is_record_of(move, (old cluster).nodes[id], cluster.nodes[id])
  }

  proof proposals_agree(cluster)
  proof safety.never_hears_both(cluster.sent, cluster.votes, cluster.nodes[id])
  log.record(cluster.nodes[id], coin)
  cluster.advance(id, coin)
}

// The node is in the step after this one, and has yet to hear anything there.
spec fn has_finished(node: Node, step: Step) -> Bool {
  node.step.number() == step.number() + 1 and node.inbox.is_empty() and not node.has_quorum()
}

// What a reported outcome says about the nodes.
pub spec fn describes(outcome: Outcome, cluster: Cluster) -> Bool {
  match outcome {
    :decided(last) => last.round <= cluster.round_limit
      and (any node in cluster.nodes { node.decision == last })
      and every node in cluster.nodes {
        if node.decision is some(decision) {
          decision.vote == last.vote and decision.round <= last.round
        } else {
          has_crashed(node, cluster)
        }
      }
    :undecided => any node in cluster.nodes {
      node.decision is none
        and not has_crashed(node, cluster)
        and node.step.round == cluster.round_limit + 1
    }
  }
}

// Each toss in the cluster is what these coins show for that node in that round.
pub spec fn shows_only(cluster: Cluster, coins: Coins) -> Bool {
  every step: Step, id: NodeId {
    if cluster.tosses.get(step, id) is some(coin) { coin == coins.toss(step.round, id) }
  }
}

spec fn has_crashed(node: Node, cluster: Cluster) -> Bool {
  cluster.crashes.has(node.id) and cluster.crashes[node.id] <= node.step.round
}

fn is_over(cluster: Cluster) -> Bool {
  claim result == every node in cluster.nodes {
    node.decision is not none or has_crashed(node, cluster) or node.step.round > cluster.round_limit
  }

  for id, node in cluster.nodes {
    if node.decision is none and cluster.is_running(id) { return false }
  }

  true
}

fn outcome_of(cluster: Cluster) -> Outcome {
  proved require is_over(cluster)
  claim never panics
  claim describes(result, cluster)

  proof nodes_agree(cluster)
  proof quorum_survives(cluster)
  for id, node in cluster.nodes {
    if node.decision is none and not cluster.has_crashed(id) { return :undecided }
  }

  last = cluster.nodes.filter_map(node => node.decision).max_by(decision => decision.round)
  :decided(last else panic("fewer than half of the nodes crash"))
}
