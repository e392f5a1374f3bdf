// Plays one run, in which any script and then the opponent deliver the messages, and the coins
// settle the rest.
import ./cluster { Cluster, nodes_agree, proposals_agree, quorum_survives, unanimity_wins_at_once }
import ./coins { Coins }
import ./deliveries { can_hear, deliveries_for, has_heard }
import ./messages { NodeId, Step, Vote, next_round }
import ./moves { Move, MoveLog, is_record_of }
import ./node { Decision, Node }
import ./opponent { Choice, Strategy }
import ./safety
import ./script { ScriptedMove, is_legal, may_follow, moves_made }

// A run is decided once every node that hasn't crashed has decided. The round is that of the last
// decision.
pub type Outcome = decided(Decision) | undecided

// How many messages were delivered, and how many of those were ignored as repeated or late.
pub data Traffic { delivered: Int = 0, ignored: Int = 0 }

fn Traffic.count(edit self, was_kept: Bool) {
  @delivered += 1
  if not was_kept { @ignored += 1 }
}

// `moves` is empty unless the run was asked to record them.
pub data Run { cluster: Cluster, outcome: Outcome, traffic: Traffic, moves: List<Move> }

pub fn run(
  start: Cluster,
  coins: Coins,
  strategy: Strategy = :lockstep,
  script: [ScriptedMove] = [],
  records_moves: Bool = false,
) -> Run {
  proved require can_play(script, start)

  // Whoever crashes, the run ends, and could only panic by counting past 2^63.
  claim terminates
  claim never panics except [next_round, Traffic.count]
  claim result.cluster.continues(start)
  claim describes(result.outcome, result.cluster)

  // A unanimous start decides that value in the first round.
  claim every vote: Vote {
    if every each in start.votes { each == vote } {
      result.outcome == :decided(Decision { vote, round: 1 })
    }
  }

  // Each node is given its own coin, for the round that it's in.
  claim before Cluster.advance(cluster, id, coin) {
    coin == coins.toss(cluster.nodes[id].step.round, id)
  }

  claim if shows_only(start, coins) { shows_only(result.cluster, coins) }

  // There's a move for each step that was taken, or none at all.
  claim result.moves.size
    == if records_moves { start.steps_left() - result.cluster.steps_left() } else { 0 }

  var simulation = Simulation { cluster: start, coins, log: MoveLog.new(records_moves) }
  if not script.is_empty() { simulation.play_script(script) }
  simulation.play_opponent(strategy)

  Simulation { cluster, traffic, log, .. } = take simulation
  outcome = outcome_of(cluster)
  prove every vote: Vote {
    if every each in start.votes { each == vote } {
      outcome == :decided(Decision { vote, round: 1 })
    }
  } by {
    unanimity_wins_at_once(cluster, vote)
  }

  Run { outcome, cluster, traffic, moves: log.moves }
}

// A script was checked from the first step on, so it needs a cluster in which nothing has happened
// yet. With no script, the opponent can take over a cluster at any point.
pub spec fn can_play(script: [ScriptedMove], cluster: Cluster) -> Bool {
  is_legal(script, cluster.membership, cluster.crashes)
    and (script.is_empty() or has_played([], cluster))
}

// Each node has made its moves, as far as the limit allows, and has heard nothing since.
pub spec fn has_played(moves: [ScriptedMove], cluster: Cluster) -> Bool {
  every id, node in cluster.nodes {
    node.inbox.is_empty()
      and node.step.number() == min(moves_made(moves, id), 2 * cluster.round_limit)
  }
}

// A run in progress. The opponent is only ever given its cluster.
type Simulation { cluster: Cluster, coins: Coins, traffic: Traffic = Traffic {}, log: MoveLog }
  claim every method { @continues(old self) }

// Nothing has been taken back, each new toss came from the coins, and each new step was logged.
spec fn Simulation.continues(self, earlier: Simulation) -> Bool {
  @cluster.continues(earlier.cluster)
    and @coins == earlier.coins
    and (if shows_only(earlier.cluster, @coins) { shows_only(@cluster, @coins) })
    and @log.has_gained(earlier.steps_left() - @steps_left(), earlier.log)
}

spec fn Simulation.steps_left(self) -> Int { @cluster.steps_left() }

// Skipping a move past the limit holds up no other, since a move only hears its own round.
fn Simulation.play_script(edit self, script: [ScriptedMove]) {
  proved require is_legal(script, @cluster.membership, @cluster.crashes)
  proved require has_played([], @cluster)

  // It plays the whole script, unless the run ends first.
  claim is_over(@cluster) or has_played(script, @cluster)

  for at, move in script {
    invariant @continues(old self) and has_played(script[..at], @cluster)

    prove may_follow(script[..at], move, @cluster.membership, @cluster.crashes)
    if is_over(@cluster) { return }
    if move.step.round > @cluster.round_limit { continue }
    @play_move(move.receiver, move.senders)
  }
}

fn Simulation.play_opponent(edit self, strategy: Strategy) {
  claim is_over(@cluster)

  while not is_over(@cluster) {
    invariant @continues(old self)
    decreases @steps_left()

    Choice { receiver, senders } = opponent.choose(@cluster, strategy)
    @play_move(receiver, senders)
  }
}

// Delivers the senders' messages to a node, and lets it act as soon as it can.
fn Simulation.play_move(edit self, id: NodeId, senders: [NodeId]) {
  proved require can_hear(@cluster, id, senders)
  spec before = (old @cluster).nodes[id]

  // Only that node moves. It takes a step, and just one unless it already held early messages.
  claim @cluster.changes_only(id, old @cluster) and @steps_left() < (old self).steps_left()
  claim if has_nothing_early(before) { has_finished(@cluster.nodes[id], before.step) }

  deliveries = deliveries_for(@cluster, id, senders)
  for at, delivery in deliveries {
    invariant @continues(old self) and @steps_left() <= (old self).steps_left()

    // Until the node takes its step, it keeps all that it hears, and that's short of a quorum.
    invariant if @steps_left() == (old self).steps_left() {
      @cluster.nodes[id].step == before.step
        and has_heard(@cluster.nodes[id].inbox, before.step, deliveries[..at])
        and (at == 0 or not @cluster.nodes[id].has_quorum())
    }

    invariant if has_nothing_early(before) {
      if @steps_left() == (old self).steps_left() {
        has_nothing_early(@cluster.nodes[id])
      } else {
        has_finished(@cluster.nodes[id], before.step)
      }
    }

    prove delivery.receiver == id and id < @cluster.nodes.size
    @traffic.count(@cluster.deliver(delivery))
    proof messages.counts_nobody(@cluster.nodes[id].inbox, @cluster.nodes[id].step)
    @catch_up(id)
  }
}

// Lets a node take every step for which it has heard a quorum.
fn Simulation.catch_up(edit self, id: NodeId) {
  proved require id < @cluster.nodes.size
  spec before = (old @cluster).nodes[id]
  claim never panics except [next_round]
  claim @cluster.changes_only(id, old @cluster) and not @cluster.can_advance(id)

  // If the node has no quorum, nothing happens. Otherwise it moves as `play_move` says.
  claim if (old @cluster).can_advance(id) {
    @steps_left() < (old self).steps_left()
      and if has_nothing_early(before) { has_finished(@cluster.nodes[id], before.step) }
  } else {
    identical(@cluster, old @cluster)
  }

  while @cluster.can_advance(id) {
    invariant @continues(old self)
    invariant if has_nothing_early(before) {
      identical(@cluster, old @cluster) or has_finished(@cluster.nodes[id], before.step)
    }

    decreases @steps_left()

    @take_step(id)
    proof messages.counts_nobody(@cluster.nodes[id].inbox, @cluster.nodes[id].step)
  }
}

fn Simulation.take_step(edit self, id: NodeId) {
  proved require id < @cluster.nodes.size and @cluster.can_advance(id)

  // The move that's recorded is the one that the node makes.
  claim if @log.is_wanted {
    @log.moves.last() is some(move)
      and @log.moves == (old @log).moves + [move]
      and is_record_of(move, (old @cluster).nodes[id], @cluster.nodes[id])
  }

  proof proposals_agree(@cluster)
  proof safety.never_hears_both(@cluster.sent, @cluster.votes, @cluster.nodes[id])
  coin = @coins.toss(@cluster.nodes[id].step.round, id)
  @log.record(@cluster.nodes[id], coin)
  @cluster.advance(id, coin)
}

// The node holds no message for a step that it hasn't reached.
spec fn has_nothing_early(node: Node) -> Bool { node.inbox.holds_only(node.step) }

// The node is in the step after this one, and has yet to hear anything there.
spec fn has_finished(node: Node, step: Step) -> Bool {
  node.step.number() == step.number() + 1 and node.inbox.is_empty() and not node.has_quorum()
}

// What a reported outcome says about the nodes.
pub spec fn describes(outcome: Outcome, cluster: Cluster) -> Bool {
  match outcome {
    :decided(last) => last.round <= cluster.round_limit
      and (any node in cluster.nodes { node.decision == last })
      and every node in cluster.nodes {
        if node.decision is some(decision) {
          decision.vote == last.vote and decision.round <= last.round
        } else {
          has_crashed(node, cluster)
        }
      }
    :undecided => any node in cluster.nodes {
      node.decision is none
        and not has_crashed(node, cluster)
        and node.step.round == cluster.round_limit + 1
    }
  }
}

// Each toss in the cluster is what these coins show for that node in that round.
pub spec fn shows_only(cluster: Cluster, coins: Coins) -> Bool {
  every step: Step, id: NodeId {
    if cluster.tosses.get(step, id) is some(coin) { coin == coins.toss(step.round, id) }
  }
}

spec fn has_crashed(node: Node, cluster: Cluster) -> Bool {
  cluster.crashes.has(node.id) and cluster.crashes[node.id] <= node.step.round
}

fn is_over(cluster: Cluster) -> Bool {
  claim result == every node in cluster.nodes {
    node.decision is not none or has_crashed(node, cluster) or node.step.round > cluster.round_limit
  }

  for id, node in cluster.nodes {
    if node.decision is none and cluster.is_running(id) { return false }
  }

  true
}

fn outcome_of(cluster: Cluster) -> Outcome {
  proved require is_over(cluster)
  claim never panics
  claim describes(result, cluster)

  proof nodes_agree(cluster)
  proof quorum_survives(cluster)
  for id, node in cluster.nodes {
    if node.decision is none and not cluster.has_crashed(id) { return :undecided }
  }

  last = cluster.nodes.filter_map(node => node.decision).max_by(decision => decision.round)
  :decided(last else panic("fewer than half of the nodes crash"))
}
