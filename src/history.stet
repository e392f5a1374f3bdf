// Writes out what happened in one run, with a row for each round and a letter for each node.
import unicode
import ./cluster { Cluster, is_down }
import ./coins { Coins }
import ./messages { NodeId, Round, Value, preferences, proposals }
import ./moves { Move }
import ./simulation { Run }

pub const legend =
  "Each letter is one node: Y yes, N no, ? saw no majority, . nothing, x crashed.\n"

pub fn heading(start: Cluster) -> Text {
  membership = start.membership
  nodes = membership.size.with_noun("node")
  casting = if membership.caster is some(id) { "Node {id + 1} has the casting vote.\n" } else { "" }
  "{nodes}, of which {membership.tolerated} may crash. Each waits to hear from {membership.quorum()}.\n{casting}"
}

// Prints a piece at a time, since a large cluster's moves can come to gigabytes of text.
pub fn write<E>(run: Run, coins: Coins, print: fn(Str) fails E) {
  print("Seed {coins.seed}, {coins.kind.title}\n")
  print(rounds_table(run.cluster))
  for move in run.moves { print(move_line(move)) }
  if run.outcome is :decided(_) { print(crashes_past_table(run.cluster)) }
  print("{verdict(run)}\n")
}

fn rounds_table(cluster: Cluster) -> Text {
  var rows: List<List<Text>> = [["round", "prefers", "proposes", "tosses", "decides"]]
  for round in 1..=last_round_moved(cluster) {
    rows.push([
      "{round}",
      letters(cluster, round, id => cluster.sent.get(preferences(round), id)),
      letters(cluster, round, id => cluster.sent.get(proposals(round), id)),
      letters(cluster, round, id => cluster.tosses.get(proposals(round), id)),
      letters(cluster, round, id => decided_in(cluster, round, id)),
    ])
  }

  unicode.format_table(rows, [:right])
}

// A script can take some nodes past the round of the last decision.
fn last_round_moved(cluster: Cluster) -> Int {
  var last = 0
  for node in cluster.nodes {
    last = max(last, if node.step.phase is :prefer { node.step.round - 1 } else { node.step.round })
  }

  last
}

fn letters(cluster: Cluster, round: Round, value_of: fn(NodeId) -> Value?) -> Text {
  var text = ""
  for id in 0..cluster.nodes.size {
    text.push_char(
      if is_down(cluster.crashes, id, round) { 'x' } else { value_of(id)?.letter else '.' }
    )
  }

  text
}

fn decided_in(cluster: Cluster, round: Round, id: NodeId) -> Value? {
  decision = try cluster.nodes[id].decision
  if decision.round == round { decision.vote } else { none }
}

// All but the nodes is in a comment, so that the line can be pasted into a script.
fn move_line(move: Move) -> Text {
  var senders = "", heard = ""
  for sender, value in move.heard {
    if value is not none { senders.add(" {sender + 1}") }
    heard.push_char(value?.letter else '.')
  }

  "{move.receiver + 1} hears{senders}  # {move.step.title()} {heard} -> {move.ending.name} {move.value.letter}\n"
}

// In a decided run, a node with no decision has crashed, but the table may stop before its first x.
fn crashes_past_table(cluster: Cluster) -> Text {
  last_row = last_round_moved(cluster)
  var text = ""
  for id, node in cluster.nodes {
    if node.decision is none and cluster.crashes.get(id) is some(round) and round > last_row {
      text.add("Node {id + 1} crashed after round {round - 1}, without deciding.\n")
    }
  }

  text
}

fn verdict(run: Run) -> Text {
  outcome = match run.outcome {
    :decided(decision) => "Decided {decision.vote.name} in round {decision.round}."
    :undecided => "Undecided at the limit of {run.cluster.round_limit.with_noun("round")}."
  }

  "{outcome} Messages: {run.traffic.delivered.with_commas()} delivered, {run.traffic.ignored.with_commas()} of them repeated or late."
}
