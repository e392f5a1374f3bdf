// A record of who heard whom. A move is one node hearing a quorum, and so finishing its step.
import ./messages { NodeId, Step, Value, Vote }
import ./node { Node, conclusion_for, proposal_for }

// A node that decided in an earlier round `keeps` its value.
pub type Ending = proposes | decides | adopts | tosses | keeps

pub data Move {
  receiver: NodeId,
  step: Step,
  heard: List<Value?>,  // What the receiver heard from each node.
  ending: Ending,
  value: Value,
}

// The move that a node makes when it advances with this coin. It's read from the node's own inbox,
// and not from what the opponent meant it to hear.
fn move_of(node: Node, coin: Vote) -> Move {
  heard = List.filled_by(node.membership.size, sender => node.inbox.get(node.step, sender))
  (ending, value) = ending_of(node, coin)
  Move { receiver: node.id, step: node.step, heard, ending, value }
}

fn ending_of(node: Node, coin: Vote) -> (Ending, Value) {
  if node.step.phase is :prefer {
    return (:proposes, proposal_for(node.heard(), node.membership))
  }

  match conclusion_for(node.heard(), node.membership) {
    :decide(vote) => (if node.decision is none { :decides } else { :keeps }, vote)
    :adopt(vote) => (:adopts, vote)
    :toss => (:tosses, coin)
  }
}

// A run's moves, in order. They take far more memory than its table, so they're only kept if
// they're wanted.
pub type MoveLog { pub readonly is_wanted: Bool, pub readonly moves: List<Move> = [] }

pub fn MoveLog.new(is_wanted: Bool) -> MoveLog { MoveLog { is_wanted } }

// Call this just before the node advances.
pub fn MoveLog.record(edit self, node: Node, coin: Vote) {
  if @is_wanted { @moves.push(move_of(node, coin)) }
}
