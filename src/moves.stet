// A record of who heard whom. A move is one node hearing a quorum, and so finishing its step.
import ./messages { NodeId, Step, Value, Vote }
import ./node { Node, conclusion_for, follows_rules, must_toss }
import ./safety { hears_one_value }

// A node that decided in an earlier round `keeps` its value.
pub type Ending = proposes | decides | adopts | tosses | keeps

pub data Move {
  receiver: NodeId,
  step: Step,
  heard: List<Value?>,  // What the receiver heard from each node.
  ending: Ending,
  value: Value,
}

// The move that a node makes when it advances with this coin. It's read from the node's own inbox,
// and not from what the opponent meant it to hear.
fn move_of(node: Node, coin: Vote) -> Move {
  claim every after: Node {
    if node.has_quorum() and hears_one_value(node) and follows_rules(node, after, coin) {
      is_record_of(result, node, after)
    }
  }

  heard = List.filled_by(node.membership.size, sender => node.inbox.get(node.step, sender))
  (ending, value) = ending_of(node, coin)
  Move { receiver: node.id, step: node.step, heard, ending, value }
}

fn ending_of(node: Node, coin: Vote) -> (Ending, Value) {
  if node.step.phase is :prefer { return (:proposes, node.proposal()) }

  match conclusion_for(node.heard(), node.membership) {
    :decide(vote) => (if node.decision is none { :decides } else { :keeps }, vote)
    :adopt(vote) => (:adopts, vote)
    :toss => (:tosses, coin)
  }
}

// The move shows all that the node had heard in its step, and what it then did.
pub spec fn is_record_of(move: Move, before: Node, after: Node) -> Bool {
  move.receiver == before.id
    and move.step == before.step
    and move.heard.size == before.membership.size
    and (every sender, value in move.heard { value == before.inbox.get(before.step, sender) })
    and move.value == after.value
    and if before.step.phase is :prefer {
      move.ending is :proposes
    } else if before.decision is some(earlier) {
      move.ending is :keeps and move.value == earlier.vote
    } else if after.decision is some(decision) {
      move.ending is :decides and move.value == decision.vote
    } else {
      move.ending == if must_toss(before) { :tosses } else { :adopts }
    }
}

// A run's moves, in order. They take far more memory than its table, so they're only kept if
// they're wanted.
pub type MoveLog { pub readonly is_wanted: Bool, pub readonly moves: List<Move> = [] }

pub fn MoveLog.new(is_wanted: Bool) -> MoveLog { MoveLog { is_wanted } }

// The log has gained a move for each of these steps, or nothing if it isn't wanted.
pub spec fn MoveLog.has_gained(self, steps: Int, earlier: MoveLog) -> Bool {
  @is_wanted == earlier.is_wanted
    and @moves.size == earlier.moves.size + if @is_wanted { steps } else { 0 }
}

// Call this just before the node advances.
pub fn MoveLog.record(edit self, node: Node, coin: Vote) {
  if @is_wanted { @moves.push(move_of(node, coin)) }
}
