// Moves that the user has written, for a run to play before its opponent takes over.
//
// A node's step depends only on how many moves it has made. So a script is checked just once, and
// without the votes, the coins or the round limit.
import io
import ./cluster { Crashes, is_down }
import ./messages { NodeId, Step, preferences }
import ./node { Membership }

// The receiver is to hear these senders' messages for this step.
pub data ScriptedMove { receiver: NodeId, step: Step, senders: List<NodeId> }

// Why a line is refused.
pub type Problem =
  | malformed
  | no_such_node(number: Text, size: Size)
  | not_a_quorum(named: Size, quorum: Size)
  | repeated_sender(NodeId)
  | crashed_receiver(NodeId, Step)
  | crashed_sender(NodeId, Step)
  | sender_behind(NodeId, Step)

pub Problem is Shown {
  fn text(self) -> Text {
    match self {
      :malformed => "a move must be NODE hears SENDER..., as in 2 hears 1 3"
      :no_such_node(number, size) => "there's no node {number} in a cluster of {size}"
      :not_a_quorum(named, quorum) =>
        "a move needs exactly {quorum.with_noun("sender")}, but this has {named}"
      :repeated_sender(id) => "node {id + 1} is named twice as a sender"
      :crashed_receiver(id, step) =>
        "node {id + 1} can't move, since it crashed before round {step.round}"
      :crashed_sender(id, step) =>
        "node {id + 1} sends nothing for the {step.title()}, since it crashes first"
      :sender_behind(id, step) =>
        "node {id + 1} is behind, and hasn't yet sent its message for the {step.title()}"
    }
  }
}

// Lines are counted from 1.
pub data BadLine { number: Int, problem: Problem }

pub type Script {
  pub readonly membership: Membership,
  pub readonly crashes: Crashes,
  pub readonly moves: List<ScriptedMove> = [],
  reached: List<Step>,  // Each node's step after all of the moves.
}
  claim is_legal(@moves, @membership, @crashes)
  claim @reached.size == @membership.size
  claim every id, step in @reached { step.number() == moves_made(@moves, id) }

pub spec fn moves_made(moves: [ScriptedMove], id: Int) -> Int {
  moves.count(move => move.receiver == id)
}

pub spec fn is_legal(moves: [ScriptedMove], membership: Membership, crashes: Crashes) -> Bool {
  every at, move in moves { may_follow(moves[..at], move, membership, crashes) }
}

// After the earlier moves, the receiver is in this step and hasn't crashed. The senders are a
// quorum, and each of them has reached the step without crashing.
pub spec fn may_follow(
  earlier: [ScriptedMove],
  move: ScriptedMove,
  membership: Membership,
  crashes: Crashes,
) -> Bool {
  move.receiver < membership.size
    and moves_made(earlier, move.receiver) == move.step.number()
    and not is_down(crashes, move.receiver, move.step.round)
    and move.senders.size == membership.size - membership.tolerated
    and move.senders.all_distinct(sender => sender)
    and every sender in move.senders {
      sender < membership.size
        and moves_made(earlier, sender) >= move.step.number()
        and not is_down(crashes, sender, move.step.round)
    }
}

pub fn Script.new(membership: Membership, crashes: Crashes) -> Script {
  Script { membership, crashes, reached: List.filled(membership.size, preferences(1)) }
}

// Reads a file up to its first bad line. LF, CRLF and a bare CR each end one line.
pub fn Script.add_file(edit self, path: Path) {
  var number = 0

  // The reader drops a byte-order mark at the start of the file, and splits at LF and CRLF. So any
  // CR that's left in a piece is bare.
  io.reader(path).each_line(piece => {
    for line in piece.split('\r') {
      number += 1
      @add_line(line) catch problem { fail BadLine { number, problem } }
    }
  })
}

const blanks = ascii_set(" \t")

// Reads a line such as "2 hears 1 3  # why", which comes without its line ending.
pub fn Script.add_line(edit self, line: [u8]) {
  (content, _) = line.cut('#')
  words = content.split_in(blanks).filter(word => not word.is_empty())
  if words.is_empty() { return }
  if words.size < 2 or words[1] != "hears" { fail Problem.malformed }

  receiver = read_node(words[0], @membership.size)
  senders = words[2..].map(word => read_node(word, @membership.size))
  @add(receiver, senders)
}

fn read_node(word: [u8], size: Size) -> NodeId {
  if not word.all(byte => byte.is_digit()) { fail Problem.malformed }
  if word.parse_digits(10) is some(number) and 1 <= number <= size { return number - 1 }
  fail Problem.no_such_node(word.utf8_lossy(), size)
}

// Adds a move in the step that the receiver has reached.
fn Script.add(edit self, receiver: NodeId, take senders: List<NodeId>) {
  require receiver < @membership.size, senders.all(sender => sender < @membership.size)

  // It refuses just the moves that couldn't be made.
  spec move = ScriptedMove { receiver, step: (old @reached)[receiver], senders: old senders }
  claim succeeds == may_follow(old @moves, move, @membership, @crashes)
  claim @moves == if succeeds { old @moves + [move] } else { old @moves }

  quorum = @membership.quorum()
  if senders.size != quorum { fail Problem.not_a_quorum(senders.size, quorum) }
  if first_repeat(senders) is some(sender) { fail Problem.repeated_sender(sender) }

  step = @reached[receiver]
  if is_down(@crashes, receiver, step.round) { fail Problem.crashed_receiver(receiver, step) }
  for sender in senders {
    if is_down(@crashes, sender, step.round) { fail Problem.crashed_sender(sender, step) }
    if @reached[sender].is_before(step) { fail Problem.sender_behind(sender, step) }
  }

  @reached[receiver] = step.next()
  @moves.push(ScriptedMove { receiver, step, senders })
}

fn first_repeat(senders: [NodeId]) -> NodeId? {
  claim (result is none) == senders.all_distinct(sender => sender)

  var seen = Set<NodeId>()
  for at, sender in senders {
    invariant every id: NodeId { seen.has(id) == senders[..at].has(id) }

    if seen.has(sender) { return sender }
    seen.add(sender)
  }

  none
}
