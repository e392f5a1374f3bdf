// A plain model of a run, in letters, with no mailboxes or network. Steps count from 0, so that
// round 1 has steps 0 and 1.
import random
import ./coins { Coins }
import ./messages { NodeId, Round }
import ./readback { check_fates }
import ./setup { Setup }

pub data Line { receiver: NodeId, senders: List<NodeId> }

pub fn Line.text(self) -> Text {
  "{@receiver + 1} hears {@senders.map(sender => "{sender + 1}").join(" ")}"
}

pub fn read_line(text: Str) -> Line {
  ids = text.cut('#').0.words().filter_map(word => word.to_int()).map(number => Size(number - 1))
  Line { receiver: ids[0], senders: ids[1..] }
}

pub fn read_lines(text: Str) -> List<Line> { text.lines().map(line => read_line(line)) }

fn round_of(step: Int) -> Round { step / 2 + 1 }

// Draws legal moves, whatever the limit. A few nodes sit out at a time, so that the rest run ahead.
pub fn draw_script(setup: Setup, seed: Int) -> List<Line> {
  size = setup.votes.size
  quorum = size - setup.tolerated
  var rng = random.new(seed), script = List<Line>(), steps = List.filled(size, 0)
  var ids = List.filled_by(size, id => Size(id))
  for _ in 0..rng.between(0, 4) {
    rng.shuffle(edit ids)
    movers = copy ids[..rng.between(quorum, size)]
    for _ in 0..rng.between(1, 8 * size) {
      receiver = movers[rng.below(movers.size)]
      step = steps[receiver]
      var senders = ids.filter(id => steps[id] >= step and not setup.is_silent(id, round_of(step)))
      if senders.size < quorum or not senders.has(receiver) { continue }
      rng.shuffle(edit senders)
      script.push(Line { receiver, senders: senders[..quorum] })
      steps[receiver] += 1
    }
  }

  script
}

type Model {
  setup: Setup,
  coins: Coins,
  said: List<List<Char>>,  // Each node's letter for each step that it has reached.
  tossed: Map<(NodeId, Round), Char> = Map(),
  decided: Map<NodeId, (Round, Char)> = Map(),
  kept: Int = 0,
  ignored: Int = 0,
  last_round: Int = 0,
}

fn Model.step(self, id: NodeId) -> Int { @said[id].size - 1 }

fn Model.has_crashed(self, id: NodeId) -> Bool { @setup.is_silent(id, round_of(@step(id))) }

fn Model.is_in_play(self, id: NodeId) -> Bool {
  not @has_crashed(id) and round_of(@step(id)) <= @setup.limit
}

fn Model.is_over(self) -> Bool {
  every id in 0..@said.size { @decided.has(id) or not @is_in_play(id) }
}

// The caster's letter is written down twice. If both values then have the count, more nodes win.
fn proposal_from(heard: [Char], caster: NodeId?) -> Char {
  var counted = copy heard
  if caster is some(id) { counted.push(heard[id]) }
  enough =
    [Char('Y'), 'N'].filter(value => 2 * counted.count(letter => letter == value) > heard.size)
  enough.max_by(value => heard.count(letter => letter == value)) else '?'
}

// Returns the line that should be printed for this move.
fn Model.play(edit self, line: Line) -> Text {
  (id, step) = (line.receiver, @step(line.receiver))
  round = round_of(step)
  expect not @is_over() and @is_in_play(id)
  expect Set.of(line.senders).size == @said.size - @setup.tolerated

  var heard = List.filled(@said.size, Char('.'))
  for sender in line.senders {
    expect @step(sender) >= step and not @setup.is_silent(sender, round)
    heard[sender] = @said[sender][step]
  }

  (yes, no) = (heard.count(letter => letter == 'Y'), heard.count(letter => letter == 'N'))
  leading: Char = if yes > no { 'Y' } else { 'N' }
  (verb, value) = if step % 2 == 0 {
    ("proposes", proposal_from(heard, @setup.caster))
  } else if @decided.get(id) is some((_, decision)) {
    ("keeps", decision)
  } else if max(yes, no) > @setup.tolerated {
    ("decides", leading)
  } else if yes + no > 0 {
    ("adopts", leading)
  } else {
    ("tosses", @coins.toss(round, id).letter)
  }

  if verb == "decides" { @decided[id] = (round, value) }
  if verb == "tosses" { @tossed[(id, round)] = value }
  @said[id].push(value)
  @kept += line.senders.size
  @ignored += min(round, 2) * line.senders.size
  @last_round = max(@last_round, round)

  sorted = Line { receiver: id, senders: line.senders.sorted() }
  subject = if step % 2 == 0 { "preferences" } else { "proposals" }
  letters = heard.map(letter => "{letter}").join("")
  "{sorted.text()}  # round {round} {subject} {letters} -> {verb} {value}"
}

fn Model.row(self, round: Round) -> Text {
  var columns = List.filled(4, Text(""))
  for id, said in @said {
    decision: Char? = if @decided.get(id) is some((at, vote)) and at == round { vote } else { none }
    cells = [said.get(2 * round - 2), said.get(2 * round - 1), @tossed.get((id, round)), decision]
    for at, cell in cells {
      columns[at].push_char(if @setup.is_silent(id, round) { 'x' } else { cell else '.' })
    }
  }

  "{round} {columns.join(" ")}"
}

fn Model.is_undecided(self) -> Bool {
  any id in 0..@said.size { not @decided.has(id) and not @has_crashed(id) }
}

// A decided run has a line for each node with neither a decision nor an x in the table.
fn Model.crash_lines(self) -> List<Text> {
  if @is_undecided() { return [] }
  var lines = List<Text>()
  for id in 0..@said.size {
    if @decided.has(id) or @setup.is_silent(id, @last_round) { continue }
    lines.push("Node {id + 1} crashed after round {@step(id) / 2}, without deciding.")
  }

  lines
}

fn Model.verdict(self) -> Text {
  traffic = "Messages: {(@kept + @ignored).with_commas()} delivered, {@ignored.with_commas()} of them repeated or late."
  if @is_undecided() {
    return "Undecided at the limit of {@setup.limit.with_noun("round")}. {traffic}"
  }

  (round, vote) = @decided.values().max() else panic("nobody decided")
  "Decided {if vote == 'Y' { "yes" } else { "no" }} in round {round}. {traffic}"
}

// Checks every line of a history that has its moves. Only the opponent's choices are taken from it.
pub fn check_moves(history: Str, setup: Setup, coins: Coins, script: [Line]) {
  check_fates(history)
  lines = history.lines()
  first_move = lines.find_where(line => line.contains(" hears ")) else panic("no moves")
  after_moves = first_move + lines.count(line => line.contains(" hears "))
  printed = lines[first_move..after_moves]

  var model = Model { setup, coins, said: setup.votes.map(vote => List.filled(1, vote.letter)) }
  var expected = List<Text>()
  for line in script {
    if model.is_over() or round_of(model.step(line.receiver)) > setup.limit { continue }
    expected.push(model.play(line))
  }

  expect printed.size >= expected.size
  for text in printed[expected.size..] { expected.push(model.play(read_line(text))) }
  expect printed.join("\n") == expected.join("\n") and model.is_over()
  expect Set.of(model.decided.values().map(((_, vote)) => vote)).size <= 1

  expect lines[2..first_move].map(row => row.words().list().join(" "))
    == List.filled_by(model.last_round, index => model.row(index + 1))
  expect lines[after_moves..].join("\n") == (model.crash_lines() + [model.verdict()]).join("\n")
}
