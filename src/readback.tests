// Reads a printed history back, and checks it against the protocol as a student would.
import ./coins { Coins, Kind }
import ./messages { NodeId, Round }
import ./setup { Setup }

type Row { prefers: Text, proposes: Text, tosses: Text, decides: Text }

fn read_rows(lines: [Str]) -> List<Row> {
  var rows = List<Row>()
  for index, line in lines {
    [round, prefers, proposes, tosses, decides] = line.words().list() else panic("bad row")
    expect round == "{index + 1}"
    rows.push(Row { prefers, proposes, tosses, decides })
  }

  rows
}

fn check_round(row: Row, setup: Setup) {
  (size, tolerated) = (row.prefers.size, setup.tolerated)
  counted = row.prefers + if setup.caster is some(id) { row.prefers[id..id + 1] } else { "" }
  for letter in ["Y", "N"] {
    if row.proposes.contains(letter) { expect 2 * counted.count(letter) > size }
    if row.decides.contains(letter) { expect row.proposes.count(letter) > tolerated }
  }

  expect not (row.proposes.has('Y') and row.proposes.has('N'))
  if row.proposes.contains("?") {
    expect row.prefers.contains("Y") and row.prefers.contains("N")
  }

  if row.tosses.contains("Y") or row.tosses.contains("N") {
    expect row.proposes.count("?") >= size - tolerated
  }
}

// Each preference comes from that node's coin, or else from a proposal.
fn check_next_round(row: Row, next: Row) {
  for id, letter in next.prefers.bytes {
    if letter == 'x' { continue }
    expect if row.tosses[id] == '.' { row.proposes.has(letter) } else { row.tosses[id] == letter }
  }
}

// One node's letters show its own vote, its own coins, its crash and at most one decision.
fn check_node(rows: [Row], id: NodeId, setup: Setup, coins: Coins) {
  for index, row in rows {
    round = index + 1
    columns = [row.prefers, row.proposes, row.tosses, row.decides]
    is_silent = setup.is_silent(id, round)
    expect columns.all(
      column => column.size == setup.votes.size and (column[id] == 'x') == is_silent
    )
    if is_silent { continue }

    expect row.prefers[id] is 'Y' | 'N' and row.proposes[id] is 'Y' | 'N' | '?'
    if round == 1 { expect Char(row.prefers[id]) == setup.votes[id].letter }
    if row.tosses[id] != '.' { expect Char(row.tosses[id]) == coins.toss(round, id).letter }
  }

  expect rows.count(row => row.decides[id] is 'Y' | 'N') <= 1
}

pub fn check_history(text: Str, setup: Setup, coins: Coins) {
  lines = text.lines()
  expect lines[0] == "Seed {coins.seed}, {coins.kind.title}"

  rows = read_rows(lines[2..lines.size - 1])
  for id in 0..setup.votes.size { check_node(rows, id, setup, coins) }
  for index, row in rows {
    check_round(row, setup)
    if rows.get(index + 1) is some(next) { check_next_round(row, next) }
    if coins.kind is :shared { expect not (row.tosses.has('Y') and row.tosses.has('N')) }
  }

  decisions = rows.map(row => row.decides).join("")
  expect not (decisions.has('Y') and decisions.has('N'))

  is_waiting = List.filled_by(setup.votes.size, id => {
    rows.all(row => row.decides[id] == '.') and not setup.is_silent(id, rows.size + 1)
  })

  verdict = lines[lines.size - 1]
  if is_waiting.has(true) {
    limit = if setup.limit == 1 { "1 round" } else { "{setup.limit} rounds" }
    expect rows.size == setup.limit and verdict.starts_with("Undecided at the limit of {limit}.")
  } else {
    (letter, word) = if decisions.has('Y') { ("Y", "yes") } else { ("N", "no") }
    expect verdict.starts_with("Decided {word} in round {rows.size}.")
    expect rows[rows.size - 1].decides.contains(letter)
  }
}

// A reader can see what became of every node in a decided run, without knowing the command line.
pub fn check_fates(text: Str) {
  if not text.contains("\nDecided ") { return }

  // Every line below the table has more words than a row.
  rows = read_rows(text.lines()[2..].filter(line => line.words().count() == 5))
  for id in 0..rows[0].decides.size {
    expect rows.any(row => row.decides[id] != '.') or text.contains("\nNode {id + 1} crashed ")
  }
}

// In each step a node keeps one message from each of a quorum. Each of those comes twice, and after
// round 1 its sender's message from the round before comes too.
pub fn check_traffic(text: Str, setup: Setup) {
  lines = text.lines()
  var kept = 0, ignored = 0
  for index, row in read_rows(lines[2..lines.size - 1]) {
    alive = row.prefers.size - row.prefers.count("x")
    heard = 2 * alive * (setup.votes.size - setup.tolerated)
    kept += heard
    ignored += if index == 0 { heard } else { 2 * heard }
  }

  expect lines[lines.size - 1].ends_with(
    " Messages: {(kept + ignored).with_commas()} delivered, {ignored.with_commas()} of them repeated or late."
  )
}

// Checks one kind of coin's row in the comparison against the verdicts of its printed histories.
pub fn check_figures(line: Str, kind: Kind, histories: [Text], limit: Round) {
  figures = line.strip_prefix(kind.title) else panic("the row has the wrong title")
  [runs, yes, no, undecided, fewest, mean, most] = figures.words().list() else panic("bad row")
  rounds = histories.filter_map(history => round_decided(history))
  unfinished = histories.count(history => history.contains("\nUndecided"))
  expect runs.to_int() == histories.size and undecided.to_int() == unfinished
  expect yes.to_int() == histories.count(history => history.contains("\nDecided yes"))
  expect no.to_int() == histories.count(history => history.contains("\nDecided no"))
  expect fewest == if rounds.min() is some(round) { "{round}" } else { ">{limit}" }

  total = rounds.sum() + unfinished * limit
  tenths = mean.trim_prefix(">").replace(".", "").to_int() else panic("bad mean")
  if unfinished == 0 {
    expect most.to_int() == rounds.max() and not mean.starts_with(">")
    expect 2 * (tenths * histories.size - 10 * total).abs() <= histories.size
  } else {
    expect most == ">{limit}" and mean.starts_with(">")
    expect tenths * histories.size <= 10 * total < (tenths + 1) * histories.size
  }
}

fn round_decided(history: Str) -> Int? {
  rest = try history.cut_text(" in round ").1
  rest.cut('.').0.to_int()
}
