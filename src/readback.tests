// Reads a printed history back, and checks it against the protocol as a student would.
import random
import ./coins { Coins }
import ./messages { NodeId, Round, Vote }

pub type Votes = List<Vote> where 1 <= it.size <= 7
pub data Setup { votes: Votes, tolerated: Size, limit: Round, crashes: Map<NodeId, Round> }

// Draws any tolerance, a limit from 1 up, and crashes that may fall before or after that limit.
pub fn Setup.draw(votes: Votes, seed: Int) -> Setup {
  var rng = random.new(seed), crashes = Map<NodeId, Round>()
  most = (votes.size - 1) / 2
  tolerated = if rng.chance(0.5) { most } else { rng.between(0, most) }
  for _ in 0..rng.between(0, tolerated) { crashes[rng.below(votes.size)] = rng.between(1, 4) }
  Setup { votes, tolerated, limit: rng.between(1, 9), crashes }
}

fn Setup.is_silent(self, id: NodeId, round: Round) -> Bool {
  @crashes.has(id) and round >= @crashes[id]
}

type Row { prefers: Text, proposes: Text, tosses: Text, decides: Text }

fn read_rows(lines: [Str]) -> List<Row> {
  var rows = List<Row>()
  for index, line in lines {
    [round, prefers, proposes, tosses, decides] = line.words().list() else panic("bad row")
    expect round == "{index + 1}"
    rows.push(Row { prefers, proposes, tosses, decides })
  }

  rows
}

fn check_round(row: Row, tolerated: Int) {
  size = row.prefers.size
  for letter in ["Y", "N"] {
    if row.proposes.contains(letter) { expect 2 * row.prefers.count(letter) > size }
    if row.decides.contains(letter) { expect row.proposes.count(letter) > tolerated }
  }

  if row.proposes.contains("?") {
    expect row.prefers.contains("Y") and row.prefers.contains("N")
  }

  if row.tosses.contains("Y") or row.tosses.contains("N") {
    expect row.proposes.count("?") >= size - tolerated
  }
}

// Each preference comes from that node's coin, or else from a proposal.
fn check_next_round(row: Row, next: Row) {
  for id, letter in next.prefers.bytes {
    if letter == 'x' { continue }
    expect if row.tosses[id] == '.' { row.proposes.has(letter) } else { row.tosses[id] == letter }
  }
}

// One node's letters show its own vote, its own coins, its crash and at most one decision.
fn check_node(rows: [Row], id: NodeId, setup: Setup, coins: Coins) {
  for index, row in rows {
    round = index + 1
    columns = [row.prefers, row.proposes, row.tosses, row.decides]
    is_silent = setup.is_silent(id, round)
    expect columns.all(
      column => column.size == setup.votes.size and (column[id] == 'x') == is_silent
    )
    if is_silent { continue }

    expect row.prefers[id] is 'Y' | 'N' and row.proposes[id] is 'Y' | 'N' | '?'
    if round == 1 { expect Char(row.prefers[id]) == setup.votes[id].letter }
    if row.tosses[id] != '.' { expect Char(row.tosses[id]) == coins.toss(round, id).letter }
  }

  expect rows.count(row => row.decides[id] is 'Y' | 'N') <= 1
}

pub fn check_history(text: Str, setup: Setup, coins: Coins) {
  lines = text.lines()
  expect lines[0] == "Seed {coins.seed}, {coins.kind.title}"

  rows = read_rows(lines[2..lines.size - 1])
  for id in 0..setup.votes.size { check_node(rows, id, setup, coins) }
  for index, row in rows {
    check_round(row, setup.tolerated)
    if rows.get(index + 1) is some(next) { check_next_round(row, next) }
    if coins.kind is :shared { expect not (row.tosses.has('Y') and row.tosses.has('N')) }
  }

  decisions = rows.map(row => row.decides).join("")
  expect not (decisions.has('Y') and decisions.has('N'))

  is_waiting = List.filled_by(setup.votes.size, id => {
    rows.all(row => row.decides[id] == '.') and not setup.is_silent(id, rows.size + 1)
  })

  verdict = lines[lines.size - 1]
  if is_waiting.has(true) {
    limit = if setup.limit == 1 { "1 round" } else { "{setup.limit} rounds" }
    expect rows.size == setup.limit and verdict.starts_with("Undecided at the limit of {limit}.")
  } else {
    (letter, word) = if decisions.has('Y') { ("Y", "yes") } else { ("N", "no") }
    expect verdict.starts_with("Decided {word} in round {rows.size}.")
    expect rows[rows.size - 1].decides.contains(letter)
  }
}
