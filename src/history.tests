// These tests read a printed history back, and check it against the protocol as a student would.
import random
import ./cluster { Crashes }
import ./messages { Vote }
import ./node { Membership }
import ./opponent { Strategy }

type Row { prefers: Text, proposes: Text, tosses: Text, decides: Text }

fn read_rows(lines: [Str]) -> List<Row> {
  var rows = List<Row>()
  for index, line in lines {
    [round, prefers, proposes, tosses, decides] = line.words().list() else panic("bad row")
    expect round == "{index + 1}"
    rows.push(Row { prefers, proposes, tosses, decides })
  }

  rows
}

fn check_round(row: Row, tolerated: Int) {
  size = row.prefers.size
  for letter in ["Y", "N"] {
    if row.proposes.contains(letter) { expect 2 * row.prefers.count(letter) > size }
    if row.decides.contains(letter) { expect row.proposes.count(letter) > tolerated }
  }

  if row.proposes.contains("?") {
    expect row.prefers.contains("Y") and row.prefers.contains("N")
  }

  if row.tosses.contains("Y") or row.tosses.contains("N") {
    expect row.proposes.count("?") >= size - tolerated
  }
}

// Each preference comes from that node's coin, or else from a proposal.
fn check_next_round(row: Row, next: Row) {
  for id, letter in next.prefers.bytes {
    if letter == 'x' { continue }
    expect if row.tosses[id] == '.' { row.proposes.has(letter) } else { row.tosses[id] == letter }
  }
}

type Votes = List<Vote> where 1 <= it.size <= 7

test "a printed history follows the rules, and its verdict follows from its rows" (
  votes: Votes,
  coins: Coins,
  strategy: Strategy,
  setup_seed: Int,
) {
  var rng = random.new(setup_seed), crashes: Crashes = Map()
  tolerated = (votes.size - 1) / 2
  for _ in 0..rng.between(0, tolerated) { crashes[rng.below(votes.size)] = rng.between(1, 4) }
  limit = rng.between(2, 9)
  start = Cluster.new(Membership { size: votes.size, tolerated }, votes, limit, crashes)
  text = of(simulation.run(start, coins, strategy), coins)
  lines = text.lines()
  rows = read_rows(lines[2..lines.size - 1])

  for index, row in rows {
    check_round(row, tolerated)
    if rows.get(index + 1) is some(next) { check_next_round(row, next) }
    if coins.kind is :shared { expect not (row.tosses.has('Y') and row.tosses.has('N')) }
  }

  decisions = rows.map(row => row.decides).join("")
  expect not (decisions.has('Y') and decisions.has('N'))

  is_waiting = List.filled_by(votes.size, id => {
    rows.all(row => row.decides[id] == '.') and not is_down(crashes, id, rows.size + 1)
  })

  verdict_line = lines[lines.size - 1]
  if is_waiting.has(true) {
    expect rows.size == limit
      and verdict_line.starts_with("Undecided at the limit of {limit} rounds.")
  } else {
    word = if decisions.has('Y') { "yes" } else { "no" }
    expect verdict_line.starts_with("Decided {word} in round {rows.size}.")
  }
}
