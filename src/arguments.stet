// The forms in which votes, seeds and crashes are written on the command line.
import ./coins { Seed }
import ./messages { Round, Vote }

// A letter for each node, as in YYN.
pub data Votes { each: List<Vote> } where each.size >= 1

pub Votes is Shown {
  fn text(self) -> Text { @each.map(vote => "{vote.letter}").join("") }
}

pub Votes is FromText {
  misfit = "must have a Y or an N for each node, as in YYN"

  fn read(text: Str) -> Votes? {
    var votes = List<Vote>()
    for letter in text.bytes {
      match letter {
        'Y' | 'y' => votes.push(:yes)
        'N' | 'n' => votes.push(:no)
        else => return none
      }
    }

    if votes.is_empty() { none } else { Votes { each: votes } }
  }
}

// One seed, or a range that includes both of its ends, as in 1..100.
pub data Seeds { first: Seed, last: Seed } where first <= last

pub Seeds is Shown {
  fn text(self) -> Text { "{@first}..{@last}" }
}

pub Seeds is FromText {
  misfit = "must be a 64-bit whole number, or a rising range such as 1..100"

  fn read(text: Str) -> Seeds? {
    (before, after) = text.cut_text("..")
    first = try before.to_int()
    last = try (after else before).to_int()
    if first <= last { Seeds { first, last } } else { none }
  }
}

// A node's position in the votes, from 1, and the first round in which it's silent, as in 2@5.
pub data Crash { position: Int, round: Round } where position >= 1

pub Crash is Shown {
  fn text(self) -> Text { "{@position}@{@round}" }
}

pub Crash is FromText {
  misfit = "must be a node, or a node and a round, counted from 1, as in 2 or 2@5"

  fn read(text: Str) -> Crash? {
    (before, after) = text.cut('@')
    position = try before.to_int()
    round = try Round.of(try (after else "1").to_int())
    if position >= 1 { Crash { position, round } } else { none }
  }
}
