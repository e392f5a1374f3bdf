// The forms in which votes and seeds are written on the command line.
import ./coins { Seed }
import ./messages { Vote }

// A letter for each node, as in YYN.
pub data Votes { each: List<Vote> } where each.size >= 1

pub Votes is Shown {
  fn text(self) -> Text { @each.map(vote => "{vote.letter}").join("") }
}

pub Votes is FromText {
  misfit = "must have a Y or an N for each node, as in YYN"

  fn read(text: Str) -> Votes? {
    var votes = List<Vote>()
    for letter in text.bytes {
      match letter {
        'Y' | 'y' => votes.push(:yes)
        'N' | 'n' => votes.push(:no)
        else => return none
      }
    }

    if votes.is_empty() { none } else { Votes { each: votes } }
  }
}

// One seed, or a range that includes both of its ends, as in 1..100.
pub data Seeds { first: Seed, last: Seed } where first <= last

pub Seeds is Shown {
  fn text(self) -> Text { "{@first}..{@last}" }
}

pub Seeds is FromText {
  misfit = "must be a 64-bit whole number, or a rising range such as 1..100"

  fn read(text: Str) -> Seeds? {
    (before, after) = text.cut_text("..")
    first = try before.to_int()
    last = try (after else before).to_int()
    if first <= last { Seeds { first, last } } else { none }
  }
}
