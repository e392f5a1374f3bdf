import ./messages { Vote }
import ./node { Decision }

fn decided(vote: Vote, round: Round) -> Outcome { :decided(Decision { vote, round }) }

// Returns the figures for these runs, under a limit of 10 rounds.
fn figures(outcomes: [Outcome]) -> Text {
  var comparison = Comparison.new(10)
  for outcome in outcomes { comparison.add(:shared, outcome) }
  comparison.report().lines()[2].trim_prefix("shared coin").words().list().join(" ")
}

test "counts the runs by how they ended, and rounds the mean" {
  expect figures([decided(:yes, 4), decided(:no, 2), decided(:yes, 8)]) == "3 2 1 0 2 4.7 8"
  expect figures([decided(:no, 10)]) == "1 0 1 0 10 10.0 10"
}

test "an undecided run makes the mean and the most into lower bounds" {
  expect figures([decided(:yes, 2), :undecided, decided(:no, 2)]) == "3 1 1 1 2 >4.6 >10"
  expect figures([:undecided, :undecided]) == "2 0 0 2 >10 >10.0 >10"
}
