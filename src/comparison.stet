// Compares how many rounds each kind of coin took, over all the seeds.
import unicode
import ./coins { Kind }
import ./messages { Round }
import ./simulation { Outcome }

// The runs with one kind of coin. The rounds are those of the runs that decided.
type Totals {
  yes: Int = 0,
  no: Int = 0,
  undecided: Int = 0,
  rounds: Int = 0,
  fewest: Round? = none,
  most: Round? = none,
}

pub type Comparison { round_limit: Round, by_kind: Map<Kind, Totals> = Map() }

pub fn Comparison.new(round_limit: Round) -> Comparison { Comparison { round_limit } }

pub fn Comparison.add(edit self, kind: Kind, outcome: Outcome) {
  edit totals = @by_kind.get_or_insert(kind, Totals {})
  match outcome {
    :undecided => totals.undecided += 1
    :decided(decision) => {
      if decision.vote is :yes { totals.yes += 1 } else { totals.no += 1 }
      totals.rounds += decision.round
      totals.fewest = min(totals.fewest else decision.round, decision.round)
      totals.most = max(totals.most else decision.round, decision.round)
    }
  }
}

pub fn Comparison.report(self) -> Text {
  var rows: List<List<Text>> = [["", "runs", "yes", "no", "undecided", "fewest", "mean", "most"]]
  for kind, totals in @by_kind { rows.push(totals.row(kind, @round_limit)) }
  columns =
    unicode.format_table(rows, [:left, :right, :right, :right, :right, :right, :right, :right])
  "How the runs ended, and how many rounds they took\n{columns}"
}

// An undecided run would have taken more rounds than the limit. Leaving it out would flatter the
// slower coin, so each figure that it affects is shown as a lower bound.
fn Totals.row(self, kind: Kind, round_limit: Round) -> List<Text> {
  runs = @yes + @no + @undecided
  over_limit = ">{round_limit}"
  fewest = if @fewest is some(round) { "{round}" } else { over_limit }
  most = if @most is some(round) and @undecided == 0 { "{round}" } else { over_limit }
  mean = if @undecided == 0 {
    in_tenths((10 * @rounds + runs / 2) / runs)
  } else {
    ">{in_tenths(10 * (@rounds + @undecided * round_limit) / runs)}"
  }

  [kind.title, "{runs}", "{@yes}", "{@no}", "{@undecided}", fewest, mean, most]
}

fn in_tenths(tenths: Int) -> Text { "{tenths / 10}.{tenths % 10}" }
