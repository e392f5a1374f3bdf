// Compares how many rounds each kind of coin took, over all the seeds.
import unicode
import ./coins { Kind }
import ./messages { Round }
import ./simulation { Outcome }

// The runs with one kind of coin. The rounds are those of the runs that decided.
type Totals {
  yes: Int = 0,
  no: Int = 0,
  undecided: Int = 0,
  rounds: Int = 0,
  fewest: Round? = none,
  most: Round? = none,
  outcomes: ProofOnly<List<Outcome>> = proof_only([]),
}
  claim @yes == @outcomes.count(outcome => outcome is :decided(last) and last.vote is :yes)
  claim @no == @outcomes.count(outcome => outcome is :decided(last) and last.vote is :no)
  claim @undecided == @outcomes.count(outcome => outcome is :undecided)
  claim @yes + @no + @undecided == @outcomes.size
  claim @rounds == @outcomes.sum(outcome => rounds_taken(outcome) else 0)
  claim every outcome in @outcomes {
    if rounds_taken(outcome) is some(taken) {
      @fewest is some(fewest) and @most is some(most) and fewest <= taken <= most
    }
  }
  claim @fewest is none or any outcome in @outcomes { rounds_taken(outcome) == @fewest }
  claim @most is none or any outcome in @outcomes { rounds_taken(outcome) == @most }

spec fn rounds_taken(outcome: Outcome) -> Round? {
  if outcome is :decided(last) { last.round } else { none }
}

fn Totals.add(edit self, outcome: Outcome) {
  @outcomes = proof_only(@outcomes + [outcome])
  match outcome {
    :undecided => @undecided += 1
    :decided(decision) => {
      if decision.vote is :yes { @yes += 1 } else { @no += 1 }
      @rounds += decision.round
      @fewest = min(@fewest else decision.round, decision.round)
      @most = max(@most else decision.round, decision.round)
    }
  }
}

pub type Comparison { round_limit: Round, by_kind: Map<Kind, Totals> = Map() }

pub fn Comparison.new(round_limit: Round) -> Comparison { Comparison { round_limit } }

// The outcomes that one kind of coin's totals stand for.
pub spec fn Comparison.outcomes(self, kind: Kind) -> [Outcome] {
  if @by_kind.get(kind) is some(totals) { totals.outcomes } else { [] }
}

pub fn Comparison.add(edit self, kind: Kind, outcome: Outcome) {
  // A run counts once, and only for its own kind of coin.
  claim @outcomes(kind) == (old self).outcomes(kind) + [outcome]
  claim every other: Kind {
    other == kind or @outcomes(other) == (old self).outcomes(other)
  }

  @by_kind.get_or_insert(kind, Totals {}).add(outcome)
}

pub fn Comparison.report(self) -> Text {
  var rows: List<List<Text>> = [["", "runs", "yes", "no", "undecided", "fewest", "mean", "most"]]
  for kind, totals in @by_kind { rows.push(totals.row(kind, @round_limit)) }
  columns =
    unicode.format_table(rows, [:left, :right, :right, :right, :right, :right, :right, :right])
  "How the runs ended, and how many rounds they took\n{columns}"
}

// An undecided run would have taken more rounds than the limit. Leaving it out would flatter the
// slower coin, so each figure that it affects is shown as a lower bound.
fn Totals.row(self, kind: Kind, round_limit: Round) -> List<Text> {
  runs = @yes + @no + @undecided
  over_limit = ">{round_limit}"
  fewest = if @fewest is some(round) { "{round}" } else { over_limit }
  most = if @most is some(round) and @undecided == 0 { "{round}" } else { over_limit }
  mean = if @undecided == 0 {
    in_tenths((10 * @rounds + runs / 2) / runs)
  } else {
    ">{in_tenths(10 * (@rounds + @undecided * round_limit) / runs)}"
  }

  [kind.title, "{runs}", "{@yes}", "{@no}", "{@undecided}", fewest, mean, most]
}

fn in_tenths(tenths: Int) -> Text { "{tenths / 10}.{tenths % 10}" }
