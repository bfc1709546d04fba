// Works out what the report says, so that all that's left to the report is the wording.
import big { Nat }
import ./odds { Odds }
import ./procedure { Outcome }

// An outcome, and its chance over the denominator of the Odds.
pub data Row { outcome: Outcome, weight: Nat }

spec fn comes_before(a: Outcome, b: Outcome) -> Bool {
  match a {
    :threshold(level) => if b is :threshold(other) { level < other } else { true }
    :no_response => b == :inconclusive
    :inconclusive => false
  }
}

fn rank(outcome: Outcome) -> (Int, Int) {
  match outcome {
    :threshold(level) => (0, level)
    :no_response => (1, 0)
    :inconclusive => (2, 0)
  }
}

// The thresholds that can happen, from quiet to loud, and then an inconclusive test in any case.
pub fn distribution(odds: Odds) -> List<Row> {
  claim every outcome: Outcome {
    result.any(row => row.outcome == outcome)
      == (odds.weights.has(outcome) or outcome == :inconclusive)
  }

  claim every row in result { row.weight.value() == odds.weight_of(row.outcome) }
  claim every row in result { row.weight.value() > 0 or row.outcome == :inconclusive }
  claim every at in 1..result.size { comes_before(result[at - 1].outcome, result[at].outcome) }
  claim result.sum(row => row.weight.value()) == odds.denominator.value()

  var rows = odds.weights.entry_list().map(entry => Row { outcome: entry.key, weight: entry.value })
  if not odds.weights.has(:inconclusive) {
    rows.push(Row { outcome: :inconclusive, weight: Nat.zero() })
  }

  rows.sort_by(row => rank(row.outcome))
  rows
}
