// How one procedure fares over all the listeners: its average length, and whether it meets the
// limits.
import big { Nat }
import ./fraction { Fraction }
import ./procedure { Procedure }
import ./trial { Limits, Trial }

part proofs/assessment

// A procedure, with a trial for each listener.
pub type Assessment {
  pub readonly procedure: Procedure,
  pub readonly trials: List<Trial>,
  // The mean of the expected numbers of tones, over all the listeners' children.
  pub readonly average_tones: Fraction,
}
  claim @trials.size > 0 and children_in(@trials) > 0
  claim every common: Nat {
    if is_common_denominator(@trials, common) {
      @average_tones.stands_for(tones_over(@trials, common), common.value() * children_in(@trials))
    }
  }

// The trials' expected numbers of tones can all be written over this denominator.
spec fn is_common_denominator(trials: [Trial], common: Nat) -> Bool {
  every trial in trials { common.value() % trial.odds.denominator.value() == 0 }
}

// Says again, without `headcount`, how many children a trial stands for.
spec fn children_of(trial: Trial) -> Int {
  if trial.listener.children is some(given) { given } else { 1 }
}

spec fn children_in(trials: [Trial]) -> Int { trials.sum(trial => children_of(trial)) }

// The numerator of the tones that all its children are expected to take, when that's written over a
// common denominator.
spec fn trial_tones_over(trial: Trial, common: Nat) -> Int {
  children_of(trial) * trial.odds.tones.value() * (common.value() / trial.odds.denominator.value())
}

spec fn tones_over(trials: [Trial], common: Nat) -> Int {
  trials.sum(trial => trial_tones_over(trial, common))
}

fn trial_tones(trial: Trial) -> Fraction {
  claim every common: Nat {
    if common.value() % trial.odds.denominator.value() == 0 {
      result.stands_for(trial_tones_over(trial, common), common.value())
    }
  }

  trial.odds.expected_tones().mul(fraction.whole(u64(trial.listener.headcount())))
}

// The tones that all these trials' children are expected to take. A sum has the digits of all its
// terms, so adding them one by one would take time that grows with the square of their number.
fn total_tones(trials: [Trial]) -> Fraction {
  require trials.size > 0
  decreases trials.size
  claim every common: Nat {
    if is_common_denominator(trials, common) {
      result.stands_for(tones_over(trials, common), common.value())
    }
  }

  if trials is [trial] { return trial_tones(trial) }
  (first, second) = (trials[..trials.size / 2], trials[trials.size / 2..])
  (earlier, later) = (total_tones(first), total_tones(second))
  total = earlier.add(later)

  prove every common: Nat {
    if is_common_denominator(trials, common) {
      total.stands_for(tones_over(trials, common), common.value())
    }
  } by {
    prove tones_over(trials, common) == tones_over(first, common) + tones_over(second, common)
    fraction.numerators_add(
      earlier,
      later,
      tones_over(first, common),
      tones_over(second, common),
      common.value(),
    )
  }

  total
}

pub fn Assessment.new(take procedure: Procedure, take trials: List<Trial>) -> Assessment {
  require trials.any(trial => trial.listener.headcount() > 0)

  children = trials.sum(trial => u64(trial.listener.headcount()))
  average_tones = total_tones(trials).divided_by(children)
  Assessment { procedure, trials, average_tones }
}

// The limits hold for every listener, even one with no children.
pub spec fn Assessment.is_eligible(self, limits: Limits) -> Bool {
  every trial in @trials { trial.keeps_to(@procedure, limits) }
}

pub fn Assessment.meets(self, limits: Limits) -> Bool {
  claim result == @is_eligible(limits)

  @trials.all(trial => trial.meets(@procedure, limits))
}

// The same trials, with every listener's children multiplied by `factor`.
spec fn are_scaled(trials: [Trial], scaled: [Trial], factor: Int) -> Bool {
  scaled.size == trials.size and every at, trial in trials {
    identical(scaled[at].odds, trial.odds)
      and children_of(scaled[at]) == factor * children_of(trial)
  }
}

// Only the proportions of the children matter. Any common denominator will do to show it.
pub proof fn average_goes_by_proportions(a: Assessment, b: Assessment, factor: Int, common: Nat) {
  require factor > 0 and are_scaled(a.trials, b.trials, factor)
  require common.value() > 0 and is_common_denominator(a.trials, common)
  claim fraction.are_equal(a.average_tones, b.average_tones) by {
    totals_scale(a.trials, b.trials, factor, common, a.trials.size)
    prove is_common_denominator(b.trials, common)
    fraction.factor_cancels(
      a.average_tones,
      b.average_tones,
      tones_over(a.trials, common),
      common.value() * children_in(a.trials),
      factor,
    )
  }
}
