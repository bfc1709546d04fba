// Works out what the report says, so that all that's left to the report is the wording.
import big { Nat }
import ./assessment { Assessment }
import ./fraction { Fraction, are_equal, at_most }
import ./listener { Truth }
import ./odds { Odds }
import ./procedure { Outcome }
import ./study { Study }
import ./trial { Fault, Limits }

// An outcome, and its chance over the denominator of the Odds.
pub data Row { outcome: Outcome, weight: Nat }

spec fn comes_before(a: Outcome, b: Outcome) -> Bool {
  match a {
    :threshold(level) => if b is :threshold(other) { level < other } else { true }
    :no_response => b == :gave_up or b == :cap_reached
    :gave_up => b == :cap_reached
    :cap_reached => false
  }
}

fn rank(outcome: Outcome) -> (Int, Int) {
  match outcome {
    :threshold(level) => (0, level)
    :no_response => (1, 0)
    :gave_up => (2, 0)
    :cap_reached => (3, 0)
  }
}

// The thresholds that can happen, from quiet to loud, then giving up if it can, and then the cap in
// any case.
pub fn distribution(odds: Odds) -> List<Row> {
  claim every outcome: Outcome {
    result.any(row => row.outcome == outcome)
      == (odds.weights.has(outcome) or outcome == :cap_reached)
  }

  claim every row in result { row.weight.value() == odds.weight_of(row.outcome) }
  claim every row in result { row.weight.value() > 0 or row.outcome == :cap_reached }
  claim every at in 1..result.size { comes_before(result[at - 1].outcome, result[at].outcome) }
  claim result.sum(row => row.weight.value()) == odds.denominator.value()

  var rows = odds.weights.entry_list().map(entry => Row { outcome: entry.key, weight: entry.value })
  if not odds.weights.has(:cap_reached) {
    rows.push(Row { outcome: :cap_reached, weight: Nat.zero() })
  }

  rows.sort_by(row => rank(row.outcome))
  rows
}

// The averages go by numbers of children.
pub fn has_children(study: Study) -> Bool {
  study.listeners.any(listener => listener.children is not none)
}

// The kinds of listener that the study has none of. Each leaves a limit untried.
pub fn missing_kinds(study: Study) -> List<Truth> {
  claim every truth: Truth {
    result.has(truth) == every listener in study.listeners { listener.truth != truth }
  }

  Truth.all.filter(truth => not study.listeners.any(listener => listener.truth == truth))
}

// The highest rate of this fault among all the listeners, however many children they stand for.
pub fn worst_rate(assessment: Assessment, fault: Fault) -> Fraction? {
  spec procedure = assessment.procedure

  // There's a number just when some listener could have had that rate.
  claim (result is not none)
    == any trial in assessment.trials { trial.could_have(procedure, fault) }

  claim if result is some(rate) {
    every trial in assessment.trials { trial.stays_under(procedure, fault, rate) }
  }

  claim if result is some(rate) {
    any trial in assessment.trials { trial.has_rate(procedure, fault, rate) }
  }

  var worst: Fraction? = none, is_tried = false
  for at, trial in assessment.trials {
    // Without this, the proof takes a long search.
    invariant every i in 0..at {
      worst is some(highest) and assessment.trials[i].stays_under(procedure, fault, highest)
    }

    if trial.tries(assessment.procedure, fault) { is_tried = true }
    rate = trial.rate(assessment.procedure, fault)
    if worst is some(highest) and rate.is_at_most(highest) { continue }
    worst = rate
  }

  if is_tried { worst } else { none }
}

// A rate that's over its limit, in the trial at this position.
pub data Breach { trial: Size, fault: Fault, rate: Fraction }

// The rate is that trial's own, and is over its limit.
spec fn Breach.is_real(self, assessment: Assessment, limits: Limits) -> Bool {
  trial = assessment.trials.get(@trial) else return false
  trial.has_rate(assessment.procedure, @fault, @rate)
    and not trial.stays_under(assessment.procedure, @fault, limits.on(@fault))
}

spec fn has_no_repeats(found: [Breach]) -> Bool {
  every j in 0..found.size {
    every i in 0..j {
      found[i].trial != found[j].trial or found[i].fault != found[j].fault
    }
  }
}

// Each limit that the procedure breaks, once for each listener that it's broken for.
pub fn breaches(assessment: Assessment, limits: Limits) -> List<Breach> {
  claim result.is_empty() == assessment.is_eligible(limits)
  claim every breach in result { breach.is_real(assessment, limits) }
  claim every at, trial in assessment.trials {
    every fault: Fault {
      trial.stays_under(assessment.procedure, fault, limits.on(fault))
        or any breach in result { breach.trial == at and breach.fault == fault }
    }
  }

  claim has_no_repeats(result)

  var found = List<Breach>()
  for at, trial in assessment.trials {
    invariant has_no_repeats(found) and every breach in found { breach.trial < at }

    for fault in Fault.all {
      if trial.is_within(assessment.procedure, limits, fault) { continue }
      found.push(Breach { trial: at, fault, rate: trial.rate(assessment.procedure, fault) })
    }
  }

  found
}

// The positions of the others that meet the limits, and are exactly as short as the chosen one.
pub fn ties(assessments: [Assessment], limits: Limits, chosen: Size) -> List<Size> {
  require chosen < assessments.size

  claim every at in result { at < assessments.size }
  claim every i in 1..result.size { result[i - 1] < result[i] }
  claim every at, other in assessments {
    result.has(at)
      == (at != chosen
        and other.is_eligible(limits)
        and are_equal(other.average_tones, assessments[chosen].average_tones))
  }

  shortest = assessments[chosen].average_tones
  var tied = List<Size>()
  for at, other in assessments {
    if at != chosen and other.meets(limits) and other.average_tones.is_equal_to(shortest) {
      tied.push(at)
    }
  }

  tied
}
