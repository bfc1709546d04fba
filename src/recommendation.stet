// Chooses among the procedures that have been assessed.
import ./assessment { Assessment }
import ./fraction { at_most }
import ./trial { Limits }

// Returns the position of the shortest procedure that meets the limits. A tie goes to the first.
pub fn recommend(assessments: [Assessment], limits: Limits) -> Size? {
  claim (result is none) == every assessment in assessments { not assessment.is_eligible(limits) }
  claim if result is some(chosen) {
    chosen < assessments.size and assessments[chosen].is_eligible(limits)
  }

  claim if result is some(chosen) {
    every other in assessments {
      if other.is_eligible(limits) {
        at_most(assessments[chosen].average_tones, other.average_tones)
      }
    }
  }

  // Any that comes earlier and meets the limits is longer.
  claim if result is some(chosen) {
    every i in 0..chosen {
      if assessments[i].is_eligible(limits) {
        not at_most(assessments[i].average_tones, assessments[chosen].average_tones)
      }
    }
  }

  var best: Size? = none
  for at, assessment in assessments {
    invariant (best is none) == every i in 0..at { not assessments[i].is_eligible(limits) }
    invariant if best is some(leader) {
      leader < at and assessments[leader].is_eligible(limits) and every i in 0..at {
        if assessments[i].is_eligible(limits) {
          at_most(assessments[leader].average_tones, assessments[i].average_tones)
            and (leader <= i
              or not at_most(assessments[i].average_tones, assessments[leader].average_tones))
        }
      }
    }

    if not assessment.meets(limits) { continue }
    if best is some(leader)
        and assessments[leader].average_tones.is_at_most(assessment.average_tones) {
      continue
    }

    best = at
  }

  best
}
