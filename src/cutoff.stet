// Lets the cores tell each other which of a study's numbered trials are no longer needed.

pub locked port Cutoff = FirstRefusal { record_refusal, is_needed }

// The lowest number among the trials that have been refused so far.
pub type FirstRefusal { lowest_number: Int? = none }

pub fn FirstRefusal.new() -> FirstRefusal { FirstRefusal {} }

pub fn FirstRefusal.record_refusal(edit self, number: Int) {
  // Trials end in any order, so an earlier one may have been refused already.
  if @lowest_number is some(lowest) and lowest < number { return }
  @lowest_number = number
}

// Only the first refusal is reported, so the trials after one can't matter. Those before it are
// still needed, since one of them may be refused too.
pub fn FirstRefusal.is_needed(self, number: Int) -> Bool {
  lowest = @lowest_number else return true
  number <= lowest
}
