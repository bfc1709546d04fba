// Lets the cores tell each other which of their numbered jobs are no longer needed.

// Only the first job that fails is reported, so those after it needn't be finished.
pub locked port Cutoff = FirstFailure { record_failure, is_needed }

pub type FirstFailure { job: Int? = none }

pub fn FirstFailure.new() -> FirstFailure { FirstFailure {} }

pub fn FirstFailure.record_failure(edit self, job: Int) { @job = min(@job else job, job) }

pub fn FirstFailure.is_needed(self, job: Int) -> Bool { job <= (@job else job) }
