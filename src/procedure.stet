// The rules of a stepwise hearing test: which tone comes next, when to stop, and who passes.
part history, proofs/procedure

// A loudness in dB.
pub type Level = i32

// A step in dB, or a number of tones or responses.
pub type Count = i32 where it > 0

pub data Procedure {
  name: Text,
  quietest: Level,
  loudest: Level,
  start: Level,
  step_down: Count,
  step_up: Count,
  // The step in both directions until the first reversal, if the test begins with a coarse search.
  search_step: Count? = none,
  rule: StoppingRule,
  // This many responses in a row at the quietest level, or misses at the loudest, end the test.
  edge_tones: Count,
  cap: Count,
  // The highest threshold that passes.
  pass_level: Level,
} where quietest <= start <= loudest

pub type StoppingRule = ascending(AscendingRule) | reversals(ReversalRule)

// Stops at a level once it has had this many responses among its last `window` ascending tones, or
// among all of them if there's no window. A tone is ascending if it follows a miss.
pub data AscendingRule { responses: Count, window: Count? }

// Stops at this many reversals, and averages the levels of the last few. A tone is a reversal if
// its reply differs from the one before.
pub data ReversalRule { reversals: Count, averaged: Count } where averaged <= reversals

pub type Reply = response | miss

// `no_response` is a threshold above the loudest level.
pub type Outcome = threshold(Level) | no_response | gave_up | cap_reached

pub type Decision = pass | refer | inconclusive

pub type Test = running(Progress) | ended(Outcome)

// What a test remembers of its history. Histories with equal Progress are merged, so it keeps only
// what the rules look at, and in one fixed order.
pub data Progress {
  // The level of the next tone.
  level: Level,
  last_reply: Reply? = none,
  // The procedure's search step, until the first reversal.
  search_step: Count?,
  // The responses in a row at the quietest level, or the misses in a row at the loudest.
  edge_run: i32 = 0,
  // For an ascending rule. They're in order of level, and then of age.
  marks: List<Mark> = [],
  // For a reversal rule.
  reversals: Reversals = Reversals {},
}

// `level_total` only covers the reversals that will be averaged.
pub data Reversals { count: i32 = 0, level_total: Int = 0 }

// A response to an ascending tone that's still in its level's window. `age` counts the ascending
// tones at that level since, and stays 0 if there's no window.
pub data Mark { level: Level, age: i32 }

pub fn Procedure.begin(self) -> Progress {
  claim @stands_for(:running(result), [], @cap)

  Progress { level: @start, search_step: @search_step }
}

pub fn Procedure.decision(self, outcome: Outcome) -> Decision {
  // Nobody passes without a recorded threshold that's good enough.
  claim (result == :pass) == (outcome is :threshold(level) and level <= @pass_level)
  claim (result == :inconclusive) == (outcome == :gave_up or outcome == :cap_reached)

  match outcome {
    :threshold(level) => if level <= @pass_level { :pass } else { :refer }
    :no_response => :refer
    :gave_up | :cap_reached => :inconclusive
  }
}

// A step that would leave the range stops at its edge.
fn Procedure.next_level(self, level: Level, reply: Reply, search_step: Count?) -> Level {
  match reply {
    :response => Level(max(Int(level) - (search_step else @step_down), Int(@quietest)))
    :miss => Level(min(Int(level) + (search_step else @step_up), Int(@loudest)))
  }
}

fn Procedure.is_against_edge(self, level: Level, reply: Reply) -> Bool {
  match reply {
    :response => level == @quietest
    :miss => level == @loudest
  }
}

fn age_marks(edit marks: List<Mark>, level: Level) {
  require every mark in marks { mark.age < i32.max_value() }
  claim never panics
  claim is_aged(old marks, marks, level)

  for edit mark in marks {
    if mark.level == level { mark.age += 1 }
  }
}

// Records the reply to an ascending tone, and returns true if that makes its level the threshold.
fn AscendingRule.record(self, edit marks: List<Mark>, level: Level, reply: Reply) -> Bool {
  claim result == (reply is :response and marks_at(old marks, level) + 1 >= @responses)
  claim marks.size <= old marks.size + Int(reply is :response)
  claim if @are_in_window(old marks) { @are_in_window(marks) }
  claim every target: Level {
    result or @is_recorded(old marks, marks, Tone { level, reply }, target)
  }

  if reply is :response and marks.count(mark => mark.level == level) + 1 >= @responses {
    return true
  }

  if @window is not none {
    age_marks(edit marks, level)
    prove every target: Level, age: i32 {
      marks_younger(marks, target, age)
        == marks_younger(old marks, target, age - Int(target == level))
    } by {
      aging_shifts_counts(old marks, marks, level, target, age)
    }
  }

  if reply is :response {
    marks.insert(marks.partition_point(mark => mark.level < level), Mark { level, age: 0 })
  }

  // The next ascending tone takes one place in the window itself.
  if @window is some(window) { marks.retain(mark => mark.age < window - 1) }
  false
}

// Records a reversal, and returns the threshold if it was the last. The average is rounded up, so
// that one just above the pass level doesn't pass.
fn ReversalRule.record(self, edit seen: Reversals, level: Level) -> Level? {
  claim every earlier: List<Level> {
    if @tallies(old seen, earlier) {
      result == @threshold_of(earlier + [level])
        and (result is not none or @tallies(seen, earlier + [level]))
    }
  }

  seen.count += 1
  if seen.count > @reversals - @averaged { seen.level_total += level }
  if seen.count < @reversals { return none }
  Level(seen.level_total.ceil_div(@averaged))
}

fn Progress.is_reversal(self, reply: Reply) -> Bool { @last_reply is some(last) and last != reply }

// Records a reply for the stopping rule, and returns the threshold if that meets the rule.
fn Procedure.record(self, edit progress: Progress, reply: Reply) -> Level? {
  claim every history: List<Tone>, tones_left: Int {
    if tones_left > 0 and @remembers(old progress, history, tones_left) {
      result == @threshold_after(@extended(history, reply))
    }
  }

  level = progress.level
  match @rule {
    :ascending(rule) => {
      is_ascending = progress.last_reply == :miss
      if is_ascending and rule.record(edit progress.marks, level, reply) { level } else { none }
    }
    :reversals(rule) => {
      if progress.is_reversal(reply) { rule.record(edit progress.reversals, level) } else { none }
    }
  }
}

// Returns a lower bound on the tones that it takes to play an ascending tone at `target`, starting
// with one at `level`. It's only asked about a Mark, and by then any search is over.
fn Procedure.tones_to_ascend(self, level: Level, target: Level) -> Int {
  rise = Int(target) - level
  if rise >= 0 { return rise.ceil_div(@step_up) + 1 }

  // The child has to get a step below the target, miss there, and be played the target.
  (@step_up - rise).ceil_div(@step_down) + 2
}

// A response at a level that's now out of reach can't matter. Forgetting it lets many more
// histories merge: about 40 times as many, with the usual rule and a cap of 25.
fn Procedure.forget_unreachable(self, edit progress: Progress, tones_left: Int) {
  claim progress == Progress { ..old progress, marks: progress.marks }
  claim progress.marks.size <= (old progress).marks.size
  claim every mark in progress.marks { (old progress).marks.has(mark) }
  claim if progress.level <= @loudest
      and (progress.search_step is none or (old progress).marks.is_empty()) {
    @keeps_reachable((old progress).marks, progress, tones_left)
  }

  progress.marks.retain(mark => @tones_to_ascend(progress.level, mark.level) <= tones_left)
}

// The test has ended just as this history does, or it remembers all of it that can still matter.
pub spec fn Procedure.stands_for(self, test: Test, history: [Tone], tones_left: Int) -> Bool {
  match test {
    :ended(outcome) => @outcome_after(history) == outcome
    :running(progress) =>
      @outcome_after(history) is none and @remembers(progress, history, tones_left)
  }
}

// Returns where a test stands after one more tone, if at most `tones_left` may follow that one.
// Enforcing the cap is left to the caller, who counts the tones.
pub fn Procedure.after(self, progress: Progress, reply: Reply, tones_left: Size) -> Test {
  claim every history: List<Tone> {
    if @remembers(progress, history, tones_left + 1) {
      @stands_for(result, @extended(history, reply), tones_left)
    }
  }

  var next = progress
  if @record(edit next, reply) is some(threshold) { return :ended(:threshold(threshold)) }

  level = progress.level
  if progress.is_reversal(reply) { next.search_step = none }
  next.level = @next_level(level, reply, next.search_step)
  next.last_reply = reply

  earlier_run = if progress.last_reply == reply { progress.edge_run } else { 0 }
  next.edge_run = if @is_against_edge(level, reply) { earlier_run + 1 } else { 0 }
  if next.edge_run >= @edge_tones {
    return :ended(if reply is :response { :threshold(level) } else { :no_response })
  }

  spec recorded = next.marks
  @forget_unreachable(edit next, tones_left)
  prove every history: List<Tone> {
    if @remembers(progress, history, tones_left + 1) {
      @tallies(next, @extended(history, reply), tones_left)
    }
  } by {
    if @rule is :ascending(rule) {
      tone_keeps_marks(self, rule, progress, recorded, next, history, reply, tones_left)
    }
  }

  :running(next)
}
