// Why a Progress holds all of a history that can still matter.
part of procedure

// An ascending rule's marks.

spec fn marks_at(marks: [Mark], level: Level) -> Int { marks.count(mark => mark.level == level) }

spec fn marks_younger(marks: [Mark], level: Level, age: Int) -> Int {
  marks.count(mark => mark.level == level and mark.age < age)
}

spec fn AscendingRule.are_in_window(self, marks: [Mark]) -> Bool {
  if @window is some(window) {
    every mark in marks { 0 <= mark.age < window - 1 }
  } else {
    true
  }
}

// The marks at this level stand for the responses among these replies that the rule may yet count.
spec fn AscendingRule.tallies(self, marks: [Mark], level: Level, replies: [Reply]) -> Bool {
  opaque

  window = @window else return marks_at(marks, level) == responses_in(replies)
  every age in 0..Int(window) {
    marks_younger(marks, level, age) == responses_in(latest(replies, age))
  }
}

spec fn is_aged(before: [Mark], after: [Mark], level: Level) -> Bool {
  after.size == before.size and every at, mark in before {
    after[at].level == mark.level and after[at].age == mark.age + Int(mark.level == level)
  }
}

proof fn aging_shifts_counts(before: [Mark], after: [Mark], level: Level, target: Level, age: Int) {
  require is_aged(before, after, level)
  claim marks_younger(after, target, age)
    == marks_younger(before, target, age - Int(target == level))
}

proof fn one_more_reply(replies: [Reply], reply: Reply, count: Int) {
  require count > 0
  claim responses_in(latest(replies + [reply], count))
    == responses_in(latest(replies, count - 1)) + Int(reply == :response)
}

proof fn marks_decide(rule: AscendingRule, marks: [Mark], level: Level, replies: [Reply]) {
  about rule.tallies(marks, level, replies)
  claim if rule.are_in_window(marks) and rule.tallies(marks, level, replies) {
    rule.is_met(replies + [Reply.response]) == (marks_at(marks, level) + 1 >= rule.responses)
  } by {
    if rule.window is some(window) { one_more_reply(replies, :response, window) }
  }
}

// What recording a reply does to the number of marks at `target` that are younger than `age`.
spec fn AscendingRule.is_recorded(
  self,
  before: [Mark],
  after: [Mark],
  tone: Tone,
  target: Level,
) -> Bool {
  added = Int(target == tone.level and tone.reply == :response)
  window = @window else return marks_at(after, target) == marks_at(before, target) + added
  every age in 1..Int(window) {
    marks_younger(after, target, age)
      == marks_younger(before, target, age - Int(target == tone.level)) + added
  }
}

proof fn recording_keeps_tally(
  rule: AscendingRule,
  before: [Mark],
  after: [Mark],
  tone: Tone,
  target: Level,
  replies: [Reply],
) {
  require rule.are_in_window(after) and rule.is_recorded(before, after, tone, target)
  require rule.tallies(before, target, replies)
  claim rule.tallies(
    after,
    target,
    if target == tone.level { replies + [tone.reply] } else { replies },
  )

  if rule.window is some(window) and target == tone.level {
    prove every age in 1..Int(window) {
      marks_younger(after, target, age) == responses_in(latest(replies + [tone.reply], age))
    }
  }
}

// A reversal rule's total.

spec fn ReversalRule.tallies(self, seen: Reversals, levels: [Level]) -> Bool {
  opaque

  seen.count == levels.size
    and levels.size < @reversals
    and seen.level_total == latest(levels, levels.size - (@reversals - @averaged)).sum()
}

proof fn total_is_of_levels(rule: ReversalRule, seen: Reversals, levels: [Level]) {
  spec added = max(seen.count - (rule.reversals - rule.averaged), 0)

  require rule.tallies(seen, levels)

  claim 0 <= seen.count < rule.reversals
  claim added * i32.min_value() <= seen.level_total <= added * i32.max_value()
}

// Which levels are still in reach.

// It's false only if none of the next `tones` tones can be an ascending one at `target`.
spec fn Procedure.may_ascend(self, progress: Progress, target: Level, tones: Int) -> Bool {
  opaque

  rise = target - progress.level
  if progress.search_step is not none { return true }
  if rise == 0 and progress.last_reply == :miss { return tones >= 1 }
  if rise >= @step_up or target >= @loudest { return rise <= (tones - 1) * @step_up }
  @step_up - rise <= (tones - 2) * @step_down
}

// A level that's out of reach never comes back into it.
proof fn reach_only_shrinks(
  procedure: Procedure,
  before: Progress,
  after: Progress,
  reply: Reply,
  target: Level,
  tones: Int,
) {
  require tones >= 0 and procedure.quietest <= before.level <= procedure.loudest
  require procedure.is_moved(before, after, reply)
  require procedure.may_ascend(after, target, tones)
  claim procedure.may_ascend(before, target, tones + 1)
}

// A whole Progress.

// All but the stopping rule's part.
spec fn Procedure.tracks(self, progress: Progress, history: [Tone]) -> Bool {
  progress.level == @level_after(history)
    and @quietest <= progress.level <= @loudest
    and progress.last_reply == last_reply(history)
    and progress.search_step == @search_step_after(history)
    and progress.edge_run == @edge_run_after(history)
    and progress.edge_run < @edge_tones
}

spec fn Procedure.edge_run_after(self, history: [Tone]) -> Int {
  run_of(history, Tone { level: @quietest, reply: :response })
    + run_of(history, Tone { level: @loudest, reply: :miss })
}

spec fn Procedure.tallies(self, progress: Progress, history: [Tone], tones_left: Int) -> Bool {
  match @rule {
    :ascending(rule) => rule.are_in_window(progress.marks) and every target: Level {
      if @may_ascend(progress, target, tones_left) {
        rule.tallies(progress.marks, target, ascending_replies(history, target))
      }
    }
    :reversals(rule) => rule.tallies(progress.reversals, reversal_levels(history))
  }
}

// This Progress stands for this history, as long as at most `tones_left` more tones are played.
pub spec fn Procedure.remembers(
  self,
  progress: Progress,
  history: [Tone],
  tones_left: Int,
) -> Bool {
  opaque

  @tracks(progress, history)
    and @tallies(progress, history, tones_left)
    and progress.marks.size <= history.size
    and (progress.search_step is none or progress.marks.is_empty())
}

spec fn has_same_marks(before: [Mark], after: [Mark], target: Level) -> Bool {
  marks_at(after, target) == marks_at(before, target) and every age: i32 {
    marks_younger(after, target, age) == marks_younger(before, target, age)
  }
}

spec fn Procedure.keeps_reachable(self, before: [Mark], after: Progress, tones_left: Int) -> Bool {
  every target: Level {
    if @may_ascend(after, target, tones_left) { has_same_marks(before, after.marks, target) }
  }
}

// What a tone does to a Progress, apart from the stopping rule's part.
spec fn Procedure.is_moved(self, before: Progress, after: Progress, reply: Reply) -> Bool {
  is_reversal = before.last_reply is some(last) and last != reply
  after.last_reply == reply
    and after.search_step == (if is_reversal { none } else { before.search_step })
    and after.level == @next_level(before.level, reply, after.search_step)
}

proof fn tone_keeps_marks(
  procedure: Procedure,
  rule: AscendingRule,
  before: Progress,
  recorded: [Mark],
  after: Progress,
  history: [Tone],
  reply: Reply,
  tones_left: Int,
) {
  spec tone = Tone { level: before.level, reply }

  require procedure.rule == :ascending(rule) and tones_left >= 0
  require procedure.remembers(before, history, tones_left + 1)
  require procedure.is_moved(before, after, reply) and rule.are_in_window(recorded)
  require if before.last_reply == :miss {
    every target: Level { rule.is_recorded(before.marks, recorded, tone, target) }
  } else {
    recorded == before.marks
  }

  require procedure.keeps_reachable(recorded, after, tones_left)

  claim every target: Level {
    if procedure.may_ascend(after, target, tones_left) {
      rule.tallies(after.marks, target, ascending_replies(history + [tone], target))
    }
  } by {
    // The target was in reach a tone ago too, so none of its marks has been forgotten.
    reach_only_shrinks(procedure, before, after, reply, target, tones_left)
    if before.last_reply == :miss {
      recording_keeps_tally(
        rule,
        before.marks,
        recorded,
        tone,
        target,
        ascending_replies(history, target),
      )
    }
  }
}

// No step of a test can overflow or panic, whatever numbers were entered.
pub proof fn after_returns(
  procedure: Procedure,
  progress: Progress,
  history: [Tone],
  reply: Reply,
  tones_left: Size,
) {
  require procedure.remembers(progress, history, tones_left + 1) and history.size < procedure.cap
  claim procedure.after(progress, reply, tones_left) returns _

  if procedure.rule is :reversals(rule) {
    total_is_of_levels(rule, progress.reversals, reversal_levels(history))
  }
}
