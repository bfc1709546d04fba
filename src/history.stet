// The definition of a procedure's rules, which only proofs use. It looks at the whole history of a
// test, and forgets nothing. It must never call the code that it defines.
part of procedure

pub data Tone { level: Level, reply: Reply }

spec fn without_last(history: [Tone]) -> [Tone] { history[..max(history.size - 1, 0)] }

spec fn last_reply(history: [Tone]) -> Reply? { history.last()?.reply }

// The last `count` items, or all of them if there are fewer.
spec fn latest<T: Exact>(items: [T], count: Int) -> [T] {
  items[(items.size - count).clamp(0, items.size)..]
}

// The levels of the tones whose reply differed from the one before.
spec fn reversal_levels(history: [Tone]) -> [Level] {
  tone = history.last() else return []
  earlier = without_last(history)
  is_reversal = last_reply(earlier) is some(reply) and reply != tone.reply
  if is_reversal { reversal_levels(earlier) + [tone.level] } else { reversal_levels(earlier) }
}

// The replies to the tones at this level that followed a miss.
spec fn ascending_replies(history: [Tone], level: Level) -> [Reply] {
  tone = history.last() else return []
  earlier = without_last(history)
  if tone.level == level and last_reply(earlier) == :miss {
    ascending_replies(earlier, level) + [tone.reply]
  } else {
    ascending_replies(earlier, level)
  }
}

// How many times in a row this tone and reply have just come up.
spec fn run_of(history: [Tone], tone: Tone) -> Int {
  claim result >= 0

  if history.last() == tone { run_of(without_last(history), tone) + 1 } else { 0 }
}

// A search lasts until the first reversal.
spec fn Procedure.search_step_after(self, history: [Tone]) -> Count? {
  if reversal_levels(history).is_empty() { @search_step } else { none }
}

// The level of the next tone.
pub spec fn Procedure.level_after(self, history: [Tone]) -> Level {
  tone = history.last() else return @start
  search_step = @search_step_after(history)
  match tone.reply {
    :response => max(tone.level - (search_step else @step_down), @quietest)
    :miss => min(tone.level + (search_step else @step_up), @loudest)
  }
}

// The history once the next tone has had this reply.
pub spec fn Procedure.extended(self, history: [Tone], reply: Reply) -> [Tone] {
  history + [Tone { level: @level_after(history), reply }]
}

spec fn responses_in(replies: [Reply]) -> Int { replies.count(reply => reply == :response) }

// These replies to one level's ascending tones are enough.
spec fn AscendingRule.is_met(self, replies: [Reply]) -> Bool {
  counted = if @window is some(window) { latest(replies, window) } else { replies }
  responses_in(counted) >= @responses
}

spec fn AscendingRule.threshold_after(self, history: [Tone]) -> Level? {
  tone = history.last() else return none
  if tone.reply != :response or last_reply(without_last(history)) != :miss { return none }
  if @is_met(ascending_replies(history, tone.level)) { tone.level } else { none }
}

spec fn ReversalRule.threshold_of(self, levels: [Level]) -> Level? {
  if levels.size < @reversals { return none }
  Level.of(latest(levels, @averaged).sum().ceil_div(@averaged))
}

// The threshold, if the last tone meets the stopping rule.
spec fn Procedure.threshold_after(self, history: [Tone]) -> Level? {
  match @rule {
    :ascending(rule) => rule.threshold_after(history)
    :reversals(rule) => rule.threshold_of(reversal_levels(history))
  }
}

// What's recorded if the last tone ends the test, leaving the cap aside.
pub spec fn Procedure.outcome_after(self, history: [Tone]) -> Outcome? {
  if @threshold_after(history) is some(level) { return :threshold(level) }
  if run_of(history, Tone { level: @quietest, reply: :response }) >= @edge_tones {
    return :threshold(@quietest)
  }

  if run_of(history, Tone { level: @loudest, reply: :miss }) >= @edge_tones {
    :no_response
  } else {
    none
  }
}
