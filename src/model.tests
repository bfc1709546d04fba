// A slow model of the whole computation, which keeps each history in full and merges nothing. It
// shares types with the real code, and must never call its functions.
import big { Nat }
import ./fraction { Fraction }
import ./listener { Band, Levels, Listener }
import ./procedure { AscendingRule, Level, Outcome, Procedure, ReversalRule, StoppingRule }

pub data Tone { level: Int, responded: Bool }

pub fn level_after(procedure: Procedure, history: [Tone]) -> Int {
  last = history.last() else return procedure.start
  var step = if last.responded { procedure.step_down } else { procedure.step_up }
  if procedure.search_step is some(search) and reversal_levels(history).is_empty() { step = search }
  moved = if last.responded { last.level - step } else { last.level + step }
  moved.clamp(procedure.quietest, procedure.loudest)
}

fn ascending_threshold(rule: AscendingRule, history: [Tone]) -> Int? {
  level = (try history.last()).level
  var replies = List<Bool>()
  for at in 1..history.size {
    if history[at].level == level and not history[at - 1].responded {
      replies.push(history[at].responded)
    }
  }

  counted = if rule.window is some(window) { replies.last_items(window) } else { replies[..] }
  if counted.count(responded => responded) >= rule.responses { level } else { none }
}

fn reversal_levels(history: [Tone]) -> List<Int> {
  var levels = List<Int>()
  for at in 1..history.size {
    if history[at].responded != history[at - 1].responded { levels.push(history[at].level) }
  }

  levels
}

fn reversal_threshold(rule: ReversalRule, history: [Tone]) -> Int? {
  levels = reversal_levels(history)
  if levels.size < rule.reversals { return none }

  // The lowest whole level that's not below the average.
  averaged = levels.last_items(rule.averaged)
  var level = try averaged.min()
  while level * averaged.size < averaged.sum() { level += 1 }
  level
}

// Returns none if the test goes on.
pub fn outcome_after(procedure: Procedure, history: [Tone]) -> Outcome? {
  threshold = match procedure.rule {
    :ascending(rule) => ascending_threshold(rule, history)
    :reversals(rule) => reversal_threshold(rule, history)
  }

  if threshold is some(level) { return :threshold(Level(level)) }

  if history.size >= procedure.edge_tones {
    latest = history.last_items(procedure.edge_tones)
    if latest.all(tone => tone.level == procedure.quietest and tone.responded) {
      return :threshold(procedure.quietest)
    }

    if latest.all(tone => tone.level == procedure.loudest and not tone.responded) {
      return :no_response
    }
  }

  if history.size == procedure.cap { :inconclusive } else { none }
}

type Few = i32 where 1 <= it <= 3
type Step = i32 where 1 <= it <= 4
type Distance = i32 where 0 <= it <= 6
type Spare = i32 where 0 <= it <= 2

// A procedure with so few levels that histories often come back to one.
pub data SmallProcedure {
  room_below: Distance,
  room_above: Distance,
  step_down: Step,
  step_up: Step,
  search_step: Step?,
  counts_reversals: Bool,
  needed: Few,
  spare: Spare?,
  edge_tones: Few,
}

pub fn SmallProcedure.with_cap(self, cap: Int) -> Procedure {
  rule: StoppingRule = if @counts_reversals {
    :reversals(ReversalRule { reversals: @needed + (@spare else 0), averaged: @needed })
  } else {
    :ascending(AscendingRule { responses: @needed, window: @spare.map(n => @needed + n) })
  }

  Procedure {
    name: "Small",
    quietest: -@room_below,
    loudest: @room_above,
    start: 0,
    step_down: @step_down,
    step_up: @step_up,
    search_step: @search_step,
    rule,
    edge_tones: @edge_tones,
    cap: i32(cap),
    pass_level: 0,
  }
}

type Thirds = Int where 0 <= it <= 3

// `hears` is repeated up the levels, so hearing needn't improve as tones get louder.
pub data SmallChild { guess: Thirds, lapse: Thirds, hears: [Thirds; 4] }

fn thirds(n: Thirds) -> Fraction {
  Fraction { numerator: Nat.from_u64(u64(n)), denominator: Nat.from_u64(3) }
}

pub fn SmallChild.listener(self) -> Listener {
  var bands = List<Band>()
  for level in -6..=6 {
    levels = Levels { low: Level(level), high: Level(level) }
    bands.push(Band { levels, chance: thirds(@hears[level.floor_mod(4)]) })
  }

  Listener {
    name: "Small",
    truth: :should_pass,
    guess: thirds(@guess),
    lapse: thirds(@lapse),
    bands,
  }
}

// Throws a three-sided die each for attention, hearing and guessing, and counts the ways to
// respond.
fn SmallChild.ways_to_respond(self, level: Int) -> Int {
  var ways = 0
  for throw in 0..27 {
    attends = throw % 3 >= @lapse
    hears = throw / 3 % 3 < @hears[level.floor_mod(4)]
    guesses = throw / 9 < @guess
    if attends and (hears or guesses) { ways += 1 }
  }

  ways
}

// Counts out of the 27 to the power `cap` ways that the dice can fall.
pub data Counts { outcomes: Map<Outcome, Int> = Map(), tones: Int = 0 }

fn Counts.explore(edit self, procedure: Procedure, child: SmallChild, history: [Tone], ways: Int) {
  if ways == 0 { return }
  if outcome_after(procedure, history) is some(outcome) {
    @outcomes.get_or_insert(outcome, 0) += ways
    @tones += ways * history.size
    return
  }

  level = level_after(procedure, history)
  responding = ways / 27 * child.ways_to_respond(level)
  @explore(procedure, child, history + [Tone { level, responded: true }], responding)
  @explore(procedure, child, history + [Tone { level, responded: false }], ways - responding)
}

pub fn count_histories(procedure: Procedure, child: SmallChild) -> Counts {
  var counts = Counts {}
  counts.explore(procedure, child, [], 27.pow(procedure.cap))
  counts
}
