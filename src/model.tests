// A slow model of the whole computation, which keeps each history in full and merges nothing. It
// shares types with the real code, and must never call its functions.
import big { Nat }
import ./fraction { Chance, Fraction }
import ./listener { Band, Levels, Listener }
import ./procedure { AscendingRule, Level, Outcome, Procedure, ReversalRule, StoppingRule }
import ./schedule { Schedule }

pub data Tone { level: Int, responded: Bool }

pub fn level_after(procedure: Procedure, history: [Tone]) -> Int {
  last = history.last() else return procedure.start
  var step = if last.responded { procedure.step_down } else { procedure.step_up }
  if procedure.search_step is some(search) and reversal_levels(history).is_empty() { step = search }
  moved = if last.responded { last.level - step } else { last.level + step }
  moved.clamp(procedure.quietest, procedure.loudest)
}

fn ascending_threshold(rule: AscendingRule, history: [Tone]) -> Int? {
  level = (try history.last()).level
  var replies = List<Bool>()
  for at in 1..history.size {
    if history[at].level == level and not history[at - 1].responded {
      replies.push(history[at].responded)
    }
  }

  counted = if rule.window is some(window) { replies.last_items(window) } else { replies[..] }
  if counted.count(responded => responded) >= rule.responses { level } else { none }
}

fn reversal_levels(history: [Tone]) -> List<Int> {
  var levels = List<Int>()
  for at in 1..history.size {
    if history[at].responded != history[at - 1].responded { levels.push(history[at].level) }
  }

  levels
}

fn reversal_threshold(rule: ReversalRule, history: [Tone]) -> Int? {
  levels = reversal_levels(history)
  if levels.size < rule.reversals { return none }

  // The lowest whole level that's not below the average.
  averaged = levels.last_items(rule.averaged)
  var level = try averaged.min()
  while level * averaged.size < averaged.sum() { level += 1 }
  level
}

// Returns none if the test goes on.
pub fn outcome_after(procedure: Procedure, history: [Tone]) -> Outcome? {
  threshold = match procedure.rule {
    :ascending(rule) => ascending_threshold(rule, history)
    :reversals(rule) => reversal_threshold(rule, history)
  }

  if threshold is some(level) { return :threshold(Level(level)) }

  if history.size >= procedure.edge_tones {
    latest = history.last_items(procedure.edge_tones)
    if latest.all(tone => tone.level == procedure.quietest and tone.responded) {
      return :threshold(procedure.quietest)
    }

    if latest.all(tone => tone.level == procedure.loudest and not tone.responded) {
      return :no_response
    }
  }

  if history.size == procedure.cap { :cap_reached } else { none }
}

type Few = i32 where 1 <= it <= 3
type Step = i32 where 1 <= it <= 4
type Distance = i32 where 0 <= it <= 6
type Spare = i32 where 0 <= it <= 2

// A procedure with so few levels that histories often come back to one.
pub data SmallProcedure {
  room_below: Distance,
  room_above: Distance,
  step_down: Step,
  step_up: Step,
  search_step: Step?,
  counts_reversals: Bool,
  needed: Few,
  spare: Spare?,
  edge_tones: Few,
}

pub fn SmallProcedure.with_cap(self, cap: Int) -> Procedure {
  rule: StoppingRule = if @counts_reversals {
    :reversals(ReversalRule { reversals: @needed + (@spare else 0), averaged: @needed })
  } else {
    :ascending(AscendingRule { responses: @needed, window: @spare.map(n => @needed + n) })
  }

  Procedure {
    name: "Small",
    quietest: -@room_below,
    loudest: @room_above,
    start: 0,
    step_down: @step_down,
    step_up: @step_up,
    search_step: @search_step,
    rule,
    edge_tones: @edge_tones,
    cap: i32(cap),
    pass_level: 0,
  }
}

type Floor = i32 where -10 <= it <= 25
type Span = i32 where 40 <= it <= 100
type Fives = i32 where 1 <= it <= 4

// A procedure of the size that's really used. It only takes its stopping rules from `rules`.
pub data RealProcedure {
  quietest: Floor,
  span: Span,
  start_above: u8,
  fives_down: Fives,
  fives_up: Fives,
  fives_searching: Fives?,
  rules: SmallProcedure,
}

pub fn RealProcedure.with_cap(self, cap: Int) -> Procedure {
  Procedure {
    ..@rules.with_cap(cap),
    quietest: @quietest,
    loudest: @quietest + @span,
    start: @quietest + i32(@start_above) % (@span + 1),
    step_down: 5 * @fives_down,
    step_up: 5 * @fives_up,
    search_step: @fives_searching.map(fives => 5 * fives),
  }
}

type Thirds = Int where 0 <= it <= 3

// It's over 1, like a chance that's left out of a study.
fn zero() -> Chance {
  Fraction { numerator: Nat.zero(), denominator: Nat.from_u64(1) }
}

type EarlyTone = Int where 2 <= it <= 7

// A line such as "lapse from tone 3: 2/3".
pub data Line { tone: EarlyTone, chance: Thirds }

// Of two lines for one tone, only the last is written.
fn schedule_of(first: Chance, lines: [Line]) -> Schedule<Chance> {
  var written = Schedule<Chance> { first }
  for line in lines { written.changes[line.tone] = thirds(line.chance) }
  written
}

fn chance_on(tone: Int, first: Thirds, lines: [Line]) -> Thirds {
  var chance = first
  for passed in 2..=tone {
    for line in lines {
      if line.tone == passed { chance = line.chance }
    }
  }

  chance
}

type Lines = List<Line> where it.size <= 3

// `hears` is repeated up the levels, so hearing needn't improve as tones get louder.
pub data SmallChild {
  guess: Thirds,
  lapse: Thirds,
  tiring: Lines,
  guess_in_lapse: Thirds,
  hears: [Thirds; 4],
}

fn thirds(n: Thirds) -> Fraction {
  Fraction { numerator: Nat.from_u64(u64(n)), denominator: Nat.from_u64(3) }
}

pub fn SmallChild.listener(self) -> Listener {
  var bands = List<Band>()
  for level in -6..=6 {
    levels = Levels { low: Level(level), high: Level(level) }
    bands.push(Band { levels, chance: thirds(@hears[level.floor_mod(4)]) })
  }

  Listener {
    name: "Small",
    truth: :should_pass,
    guess: thirds(@guess),
    lapse: schedule_of(thirds(@lapse), @tiring),
    guess_in_lapse: thirds(@guess_in_lapse),
    gives_up: schedule_of(zero(), []),
    bands,
  }
}

// Throws a three-sided die each for attention, hearing and guessing, and counts the ways to
// respond.
pub fn SmallChild.ways_to_respond(self, tone: Int, level: Int) -> Int {
  var ways = 0
  for throw in 0..27 {
    attends = throw % 3 >= chance_on(tone, @lapse, @tiring)
    hears = throw / 3 % 3 < @hears[level.floor_mod(4)]
    guesses = throw / 9 < if attends { @guess } else { @guess_in_lapse }
    if (attends and hears) or guesses { ways += 1 }
  }

  ways
}

type Threshold = i32 where 0 <= it <= 70

// A child who only hesitates within 5 dB of their threshold, so that a long test nearly always
// has few enough histories to list.
pub data SteadyChild { threshold: Threshold }

pub fn SteadyChild.listener(self) -> Listener {
  edges = [-100, @threshold - 5, @threshold, @threshold + 5, 200]
  bands = List.filled_by(4, at => {
    Band { levels: Levels { low: edges[at], high: edges[at + 1] - 1 }, chance: thirds(at) }
  })

  Listener {
    name: "Steady",
    truth: :should_pass,
    guess: thirds(0),
    lapse: schedule_of(zero(), []),
    guess_in_lapse: thirds(0),
    gives_up: schedule_of(zero(), []),
    bands,
  }
}

pub fn SteadyChild.ways_to_respond(self, level: Int) -> Int {
  9 * ((level - @threshold).floor_div(5) + 2).clamp(0, 3)
}

// Counts out of `all_ways`, which is the number of ways that the dice for all the tones can fall.
pub data Counts { all_ways: Nat, outcomes: Map<Outcome, Nat> = Map(), tones: Nat = Nat.zero() }

fn times(number: Nat, factor: Int) -> Nat { number.mul(Nat.from_u64(u64(factor))) }

fn Counts.record(edit self, outcome: Outcome, ways: Nat, tones: Int) {
  if ways.is_zero() { return }
  edit count = @outcomes.get_or_insert(outcome, Nat.zero())
  count = count.add(ways)
  @tones = @tones.add(times(ways, tones))
}

// The model fails at this many, which takes it about a second.
const max_histories = 500_000

pub data TooManyHistories {}

// Follows each history of replies on its own, for a child whose ways to respond, out of 27, depend
// only on the tone's number and level. That leaves out spells and giving up, but reaches much
// longer caps than `list_with_attention` can.
pub fn count_by_replies(procedure: Procedure, ways_to_respond: fn(Int, Int) -> Int) -> Counts {
  powers = List.filled_by(procedure.cap + 1, tones => Nat.from_u64(27).pow(tones))
  var counts = Counts { all_ways: powers[procedure.cap] }
  var unexplored: List<(List<Tone>, Nat)> = [([], powers[0])], explored = 0
  while unexplored.pop() is some((history, ways)) {
    if ways.is_zero() { continue }
    explored += 1
    if explored > max_histories { fail TooManyHistories {} }

    if outcome_after(procedure, history) is some(outcome) {
      // The dice for the tones that weren't played can fall in any way.
      counts.record(outcome, ways.mul(powers[procedure.cap - history.size]), history.size)
      continue
    }

    level = level_after(procedure, history)
    responding = ways_to_respond(history.size + 1, level)
    unexplored.push((history + [Tone { level, responded: true }], times(ways, responding)))
    unexplored.push((history + [Tone { level, responded: false }], times(ways, 27 - responding)))
  }

  counts
}

type Staying = Int where 0 <= it <= 2

// A child who may also give up, and have spells. `staying` is in thirds.
pub data RestlessChild { small: SmallChild, staying: Staying?, giving_up: Lines }

pub fn RestlessChild.listener(self) -> Listener {
  spell = @staying.map(stays => Fraction {
    numerator: Nat.from_u64(3),
    denominator: Nat.from_u64(u64(3 - stays)),
  })

  Listener { ..@small.listener(), spell, gives_up: schedule_of(zero(), @giving_up) }
}

// Each tone has dice for giving up, attention, hearing and guessing. With chances in thirds, the
// chance of drifting off is always a whole number of eighteenths.
const attention_sides = 18
pub const throws_per_tone = 3 * attention_sides * 3 * 3

pub fn RestlessChild.lapse_on(self, tone: Int) -> Thirds {
  chance_on(tone, @small.lapse, @small.tiring)
}

// Tries every side of the die, for a D with L(n) = L(n-1) × S + (1 - L(n-1)) × D.
fn RestlessChild.ways_to_drift(self, stays: Staying, tone: Int) -> Int? {
  before = @lapse_on(tone - 1)
  for ways in 0..=attention_sides {
    if 18 * @lapse_on(tone) == 6 * before * stays + (3 - before) * ways { return ways }
  }

  none
}

pub fn RestlessChild.first_misfit(self) -> Int? {
  stays = try @staying
  for tone in 2..20 {
    if @ways_to_drift(stays, tone) is none { return tone }
  }

  none
}

// A study is refused if a spell doesn't fit, so this gives up lapse lines until it does.
pub fn RestlessChild.fitted(self) -> RestlessChild {
  var child = self
  while child.first_misfit() is not none {
    if child.small.tiring.pop() is none { child.small.lapse = 1 }
  }

  child
}

fn RestlessChild.ways_to_lapse(self, lapses: [Bool]) -> Int {
  tone = lapses.size + 1
  (some(stays), some(was_lapse)) = (@staying, lapses.last()) else return 6 * @lapse_on(tone)
  if was_lapse { 6 * stays } else { @ways_to_drift(stays, tone) else panic("the spell fits") }
}

// Out of the 9 throws for hearing and guessing.
fn RestlessChild.ways_to_respond(self, level: Int, is_lapse: Bool) -> Int {
  if is_lapse { return 3 * @small.guess_in_lapse }
  hears = @small.hears[level.floor_mod(4)]
  3 * hears + (3 - hears) * @small.guess
}

// One history of replies and attention, with the number of ways that it can come about.
data Path { tones: List<Tone>, lapses: List<Bool>, ways: Nat }

// `running` has the replies of each history that wasn't ended by a threshold or given up before its
// last tone, and `played` has the levels of all the tones.
pub data Listing { counts: Counts, running: List<List<Tone>> = [], played: Set<Int> = Set() }

// Follows each history of replies and attention on its own, since in a spell one tone's attention
// bears on the next. Unlike `count_by_replies`, it covers spells and giving up. But each tone may
// multiply the histories by four, so it only reaches short caps.
pub fn RestlessChild.list_with_attention(self, procedure: Procedure) -> Listing {
  powers = List.filled_by(procedure.cap + 1, tones => Nat.from_u64(throws_per_tone).pow(tones))
  var listing = Listing { counts: Counts { all_ways: powers[procedure.cap] } }
  var unexplored: List<Path> = [Path { tones: [], lapses: [], ways: powers[0] }]
  while unexplored.pop() is some(path) {
    if path.ways.is_zero() { continue }
    played = path.tones.size
    outcome = outcome_after(procedure, path.tones)
    if outcome is none or outcome == :cap_reached { listing.running.push(path.tones) }

    in_full = path.ways.mul(powers[procedure.cap - played])
    if outcome is some(ending) {
      listing.counts.record(ending, in_full, played)
      continue
    }

    tone = played + 1
    leaves = chance_on(tone, 0, @giving_up)
    unplayed = times(powers[procedure.cap - tone], leaves * throws_per_tone / 3)
    listing.counts.record(:gave_up, path.ways.mul(unplayed), played)
    if leaves == 3 { continue }

    level = level_after(procedure, path.tones)
    _ = listing.played.add(level)
    lapsing = @ways_to_lapse(path.lapses)
    for (is_lapse, attention) in [(true, lapsing), (false, attention_sides - lapsing)] {
      responding = @ways_to_respond(level, is_lapse)
      for (responded, reply) in [(true, responding), (false, 9 - responding)] {
        unexplored.push(Path {
          tones: path.tones + [Tone { level, responded }],
          lapses: path.lapses + [is_lapse],
          ways: times(path.ways, (3 - leaves) * attention * reply),
        })
      }
    }
  }

  listing
}
