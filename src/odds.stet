// Follows every response history of one listener under one procedure, a tone at a time.
//
// After n tones, each chance is a whole number, its *weight*, over the product of the listener's
// scales for those tones. Histories that leave a test with equal Progress are merged by adding
// their weights.
import big { Nat }
import ./fraction { Fraction }
import ./listener { Phase, Responder, Split }
import ./procedure { Level, Outcome, Procedure, Progress, Reply, Test, Tone, after_returns }
import ./weights { Attention, Factors, Weights }

part unmerged, proofs/odds

// The most merged histories that may be running after any tone.
pub type HistoryLimit = Int where it >= 1

// README.md says how much memory this takes, and which studies it has to let through.
pub const default_max_histories: HistoryLimit = 500_000

// The listener can be played this level, but has no chance for it.
pub data UncoveredLevel { level: Level }

pub data TooManyHistories {}

// The caller no longer needed the odds.
pub data Abandoned {}

pub type Odds {
  pub readonly weights: Map<Outcome, Nat>,
  // The expected number of tones, as a weight.
  pub readonly tones: Nat,
  pub readonly denominator: Nat,
}
  // The chances of the thresholds, of giving up and of reaching the cap total exactly one.
  claim total(@weights.entry_list()) == @denominator.value() and @denominator.value() > 0
  // Only the outcomes that can happen have an entry.
  claim are_possible(@weights.entry_list())

spec fn are_possible(entries: [MapEntry<Outcome, Nat>]) -> Bool {
  every entry in entries { entry.value.value() > 0 }
}

spec fn total(entries: [MapEntry<Outcome, Nat>]) -> Int {
  entries.sum(entry => entry.value.value())
}

pub fn Odds.chance_of(self, is_counted: fn(Outcome) -> Bool) -> Fraction {
  claim result.denominator == @denominator
  claim result.numerator.value() == @weights.entry_list()
    .sum(entry => if is_counted(entry.key) { entry.value.value() } else { 0 })

  var numerator = Nat.zero()
  for outcome, weight in @weights {
    if is_counted(outcome) { numerator = numerator.add(weight) }
  }

  @value_of(numerator)
}

pub fn Odds.value_of(self, weight: Nat) -> Fraction {
  claim result.stands_for(weight.value(), @denominator.value())

  Fraction { numerator: weight, denominator: @denominator }
}

pub fn Odds.expected_tones(self) -> Fraction { @value_of(@tones) }

// A point in the test, which all the running histories have reached.
type Stage { procedure: Procedure, responder: Responder, tones_left: Size }

// The listener's chances for the next tone.
fn Stage.next_phase(self) -> read Phase {
  claim identical(result, @phase())

  @responder.phases.on(@procedure.cap - @tones_left + 1)
}

// The weights of the tests that are still running, and of those that have ended.
type Histories { running: Map<Progress, Weights>, ended: Map<Outcome, Nat> }
  claim every _, weights in @running { weights.total() > 0 }
  claim are_possible(@ended.entry_list())

fn merge(edit weights: Map<Outcome, Nat>, outcome: Outcome, weight: Nat) {
  claim is_merged((old weights).entry_list(), weights.entry_list(), outcome, weight.value())
  claim total(weights.entry_list()) == total((old weights).entry_list()) + weight.value()
  claim if are_possible((old weights).entry_list()) { are_possible(weights.entry_list()) }

  if weight.is_zero() { return }
  edit merged = weights.get_or_insert(outcome, Nat.zero())
  merged = merged.add(weight)
}

fn Histories.add(edit self, take test: Test, take weights: Weights) {
  claim @total() == (old self).total() + (old weights).total()
  claim adds_answers(old self, self, old test, old weights)

  if weights.is_zero() { return }
  match take test {
    :running(progress) => @running.get_or_insert(progress, Weights.zero()).add(weights)
    :ended(outcome) => merge(edit @ended, outcome, weights.sum())
  }

  proof adding_adds_answers(old self, self, old test, old weights)
}

fn Histories.at_start(procedure: Procedure) -> Histories {
  var histories = Histories { running: Map(), ended: Map() }
  histories.add(:running(procedure.begin()), Weights {
    clear: Nat.from_u64(1),
    in_spell: Nat.zero(),
  })

  histories
}

fn Histories.running_weight(self) -> Nat {
  claim result.value() == running_total(@running.entry_list())

  var sum = Nat.zero()
  for _, weights in @running { sum = sum.add(weights.clear).add(weights.in_spell) }
  sum
}

fn Histories.ended_weight(self) -> Nat {
  claim result.value() == total(@ended.entry_list())

  var sum = Nat.zero()
  for _, weight in @ended { sum = sum.add(weight) }
  sum
}

// This is quicker than `running_weight`, since there are so few outcomes.
fn Histories.running_out_of(self, whole: Nat) -> Nat {
  proved require whole.value() == @total()
  claim result.value() == running_total(@running.entry_list())

  whole.checked_sub(@ended_weight()) else panic("those that have ended are a part of the whole")
}

fn scaled(ended: Map<Outcome, Nat>, factor: Nat) -> Map<Outcome, Nat> {
  claim is_scaled(ended.entry_list(), result.entry_list(), factor.value())
  claim are_possible(result.entry_list())

  var products = Map<Outcome, Nat>()
  for outcome, weight in ended { merge(edit products, outcome, weight.mul(factor)) }
  products
}

// Adds the two histories that follow from a running test.
fn Histories.add_replies(
  edit self,
  stage: Stage,
  phase: Phase,
  progress: Progress,
  weights: Weights,
) {
  require stage.tones_left > 0
  proved require identical(phase, stage.phase())
  claim if fails UncoveredLevel { level } {
    level == progress.level and stage.phase().split_at(level) is none
  }

  claim if succeeds {
    @total() == (old self).total() + weights.total() * phase.goes_on.value()
      and plays_one(old self, self, stage, progress, weights)
  }

  split = phase.split_at(progress.level) else fail UncoveredLevel { level: progress.level }
  later = stage.tones_left - 1
  @add(stage.procedure.after(progress, :response, later), weights.times(split.response))
  spec between = self
  @add(stage.procedure.after(progress, :miss, later), weights.times(split.miss))

  // The two replies share out all of this history's weight.
  prove split.shares_out(phase.goes_on)
  proof both_replies_play_one(old self, between, self, stage, progress, weights, split)
}

// Plays one tone in each test that's still running, unless the child gives up first.
fn Histories.after_tone(take self, stage: Stage) -> Histories {
  require stage.tones_left > 0
  claim if fails UncoveredLevel { level } {
    stage.phase().split_at(level) is none
      and stage.phase().goes_on.value() > 0
      and any progress, _ in (old @running) { progress.level == level }
  }

  claim if succeeds {
    result.total() == (old self).total() * stage.phase().scale.value()
      and keeps_answers(old self, result, stage)
  }

  phase = stage.next_phase()
  var next = Histories { running: Map(), ended: scaled(@ended, phase.scale) }
  if not phase.gives_up.is_zero() {
    merge(edit next.ended, :gave_up, @running_weight().mul(phase.gives_up))
  }

  // A tone that's never played needs no chance for its level.
  if phase.goes_on.is_zero() {
    proof nothing_is_played(next, stage, self)
    proof tone_keeps_answers(self, next, next, stage)
    return next
  }

  spec unplayed = next
  spec var played: [MapEntry<Progress, Weights>] = []

  // Each history is freed once it has been played, so that two tones' weights aren't held in full.
  for progress, weights in take @running {
    invariant next.total() == unplayed.total() + running_total(played) * phase.goes_on.value()
    invariant plays_all(unplayed, next, stage, played)

    spec before = next
    next.add_replies(stage, phase, progress, weights)
    spec entry = MapEntry { key: progress, value: weights }
    proof one_more_is_played(unplayed, before, next, stage, played, entry)
    spec played = played + [entry]
  }

  prove identical(played, (old @running).entry_list())
  proof tone_keeps_answers(old self, unplayed, next, stage)
  next
}

// Counts the tests that are still running as inconclusive.
fn Histories.at_cap(take self) -> Map<Outcome, Nat> {
  claim is_merged(
    (old @ended).entry_list(),
    result.entry_list(),
    :cap_reached,
    running_total((old @running).entry_list()),
  )
  claim total(result.entry_list()) == (old self).total()

  unfinished = @running_weight()
  merge(edit @ended, :cap_reached, unfinished)
  @ended
}

// To a proof, this is also none if `after_tone` panics.
fn Histories.known_after_tone(self, stage: Stage) -> Histories? {
  @after_tone(stage) catch _ { return none }
}

// The most that are running at once, from here until they have all ended, or one gets stuck.
spec fn Histories.peak(self, stage: Stage) -> Int {
  opaque

  decreases stage.tones_left
  claim result >= @running.size

  if stage.tones_left == 0 or @running.is_empty() { return @running.size }
  next = @known_after_tone(stage) else return @running.size
  max(@running.size, next.peak(stage.later()))
}

// The most merged histories that would be running after any tone, if nothing limited them.
pub spec fn peak_histories(procedure: Procedure, responder: Responder) -> Int {
  Histories.at_start(procedure).peak(Stage { procedure, responder, tones_left: procedure.cap })
}

// Before each tone, it asks whether the odds are still needed.
pub fn follow(
  procedure: Procedure,
  responder: Responder,
  max_histories: HistoryLimit,
  is_needed: fn() -> Bool,
) -> Odds {
  claim if succeeds { peak_histories(procedure, responder) <= max_histories }
  claim if fails TooManyHistories {} { peak_histories(procedure, responder) > max_histories }

  // It refuses just when this listener can really be played a level that they have no chance for.
  claim if fails UncoveredLevel { level } {
    gets_stuck(procedure, responder, level) and any tone in 1..=Int(procedure.cap) {
      responder.phases.in_force(tone).split_at(level) is none
    }
  }

  claim if succeeds {
    every level: Level { not gets_stuck(procedure, responder, level) }
  }

  claim if succeeds {
    every question: Question { result.is_exact(procedure, responder, question) }
  }

  var histories = Histories.at_start(procedure)
  var stage = Stage { procedure, responder, tones_left: procedure.cap }
  var tones = Nat.zero(), denominator = Nat.from_u64(1)
  while stage.tones_left > 0 and not histories.running.is_empty() {
    invariant identical(stage.procedure, procedure) and identical(stage.responder, responder)

    // The tones that are left count down from the cap.
    invariant stage.tones_left <= procedure.cap

    // After each tone, the weights share out the denominator, and still give the same answers.
    invariant histories.total() == denominator.value() and denominator.value() > 0
    invariant denominator.value() * stage.one() == stage.start().one()
    invariant is_on_course(histories, tones.value(), stage)
    invariant histories.running.size <= max_histories
    invariant (histories.peak(stage) > max_histories)
      == (peak_histories(procedure, responder) > max_histories)

    if not is_needed() { fail Abandoned {} }

    spec before = histories
    spec tones_before = tones.value()
    proof gaps_are_real(before, tones_before, stage)

    // Each test that's still running gets one tone longer, if the child goes on.
    phase = stage.next_phase()
    tones = tones.mul(phase.scale).add(histories.running_out_of(denominator).mul(phase.goes_on))
    denominator = denominator.mul(phase.scale)
    histories = histories.after_tone(stage)
    if histories.running.size > max_histories { fail TooManyHistories {} }

    // The prover can find this step by itself, but only after a long search.
    proof tone_stays_on_course(before, histories, stage, tones_before, tones.value())
    stage.tones_left -= 1
  }

  spec last = histories
  odds = Odds { weights: histories.at_cap(), tones, denominator }
  proof ends_exact(last, odds, stage)
  proof exact_odds_have_no_gap(odds, procedure, responder)
  odds
}
