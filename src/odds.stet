// Follows every response history of one listener under one procedure, a tone at a time.
//
// After n tones, each chance is a whole number, its *weight*, over the listener's scale to the
// power n. Histories that leave a test with equal Progress are merged by adding their weights.
import big { Nat }
import ./fraction { Fraction }
import ./listener { Responder, Split }
import ./procedure { Count, Level, Outcome, Procedure, Progress, Test }
import ./unmerged { Query, Question, known_after }

part proofs/odds

// The listener can be played this level, but has no chance for it.
pub data UncoveredLevel { level: Level }

pub type Odds {
  // Only the outcomes that can happen.
  pub readonly weights: Map<Outcome, Nat>,
  // The expected number of tones, as a weight.
  pub readonly tones: Nat,
  pub readonly denominator: Nat,
}
  // The chances of the thresholds and of an inconclusive test total exactly one.
  claim total(@weights.entry_list()) == @denominator.value() and @denominator.value() > 0

spec fn total<K: Key + Copy>(entries: [MapEntry<K, Nat>]) -> Int {
  entries.sum(entry => entry.value.value())
}

spec fn weight_for(ended: [MapEntry<Outcome, Nat>], question: Question) -> Int {
  ended.sum(entry => if question == :chance_of(entry.key) { entry.value.value() } else { 0 })
}

// These odds give the same answer as following each history on its own.
pub spec fn Odds.is_exact(
  self,
  procedure: Procedure,
  responder: Responder,
  question: Question,
) -> Bool {
  query = Query { procedure, responder, tones_left: procedure.cap, question }
  weight = if question is :length {
    @tones.value()
  } else {
    weight_for(@weights.entry_list(), question)
  }

  weight * query.one() == query.answer(Test.running(procedure.begin())) * @denominator.value()
}

pub fn Odds.chance_of(self, is_counted: fn(Outcome) -> Bool) -> Fraction {
  var numerator = Nat.zero()
  for outcome, weight in @weights {
    if is_counted(outcome) { numerator = numerator.add(weight) }
  }

  Fraction { numerator, denominator: @denominator }
}

pub fn Odds.expected_tones(self) -> Fraction {
  Fraction { numerator: @tones, denominator: @denominator }
}

// The weights of the tests that are still running, and of those that have ended.
type Histories { running: Map<Progress, Nat>, ended: Map<Outcome, Nat> }

fn merge<K: Key + Copy>(edit weights: Map<K, Nat>, take key: K, weight: Nat) {
  claim is_merged((old weights).entry_list(), weights.entry_list(), old key, weight.value())
  claim total(weights.entry_list()) == total((old weights).entry_list()) + weight.value()

  if weight.is_zero() { return }
  edit merged = weights.get_or_insert(key, Nat.zero())
  merged = merged.add(weight)
}

fn Histories.add(edit self, take test: Test, weight: Nat) {
  claim @total() == (old self).total() + weight.value()
  claim every query: Query {
    @answer(query) == (old self).answer(query) + weight.value() * query.answer(old test)
  }

  match take test {
    :running(progress) => merge(edit @running, progress, weight)
    :ended(outcome) => merge(edit @ended, outcome, weight)
  }

  proof adding_adds_answers(old self, self, old test, weight.value())
}

fn Histories.running_weight(self) -> Nat {
  claim result.value() == total(@running.entry_list())

  var sum = Nat.zero()
  for _, weight in @running { sum = sum.add(weight) }
  sum
}

fn scaled(ended: Map<Outcome, Nat>, factor: Nat) -> Map<Outcome, Nat> {
  claim is_scaled(ended.entry_list(), result.entry_list(), factor.value())

  var products = Map<Outcome, Nat>()
  for outcome, weight in ended { merge(edit products, outcome, weight.mul(factor)) }
  products
}

// Adds the two histories that follow from a running test, which has `tones_left` before this tone.
fn Histories.add_replies(
  edit self,
  procedure: Procedure,
  responder: Responder,
  tones_left: Count,
  progress: Progress,
  weight: Nat,
) {
  claim if fails UncoveredLevel { level } { responder.split_at(level) is none }
  claim if succeeds {
    @total() == (old self).total() + weight.value() * responder.scale.value()
  }

  claim if succeeds {
    every question: Question {
      plays_one(old self, self, progress, weight.value(), Query {
        procedure,
        responder,
        tones_left,
        question,
      })
    }
  }

  split = responder.split_at(progress.level) else fail UncoveredLevel { level: progress.level }
  @add(procedure.after(progress, :response, tones_left - 1), weight.mul(split.response))
  spec between = self
  @add(procedure.after(progress, :miss, tones_left - 1), weight.mul(split.miss))

  prove split.response.value() + split.miss.value() == responder.scale.value()
  prove every question: Question {
    plays_one(old self, self, progress, weight.value(), Query {
      procedure,
      responder,
      tones_left,
      question,
    })
  } by {
    spec later = Query { procedure, responder, tones_left: tones_left - 1, question }
    prove between.answer(later)
      == (old self).answer(later)
        + weight.value() * split.response.value()
          * later.answer(known_after(procedure, progress, :response, tones_left - 1))
    prove @answer(later)
      == between.answer(later)
        + weight.value() * split.miss.value()
          * later.answer(known_after(procedure, progress, :miss, tones_left - 1))
    both_replies_play_one(old self, self, progress, weight.value(), split, Query {
      procedure,
      responder,
      tones_left,
      question,
    })
  }
}

// Plays one of the `tones_left` tones in each test that's still running.
fn Histories.after_tone(
  self,
  procedure: Procedure,
  responder: Responder,
  tones_left: Count,
) -> Histories {
  claim if fails UncoveredLevel { level } { responder.split_at(level) is none }
  claim if succeeds { result.total() == @total() * responder.scale.value() }
  claim if succeeds {
    every question: Question {
      keeps_answer(self, @running.entry_list(), result, Query {
        procedure,
        responder,
        tones_left,
        question,
      })
    }
  }

  var next = Histories { running: Map(), ended: scaled(@ended, responder.scale) }
  spec var played: [MapEntry<Progress, Nat>] = []
  for progress, weight in @running {
    invariant identical(played + _rest.entry_list(), @running.entry_list())
    invariant next.total() == (total(@ended.entry_list()) + total(played)) * responder.scale.value()
    invariant every question: Question {
      keeps_answer(self, played, next, Query { procedure, responder, tones_left, question })
    }

    spec before = next
    next.add_replies(procedure, responder, tones_left, progress, weight)
    spec entry = MapEntry { key: progress, value: weight }
    prove every question: Question {
      keeps_answer(self, played + [entry], next, Query {
        procedure,
        responder,
        tones_left,
        question,
      })
    } by {
      one_more_keeps_answer(self, played, entry, before, next, Query {
        procedure,
        responder,
        tones_left,
        question,
      })
    }

    spec played = played + [entry]
  }

  next
}

// Counts the tests that are still running as inconclusive.
fn Histories.at_cap(take self) -> Map<Outcome, Nat> {
  claim is_merged(
    (old @ended).entry_list(),
    result.entry_list(),
    :inconclusive,
    total((old @running).entry_list()),
  )
  claim total(result.entry_list()) == (old self).total()

  unfinished = @running_weight()
  merge(edit @ended, :inconclusive, unfinished)
  @ended
}

pub fn follow(procedure: Procedure, responder: Responder) -> Odds {
  claim if fails UncoveredLevel { level } { responder.split_at(level) is none }
  claim if succeeds {
    every question: Question { result.is_exact(procedure, responder, question) }
  }

  var histories = Histories { running: Map(), ended: Map() }
  histories.add(:running(procedure.begin()), Nat.from_u64(1))

  var tones = Nat.zero(), denominator = Nat.from_u64(1), tones_left: i32 = procedure.cap
  while tones_left > 0 and not histories.running.is_empty() {
    invariant histories.total() == denominator.value() and denominator.value() > 0
    invariant denominator.value() == responder.scale.value().power(procedure.cap - tones_left)
    invariant every question: Question {
      is_on_course(histories, tones.value(), Query { procedure, responder, tones_left, question })
    }

    // Each test that's still running gets one tone longer.
    tones = tones.add(histories.running_weight()).mul(responder.scale)
    denominator = denominator.mul(responder.scale)
    histories = histories.after_tone(procedure, responder, tones_left)
    tones_left -= 1
  }

  spec last = histories
  odds = Odds { weights: histories.at_cap(), tones, denominator }
  prove every question: Question { odds.is_exact(procedure, responder, question) } by {
    ends_exact(last, odds, Query { procedure, responder, tones_left, question })
  }

  odds
}
