// Follows every response history of one listener under one procedure, a tone at a time.
//
// After n tones, each chance is a whole number, its *weight*, over the listener's scale to the
// power n. Histories that leave a test with equal Progress are merged by adding their weights.
import big { Nat }
import ./fraction { Fraction }
import ./listener { Responder }
import ./procedure { Level, Outcome, Procedure, Progress, Test }

// The listener can be played this level, but has no chance for it.
pub data UncoveredLevel { level: Level }

pub type Odds {
  // Only the outcomes that can happen.
  pub readonly weights: Map<Outcome, Nat>,
  // The expected number of tones, as a weight.
  pub readonly tones: Nat,
  pub readonly denominator: Nat,
}
  // The chances of the thresholds and of an inconclusive test total exactly one.
  claim total_weight(@weights) == @denominator.value() and @denominator.value() > 0

spec fn total_weight<K: Key + Copy>(weights: Map<K, Nat>) -> Int {
  weights.entry_list().sum(entry => entry.value.value())
}

pub fn Odds.chance_of(self, is_counted: fn(Outcome) -> Bool) -> Fraction {
  var numerator = Nat.zero()
  for outcome, weight in @weights {
    if is_counted(outcome) { numerator = numerator.add(weight) }
  }

  Fraction { numerator, denominator: @denominator }
}

pub fn Odds.expected_tones(self) -> Fraction {
  Fraction { numerator: @tones, denominator: @denominator }
}

// The weights of the tests that are still running, and of those that have ended.
type Histories { running: Map<Progress, Nat>, ended: Map<Outcome, Nat> }

spec fn Histories.total(self) -> Int { total_weight(@running) + total_weight(@ended) }

fn merge<K: Key + Copy>(edit weights: Map<K, Nat>, take key: K, weight: Nat) {
  claim total_weight(weights) == total_weight(old weights) + weight.value()

  if weight.is_zero() { return }
  edit total = weights.get_or_insert(key, Nat.zero())
  total = total.add(weight)
}

fn Histories.add(edit self, take test: Test, weight: Nat) {
  claim @total() == (old self).total() + weight.value()
  claim if old test is :ended(_) { identical(@running, old @running) }

  match take test {
    :running(progress) => merge(edit @running, progress, weight)
    :ended(outcome) => merge(edit @ended, outcome, weight)
  }
}

fn Histories.running_weight(self) -> Nat {
  claim result.value() == total_weight(@running)

  var total = Nat.zero()
  for _, weight in @running { total = total.add(weight) }
  total
}

fn Histories.after_tone(
  self,
  procedure: Procedure,
  responder: Responder,
  tones_left: Int,
) -> Histories {
  claim if succeeds { result.total() == @total() * responder.scale.value() }

  var next = Histories { running: Map(), ended: Map() }
  for outcome, weight in @ended { next.add(:ended(outcome), weight.mul(responder.scale)) }

  for progress, weight in @running {
    split = responder.split_at(progress.level) else fail UncoveredLevel { level: progress.level }
    next.add(procedure.after(progress, :response, tones_left), weight.mul(split.response))
    next.add(procedure.after(progress, :miss, tones_left), weight.mul(split.miss))
  }

  next
}

pub fn follow(procedure: Procedure, responder: Responder) -> Odds {
  var histories = Histories { running: Map(), ended: Map() }
  histories.add(:running(procedure.begin()), Nat.from_u64(1))

  var tones = Nat.zero(), denominator = Nat.from_u64(1), tones_left = Int(procedure.cap)
  while tones_left > 0 and not histories.running.is_empty() {
    invariant histories.total() == denominator.value() and denominator.value() > 0

    // Each test that's still running gets one tone longer.
    tones = tones.add(histories.running_weight()).mul(responder.scale)
    denominator = denominator.mul(responder.scale)
    tones_left -= 1
    histories = histories.after_tone(procedure, responder, tones_left)
  }

  histories.add(:ended(:inconclusive), histories.running_weight())
  Odds { weights: histories.ended, tones, denominator }
}
