// Why merging histories changes no answer.
part of odds

spec fn Histories.total(self) -> Int { total(@running.entry_list()) + total(@ended.entry_list()) }

spec fn running_answer(running: [MapEntry<Progress, Nat>], query: Query) -> Int {
  running.sum(entry => entry.value.value() * query.answer(Test.running(entry.key)))
}

// The weighted sum of all these tests' answers. Playing a tone leaves it the same.
spec fn Histories.answer(self, query: Query) -> Int {
  running_answer(@running.entry_list(), query)
    + weight_for(@ended.entry_list(), query.question) * query.one()
}

// What tones with this weight add to an answer.
spec fn length_answer(tones: Int, query: Query) -> Int {
  if query.question is :length { tones * query.one() } else { 0 }
}

spec fn is_merged<K: Key + Copy>(
  before: [MapEntry<K, Nat>],
  after: [MapEntry<K, Nat>],
  key: K,
  weight: Int,
) -> Bool {
  if weight == 0 { return identical(after, before) }
  merged = map_get(after, key) else return false
  earlier = if map_get(before, key) is some(was) { was.value() } else { 0 }
  identical(after, map_with_entry(before, key, merged)) and merged.value() == earlier + weight
}

spec fn is_scaled(
  before: [MapEntry<Outcome, Nat>],
  after: [MapEntry<Outcome, Nat>],
  factor: Int,
) -> Bool {
  total(after) == total(before) * factor and every question: Question {
    weight_for(after, question) == weight_for(before, question) * factor
  }
}

// `after` stands for the ended tests of `before` and those that were `played`, a tone later.
spec fn keeps_answer(
  before: Histories,
  played: [MapEntry<Progress, Nat>],
  after: Histories,
  query: Query,
) -> Bool {
  query.tones_left > 0
    and weight_for(before.ended.entry_list(), query.question) * query.one()
        + running_answer(played, query)
      == after.answer(Query { ..query, tones_left: query.tones_left - 1 })
        + length_answer(total(played), query)
}

// These histories, with the tones that they've played, answer as the whole test does from its
// start.
spec fn is_on_course(histories: Histories, tones: Int, query: Query) -> Bool {
  Query { ..query, tones_left: query.procedure.cap }.answer(Test.running(query.procedure.begin()))
    == histories.answer(query) + length_answer(tones, query)
}

proof fn merging_adds_weight(
  before: [MapEntry<Outcome, Nat>],
  after: [MapEntry<Outcome, Nat>],
  outcome: Outcome,
  weight: Int,
  question: Question,
) {
  require is_merged(before, after, outcome, weight)
  claim weight_for(after, question)
    == weight_for(before, question) + if question == :chance_of(outcome) { weight } else { 0 }
}

proof fn merging_adds_answer(
  before: [MapEntry<Progress, Nat>],
  after: [MapEntry<Progress, Nat>],
  progress: Progress,
  weight: Int,
  query: Query,
) {
  require is_merged(before, after, progress, weight)
  claim running_answer(after, query)
    == running_answer(before, query) + weight * query.answer(Test.running(progress))

  if map_get(after, progress) is some(merged) {
    map_sum_with(
      before,
      progress,
      merged,
      entry => entry.value.value() * query.answer(Test.running(entry.key)),
    )
  }
}

proof fn adding_adds_answers(before: Histories, after: Histories, test: Test, weight: Int) {
  require match test {
    :running(progress) => identical(after.ended, before.ended)
      and is_merged(before.running.entry_list(), after.running.entry_list(), progress, weight)
    :ended(outcome) => identical(after.running, before.running)
      and is_merged(before.ended.entry_list(), after.ended.entry_list(), outcome, weight)
  }

  claim every query: Query {
    after.answer(query) == before.answer(query) + weight * query.answer(test)
  } by {
    match test {
      :running(progress) => merging_adds_answer(
        before.running.entry_list(),
        after.running.entry_list(),
        progress,
        weight,
        query,
      )
      :ended(outcome) => merging_adds_weight(
        before.ended.entry_list(),
        after.ended.entry_list(),
        outcome,
        weight,
        query.question,
      )
    }
  }
}

// `after` is `before`, with one more running test moved on by a tone.
spec fn plays_one(
  before: Histories,
  after: Histories,
  progress: Progress,
  weight: Int,
  query: Query,
) -> Bool {
  if query.tones_left == 0 { return false }
  later = Query { ..query, tones_left: query.tones_left - 1 }
  after.answer(later) + length_answer(weight, query)
    == before.answer(later) + weight * query.answer(Test.running(progress))
}

proof fn both_replies_play_one(
  before: Histories,
  after: Histories,
  progress: Progress,
  weight: Int,
  split: Split,
  query: Query,
) {
  require query.tones_left > 0 and query.responder.split_at(progress.level) == split

  spec later = Query { ..query, tones_left: query.tones_left - 1 }
  spec responded = later.answer(known_after(query.procedure, progress, :response, later.tones_left))
  spec missed = later.answer(known_after(query.procedure, progress, :miss, later.tones_left))

  require after.answer(later)
    == before.answer(later)
      + weight * split.response.value() * responded
      + weight * split.miss.value() * missed

  claim plays_one(before, after, progress, weight, query)
}

proof fn one_more_keeps_answer(
  start: Histories,
  played: [MapEntry<Progress, Nat>],
  entry: MapEntry<Progress, Nat>,
  before: Histories,
  after: Histories,
  query: Query,
) {
  require keeps_answer(start, played, before, query)
  require plays_one(before, after, entry.key, entry.value.value(), query)
  claim keeps_answer(start, played + [entry], after, query)
}

proof fn running_at_cap(running: [MapEntry<Progress, Nat>], query: Query) {
  require query.tones_left == 0
  claim running_answer(running, query)
    == if query.question == :chance_of(:inconclusive) { total(running) } else { 0 }
}

proof fn ends_exact(last: Histories, odds: Odds, query: Query) {
  require query.tones_left == 0 or last.running.is_empty()
  require query.tones_left <= query.procedure.cap
  require is_on_course(last, odds.tones.value(), query)
  require is_merged(
    last.ended.entry_list(),
    odds.weights.entry_list(),
    :inconclusive,
    total(last.running.entry_list()),
  )
  require odds.denominator.value()
    == query.responder.scale.value().power(query.procedure.cap - query.tones_left)
  claim odds.is_exact(query.procedure, query.responder, query.question)

  if query.tones_left == 0 { running_at_cap(last.running.entry_list(), query) }
  merging_adds_weight(
    last.ended.entry_list(),
    odds.weights.entry_list(),
    :inconclusive,
    total(last.running.entry_list()),
    query.question,
  )
  power_of_sum(
    query.responder.scale.value(),
    query.procedure.cap - query.tones_left,
    query.tones_left,
  )

  prove weight_for(last.ended.entry_list(), :length) == 0
}
