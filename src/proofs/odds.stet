// Why merging histories changes no answer.
part of odds

// To a proof, this is none only if `after` panics.
fn Stage.known_after(self, progress: Progress, reply: Reply) -> Test? {
  @procedure.after(progress, reply, @tones_left - 1)
}

// The same as `unmerged_answer`, from only what a test remembers of its history.
spec fn Stage.answer(self, test: Test?, question: Question) -> Int {
  opaque

  decreases @tones_left
  claim result >= 0

  match test {
    none => 0
    some(:ended(outcome)) => if question == :chance_of(outcome) { @one() } else { 0 }
    some(:running(progress)) => {
      if @tones_left == 0 {
        return if question == :chance_of(:cap_reached) { 1 } else { 0 }
      }

      split = @phase().split_at(progress.level)
        else return if question == :stuck_at(progress.level) { @one() } else { 0 }
      responded = @later().answer(@known_after(progress, :response), question)
      missed = @later().answer(@known_after(progress, :miss), question)
      this_tone = if question is :length { @one() } else { 0 }
      this_tone + split.response.value() * responded + split.miss.value() * missed
    }
  }
}

proof fn forgetting_keeps_answer(stage: Stage, test: Test, history: [Tone], question: Question) {
  spec procedure = stage.procedure

  require procedure.stands_for(test, history, stage.tones_left)
  require history.size + stage.tones_left <= procedure.cap
  decreases stage.tones_left

  claim stage.answer(test, question) == stage.unmerged_answer(history, question)

  if test is :running(progress) and stage.tones_left > 0 {
    prove every reply: Reply {
      stage.later().answer(stage.known_after(progress, reply), question)
        == stage.later().unmerged_answer(procedure.extended(history, reply), question)
    } by {
      after_returns(procedure, progress, history, reply, stage.tones_left - 1)
      next = procedure.after(progress, reply, stage.tones_left - 1)
      forgetting_keeps_answer(stage.later(), next, procedure.extended(history, reply), question)
    }
  }
}

spec fn Histories.total(self) -> Int { total(@running.entry_list()) + total(@ended.entry_list()) }

spec fn running_answer(
  running: [MapEntry<Progress, Nat>],
  stage: Stage,
  question: Question,
) -> Int {
  running.sum(entry => entry.value.value() * stage.answer(Test.running(entry.key), question))
}

// The weighted sum of all these tests' answers.
spec fn Histories.answer(self, stage: Stage, question: Question) -> Int {
  running_answer(@running.entry_list(), stage, question)
    + weight_for(@ended.entry_list(), question) * stage.one()
}

// What tones with this weight add to an answer.
spec fn length_answer(tones: Int, stage: Stage, question: Question) -> Int {
  if question is :length { tones * stage.one() } else { 0 }
}

spec fn is_merged<K: Key + Copy>(
  before: [MapEntry<K, Nat>],
  after: [MapEntry<K, Nat>],
  key: K,
  weight: Int,
) -> Bool {
  if weight == 0 { return identical(after, before) }
  merged = map_get(after, key) else return false
  earlier = if map_get(before, key) is some(was) { was.value() } else { 0 }
  identical(after, map_with_entry(before, key, merged)) and merged.value() == earlier + weight
}

spec fn is_scaled(
  before: [MapEntry<Outcome, Nat>],
  after: [MapEntry<Outcome, Nat>],
  factor: Int,
) -> Bool {
  total(after) == total(before) * factor and every question: Question {
    weight_for(after, question) == weight_for(before, question) * factor
  }
}

// `after` is `before` and one more test.
spec fn adds_answers(before: Histories, after: Histories, test: Test?, weight: Int) -> Bool {
  every stage: Stage, question: Question {
    after.answer(stage, question)
      == before.answer(stage, question) + weight * stage.answer(test, question)
  }
}

// `after` is `before` and one more running test, which has been moved on by a tone.
spec fn plays_one(
  before: Histories,
  after: Histories,
  stage: Stage,
  progress: Progress,
  weight: Int,
) -> Bool {
  every question: Question {
    after.answer(stage.later(), question) + length_answer(weight, stage, question)
      == before.answer(stage.later(), question)
        + weight * stage.answer(Test.running(progress), question)
  }
}

// `after` stands for the ended tests of `before` and those that were `played`, a tone later.
spec fn keeps_answers(
  before: Histories,
  after: Histories,
  stage: Stage,
  played: [MapEntry<Progress, Nat>],
) -> Bool {
  every question: Question {
    weight_for(before.ended.entry_list(), question) * stage.one()
        + running_answer(played, stage, question)
      == after.answer(stage.later(), question) + length_answer(total(played), stage, question)
  }
}

// With the tones that they've played, these histories answer as the whole test does from its start.
spec fn is_on_course(histories: Histories, tones: Int, stage: Stage) -> Bool {
  start = Stage { ..stage, tones_left: stage.procedure.cap }
  every question: Question {
    start.answer(Test.running(stage.procedure.begin()), question)
      == histories.answer(stage, question) + length_answer(tones, stage, question)
  }
}

proof fn merging_adds_weight(
  before: [MapEntry<Outcome, Nat>],
  after: [MapEntry<Outcome, Nat>],
  outcome: Outcome,
  weight: Int,
  question: Question,
) {
  require is_merged(before, after, outcome, weight)
  claim weight_for(after, question)
    == weight_for(before, question) + if question == :chance_of(outcome) { weight } else { 0 }
}

proof fn merging_adds_answer(
  before: [MapEntry<Progress, Nat>],
  after: [MapEntry<Progress, Nat>],
  progress: Progress,
  weight: Int,
  stage: Stage,
  question: Question,
) {
  require is_merged(before, after, progress, weight)
  claim running_answer(after, stage, question)
    == running_answer(before, stage, question)
      + weight * stage.answer(Test.running(progress), question)

  if map_get(after, progress) is some(merged) {
    map_sum_with(
      before,
      progress,
      merged,
      entry => entry.value.value() * stage.answer(Test.running(entry.key), question),
    )
  }
}

proof fn adding_adds_answers(before: Histories, after: Histories, test: Test, weight: Int) {
  require match test {
    :running(progress) => identical(after.ended, before.ended)
      and is_merged(before.running.entry_list(), after.running.entry_list(), progress, weight)
    :ended(outcome) => identical(after.running, before.running)
      and is_merged(before.ended.entry_list(), after.ended.entry_list(), outcome, weight)
  }

  claim adds_answers(before, after, test, weight)

  prove every stage: Stage, question: Question {
    after.answer(stage, question)
      == before.answer(stage, question) + weight * stage.answer(test, question)
  } by {
    match test {
      :running(progress) => merging_adds_answer(
        before.running.entry_list(),
        after.running.entry_list(),
        progress,
        weight,
        stage,
        question,
      )
      :ended(outcome) => merging_adds_weight(
        before.ended.entry_list(),
        after.ended.entry_list(),
        outcome,
        weight,
        question,
      )
    }
  }
}

proof fn both_replies_play_one(
  before: Histories,
  between: Histories,
  after: Histories,
  stage: Stage,
  progress: Progress,
  weight: Int,
  split: Split,
) {
  require stage.tones_left > 0 and stage.phase().split_at(progress.level) == split

  spec responded = stage.known_after(progress, :response)
  spec missed = stage.known_after(progress, :miss)

  require adds_answers(before, between, responded, weight * split.response.value())
  require adds_answers(between, after, missed, weight * split.miss.value())

  claim plays_one(before, after, stage, progress, weight)

  // This is the one place where the definition is unfolded by a tone.
  prove every question: Question {
    stage.answer(Test.running(progress), question)
      == length_answer(1, stage, question)
        + split.response.value() * stage.later().answer(responded, question)
        + split.miss.value() * stage.later().answer(missed, question)
  }
}

proof fn one_more_keeps_answers(
  start: Histories,
  before: Histories,
  after: Histories,
  stage: Stage,
  played: [MapEntry<Progress, Nat>],
  entry: MapEntry<Progress, Nat>,
) {
  require keeps_answers(start, before, stage, played)
  require plays_one(before, after, stage, entry.key, entry.value.value())
  claim keeps_answers(start, after, stage, played + [entry])
}

proof fn tone_stays_on_course(
  before: Histories,
  after: Histories,
  stage: Stage,
  tones_before: Int,
  tones: Int,
) {
  require stage.tones_left > 0 and is_on_course(before, tones_before, stage)
  require keeps_answers(before, after, stage, before.running.entry_list())
  require tones == (tones_before + total(before.running.entry_list())) * stage.phase().scale.value()
  claim is_on_course(after, tones, stage.later())
}

// Every running test has some weight, so one that's at an uncovered level shows a real gap.
proof fn gaps_are_real(histories: Histories, tones: Int, stage: Stage) {
  spec running = histories.running.entry_list()

  require stage.tones_left > 0 and is_on_course(histories, tones, stage)

  claim every entry in running {
    if stage.phase().split_at(entry.key.level) is none {
      gets_stuck(stage.procedure, stage.responder, entry.key.level)
    }
  } by {
    question = Question.stuck_at(entry.key.level)
    start = Stage { ..stage, tones_left: stage.procedure.cap }
    forgetting_keeps_answer(start, Test.running(stage.procedure.begin()), [], question)
    prove stage.answer(Test.running(entry.key), question) > 0
  }
}

proof fn exact_odds_have_no_gap(odds: Odds, procedure: Procedure, responder: Responder) {
  require every question: Question { odds.is_exact(procedure, responder, question) }
  claim every level: Level { not gets_stuck(procedure, responder, level) }
}

proof fn running_at_cap(running: [MapEntry<Progress, Nat>], stage: Stage, question: Question) {
  require stage.tones_left == 0
  claim running_answer(running, stage, question)
    == if question == :chance_of(:cap_reached) { total(running) } else { 0 }
}

proof fn ends_exact(last: Histories, odds: Odds, stage: Stage) {
  spec ended = last.ended.entry_list()
  spec running = last.running.entry_list()

  require stage.tones_left <= stage.procedure.cap
    and (stage.tones_left == 0 or last.running.is_empty())
  require is_on_course(last, odds.tones.value(), stage)
  require is_merged(ended, odds.weights.entry_list(), :cap_reached, total(running))
  require odds.denominator.value() * stage.one() == stage.start().one()

  claim every question: Question { odds.is_exact(stage.procedure, stage.responder, question) } by {
    start = Stage { ..stage, tones_left: stage.procedure.cap }
    forgetting_keeps_answer(start, Test.running(stage.procedure.begin()), [], question)
    if stage.tones_left == 0 { running_at_cap(running, stage, question) }
    merging_adds_weight(ended, odds.weights.entry_list(), :cap_reached, total(running), question)
    prove weight_for(ended, :length) == 0
  }
}
