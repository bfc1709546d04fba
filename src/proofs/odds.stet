// Why merging histories changes no answer.
part of odds

// To a proof, this is none only if `after` panics.
fn Stage.known_after(self, progress: Progress, reply: Reply) -> Test? {
  @procedure.after(progress, reply, @tones_left - 1)
}

// The same as `unmerged_answer`, from only what a test remembers of its history.
spec fn Stage.answer(self, test: Test?, attention: Attention, question: Question) -> Int {
  opaque

  decreases @tones_left
  claim result >= 0

  match test {
    none => 0
    some(:ended(outcome)) => if question == :chance_of(outcome) { @one() } else { 0 }
    some(:running(progress)) => {
      if @tones_left == 0 {
        return if question == :chance_of(:cap_reached) { 1 } else { 0 }
      }

      gave_up = @share(@phase().gives_up, question == :chance_of(:gave_up))
      split = @phase().split_at(progress.level)
        else return gave_up + @share(@phase().goes_on, question == :stuck_at(progress.level))
      (responded, response) = (@known_after(progress, :response), split.response.after(attention))
      (missed, miss) = (@known_after(progress, :miss), split.miss.after(attention))
      gave_up
        + @share(@phase().goes_on, question is :length)
        + response.clear.value() * @later().answer(responded, :clear, question)
        + response.in_spell.value() * @later().answer(responded, :in_spell, question)
        + miss.clear.value() * @later().answer(missed, :clear, question)
        + miss.in_spell.value() * @later().answer(missed, :in_spell, question)
    }
  }
}

proof fn forgetting_keeps_answer(
  stage: Stage,
  test: Test,
  history: [Tone],
  attention: Attention,
  question: Question,
) {
  spec procedure = stage.procedure

  require procedure.stands_for(test, history, stage.tones_left)
  require history.size + stage.tones_left <= procedure.cap
  decreases stage.tones_left

  claim stage.answer(test, attention, question)
    == stage.unmerged_answer(history, attention, question)

  if test is :running(progress) and stage.tones_left > 0 {
    prove every reply: Reply, left: Attention {
      stage.later().answer(stage.known_after(progress, reply), left, question)
        == stage.later().unmerged_answer(procedure.extended(history, reply), left, question)
    } by {
      after_returns(procedure, progress, history, reply, stage.tones_left - 1)
      next = procedure.after(progress, reply, stage.tones_left - 1)
      forgetting_keeps_answer(
        stage.later(),
        next,
        procedure.extended(history, reply),
        left,
        question,
      )
    }
  }
}

spec fn running_total(running: [MapEntry<Progress, Weights>]) -> Int {
  running.sum(entry => entry.value.total())
}

spec fn Histories.total(self) -> Int {
  running_total(@running.entry_list()) + total(@ended.entry_list())
}

// What a merged history with these weights adds to an answer.
spec fn Stage.weighted_answer(self, test: Test?, weights: Weights, question: Question) -> Int {
  weights.clear.value() * @answer(test, :clear, question)
    + weights.in_spell.value() * @answer(test, :in_spell, question)
}

spec fn running_answer(
  running: [MapEntry<Progress, Weights>],
  stage: Stage,
  question: Question,
) -> Int {
  running.sum(entry => stage.weighted_answer(Test.running(entry.key), entry.value, question))
}

// The weighted sum of all these tests' answers.
spec fn Histories.answer(self, stage: Stage, question: Question) -> Int {
  running_answer(@running.entry_list(), stage, question)
    + weight_for(@ended.entry_list(), question) * stage.one()
}

// What tones with this weight add to an answer.
spec fn length_answer(tones: Int, stage: Stage, question: Question) -> Int {
  if question is :length { tones * stage.one() } else { 0 }
}

// What the next tone itself adds to the answer of a running test, whatever the reply is.
spec fn Stage.tone_answer(self, question: Question) -> Int {
  @share(@phase().gives_up, question == :chance_of(:gave_up))
    + @share(@phase().goes_on, question is :length)
}

spec fn is_merged(
  before: [MapEntry<Outcome, Nat>],
  after: [MapEntry<Outcome, Nat>],
  key: Outcome,
  weight: Int,
) -> Bool {
  if weight == 0 { return identical(after, before) }
  merged = map_get(after, key) else return false
  earlier = if map_get(before, key) is some(was) { was.value() } else { 0 }
  identical(after, map_with_entry(before, key, merged)) and merged.value() == earlier + weight
}

spec fn are_merged(
  before: [MapEntry<Progress, Weights>],
  after: [MapEntry<Progress, Weights>],
  key: Progress,
  weights: Weights,
) -> Bool {
  merged = map_get(after, key) else return false
  identical(after, map_with_entry(before, key, merged))
    and if map_get(before, key) is some(was) {
      merged.clear.value() == was.clear.value() + weights.clear.value()
        and merged.in_spell.value() == was.in_spell.value() + weights.in_spell.value()
    } else {
      merged.clear.value() == weights.clear.value()
        and merged.in_spell.value() == weights.in_spell.value()
    }
}

spec fn is_scaled(
  before: [MapEntry<Outcome, Nat>],
  after: [MapEntry<Outcome, Nat>],
  factor: Int,
) -> Bool {
  total(after) == total(before) * factor and every question: Question {
    weight_for(after, question) == weight_for(before, question) * factor
  }
}

// `after` is `before` and one more test.
spec fn adds_answers(before: Histories, after: Histories, test: Test?, weights: Weights) -> Bool {
  every stage: Stage, question: Question {
    after.answer(stage, question)
      == before.answer(stage, question) + stage.weighted_answer(test, weights, question)
  }
}

// `after` is `before` and one more running test, which has been moved on by a tone.
spec fn plays_one(
  before: Histories,
  after: Histories,
  stage: Stage,
  progress: Progress,
  weights: Weights,
) -> Bool {
  every question: Question {
    after.answer(stage.later(), question) + weights.total() * stage.tone_answer(question)
      == before.answer(stage.later(), question)
        + stage.weighted_answer(Test.running(progress), weights, question)
  }
}

// `after` is `before` and all the tests that were `played`, each moved on by a tone.
spec fn plays_all(
  before: Histories,
  after: Histories,
  stage: Stage,
  played: [MapEntry<Progress, Weights>],
) -> Bool {
  every question: Question {
    after.answer(stage.later(), question) + running_total(played) * stage.tone_answer(question)
      == before.answer(stage.later(), question) + running_answer(played, stage, question)
  }
}

// `after` stands for `before`, a tone later.
spec fn keeps_answers(before: Histories, after: Histories, stage: Stage) -> Bool {
  tones = running_total(before.running.entry_list()) * stage.phase().goes_on.value()
  every question: Question {
    before.answer(stage, question)
      == after.answer(stage.later(), question) + length_answer(tones, stage.later(), question)
  }
}

// With the tones that they've played, these histories answer as the whole test does from its start.
spec fn is_on_course(histories: Histories, tones: Int, stage: Stage) -> Bool {
  every question: Question {
    stage.start().answer(Test.running(stage.procedure.begin()), :clear, question)
      == histories.answer(stage, question) + length_answer(tones, stage, question)
  }
}

proof fn merging_adds_weight(
  before: [MapEntry<Outcome, Nat>],
  after: [MapEntry<Outcome, Nat>],
  outcome: Outcome,
  weight: Int,
  question: Question,
) {
  require is_merged(before, after, outcome, weight)
  claim weight_for(after, question)
    == weight_for(before, question) + if question == :chance_of(outcome) { weight } else { 0 }
}

proof fn merging_adds_answer(
  before: [MapEntry<Progress, Weights>],
  after: [MapEntry<Progress, Weights>],
  progress: Progress,
  weights: Weights,
  stage: Stage,
  question: Question,
) {
  require are_merged(before, after, progress, weights)
  claim running_answer(after, stage, question)
    == running_answer(before, stage, question)
      + stage.weighted_answer(Test.running(progress), weights, question)

  if map_get(after, progress) is some(merged) {
    map_sum_with(
      before,
      progress,
      merged,
      entry => stage.weighted_answer(Test.running(entry.key), entry.value, question),
    )
  }
}

proof fn adding_adds_answers(before: Histories, after: Histories, test: Test, weights: Weights) {
  require match test {
    :running(progress) => identical(after.ended, before.ended)
      and are_merged(before.running.entry_list(), after.running.entry_list(), progress, weights)
    :ended(outcome) => identical(after.running, before.running)
      and is_merged(before.ended.entry_list(), after.ended.entry_list(), outcome, weights.total())
  }

  claim adds_answers(before, after, test, weights)

  prove every stage: Stage, question: Question {
    after.answer(stage, question)
      == before.answer(stage, question) + stage.weighted_answer(test, weights, question)
  } by {
    match test {
      :running(progress) => merging_adds_answer(
        before.running.entry_list(),
        after.running.entry_list(),
        progress,
        weights,
        stage,
        question,
      )
      :ended(outcome) => merging_adds_weight(
        before.ended.entry_list(),
        after.ended.entry_list(),
        outcome,
        weights.total(),
        question,
      )
    }
  }
}

proof fn both_replies_play_one(
  before: Histories,
  between: Histories,
  after: Histories,
  stage: Stage,
  progress: Progress,
  weights: Weights,
  split: Split,
) {
  require stage.tones_left > 0 and stage.phase().split_at(progress.level) == split

  spec responded = stage.known_after(progress, :response)
  spec missed = stage.known_after(progress, :miss)

  require adds_answers(before, between, responded, weights.times(split.response))
  require adds_answers(between, after, missed, weights.times(split.miss))

  claim plays_one(before, after, stage, progress, weights)

  // This is the one place where the definition is unfolded by a tone.
  prove every attention: Attention, question: Question {
    stage.answer(Test.running(progress), attention, question)
      == stage.tone_answer(question)
        + stage.later().weighted_answer(responded, split.response.after(attention), question)
        + stage.later().weighted_answer(missed, split.miss.after(attention), question)
  }
}

proof fn one_more_is_played(
  start: Histories,
  before: Histories,
  after: Histories,
  stage: Stage,
  played: [MapEntry<Progress, Weights>],
  entry: MapEntry<Progress, Weights>,
) {
  require plays_all(start, before, stage, played)
  require plays_one(before, after, stage, entry.key, entry.value)
  claim plays_all(start, after, stage, played + [entry])
}

proof fn nothing_is_played(unplayed: Histories, stage: Stage, before: Histories) {
  require stage.tones_left > 0 and stage.phase().goes_on.value() == 0
  claim plays_all(unplayed, unplayed, stage, before.running.entry_list())

  prove every question: Question {
    running_answer(before.running.entry_list(), stage, question)
      == running_total(before.running.entry_list()) * stage.tone_answer(question)
  } by {
    prove every progress: Progress, attention: Attention {
      stage.answer(Test.running(progress), attention, question) == stage.tone_answer(question)
    }

    same_answers_add(before.running.entry_list(), stage, question)
  }
}

proof fn same_answers_add(
  running: [MapEntry<Progress, Weights>],
  stage: Stage,
  question: Question,
) {
  require every progress: Progress, attention: Attention {
    stage.answer(Test.running(progress), attention, question) == stage.tone_answer(question)
  }

  claim running_answer(running, stage, question)
    == running_total(running) * stage.tone_answer(question)
}

// `unplayed` has just the tests that had ended before this tone, or were given up at it.
proof fn tone_keeps_answers(
  before: Histories,
  unplayed: Histories,
  after: Histories,
  stage: Stage,
) {
  spec running = before.running.entry_list()
  spec gave_up = running_total(running) * stage.phase().gives_up.value()

  require stage.tones_left > 0 and unplayed.running.is_empty()
  require every question: Question {
    weight_for(unplayed.ended.entry_list(), question)
      == weight_for(before.ended.entry_list(), question) * stage.phase().scale.value()
        + if question == :chance_of(:gave_up) { gave_up } else { 0 }
  }

  require plays_all(unplayed, after, stage, running)

  claim keeps_answers(before, after, stage)

  prove every question: Question {
    before.answer(stage, question)
      == after.answer(stage.later(), question) + length_answer(
        running_total(running) * stage.phase().goes_on.value(),
        stage.later(),
        question,
      )
  } by {
    prove after.answer(stage.later(), question)
        + running_total(running) * stage.tone_answer(question)
      == unplayed.answer(stage.later(), question) + running_answer(running, stage, question)
  }
}

proof fn tone_stays_on_course(
  before: Histories,
  after: Histories,
  stage: Stage,
  tones_before: Int,
  tones: Int,
) {
  require stage.tones_left > 0 and is_on_course(before, tones_before, stage)
  require keeps_answers(before, after, stage)
  require tones
    == tones_before * stage.phase().scale.value()
      + running_total(before.running.entry_list()) * stage.phase().goes_on.value()
  claim is_on_course(after, tones, stage.later())
}

// Every running test has some weight, so one that's at an uncovered level shows a real gap.
proof fn gaps_are_real(histories: Histories, tones: Int, stage: Stage) {
  spec running = histories.running.entry_list()

  require stage.tones_left > 0 and is_on_course(histories, tones, stage)

  claim every entry in running {
    if stage.phase().split_at(entry.key.level) is none and stage.phase().goes_on.value() > 0 {
      gets_stuck(stage.procedure, stage.responder, entry.key.level)
    }
  } by {
    question = Question.stuck_at(entry.key.level)
    forgetting_keeps_answer(
      stage.start(),
      Test.running(stage.procedure.begin()),
      [],
      :clear,
      question,
    )
    prove stage.weighted_answer(Test.running(entry.key), entry.value, question) > 0
  }
}

proof fn exact_odds_have_no_gap(odds: Odds, procedure: Procedure, responder: Responder) {
  require every question: Question { odds.is_exact(procedure, responder, question) }
  claim every level: Level { not gets_stuck(procedure, responder, level) }
}

proof fn running_at_cap(running: [MapEntry<Progress, Weights>], stage: Stage, question: Question) {
  require stage.tones_left == 0
  claim running_answer(running, stage, question)
    == if question == :chance_of(:cap_reached) { running_total(running) } else { 0 }
}

proof fn ends_exact(last: Histories, odds: Odds, stage: Stage) {
  spec ended = last.ended.entry_list()
  spec running = last.running.entry_list()

  require stage.tones_left <= stage.procedure.cap
    and (stage.tones_left == 0 or last.running.is_empty())
  require is_on_course(last, odds.tones.value(), stage)
  require is_merged(ended, odds.weights.entry_list(), :cap_reached, running_total(running))
  require odds.denominator.value() * stage.one() == stage.start().one()

  claim every question: Question { odds.is_exact(stage.procedure, stage.responder, question) } by {
    forgetting_keeps_answer(
      stage.start(),
      Test.running(stage.procedure.begin()),
      [],
      :clear,
      question,
    )
    if stage.tones_left == 0 { running_at_cap(running, stage, question) }
    merging_adds_weight(
      ended,
      odds.weights.entry_list(),
      :cap_reached,
      running_total(running),
      question,
    )
    prove weight_for(ended, :length) == 0
  }
}
