// The definition of the odds, which only proofs use. It tries both replies to every tone, both in a
// spell and out of one, by the rules in history.stet, and so merges and forgets nothing.
part of odds

// The chance of one outcome, the expected number of tones that are still to be played, or the
// chance of getting stuck at a level that the listener has no chance for.
pub type Question = chance_of(Outcome) | length | stuck_at(Level)

// Each answer is a whole number over this denominator.
spec fn Stage.one(self) -> Int {
  decreases @tones_left
  claim result > 0

  if @tones_left == 0 { 1 } else { @phase().scale.value() * @later().one() }
}

spec fn Stage.phase(self) -> Phase { @responder.phases.in_force(@procedure.cap - @tones_left + 1) }

spec fn Stage.start(self) -> Stage { Stage { ..self, tones_left: @procedure.cap } }

spec fn Stage.later(self) -> Stage { Stage { ..self, tones_left: max(@tones_left - 1, 0) } }

// What one of the next tone's weights adds to an answer, if it's what was asked about.
spec fn Stage.share(self, weight: Nat, is_asked: Bool) -> Int {
  if is_asked { weight.value() * @later().one() } else { 0 }
}

// The answer for a test that has had this history, and whose last tone left this attention.
spec fn Stage.unmerged_answer(
  self,
  history: [Tone],
  attention: Attention,
  question: Question,
) -> Int {
  opaque

  decreases @tones_left

  if @procedure.outcome_after(history) is some(outcome) {
    return if question == :chance_of(outcome) { @one() } else { 0 }
  }

  // A test that's still running at the cap is inconclusive, and nothing else.
  if @tones_left == 0 {
    return if question == :chance_of(:cap_reached) { 1 } else { 0 }
  }

  // The child may give up before the tone, which is then never played.
  gave_up = @share(@phase().gives_up, question == :chance_of(:gave_up))
  level = @procedure.level_after(history)
  split = @phase().split_at(level)
    else return gave_up + @share(@phase().goes_on, question == :stuck_at(level))
  (responded, response) = (@procedure.extended(history, :response), split.response.after(attention))
  (missed, miss) = (@procedure.extended(history, :miss), split.miss.after(attention))
  gave_up
    + @share(@phase().goes_on, question is :length)
    + response.clear.value() * @later().unmerged_answer(responded, :clear, question)
    + response.in_spell.value() * @later().unmerged_answer(responded, :in_spell, question)
    + miss.clear.value() * @later().unmerged_answer(missed, :clear, question)
    + miss.in_spell.value() * @later().unmerged_answer(missed, :in_spell, question)
}

// These odds give the same answer as following each history on its own.
pub spec fn Odds.is_exact(
  self,
  procedure: Procedure,
  responder: Responder,
  question: Question,
) -> Bool {
  start = Stage { procedure, responder, tones_left: procedure.cap }
  weight = if question is :length {
    @tones.value()
  } else {
    weight_for(@weights.entry_list(), question)
  }

  weight * start.one() == start.unmerged_answer([], :clear, question) * @denominator.value()
}

// Some history that can really happen plays this level within the cap, and it has no chance.
pub spec fn gets_stuck(procedure: Procedure, responder: Responder, level: Level) -> Bool {
  start = Stage { procedure, responder, tones_left: procedure.cap }
  start.unmerged_answer([], :clear, :stuck_at(level)) > 0
}

// The weight that `is_exact` holds to this outcome's chance.
pub spec fn Odds.weight_of(self, outcome: Outcome) -> Int {
  weight_for(@weights.entry_list(), :chance_of(outcome))
}

spec fn weight_for(ended: [MapEntry<Outcome, Nat>], question: Question) -> Int {
  ended.sum(entry => if question == :chance_of(entry.key) { entry.value.value() } else { 0 })
}
