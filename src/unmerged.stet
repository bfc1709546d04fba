// The definition of the odds, which only proofs use. It tries both replies to every tone, and
// merges nothing.
part of odds

// The chance of one outcome, or the expected number of tones that are still to be played.
pub type Question = chance_of(Outcome) | length

// Each answer is a whole number over this denominator.
spec fn Stage.one(self) -> Int { @responder.scale.value().power(@tones_left) }

spec fn Stage.later(self) -> Stage { Stage { ..self, tones_left: max(@tones_left - 1, 0) } }

// To a proof, this is none only if `after` panics.
fn Stage.known_after(self, progress: Progress, reply: Reply) -> Test? {
  @procedure.after(progress, reply, @tones_left - 1)
}

spec fn Stage.answer(self, test: Test?, question: Question) -> Int {
  opaque

  decreases @tones_left

  match test {
    none => 0
    some(:ended(outcome)) => if question == :chance_of(outcome) { @one() } else { 0 }
    some(:running(progress)) => {
      // A test that's still running at the cap is inconclusive, and nothing else.
      if @tones_left == 0 {
        return if question == :chance_of(:inconclusive) { 1 } else { 0 }
      }

      split = @responder.split_at(progress.level) else return 0
      responded = @later().answer(@known_after(progress, :response), question)
      missed = @later().answer(@known_after(progress, :miss), question)
      this_tone = if question is :length { @one() } else { 0 }
      this_tone + split.response.value() * responded + split.miss.value() * missed
    }
  }
}

// These odds give the same answer as following each history on its own.
pub spec fn Odds.is_exact(
  self,
  procedure: Procedure,
  responder: Responder,
  question: Question,
) -> Bool {
  start = Stage { procedure, responder, tones_left: procedure.cap }
  weight = if question is :length {
    @tones.value()
  } else {
    weight_for(@weights.entry_list(), question)
  }

  weight * start.one()
    == start.answer(Test.running(procedure.begin()), question) * @denominator.value()
}

spec fn weight_for(ended: [MapEntry<Outcome, Nat>], question: Question) -> Int {
  ended.sum(entry => if question == :chance_of(entry.key) { entry.value.value() } else { 0 })
}
