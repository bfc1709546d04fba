// The definition of the odds, for proofs only. It tries both replies to every tone, and merges
// nothing.
import ./listener { Responder }
import ./procedure { Outcome, Procedure, Progress, Reply, Test }

// The chance of one outcome, or the expected number of tones that are still to be played.
pub type Question = chance_of(Outcome) | length

// A question about a test that may play `tones_left` more tones.
pub data Query { procedure: Procedure, responder: Responder, tones_left: Size, question: Question }

// Each answer is a whole number over this denominator.
pub spec fn Query.one(self) -> Int { @responder.scale.value().power(@tones_left) }

// To a proof, this is none only if `after` panics.
pub fn known_after(
  procedure: Procedure,
  progress: Progress,
  reply: Reply,
  tones_left: Size,
) -> Test? {
  procedure.after(progress, reply, tones_left)
}

pub spec fn Query.answer(self, test: Test?) -> Int {
  opaque

  decreases @tones_left

  match test {
    none => 0
    some(:ended(outcome)) => if @question == :chance_of(outcome) { @one() } else { 0 }
    some(:running(progress)) => {
      // A test that's still running at the cap is inconclusive, and nothing else.
      if @tones_left == 0 {
        return if @question == :chance_of(:inconclusive) { 1 } else { 0 }
      }

      split = @responder.split_at(progress.level) else return 0
      later = Query { ..self, tones_left: @tones_left - 1 }
      responded = later.answer(known_after(@procedure, progress, :response, later.tones_left))
      missed = later.answer(known_after(@procedure, progress, :miss, later.tones_left))
      this_tone = if @question is :length { @one() } else { 0 }
      this_tone + split.response.value() * responded + split.miss.value() * missed
    }
  }
}
