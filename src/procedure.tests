import random
import ./model { RealProcedure, SmallProcedure, Tone }
import ./samples { standard }

// Plays a test in which "+" is a response and "-" is a miss.
fn played(procedure: Procedure, replies: Str) -> Test {
  var test: Test = :running(procedure.begin())
  for at, sign in replies.bytes {
    :running(progress) = test else panic("the test ended early")
    reply: Reply = if sign == '+' { :response } else { :miss }
    test = procedure.after(progress, reply, procedure.cap - at - 1)
  }

  test
}

fn level_after(procedure: Procedure, replies: Str) -> Level? {
  if played(procedure, replies) is :running(progress) { progress.level } else { none }
}

fn stopping_at(responses: Count, window: Count?) -> Procedure {
  Procedure { ..standard(), rule: :ascending(AscendingRule { responses, window }) }
}

test "a response lowers the tone and a miss raises it" {
  expect level_after(standard(), "") == 30
  expect level_after(standard(), "+") == 20
  expect level_after(standard(), "+-") == 25
}

test "the search step is used in both directions, until the first reversal" {
  searching = Procedure { ..standard(), search_step: 15 }
  expect level_after(searching, "++") == 0
  expect level_after(searching, "--") == 60
  expect level_after(searching, "+-") == 20
  expect level_after(searching, "-+") == 35
  expect level_after(searching, "-++") == 25
}

test "a step stops at the edge of the range" {
  expect level_after(Procedure { ..standard(), start: 5 }, "+") == 0
  expect level_after(Procedure { ..standard(), start: 58 }, "-") == 60
}

test "two ascending responses at one level make it the threshold" {
  expect played(standard(), "+-+--+") == :ended(:threshold(25))
}

test "a response on the way down doesn't count" {
  // The tones are 30, 20, 10, 15 and 20.
  expect level_after(standard(), "++--+") == 10
}

test "a response counts for as long as it's in the window" {
  // The ascending tones at 25 get a response, a miss and a response.
  expect played(standard(), "+-+---+-+") == :ended(:threshold(25))

  // With 2 of 2, that miss pushes the first response out.
  expect level_after(stopping_at(2, 2), "+-+---+-+") == 15
}

test "without a window, a response counts for good" {
  // The ascending tones at 25 get a response, two misses and a response. Those at 30 and 35 get one
  // response each.
  replies = "+-+---+---++--+"
  expect played(stopping_at(2, none), replies) == :ended(:threshold(25))
  expect level_after(standard(), replies) == 15
}

fn averaging(reversals: Count, averaged: Count) -> Procedure {
  Procedure { ..standard(), rule: :reversals(ReversalRule { reversals, averaged }) }
}

test "the last reversals are averaged, and rounded up" {
  // The reversals are at 20, 25, 15 and 30.
  replies = "+-+---+"
  expect played(averaging(4, 1), replies) == :ended(:threshold(30))
  expect played(averaging(4, 2), replies) == :ended(:threshold(23))
  expect played(averaging(4, 3), replies) == :ended(:threshold(24))
  expect level_after(averaging(5, 2), replies) == 20
}

test "a negative average is rounded up too" {
  // The reversals are at -10 and -5.
  quiet = Procedure { ..averaging(2, 2), quietest: -20, start: 0 }
  expect played(quiet, "+-+") == :ended(:threshold(-7))
}

test "responses in a row at the quietest level make it the threshold" {
  expect level_after(standard(), "++++") == 0
  expect played(standard(), "+++++") == :ended(:threshold(0))
  expect level_after(standard(), "++++-++") == 0
}

test "misses in a row at the loudest level are no response" {
  expect level_after(standard(), "-------") == 60
  expect played(standard(), "--------") == :ended(:no_response)
}

test "with only one level, a miss and a response don't make one run" {
  screen = Procedure { ..standard(), quietest: 20, start: 20, loudest: 20 }
  expect level_after(screen, "+-") == 20
  expect played(screen, "+--") == :ended(:no_response)
  expect played(screen, "+-++") == :ended(:threshold(20))
}

test "the order of responses at different levels is forgotten" {
  rule = AscendingRule { responses: 2, window: 3 }
  var rising = List<Mark>(), falling = List<Mark>()
  for level in [Level(10), 20] { expect not rule.record(edit rising, level, :response) }
  for level in [Level(20), 10] { expect not rule.record(edit falling, level, :response) }
  expect rising == falling
}

test "only a threshold at or below the pass level passes" {
  expect standard().decision(:threshold(20)) == :pass
  expect standard().decision(:threshold(21)) == :refer
  expect standard().decision(:no_response) == :refer
  expect standard().decision(:cap_reached) == :inconclusive
}

test "a response is forgotten just when its level is out of reach" {
  // After an ascending response at 25, it takes three tones to get another: 15, 20 and 25.
  expect played(Procedure { ..standard(), cap: 6 }, "+-+") is :running(kept)
    and kept.marks.size == 1
  expect played(Procedure { ..standard(), cap: 5 }, "+-+") is :running(lost)
    and lost.marks.is_empty()
}

// These histories are longer than those that the test of the odds can list.
fn expect_histories_as_modeled(roomy: Procedure, seed: u64) {
  var rng = random.new(seed)
  for _ in 0..100 {
    var history = List<Tone>(), replies = ""
    while model.outcome_after(roomy, history) is none {
      tone = Tone { level: model.level_after(roomy, history), responded: rng.below(2) == 0 }
      expect level_after(roomy, replies) == Level(tone.level)
      history.push(tone)
      replies.add(if tone.responded { "+" } else { "-" })
    }

    outcome = match played(Procedure { ..roomy, cap: i32(history.size) }, replies) {
      :ended(ending) => ending
      :running(_) => Outcome.cap_reached
    }

    expect model.outcome_after(roomy, history) == outcome
  }
}

test "a history goes as the model says, even with no tone to spare" (
  small: SmallProcedure,
  seed: u64,
) {
  expect_histories_as_modeled(small.with_cap(60), seed)
}

test "a history goes as the model says, with real levels and steps" (
  real: RealProcedure,
  seed: u64,
) {
  expect_histories_as_modeled(real.with_cap(60), seed)
}
