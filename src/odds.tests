import ./listener { Listener }
import ./model { Counts, RealProcedure, RestlessChild, SmallChild, SmallProcedure, SteadyChild }
import ./procedure { AscendingRule, ReversalRule, StoppingRule }
import ./samples { band, changing, child, standard }

pub fn follow_to_end(procedure: Procedure, responder: Responder, limit: HistoryLimit) -> Odds {
  follow(procedure, responder, limit, () => true)
}

fn odds_for(procedure: Procedure, listener: Listener) -> Odds {
  follow_to_end(procedure, Responder.new(listener), default_max_histories)
}

fn Odds.exact(self, wanted: Outcome) -> Text {
  @chance_of(outcome => outcome == wanted).exact_text()
}

test "a reliable child has one history" {
  // The tones are 30, 20, 25, 15, 20 and 25.
  odds = odds_for(standard(), child(25))
  expect odds.weights.keys() == [Outcome.threshold(25)]
  expect odds.exact(:threshold(25)) == "1"
  expect odds.expected_tones().exact_text() == "6"
}

test "a threshold on the last allowed tone counts" {
  expect odds_for(Procedure { ..standard(), cap: 6 }, child(25)).exact(:threshold(25)) == "1"
}

test "a test that needs one more tone is inconclusive, however well it was going" {
  odds = odds_for(Procedure { ..standard(), cap: 4 }, child(0))
  expect odds.exact(:cap_reached) == "1"
  expect odds.expected_tones().exact_text() == "4"
}

test "three coin tosses, worked by hand" {
  // Any response after a miss ends the test. Of the 8 histories, -++ and -+- end at 35 after two
  // tones, +-+ ends at 25, --+ ends at 40, and the other four reach the cap.
  rule = AscendingRule { responses: 1, window: none }
  odds =
    odds_for(Procedure { ..standard(), rule: :ascending(rule), cap: 3 }, child(99, guess: "1/2"))
  expect odds.exact(:threshold(25)) == "1/8"
  expect odds.exact(:threshold(35)) == "1/4"
  expect odds.exact(:threshold(40)) == "1/8"
  expect odds.exact(:cap_reached) == "1/2"
  expect odds.expected_tones().exact_text() == "11/4"
}

test "a huge cap costs nothing once every test has ended" {
  odds = odds_for(Procedure { ..standard(), cap: i32.max_value() }, child(99))
  expect odds.exact(:no_response) == "1"
}

test "a level needs a chance only if this listener can be played it" {
  sparse = Listener { ..child(25), bands: [band(15, 20, "0"), band(25, 30, "1")] }
  expect odds_for(standard(), sparse).exact(:threshold(25)) == "1"
  expect odds_for(Procedure { ..standard(), step_down: 20 }, sparse) fails UncoveredLevel {
    level: 10,
  }
}

test "a level needs no chance if the cap comes first" {
  // The fourth tone would be 15.
  sparse = Listener { ..child(25), bands: [band(20, 20, "0"), band(25, 30, "1")] }
  expect odds_for(Procedure { ..standard(), cap: 3 }, sparse).exact(:cap_reached) == "1"
  expect odds_for(Procedure { ..standard(), cap: 4 }, sparse) fails UncoveredLevel { level: 15 }
}

test "a level needs a chance however seldom it's played" {
  bands = [band(15, 20, "0"), band(25, 55, "1")]
  rare = Listener { ..child(25, lapse: "1/1000000000000"), bands }
  expect odds_for(standard(), rare) fails UncoveredLevel { level: 60 }
}

test "a test that's given up is as long as the tones that were played" {
  // This child would take 6 tones.
  leaving = Listener { ..child(25), gives_up: changing("0", [(3, "1/2"), (4, "0")]) }
  odds = odds_for(standard(), leaving)
  expect odds.exact(:gave_up) == "1/2" and odds.exact(:threshold(25)) == "1/2"
  expect odds.expected_tones().exact_text() == "4"
}

test "a test that has found its threshold or reached its cap can't be given up" {
  leaving = Listener { ..child(25), gives_up: changing("0", [(7, "1")]) }
  expect odds_for(standard(), leaving).weights.keys() == [Outcome.threshold(25)]
  expect odds_for(Procedure { ..standard(), cap: 6, start: 60 }, leaving).weights.keys()
    == [Outcome.cap_reached]
}

test "far more histories than could be listed still total exactly one" {
  odds = odds_for(Procedure { ..standard(), cap: 24 }, child(25, guess: "1/7", lapse: "11%"))
  expect odds.chance_of(_ => true).exact_text() == "1"
}

fn expect_counts(odds: Odds, expected: Counts) {
  denominator = expected.all_ways
  expect odds.weights.size == expected.outcomes.size
  for outcome, ways in expected.outcomes {
    expect odds.exact(outcome) == Fraction { numerator: ways, denominator }.exact_text()
  }

  expect odds.expected_tones().exact_text()
    == Fraction { numerator: expected.tones, denominator }.exact_text()
}

// Every tone may double the histories that the model has to list.
type ShortCap = Int where 1 <= it <= 11

type RealCap = Int where 20 <= it <= 40

test "the odds are those of listing every history" (
  small: SmallProcedure,
  cap: ShortCap,
  small_child: SmallChild,
) {
  procedure = small.with_cap(cap)
  expected =
    model.count_by_replies(procedure, (tone, level) => small_child.ways_to_respond(tone, level))
  expect_counts(odds_for(procedure, small_child.listener()), expected)
}

// Lists each history on its own, and after each tone counts those that the test can tell apart.
fn most_running(procedure: Procedure, small_child: SmallChild) -> Int {
  var unmerged: List<Progress> = [procedure.begin()], most = 1
  for tones_left in reverse 0..Int(procedure.cap) {
    var next = List<Progress>()
    for progress in unmerged {
      responding = small_child.ways_to_respond(procedure.cap - tones_left, progress.level)
      for (reply, ways) in [(Reply.response, responding), (Reply.miss, 27 - responding)] {
        if ways > 0 and procedure.after(progress, reply, tones_left) is :running(later) {
          next.push(later)
        }
      }
    }

    most = max(most, Set.of(next).size)
    unmerged = next
  }

  most
}

test "a limit refuses just when more histories are running, and never changes the odds" (
  small: SmallProcedure,
  cap: ShortCap,
  small_child: SmallChild,
) {
  procedure = small.with_cap(cap)
  responder = Responder.new(small_child.listener())
  expected =
    model.count_by_replies(procedure, (tone, level) => small_child.ways_to_respond(tone, level))
  most = most_running(procedure, small_child)
  for limit in [1, max(most - 1, 1), most, most + 1, Int.max_value()] {
    if limit < most {
      expect follow_to_end(procedure, responder, limit) fails TooManyHistories {}
    } else {
      expect_counts(follow_to_end(procedure, responder, limit), expected)
    }
  }
}

test "the histories that are still running after the last tone count toward the limit" {
  coin = Responder.new(child(99, guess: "1/2"))
  expect follow_to_end(Procedure { ..standard(), cap: 1 }, coin, 1) fails TooManyHistories {}
  expect follow_to_end(Procedure { ..standard(), cap: 1 }, coin, 2) succeeds
}

test "a steady child's odds are the model's, with real levels, steps and caps" (
  real: RealProcedure,
  cap: RealCap,
  steady: SteadyChild,
) {
  set_time_limit(120s)

  // A rule such as 3 of 3 can leave millions of histories, and is then compared at a lower cap.
  var procedure = real.with_cap(cap)
  loop {
    expected = model.count_by_replies(
      procedure,
      (_, level) => steady.ways_to_respond(level),
    ) catch _ {
      procedure.cap -= 5
      continue
    }

    expect_counts(odds_for(procedure, steady.listener()), expected)
    return
  }
}

test "a child who guesses and lapses has the model's odds, over 15 levels and 20 tones" {
  set_time_limit(120s)
  rule: StoppingRule = each(standard().rule, :reversals(ReversalRule { reversals: 4, averaged: 2 }))
  procedure = Procedure { ..standard(), loudest: 70, cap: 20, rule }
  expected = model.count_by_replies(procedure, (_, level) => if level >= 25 { 18 } else { 6 })
  expect_counts(odds_for(procedure, child(25, guess: "1/3", lapse: "1/3")), expected)
}

test "the largest numbers that can be entered don't overflow" {
  most = i32.max_value()
  rule: StoppingRule = each(
    :ascending(AscendingRule { responses: most, window: most }),
    :reversals(ReversalRule { reversals: 5, averaged: 5 }),
  )

  extreme = Procedure {
    ..standard(),
    quietest: i32.min_value(),
    loudest: most,
    start: each(i32.min_value(), most),
    step_down: each(1, most),
    step_up: each(1, most),
    rule,
    edge_tones: most,
    cap: 8,
  }

  coin = Listener { ..child(0), bands: [band(i32.min_value(), most, "1/2")] }
  expect odds_for(extreme, coin).chance_of(_ => true).exact_text() == "1"
}

// With attention listed too, every tone may multiply the histories by four.
type RestlessCap = Int where 1 <= it <= 7

test "a restless child's odds are those of listing every history of replies and attention" (
  small: SmallProcedure,
  cap: RestlessCap,
  drawn: RestlessChild,
) {
  restless = drawn.fitted()
  procedure = small.with_cap(cap)
  expect_counts(
    odds_for(procedure, restless.listener()),
    restless.list_with_attention(procedure).counts,
  )
}

test "a restless child needs a chance for just the levels that they can be played" (
  small: SmallProcedure,
  cap: RestlessCap,
  drawn: RestlessChild,
) {
  restless = drawn.fitted()
  procedure = small.with_cap(cap)
  listing = restless.list_with_attention(procedure)
  var sparse = restless.listener()
  sparse.bands.retain(kept => listing.played.has(kept.levels.low))
  expect_counts(odds_for(procedure, sparse), listing.counts)
  for missing in listing.played {
    bands = sparse.bands.filter(kept => kept.levels.low != missing)
    expect odds_for(procedure, Listener { ..sparse, bands }) fails UncoveredLevel { level }
      and level == missing
  }
}

test "histories that differ only in attention count as one toward the limit" (
  small: SmallProcedure,
  cap: RestlessCap,
  drawn: RestlessChild,
) {
  restless = drawn.fitted()
  procedure = small.with_cap(cap)
  listing = restless.list_with_attention(procedure)
  var apart = Map<Int, Set<Progress>>()
  for history in listing.running {
    var progress = procedure.begin()
    for at, tone in history {
      reply: Reply = if tone.responded { :response } else { :miss }
      :running(later) = procedure.after(progress, reply, cap - at - 1) else panic("it's running")
      progress = later
    }

    _ = apart.get_or_insert(history.size, Set()).add(progress)
  }

  most = apart.map((_, running) => running.size).max() else panic("there's the empty history")
  responder = Responder.new(restless.listener())
  expect_counts(follow_to_end(procedure, responder, most), listing.counts)
  if most > 1 {
    expect follow_to_end(procedure, responder, most - 1) fails TooManyHistories {}
  }
}

test "spells never change how common a lapse is on any tone" (drawn: RestlessChild) {
  // This child misses just the tones that are lapses, and never gives up.
  restless = drawn.fitted()
  keen = Listener { ..child(0), lapse: restless.listener().lapse, spell: restless.listener().spell }
  responder = Responder.new(keen)
  var weights = Weights { clear: Nat.from_u64(1), in_spell: Nat.zero() }
  for tone in 1..=12 {
    split = responder.phases.on(tone).split_at(0) else panic("the child has that level")
    missed = weights.times(split.miss)
    weights = weights.times(split.response)
    weights.add(missed)
    lapses = Fraction { numerator: missed.sum(), denominator: weights.sum() }

    expect lapses.is_equal_to(fraction.whole(u64(restless.lapse_on(tone))).divided_by(3))
  }
}
