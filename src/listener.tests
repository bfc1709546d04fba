import ./samples { band, chance, changing, child }

// Returns the chances of a response and of a miss, for a listener with no spells.
fn chances_at(listener: Listener, level: Level, tone: Int = 1) -> Text? {
  responder = Responder.new(listener)
  phase = responder.phases.on(tone)
  split = try phase.split_at(level)
  response = Fraction { numerator: split.response.after_clear.clear, denominator: phase.scale }
  miss = Fraction { numerator: split.miss.after_clear.clear, denominator: phase.scale }
  "{response.exact_text()} {miss.exact_text()}"
}

test "a reliable child responds to just what they hear" {
  expect chances_at(child(20), 19) == "0 1"
  expect chances_at(child(20), 20) == "1 0"
}

test "a guess only matters for a tone that isn't heard" {
  expect chances_at(child(20, guess: "10%"), 15) == "1/10 9/10"
  expect chances_at(child(20, guess: "10%"), 25) == "1 0"
}

test "a lapse silences both hearing and guessing" {
  lapsing = child(20, guess: "10%", lapse: "20%")
  expect chances_at(lapsing, 15) == "2/25 23/25"
  expect chances_at(lapsing, 25) == "4/5 1/5"

  // 4/5 * (1/3 + 2/3 * 1/10)
  expect chances_at(Listener { ..lapsing, bands: [band(0, 0, "1/3")] }, 0) == "8/25 17/25"
}

test "a child in a lapse presses at random, whatever they could hear or would guess" {
  presser = Listener { ..child(20, guess: "10%", lapse: "20%"), guess_in_lapse: chance("1/2") }
  expect chances_at(presser, 15) == "9/50 41/50"
  expect chances_at(presser, 25) == "9/10 1/10"
}

test "the chance of a lapse can rise and fall" {
  tiring = Listener { ..child(20), lapse: changing("10%", [(5, "0"), (3, "1/3")]) }
  expect List.filled_by(6, at => chances_at(tiring, 25, tone: at + 1) else "")
    == ["9/10 1/10", "9/10 1/10", "2/3 1/3", "2/3 1/3", "1 0", "1 0"]
}

test "the scale is the least denominator that all the chances share" {
  bands = [band(0, 0, "1/4"), band(5, 5, "10/60"), band(10, 10, "1")]
  expect Responder.new(Listener { ..child(0), bands }).phases.first.scale == Nat.from_u64(12)
}

test "a level between two bands has no chance" {
  expect chances_at(Listener { ..child(0), bands: [band(0, 4, "0"), band(6, 9, "1")] }, 5) is none
}
