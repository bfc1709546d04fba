// Values that the tests of several modules start from.
import ./fraction { Chance }
import ./listener { Band, Levels, Listener }
import ./procedure { AscendingRule, Level, Procedure }
import ./schedule { LaterTone, Schedule }

pub fn chance(text: Str) -> Chance { fraction.read(text) else panic("that's a chance") }

pub fn changing(first: Str, changes: [(LaterTone, Str)] = []) -> Schedule<Chance> {
  Schedule {
    first: chance(first),
    changes: Map.of(changes, ((tone, text)) => (tone, chance(text))),
  }
}

pub fn band(low: Level, high: Level, hears: Str) -> Band {
  Band { levels: Levels { low, high }, chance: chance(hears) }
}

// A child who hears every tone from `threshold` up, and none below it.
pub fn child(threshold: Level, guess: Str = "0", lapse: Str = "0") -> Listener {
  Listener {
    name: "Hears {threshold}",
    truth: if threshold <= 20 { :should_pass } else { :should_be_referred },
    guess: chance(guess),
    lapse: changing(lapse),
    guess_in_lapse: chance("0"),
    gives_up: changing("0"),
    bands: [band(-200, threshold - 1, "0"), band(threshold, 200, "1")],
  }
}

// Down 10, up 5, until two of three ascending tones at one level get a response.
pub fn standard() -> Procedure {
  Procedure {
    name: "Standard",
    quietest: 0,
    loudest: 60,
    start: 30,
    step_down: 10,
    step_up: 5,
    rule: :ascending(AscendingRule { responses: 2, window: 3 }),
    edge_tones: 2,
    cap: 20,
    pass_level: 20,
  }
}

// A study file with `standard()` as its procedure.
pub const study_text = """
  [limits]
  wrong referral: 5%
  wrong pass: 1/100
  inconclusive: 20%

  [procedure Standard]
  levels: 0 to 60
  start: 30
  down: 10
  up: 5
  stop: 2 of 3 ascending
  cap: 20
  pass: 20

  [listener Ann]
  should: be referred
  lapse: 10%
  hears up to 10: 0%
  hears 15: 25%
  hears 20 to 25: 50%
  hears from 30: 100%
  """
