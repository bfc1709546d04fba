import ./listener { Children }
import ./procedure { AscendingRule }
import ./samples { band, chance, changing, child, standard }

pub fn limits_of(wrong_referral: Str, wrong_pass: Str, inconclusive: Str) -> Limits {
  Limits {
    wrong_referral: chance(wrong_referral),
    wrong_pass: chance(wrong_pass),
    inconclusive: chance(inconclusive),
  }
}

pub fn assessed(procedures: [Procedure], listeners: [Listener]) -> List<Assessment> {
  Study { limits: limits_of("0", "0", "0"), procedures, listeners }.assess(
    odds.default_max_histories
  )
}

// Stops at the first ascending response.
pub fn quick() -> Procedure {
  Procedure { ..standard(), rule: :ascending(AscendingRule { responses: 1, window: none }) }
}

// Plays one tone at 20 dB, and passes a child who responds.
pub fn one_tone() -> Procedure {
  Procedure { ..standard(), quietest: 20, start: 20, loudest: 20, edge_tones: 1 }
}

pub fn group(children: Children, listener: Listener) -> Listener {
  Listener { ..listener, children }
}

test "a missing chance names its procedure, listener and level" {
  patchy = Listener { ..child(10), bands: [band(25, 60, "1")] }
  expect assessed([standard()], [child(40), patchy]) fails MissingChance {
    procedure: "Standard",
    listener: "Hears 10",
    level: 20,
  }
}

// Up to many more listeners than there are cores.
pub type Crowd = Int where 1 <= it <= 49

test "each procedure gets every listener's trial, in order" (crowd: Crowd) {
  procedures = [standard(), quick(), one_tone()]
  listeners = List.filled_by(crowd, at => child(i32(at)))
  assessments = assessed(procedures, listeners)
  expect assessments.map(assessment => assessment.procedure) == procedures
  for assessment in assessments {
    expect assessment.trials.map(trial => trial.listener) == listeners
    for trial in assessment.trials {
      alone = odds.follow_to_end(assessment.procedure, Responder.new(trial.listener), 1)
      expect trial.odds.weights == alone.weights and trial.odds.tones == alone.tones
    }
  }
}

test "of the trials that are too large, the first in the report's order is named" (steady: Crowd) {
  // A child who may lapse soon has a second history, unless there's only one tone.
  procedures = [one_tone(), Procedure { ..quick(), name: "Quick" }, standard()]
  listeners = List.filled(steady, child(10)) + [child(15, lapse: "1/2"), child(20, lapse: "1/2")]
  study = Study { limits: limits_of("0", "0", "0"), procedures, listeners }
  expect study.assess(1) fails TooLarge { procedure: "Quick", listener: "Hears 15" }
}

test "of a missing chance and a trial that's too large, the earlier is reported" {
  patchy = Listener { ..child(10), bands: [band(25, 60, "1")] }
  lapsing = child(15, lapse: "1/2")
  study = Study { limits: limits_of("0", "0", "0"), procedures: [standard()], listeners: [patchy] }
  expect Study { ..study, listeners: [patchy, lapsing] }.assess(9) fails MissingChance { .. }
  expect Study { ..study, listeners: [lapsing, patchy] }.assess(9) fails TooLarge { .. }
}

// A patchy listener lacks a chance for some level, and a branching one has too many histories.
type Kind = sound | patchy | branching

// A listener of this kind, whose fault comes to light a few tones after this one.
data Turning { kind: Kind, tone: EarlyTone }
type EarlyTone = Int where 2 <= it <= 6
type Turnings = List<Turning> where 1 <= it.size <= 8

fn Turning.listener(self, name: Str) -> Listener {
  sound = Listener { ..child(25), name }
  match @kind {
    :sound => sound
    :patchy => Listener {
      ..sound,
      lapse: changing("0", [(@tone, "1")]),
      bands: [band(0, 20, "0"), band(25, 30, "1")],
    }
    :branching => Listener { ..sound, lapse: changing("0", [(@tone, "1/2")]) }
  }
}

test "the first fault is named, whichever core meets one first" (turnings: Turnings) {
  listeners = List.filled_by(turnings.size, at => turnings[at].listener("L{at}"))
  study = Study { limits: limits_of("0", "0", "0"), procedures: [standard()], listeners }
  simulate(only: [], () => {
    first = turnings.find_where(turning => turning.kind != :sound) else {
      expect study.assess(1)[0].trials.map(trial => trial.listener) == listeners
      return
    }

    if turnings[first].kind is :patchy {
      expect study.assess(1) fails MissingChance { listener, .. } and listener == "L{first}"
    } else {
      expect study.assess(1) fails TooLarge { listener, .. } and listener == "L{first}"
    }
  })
}
