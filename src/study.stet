// Runs a study's trials, on all the cores. A *trial* tries one procedure on one listener.
import cores
import parallel
import ./assessment { Assessment }
import ./cutoff { Cutoff, FirstRefusal }
import ./listener { Listener, Responder }
import ./odds { Abandoned, HistoryLimit, TooManyHistories, UncoveredLevel }
import ./procedure { Level, Procedure }
import ./trial { Limits, Trial }

part proofs/study

pub data Study { limits: Limits, procedures: List<Procedure>, listeners: List<Listener> }
  where listeners.size > 0 and listeners.any(listener => listener.headcount() > 0)

// The procedure can play the listener a level that they have no chance for.
pub data MissingChance { procedure: Text, listener: Text, level: Level }

// These two have more histories running after some tone than the limit allows.
pub data TooLarge { procedure: Text, listener: Text }

// It names these two, and a level at which their test can really get stuck.
spec fn MissingChance.is_gap_of(self, procedure: Procedure, listener: Listener) -> Bool {
  opaque

  @procedure == procedure.name
    and @listener == listener.name
    and odds.gets_stuck(procedure, Responder.new(listener), @level)
}

// It names these two, and they really have more histories than the limit.
spec fn TooLarge.is_true_of(self, procedure: Procedure, listener: Listener, limit: Int) -> Bool {
  opaque

  @procedure == procedure.name
    and @listener == listener.name
    and odds.peak_histories(procedure, Responder.new(listener)) > limit
}

// These two stay within the limit, and never meet a level that has no chance.
spec fn can_finish(procedure: Procedure, listener: Listener, limit: Int) -> Bool {
  opaque

  odds.peak_histories(procedure, Responder.new(listener)) <= limit and every level: Level {
    not odds.gets_stuck(procedure, Responder.new(listener), level)
  }
}

// A trial is only abandoned if an earlier one is refused.
type Ending = finished(Trial) | missing_chance(MissingChance) | too_large(TooLarge) | abandoned

spec fn Ending.is_true_of(self, procedure: Procedure, listener: Listener, limit: Int) -> Bool {
  match self {
    :finished(trial) =>
      can_finish(procedure, listener, limit) and trial.is_exact(procedure, listener)
    :missing_chance(missing) =>
      not can_finish(procedure, listener, limit) and missing.is_gap_of(procedure, listener)
    :too_large(too_large) => not can_finish(procedure, listener, limit)
      and too_large.is_true_of(procedure, listener, limit)
    :abandoned => true
  }
}

fn run_trial(
  procedure: Procedure,
  listener: Listener,
  max_histories: HistoryLimit,
  is_needed: fn() -> Bool,
) -> Ending {
  claim result.is_true_of(procedure, listener, max_histories)

  if not is_needed() { return :abandoned }
  found = odds.follow(procedure, Responder.new(listener), max_histories, is_needed) catch failure {
    return match failure {
      UncoveredLevel { level } =>
        :missing_chance(MissingChance { procedure: procedure.name, listener: listener.name, level })
      TooManyHistories {} =>
        :too_large(TooLarge { procedure: procedure.name, listener: listener.name })
      Abandoned {} => :abandoned
    }
  }

  :finished(Trial { listener, odds: found })
}

// The trials are numbered from 0, in the report's order.
fn Study.trial_count(self) -> Int { @procedures.size * @listeners.size }

fn Study.procedure_of(self, number: Int) -> read Procedure { @procedures[number / @listeners.size] }

fn Study.listener_of(self, number: Int) -> read Listener { @listeners[number % @listeners.size] }

spec fn Study.can_finish_first(self, count: Int, limit: Int) -> Bool {
  every at in 0..count { can_finish(@procedure_of(at), @listener_of(at), limit) }
}

// Of the trials that can't finish, the first is the one that lacks this chance.
spec fn Study.first_has_gap(self, missing: MissingChance, limit: Int) -> Bool {
  any at in 0..@trial_count() {
    missing.is_gap_of(@procedure_of(at), @listener_of(at)) and @can_finish_first(at, limit)
  }
}

// Of the trials that can't finish, the first is the one that's named as too large.
spec fn Study.first_is_too_large(self, too_large: TooLarge, limit: Int) -> Bool {
  any at in 0..@trial_count() {
    too_large.is_true_of(@procedure_of(at), @listener_of(at), limit)
      and @can_finish_first(at, limit)
  }
}

spec fn Study.can_finish_all(self, limit: Int) -> Bool {
  every procedure in @procedures {
    every listener in @listeners { can_finish(procedure, listener, limit) }
  }
}

// Each core takes the next trial as soon as it's free. Once one is refused, the later ones are
// abandoned.
fn Study.run_on_cores(self, max_histories: HistoryLimit) -> List<Ending> {
  claim result.size == @trial_count() and every at, ending in result {
    ending.is_true_of(@procedure_of(at), @listener_of(at), max_histories)
  }

  numbers = List.filled_by(@trial_count(), at => at)
  with Cutoff = FirstRefusal.new() {
    cores.map(numbers, number => {
      ending = run_trial(
        @procedure_of(number),
        @listener_of(number),
        max_histories,
        () => Cutoff.is_needed(number),
      )
      if ending is :missing_chance(_) | :too_large(_) { Cutoff.record_refusal(number) }
      ending
    })
  }
}

fn Study.finished_trials(self, max_histories: HistoryLimit) -> List<Trial> {
  claim if fails MissingChance(missing) { @first_has_gap(missing, max_histories) }
  claim if fails TooLarge(too_large) { @first_is_too_large(too_large, max_histories) }
  claim succeeds == @can_finish_first(@trial_count(), max_histories)
  claim if succeeds {
    result.size == @trial_count()
      and every at, trial in result { trial.is_exact(@procedure_of(at), @listener_of(at)) }
  }

  var trials = List<Trial>()
  for ending in take @run_on_cores(max_histories) {
    // Every trial so far has finished, so one that fails next is the first.
    invariant @can_finish_first(trials.size, max_histories)
    invariant every at, trial in trials { trial.is_exact(@procedure_of(at), @listener_of(at)) }

    match take ending {
      :finished(trial) => trials.push(trial)
      :missing_chance(missing) => fail missing
      :too_large(too_large) => fail too_large
      :abandoned => panic("a trial is only abandoned if an earlier one is refused")
    }
  }

  trials
}

// There's a trial of this procedure for every listener, and it has that listener's exact odds.
spec fn covers(assessment: Assessment, procedure: Procedure, listeners: [Listener]) -> Bool {
  identical(assessment.procedure, procedure)
    and assessment.trials.size == listeners.size
    and every at, trial in assessment.trials { trial.is_exact(procedure, listeners[at]) }
}

pub fn Study.assess(self, max_histories: HistoryLimit) -> List<Assessment> {
  // Either refusal names the first trial that can't finish.
  claim if fails MissingChance(missing) { @first_has_gap(missing, max_histories) }
  claim if fails TooLarge(too_large) { @first_is_too_large(too_large, max_histories) }
  claim succeeds == @can_finish_all(max_histories)

  claim if succeeds {
    result.size == @procedures.size
      and every at, assessment in result { covers(assessment, @procedures[at], @listeners) }
  }

  trials = @finished_trials(max_histories)
  prove every p, procedure in @procedures {
    every l, listener in @listeners {
      can_finish(procedure, listener, max_histories)
        and trials[p * @listeners.size + l].is_exact(procedure, listener)
    }
  } by {
    trial_has_number(self, p, l)
    prove identical(@procedure_of(p * @listeners.size + l), procedure)
    prove identical(@listener_of(p * @listeners.size + l), listener)
  }

  parallel.filled_by(@procedures.size, at => {
    Assessment.new(@procedures[at], trials.chunk(at, @listeners.size))
  })
}

// Raising the limit never turns a study that finished into one that's refused.
pub proof fn finishes_under_larger_limit(study: Study, limit: HistoryLimit, larger: HistoryLimit) {
  require limit <= larger
  claim if study.can_finish_all(limit) { study.can_finish_all(larger) }
}
