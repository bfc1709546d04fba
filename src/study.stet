// Tries each procedure on each listener.
import cores
import parallel
import ./assessment { Assessment }
import ./cutoff { Cutoff, FirstFailure }
import ./listener { Listener, Responder }
import ./odds { Abandoned, HistoryLimit, TooManyHistories, UncoveredLevel }
import ./procedure { Level, Procedure }
import ./trial { Limits, Trial }

pub data Study { limits: Limits, procedures: List<Procedure>, listeners: List<Listener> }
  where listeners.size > 0 and listeners.any(listener => listener.headcount() > 0)

// The procedure can play the listener a level that they have no chance for.
pub data MissingChance { procedure: Text, listener: Text, level: Level }

// These two have more histories running after some tone than the limit allows.
pub data TooLarge { procedure: Text, listener: Text }

// It names these two, and a level at which their test can really get stuck.
spec fn MissingChance.is_gap_of(self, procedure: Procedure, listener: Listener) -> Bool {
  opaque

  @procedure == procedure.name
    and @listener == listener.name
    and odds.gets_stuck(procedure, Responder.new(listener), @level)
}

// It names these two, and they really have more histories than the limit.
spec fn TooLarge.is_true_of(self, procedure: Procedure, listener: Listener, limit: Int) -> Bool {
  opaque

  @procedure == procedure.name
    and @listener == listener.name
    and odds.peak_histories(procedure, Responder.new(listener)) > limit
}

// These two stay within the limit, and never meet a level that has no chance.
spec fn can_finish(procedure: Procedure, listener: Listener, limit: Int) -> Bool {
  opaque

  odds.peak_histories(procedure, Responder.new(listener)) <= limit and every level: Level {
    not odds.gets_stuck(procedure, Responder.new(listener), level)
  }
}

// How one pair's run ended. It's only abandoned if an earlier pair is refused.
type Attempt = finished(Trial) | missing_chance(MissingChance) | too_large(TooLarge) | abandoned

spec fn Attempt.is_true_of(self, procedure: Procedure, listener: Listener, limit: Int) -> Bool {
  match self {
    :finished(trial) =>
      can_finish(procedure, listener, limit) and trial.is_exact(procedure, listener)
    :missing_chance(missing) =>
      not can_finish(procedure, listener, limit) and missing.is_gap_of(procedure, listener)
    :too_large(pair) =>
      not can_finish(procedure, listener, limit) and pair.is_true_of(procedure, listener, limit)
    :abandoned => true
  }
}

fn run_trial(
  procedure: Procedure,
  listener: Listener,
  max_histories: HistoryLimit,
  is_needed: fn() -> Bool,
) -> Attempt {
  claim result.is_true_of(procedure, listener, max_histories)

  if not is_needed() { return :abandoned }
  found = odds.follow(procedure, Responder.new(listener), max_histories, is_needed) catch failure {
    return match failure {
      UncoveredLevel { level } =>
        :missing_chance(MissingChance { procedure: procedure.name, listener: listener.name, level })
      TooManyHistories {} =>
        :too_large(TooLarge { procedure: procedure.name, listener: listener.name })
      Abandoned {} => :abandoned
    }
  }

  :finished(Trial { listener, odds: found })
}

// There's a trial of this procedure for every listener, and it has that listener's exact odds.
spec fn covers(assessment: Assessment, procedure: Procedure, listeners: [Listener]) -> Bool {
  identical(assessment.procedure, procedure)
    and assessment.trials.size == listeners.size
    and every at, trial in assessment.trials { trial.is_exact(procedure, listeners[at]) }
}

// The pairs of a procedure and a listener are numbered in the report's order.
fn Study.pair_count(self) -> Int { @procedures.size * @listeners.size }

fn Study.procedure_of(self, pair: Int) -> read Procedure { @procedures[pair / @listeners.size] }

fn Study.listener_of(self, pair: Int) -> read Listener { @listeners[pair % @listeners.size] }

spec fn Study.can_finish_first(self, pairs: Int, limit: Int) -> Bool {
  every at in 0..pairs { can_finish(@procedure_of(at), @listener_of(at), limit) }
}

spec fn Study.can_finish_all(self, limit: Int) -> Bool {
  every procedure in @procedures {
    every listener in @listeners { can_finish(procedure, listener, limit) }
  }
}

proof fn pair_has_number(study: Study, p: Int, l: Int) {
  spec pair = p * study.listeners.size + l

  require 0 <= p < study.procedures.size and 0 <= l < study.listeners.size

  claim 0 <= pair < study.procedures.size * study.listeners.size
  claim pair / study.listeners.size == p and pair % study.listeners.size == l
}

// Each core takes the next pair as soon as it's free. Once a pair is refused, the later ones are
// abandoned, but the earlier ones go on, since one of them may be refused too.
fn Study.attempt_pairs(self, max_histories: HistoryLimit) -> List<Attempt> {
  claim result.size == @pair_count() and every at, attempt in result {
    attempt.is_true_of(@procedure_of(at), @listener_of(at), max_histories)
  }

  pairs = List.filled_by(@pair_count(), at => at)
  with Cutoff = FirstFailure.new() {
    cores.map(pairs, pair => {
      attempt = run_trial(
        @procedure_of(pair),
        @listener_of(pair),
        max_histories,
        () => Cutoff.is_needed(pair),
      )
      if attempt is :missing_chance(_) | :too_large(_) { Cutoff.record_failure(pair) }
      attempt
    })
  }
}

fn Study.run_pairs(self, max_histories: HistoryLimit) -> List<Trial> {
  claim if fails MissingChance(missing) {
    any at in 0..@pair_count() {
      missing.is_gap_of(@procedure_of(at), @listener_of(at))
        and @can_finish_first(at, max_histories)
    }
  }

  claim if fails TooLarge(pair) {
    any at in 0..@pair_count() {
      pair.is_true_of(@procedure_of(at), @listener_of(at), max_histories)
        and @can_finish_first(at, max_histories)
    }
  }

  claim succeeds == @can_finish_first(@pair_count(), max_histories)
  claim if succeeds {
    result.size == @pair_count()
      and every at, trial in result { trial.is_exact(@procedure_of(at), @listener_of(at)) }
  }

  var trials = List<Trial>()
  for attempt in take @attempt_pairs(max_histories) {
    // Every pair so far has finished, so one that fails next is the first.
    invariant @can_finish_first(trials.size, max_histories)
    invariant every at, trial in trials { trial.is_exact(@procedure_of(at), @listener_of(at)) }

    match take attempt {
      :finished(trial) => trials.push(trial)
      :missing_chance(missing) => fail missing
      :too_large(pair) => fail pair
      :abandoned => panic("a pair is only abandoned if an earlier one is refused")
    }
  }

  trials
}

pub fn Study.assess(self, max_histories: HistoryLimit) -> List<Assessment> {
  // Either refusal names the first pair that can't finish.
  claim if fails MissingChance(missing) {
    any at in 0..@pair_count() {
      missing.is_gap_of(@procedure_of(at), @listener_of(at))
        and @can_finish_first(at, max_histories)
    }
  }

  claim if fails TooLarge(pair) {
    any at in 0..@pair_count() {
      pair.is_true_of(@procedure_of(at), @listener_of(at), max_histories)
        and @can_finish_first(at, max_histories)
    }
  }

  claim succeeds == @can_finish_all(max_histories)

  claim if succeeds {
    result.size == @procedures.size
      and every at, assessment in result { covers(assessment, @procedures[at], @listeners) }
  }

  trials = @run_pairs(max_histories)
  prove every p, procedure in @procedures {
    every l, listener in @listeners {
      can_finish(procedure, listener, max_histories)
        and trials[p * @listeners.size + l].is_exact(procedure, listener)
    }
  } by {
    pair_has_number(self, p, l)
    prove identical(@procedure_of(p * @listeners.size + l), procedure)
    prove identical(@listener_of(p * @listeners.size + l), listener)
  }

  parallel.filled_by(@procedures.size, at => {
    Assessment.new(@procedures[at], trials.chunk(at, @listeners.size))
  })
}

// Raising the limit never turns a study that finished into one that's refused.
pub proof fn finishes_under_larger_limit(study: Study, limit: HistoryLimit, larger: HistoryLimit) {
  require limit <= larger
  claim if study.can_finish_all(limit) { study.can_finish_all(larger) }
}
