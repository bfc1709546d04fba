// How often one procedure lets one listener down, and whether that's within the limits.
import ./fraction { Chance, Fraction }
import ./listener { Listener, Responder, Truth }
import ./odds { Odds, Question }
import ./procedure { Decision, Level, Outcome, Procedure }

// The ways that a test can let a child down.
pub table Fault  | label: Str {
  wrong_referral | "wrong referral"
  wrong_pass     | "wrong pass"
  inconclusive   | "inconclusive"
}

// The fault of a test that decides wrongly about this kind of listener.
pub table wrong_decision(truth: Truth) -> Fault {
  :should_pass        => :wrong_referral
  :should_be_referred => :wrong_pass
}

table fault_of(truth: Truth, decision: Decision) -> Fault? {
  _                   | :inconclusive => :inconclusive
  :should_pass        | :pass         => none
  :should_be_referred | :refer        => none
  _                   | _             => wrong_decision(truth)
}

// The highest chance of each fault that's acceptable for any one listener.
pub data Limits { wrong_referral: Chance, wrong_pass: Chance, inconclusive: Chance }

pub fn Limits.on(self, fault: Fault) -> Fraction {
  match fault {
    :wrong_referral => @wrong_referral
    :wrong_pass => @wrong_pass
    :inconclusive => @inconclusive
  }
}

// How one listener fares under one procedure.
pub data Trial { listener: Listener, odds: Odds }

pub spec fn Trial.is_exact(self, procedure: Procedure, listener: Listener) -> Bool {
  opaque

  identical(@listener, listener)
    and every question: Question { @odds.is_exact(procedure, Responder.new(listener), question) }
}

// Says again, without `decision` or `fault_of`, which outcomes make up each rate.
spec fn counts_as(outcome: Outcome, truth: Truth, pass_level: Level, fault: Fault) -> Bool {
  match fault {
    :wrong_referral => truth == :should_pass
      and (outcome == :no_response or (outcome is :threshold(level) and level > pass_level))
    :wrong_pass =>
      truth == :should_be_referred and outcome is :threshold(level) and level <= pass_level
    :inconclusive => outcome == :gave_up or outcome == :cap_reached
  }
}

// Some outcome would count toward this rate for this listener, however unlikely it is.
pub spec fn Trial.could_have(self, procedure: Procedure, fault: Fault) -> Bool {
  any outcome: Outcome {
    counts_as(outcome, @listener.truth, procedure.pass_level, fault)
  }
}

spec fn Trial.fault_weight(self, procedure: Procedure, fault: Fault) -> Int {
  @odds.weights.entry_list()
    .sum(entry => if counts_as(entry.key, @listener.truth, procedure.pass_level, fault) {
      entry.value.value()
    } else {
      0
    })
}

pub spec fn Trial.has_rate(self, procedure: Procedure, fault: Fault, rate: Fraction) -> Bool {
  rate.stands_for(@fault_weight(procedure, fault), @odds.denominator.value())
}

pub spec fn Trial.stays_under(self, procedure: Procedure, fault: Fault, limit: Fraction) -> Bool {
  @fault_weight(procedure, fault) * limit.denominator.value()
    <= limit.numerator.value() * @odds.denominator.value()
}

pub spec fn Trial.keeps_to(self, procedure: Procedure, limits: Limits) -> Bool {
  @stays_under(procedure, :wrong_referral, limits.wrong_referral)
    and @stays_under(procedure, :wrong_pass, limits.wrong_pass)
    and @stays_under(procedure, :inconclusive, limits.inconclusive)
}

pub fn Trial.rate(self, procedure: Procedure, fault: Fault) -> Fraction {
  claim result.numerator.value() == @fault_weight(procedure, fault)
  claim result.denominator == @odds.denominator

  @odds.chance_of(outcome => fault_of(@listener.truth, procedure.decision(outcome)) == fault)
}

pub fn Trial.is_within(self, procedure: Procedure, limits: Limits, fault: Fault) -> Bool {
  claim result == @stays_under(procedure, fault, limits.on(fault))

  @rate(procedure, fault).is_at_most(limits.on(fault))
}

// Returns false if the listener isn't of the kind that this fault can happen to.
pub fn Trial.tries(self, procedure: Procedure, fault: Fault) -> Bool {
  claim result == @could_have(procedure, fault)

  prove @could_have(procedure, fault)
    == (counts_as(:no_response, @listener.truth, procedure.pass_level, fault)
      or counts_as(:cap_reached, @listener.truth, procedure.pass_level, fault)
      or counts_as(:threshold(procedure.pass_level), @listener.truth, procedure.pass_level, fault))

  Decision.all.any(decision => fault_of(@listener.truth, decision) == fault)
}

pub fn Trial.meets(self, procedure: Procedure, limits: Limits) -> Bool {
  claim result == @keeps_to(procedure, limits)

  Fault.all.all(fault => @is_within(procedure, limits, fault))
}
