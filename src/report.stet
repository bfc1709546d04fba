// Words a study's results for the audiologist.
import big { Nat }
import unicode
import ./assessment { Assessment }
import ./fraction { Fraction, least_percent, shown_places }
import ./listener { Truth }
import ./procedure { Outcome, Procedure }
import ./study { Study }
import ./summary
import ./trial { Fault, Limits, Trial, wrong_decision }

// Exact fractions can have hundreds of digits, so they can be left out.
pub type Detail = exact | rounded

fn tones_text(tones: Fraction) -> Text { tones.rounded_text(shown_places) }

fn outcome_text(procedure: Procedure, outcome: Outcome) -> Text {
  match outcome {
    :threshold(level) => "{level} dB"
    :no_response => "above {procedure.loudest} dB"
    :gave_up => "gave up"
    :cap_reached => "cap reached"
  }
}

table truth_text(truth: Truth) -> Str {
  :should_pass        => "should pass"
  :should_be_referred => "should be referred"
}

fn Detail.row(self, take cells: List<Text>, value: Fraction) -> List<Text> {
  if self is :exact { cells.push(value.exact_text()) }
  cells
}

fn trial_text(procedure: Procedure, trial: Trial, detail: Detail) -> Text {
  var rows: List<List<Text>> = [["Threshold", "Decision", "Chance"]]
  if detail is :exact { rows[0].push("Exactly") }

  // The total adds up the rows as they're printed, so it would show if one were lost.
  var printed = Nat.zero()
  for listed in summary.distribution(trial.odds) {
    chance = trial.odds.value_of(listed.weight)
    label = outcome_text(procedure, listed.outcome)
    decision = procedure.decision(listed.outcome)
    rows.push(detail.row([label, decision.name, chance.percent_text()], chance))
    printed = printed.add(listed.weight)
  }

  total = trial.odds.value_of(printed)
  rows.push(detail.row(["total", "", total.percent_text()], total))

  fault = wrong_decision(trial.listener.truth)
  rate = trial.rate(procedure, fault)
  rows.push(detail.row([fault.label, "", rate.percent_text()], rate))

  tones = trial.odds.expected_tones()
  rows.push(detail.row(["expected tones", "", tones_text(tones)], tones))

  lines = unicode.format_table(rows, [:left, :left, :right])
  "{procedure.name}, with {trial.listener.name} ({truth_text(trial.listener.truth)})\n"
    + lines.lines().map(line => "  {line}\n").join("")
}

// Returns a line if the study gives numbers of children.
fn averaging_text(study: Study) -> Text {
  if not summary.has_children(study) { return "" }
  "Average tones go by each listener's number of children.\n"
}

fn comparison_text(study: Study, assessments: [Assessment]) -> Text {
  var rows: List<List<Text>> = [
    ["Procedure", "Average tones", "Wrong referral", "Wrong pass", "Inconclusive", "Meets limits"],
  ]

  for assessment in assessments {
    var row: List<Text> = [assessment.procedure.name, tones_text(assessment.average_tones)]
    for fault in Fault.all {
      row.push(summary.worst_rate(assessment, fault)?.percent_text() else "untried")
    }

    row.push(if assessment.meets(study.limits) { "yes" } else { "no" })
    rows.push(row)
  }

  var limit_row: List<Text> = ["(limits)", ""]
  for fault in Fault.all { limit_row.push(study.limits.on(fault).percent_text()) }
  rows.push(limit_row)

  averaging_text(study)
    + "Each rate below is that of the listener who fares worst.\n"
    + unicode.format_table(rows, [:left, :right, :right, :right, :right])
}

// Returns a line for each limit that the procedure breaks, and for whom.
fn breaches_text(assessment: Assessment, limits: Limits) -> Text {
  var text = ""
  for breach in summary.breaches(assessment, limits) {
    child = assessment.trials[breach.trial].listener.name
    text.add("{assessment.procedure.name} is over the {breach.fault.label} limit for {child}: ")
    rate = breach.rate.percent_text()
    looks_equal = rate == limits.on(breach.fault).percent_text()
    text.add(if looks_equal { "{rate}, over by less than {least_percent}\n" } else { "{rate}\n" })
  }

  text
}

fn recommendation_text(assessments: [Assessment], limits: Limits, recommended: Size?) -> Text {
  chosen = recommended else return "No procedure meets the limits for every listener.\n"
  tones = assessments[chosen].average_tones
  var text = "Recommended: {assessments[chosen].procedure.name}, with {tones_text(tones)} tones on average.\n"

  for at in summary.ties(assessments, limits, chosen) {
    text.add("{assessments[at].procedure.name} also meets the limits, and is exactly as short.\n")
  }

  text
}

// Returns a line for each limit that none of the listeners could have broken.
fn untried_text(study: Study) -> Text {
  var text = ""
  for truth in summary.missing_kinds(study) {
    fault = wrong_decision(truth)
    text.add("The {fault.label} limit wasn't tried: no listener {truth_text(truth)}.\n")
  }

  text
}

pub fn text(study: Study, assessments: [Assessment], recommended: Size?, detail: Detail) -> Text {
  var paragraphs = List<Text>()
  for assessment in assessments {
    for trial in assessment.trials {
      paragraphs.push(trial_text(assessment.procedure, trial, detail))
    }
  }

  paragraphs.push(comparison_text(study, assessments))
  breaches = assessments.map(assessment => breaches_text(assessment, study.limits)).join("")
  if not breaches.is_empty() { paragraphs.push(breaches) }
  paragraphs.push(recommendation_text(assessments, study.limits, recommended))
  paragraphs.join("\n") + untried_text(study)
}
