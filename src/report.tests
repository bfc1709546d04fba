// Compares the whole report, word for word, with one that's written from the model's counts.
import big { Nat }
import ./listener { Children, Listener }
import ./model { RestlessChild, SmallProcedure }
import ./odds
import ./recommendation

// Every count here is out of this many ways, whatever the procedure's cap.
const longest_cap = 6
const all_ways: Int = model.throws_per_tone.pow(longest_cap)

type Cap = Int where 1 <= it <= longest_cap
type PassLevel = i32 where -3 <= it <= 3
type Pick = Int where 0 <= it <= 2
type Ninths = Int where 0 <= it <= 9

data Design { small: SmallProcedure, cap: Cap, pass_level: PassLevel }
data Pupil { child: RestlessChild, should_pass: Bool, is_expected: Bool, children: Several }
type Several = i32 where it >= 1

// Picking from three designs makes ties common, and a rate often equals a limit that's in ninths.
data SmallStudy {
  designs: [Design; 3],
  picks: Picks,
  pupils: Pupils,
  limits: [Ninths; 3],
  counts_children: Bool,
}

type Picks = List<Pick> where 1 <= it.size <= 4
type Pupils = List<Pupil> where 1 <= it.size <= 3

fn SmallStudy.procedure(self, at: Int) -> Procedure {
  design = @designs[@picks[at]]
  Procedure { ..design.small.with_cap(design.cap), name: "P{at}", pass_level: design.pass_level }
}

// A study is refused if its children total 0, so that one goes without the setting.
fn SmallStudy.children(self, at: Int) -> Children? {
  if not @counts_children or not @pupils.any(pupil => pupil.is_expected) { return none }
  if @pupils[at].is_expected { @pupils[at].children } else { 0 }
}

fn SmallStudy.listener(self, at: Int) -> Listener {
  truth: Truth = if @pupils[at].should_pass { :should_pass } else { :should_be_referred }
  Listener {
    ..@pupils[at].child.fitted().listener(),
    name: "L{at}",
    truth,
    children: @children(at),
  }
}

fn SmallStudy.limit_ways(self) -> List<Int> { @limits.map(ninths => ninths * all_ways / 9) }

fn SmallStudy.printed_lines(self, limit_ways: [Int]) -> List<Text> {
  given = limit_ways.map(ways => fraction.whole(u64(ways)).divided_by(u64(all_ways)))
  limits = Limits { wrong_referral: given[0], wrong_pass: given[1], inconclusive: given[2] }
  procedures = List.filled_by(@picks.size, at => @procedure(at))
  listeners = List.filled_by(@pupils.size, at => @listener(at))
  study = Study { limits, procedures, listeners }
  assessments = study.assess(odds.default_max_histories)
  printed = text(study, assessments, recommendation.recommend(assessments, limits), :exact)
  printed.lines().filter(line => not line.is_empty()).map(line => line.words().list().join(" "))
}

fn rounded(above: i128, below: i128) -> Text {
  thousandths = Int((2000 * above + below) / (2 * below))
  "{thousandths / 1000}.{(thousandths % 1000).zero_pad(3)}"
}

fn percent(ways: Int) -> Text {
  if 0 < i128(ways) * 200_000 < all_ways { return "<0.001%" }
  if 0 < i128(all_ways - ways) * 200_000 <= all_ways { return ">99.999%" }
  "{rounded(100 * ways, all_ways)}%"
}

fn exactly(ways: Int) -> Text {
  common = ways.gcd(all_ways)
  if common == all_ways { "{ways / common}" } else { "{ways / common}/{all_ways / common}" }
}

fn chance_line(label: Str, ways: Int) -> Text { "{label} {percent(ways)} {exactly(ways)}" }

const fault_names: List<Text> = ["wrong referral", "wrong pass", "inconclusive"]

// The faults are in the order of `fault_names`.
data ModelTrial { lines: List<Text>, faults: [Int; 3], tones: Int }

fn out_of_all_ways(count: Nat?, cap: Int) -> Int {
  ways = count else return 0
  (ways.to_integer().to_int() else panic("the cap is short"))
    * model.throws_per_tone.pow(longest_cap - cap)
}

fn model_trial(procedure: Procedure, pupil: Pupil) -> ModelTrial {
  counts = pupil.child.fitted().list_with_attention(procedure).counts
  var lines: List<Text> = ["Threshold Decision Chance Exactly"], passed = 0
  for level in procedure.quietest..=procedure.loudest {
    ways = out_of_all_ways(counts.outcomes.get(:threshold(level)), procedure.cap)
    if ways == 0 { continue }
    passes = level <= procedure.pass_level
    if passes { passed += ways }
    lines.push(chance_line("{level} dB " + if passes { "pass" } else { "refer" }, ways))
  }

  silent = out_of_all_ways(counts.outcomes.get(:no_response), procedure.cap)
  if silent > 0 {
    lines.push(chance_line("above {procedure.loudest} dB refer", silent))
  }

  gave_up = out_of_all_ways(counts.outcomes.get(:gave_up), procedure.cap)
  if gave_up > 0 { lines.push(chance_line("gave up inconclusive", gave_up)) }

  capped = out_of_all_ways(counts.outcomes.get(:cap_reached), procedure.cap)
  lines.push(chance_line("cap reached inconclusive", capped))
  lines.push("total 100.000% 1")

  var faults = [0, 0, gave_up + capped]
  (wrong, wrong_ways) = if pupil.should_pass {
    (0, all_ways - passed - gave_up - capped)
  } else {
    (1, passed)
  }

  faults[wrong] = wrong_ways
  lines.push(chance_line(fault_names[wrong], wrong_ways))

  tones = out_of_all_ways(counts.tones, procedure.cap)
  lines.push("expected tones {rounded(tones, all_ways)} {exactly(tones)}")
  ModelTrial { lines, faults, tones }
}

// `tones` is the total over all the children.
data Candidate { name: Text, tones: i128 }

fn SmallStudy.model_average(self, tones: i128) -> Text {
  var children: i128 = 0
  for at in 0..@pupils.size { children += @children(at) else 1 }
  rounded(tones, children * all_ways)
}

fn SmallStudy.model_verdict(self, candidates: [Candidate]) -> List<Text> {
  fewest = candidates.map(candidate => candidate.tones).min()
    else return ["No procedure meets the limits for every listener."]
  shortest = candidates.filter(candidate => candidate.tones == fewest)
  var lines = shortest.map(tied => "{tied.name} also meets the limits, and is exactly as short.")
  average = @model_average(fewest)
  lines[0] = "Recommended: {shortest[0].name}, with {average} tones on average."
  lines
}

fn SmallStudy.model_lines(self, limits: [Int]) -> List<Text> {
  var lines = List<Text>(), breaches = List<Text>(), candidates = List<Candidate>()
  var comparison: List<Text> = [
    "Each rate below is that of the listener who fares worst.",
    "Procedure Average tones Wrong referral Wrong pass Inconclusive Meets limits",
  ]

  if @children(0) is not none {
    comparison.insert(0, "Average tones go by each listener's number of children.")
  }

  is_tried = [
    @pupils.any(pupil => pupil.should_pass),
    @pupils.any(pupil => not pupil.should_pass),
    true,
  ]

  for p in 0..@picks.size {
    var worst = [0; 3], tones: i128 = 0, meets = true
    for l, pupil in @pupils {
      trial = model_trial(@procedure(p), pupil)
      lines.push(
        "P{p}, with L{l} (should " + if pupil.should_pass { "pass)" } else { "be referred)" }
      )
      lines.extend(trial.lines)
      tones += i128(trial.tones) * (@children(l) else 1)
      for fault, ways in trial.faults {
        worst[fault] = max(worst[fault], ways)
        if ways <= limits[fault] { continue }
        var line = "P{p} is over the {fault_names[fault]} limit for L{l}: {percent(ways)}"
        if percent(ways) == percent(limits[fault]) { line.add(", over by less than 0.001%") }
        breaches.push(line)
        meets = false
      }
    }

    average = @model_average(tones)
    rates =
      List.filled_by(3, fault => if is_tried[fault] { percent(worst[fault]) } else { "untried" })
    comparison.push("P{p} {average} {rates.join(" ")} " + if meets { "yes" } else { "no" })
    if meets { candidates.push(Candidate { name: "P{p}", tones }) }
  }

  comparison.push("(limits) " + limits.map(percent).join(" "))
  var ending = @model_verdict(candidates)
  if not is_tried[0] {
    ending.push("The wrong referral limit wasn't tried: no listener should pass.")
  }

  if not is_tried[1] {
    ending.push("The wrong pass limit wasn't tried: no listener should be referred.")
  }

  lines + comparison + breaches + ending
}

test "the whole report is the model's" (small: SmallStudy) {
  set_time_limit(120s)
  expect small.printed_lines(small.limit_ways()) == small.model_lines(small.limit_ways())
}

// Up to twice the last place that's shown, so that a rate and its limit may or may not look alike.
type Hair = Int where 0 <= it <= all_ways / 50_000

test "the report is the model's for limits a hair under some rates" (
  small: SmallStudy,
  hairs: [Hair; 3],
) {
  set_time_limit(120s)
  rates = model_trial(small.procedure(0), small.pupils[0]).faults
  limits = List.filled_by(3, fault => max(rates[fault] - hairs[fault], 0))
  expect small.printed_lines(limits) == small.model_lines(limits)
}

test "doubling every listener's children changes nothing" (small: SmallStudy) {
  set_time_limit(120s)
  var single = SmallStudy { ..small, counts_children: true }
  for edit pupil in single.pupils { pupil.children = min(pupil.children, i32.max_value() / 2) }
  var doubled = copy single
  for edit pupil in doubled.pupils { pupil.children *= 2 }
  expect doubled.printed_lines(small.limit_ways()) == single.printed_lines(small.limit_ways())
}
