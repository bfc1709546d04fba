// Reads a study from its file, and checks every value. README.md describes the format.
import ./fraction { Chance }
import ./listener { Band, Children, Levels, Listener, Truth }
import ./procedure { AscendingRule, Count, Level, Procedure, ReversalRule, StoppingRule }
import ./schedule { LaterTone, Schedule }
import ./sections { Mistake, Section, Setting }
import ./spell { Spell }
import ./study { Study }
import ./trial { Fault, Limits }

const default_edge_tones: Count = 2

// What follows a key's own words: nothing, a tone as in "lapse from tone 11", or levels as in
// "hears 20 to 30".
type KeyEnding = nothing | tone | levels

table ListenerKey | words: Str       | ending: KeyEnding {
  should          | "should"         | :nothing
  children        | "children"       | :nothing
  guess           | "guess"          | :nothing
  lapse           | "lapse"          | :nothing
  lapse_from      | "lapse from"     | :tone
  spell           | "spell"          | :nothing
  guess_in_lapse  | "guess in lapse" | :nothing
  gives_up_from   | "gives up from"  | :tone
  hears           | "hears"          | :levels
}

// A key matches even if its tone or levels are mistyped, so that the message can show their form.
fn ListenerKey.matches(self, key: Str) -> Bool {
  match @ending {
    :nothing => key == @words
    :tone => key.starts_with(@words)
    :levels => key.words().first() == @words
  }
}

const procedure_keys: List<Text> = [
  "levels", "start", "down", "up", "search", "stop", "edge", "cap", "pass",
]

fn parse_level(text: Str) -> Level? { Level.of(try text.to_int()) }

fn parse_count(text: Str) -> Count? { Count.of(try text.to_int()) }

fn parse_children(text: Str) -> Children? { Children.of(try text.to_int()) }

fn parse_chance(text: Str) -> Chance? { Chance.of(try fraction.read(text)) }

// It's a number of tones, so it can't be a percentage.
fn parse_spell(text: Str) -> Spell? {
  if text.ends_with("%") { none } else { Spell.of(try fraction.read(text)) }
}

fn parse_range(low: Str, high: Str) -> Levels? {
  (from, to) = (try parse_level(low), try parse_level(high))
  if from <= to { Levels { low: from, high: to } } else { none }
}

fn parse_rule(text: Str) -> StoppingRule? {
  match text.words().list() {
    [responses, "ascending"] => parse_ascending(responses, none)
    [responses, "of", window, "ascending"] => parse_ascending(responses, try parse_count(window))
    [count, "reversals" | "reversal"] => parse_reversals(count, count)
    [count, "reversals,", "average", "last", averaged] => parse_reversals(count, averaged)
    else => none
  }
}

fn parse_ascending(text: Str, window: Count?) -> StoppingRule? {
  responses = try parse_count(text)
  if window is some(size) and size < responses { return none }
  :ascending(AscendingRule { responses, window })
}

fn parse_reversals(count: Str, last: Str) -> StoppingRule? {
  (reversals, averaged) = (try parse_count(count), try parse_count(last))
  if averaged > reversals { return none }
  :reversals(ReversalRule { reversals, averaged })
}

fn parse_change_tone(key: Str, words: Str) -> LaterTone? {
  LaterTone.of(try parse_count(try key.strip_prefix("{words} tone ")))
}

// Reads a key such as "hears 20 to 30".
fn parse_band_levels(key: Str) -> Levels? {
  match key.words().list() {
    ["hears", "up", "to", high] => Levels { low: i32.min_value(), high: try parse_level(high) }
    ["hears", "from", low] => Levels { low: try parse_level(low), high: i32.max_value() }
    ["hears", low, "to", high] => parse_range(low, high)
    ["hears", level] => parse_range(level, level)
    else => none
  }
}

fn read_level(setting: Setting, levels: Levels) -> Level {
  level = parse_level(setting.value)
    else fail setting.mistake("has to be a whole number of dB, such as 20")
  if not levels.has(level) {
    fail setting.mistake("has to be from {levels.low} to {levels.high}")
  }

  level
}

fn read_count(setting: Setting) -> Count {
  parse_count(setting.value)
    else fail setting.mistake("has to be a whole number from 1 to {i32.max_value()}")
}

fn read_children(setting: Setting) -> Children {
  parse_children(setting.value)
    else fail setting.mistake("has to be a whole number from 0 to {i32.max_value()}")
}

fn read_range(setting: Setting) -> Levels {
  if setting.value.words().list() is [low, "to", high] and parse_range(low, high) is some(levels) {
    return levels
  }

  fail setting.mistake("has to go from quiet to loud in whole dB, such as -10 to 80")
}

fn read_rule(setting: Setting) -> StoppingRule {
  parse_rule(setting.value) else fail setting.mistake(
    `has to be a rule that can be met, such as "2 ascending", "2 of 3 ascending", "6 reversals" `
      + `or "6 reversals, average last 4"`
  )
}

// A `hears` line, any other chance of a listener's, or a limit.
type ChanceKind = hearing | behavior | limit

fn ChanceKind.how_to_write(self) -> Str {
  match self {
    :hearing | :behavior => "has to be a chance from 0% to 100%, such as 5%, 0.05 or 1/20"
    :limit =>
      "has to be from 0% to 100% and needs its %, as in 5%, unless it's a fraction such as 1/20"
  }
}

// A plain number, such as 0.5 or 1, may be a percentage whose % was forgotten. It would then be
// read as 100 times what was meant.
fn is_plain(number: Str) -> Bool { not number.ends_with("%") and not number.contains("/") }

// Returns why this chance can't be written as a plain number, or none if it can.
fn ChanceKind.objection_to_plain(self, chance: Chance) -> Str? {
  match self {
    // Any from 0 to 1 is accepted, since a child is often certain to hear a loud tone.
    :hearing => none

    // Any below 1 is accepted. A child is seldom certain to guess, lapse or give up, so a 1 more
    // likely means 1%.
    :behavior if not chance.is_equal_to(fraction.whole(1)) => none
    :behavior => "is a plain 1, which may have lost its %, so write 1% or 100%"

    // Only 0 is accepted, since 0% is the same. Any other might loosen the limit 100 times, and let
    // a bad procedure be recommended.
    :limit if chance.is_zero() => none
    :limit => @how_to_write()
  }
}

fn read_chance(setting: Setting, kind: ChanceKind) -> Chance {
  chance = parse_chance(setting.value) else fail setting.mistake(kind.how_to_write())
  if is_plain(setting.value) and kind.objection_to_plain(chance) is some(objection) {
    fail setting.mistake(objection)
  }

  chance
}

fn read_truth(setting: Setting) -> Truth {
  match setting.value {
    "pass" => :should_pass
    "be referred" => :should_be_referred
    else => fail setting.mistake(`has to be "pass" or "be referred"`)
  }
}

fn read_limits(section: Section) -> Limits {
  if not section.name.is_empty() { fail section.mistake("can't have a name") }
  section.check_keys(key => Fault.all.any(fault => fault.label == key))
  Limits {
    wrong_referral: read_chance(section.required(Fault.wrong_referral.label), :limit),
    wrong_pass: read_chance(section.required(Fault.wrong_pass.label), :limit),
    inconclusive: read_chance(section.required(Fault.inconclusive.label), :limit),
  }
}

fn read_procedure(section: Section) -> Procedure {
  section.check_keys(key => procedure_keys.has(key))
  levels = read_range(section.required("levels"))
  Procedure {
    name: section.name,
    quietest: levels.low,
    loudest: levels.high,
    start: read_level(section.required("start"), levels),
    step_down: read_count(section.required("down")),
    step_up: read_count(section.required("up")),
    search_step: section.optional("search").map(setting => read_count(setting)),
    rule: read_rule(section.required("stop")),
    edge_tones: section.optional("edge").map(setting => read_count(setting))
      else default_edge_tones,
    cap: read_count(section.required("cap")),
    pass_level: read_level(section.required("pass"), levels),
  }
}

spec fn are_apart(bands: [Band]) -> Bool {
  every j in 0..bands.size {
    every i in 0..j {
      bands[i].levels.high < bands[j].levels.low or bands[j].levels.high < bands[i].levels.low
    }
  }
}

fn read_bands(section: Section) -> List<Band> {
  claim if succeeds { are_apart(result) }

  var bands = List<Band>()
  for setting in section.settings {
    if not ListenerKey.hears.matches(setting.key) { continue }
    levels = parse_band_levels(setting.key) else fail setting.mistake(
      `has to be like "hears 20", "hears 20 to 30", "hears up to 20" or "hears from 20"`
    )

    if bands.any(band => band.levels.overlaps(levels)) {
      fail setting.mistake("overlaps the levels of an earlier line")
    }

    bands.push(Band { levels, chance: read_chance(setting, :hearing) })
  }

  bands
}

fn read_chance_or_zero(section: Section, key: ListenerKey) -> Chance {
  if section.optional(key.words) is some(setting) {
    read_chance(setting, :behavior)
  } else {
    fraction.whole(0)
  }
}

// Reads the lines such as "lapse from tone 11".
fn read_changes(section: Section, key: ListenerKey) -> Map<LaterTone, Chance> {
  var changes = Map<LaterTone, Chance>()
  for setting in section.settings {
    if not key.matches(setting.key) { continue }
    tone = parse_change_tone(setting.key, key.words) else fail setting.mistake(
      "has to be like \"{key.words} tone 11\", with a whole number from 2 to {i32.max_value()}"
    )

    if changes.has(tone) { fail setting.mistake("has the same tone as an earlier line") }
    changes[tone] = read_chance(setting, :behavior)
  }

  changes
}

fn read_spell(setting: Setting, lapse: Schedule<Chance>) -> Spell {
  claim if succeeds { spell.always_fits(result, lapse) }

  length = parse_spell(setting.value) else fail setting.mistake(
    "has to be a number of tones that's at least 1, such as 3, 2.5 or 5/2"
  )
  if spell.first_misfit(length, lapse) is some(tone) {
    fail setting.mistake(
      "doesn't fit the lapses: no chance of drifting off from 0% to 100% gives tone {tone} its chance of a lapse"
    )
  }

  length
}

fn read_listener(section: Section) -> Listener {
  section.check_keys(key => ListenerKey.all.any(known => known.matches(key)))
  lapse = Schedule {
    first: read_chance_or_zero(section, :lapse),
    changes: read_changes(section, :lapse_from),
  }

  Listener {
    name: section.name,
    truth: read_truth(section.required(ListenerKey.should.words)),
    children: section.optional(ListenerKey.children.words).map(setting => read_children(setting)),
    guess: read_chance_or_zero(section, :guess),
    lapse,
    spell: section.optional(ListenerKey.spell.words).map(setting => read_spell(setting, lapse)),
    guess_in_lapse: read_chance_or_zero(section, :guess_in_lapse),
    gives_up: Schedule { first: fraction.whole(0), changes: read_changes(section, :gives_up_from) },
    bands: read_bands(section),
  }
}

// Either no listener has a number of children, or they all do and those don't total 0.
spec fn can_be_averaged(listeners: [Listener]) -> Bool {
  listeners.all(listener => listener.children is none)
    or (listeners.all(listener => listener.children is not none)
      and listeners.any(listener => listener.children != 0))
}

fn check_children(listeners: [Listener]) {
  claim succeeds == can_be_averaged(listeners)

  if listeners.all(listener => listener.children is none) { return }
  if listeners.first_where(listener => listener.children is none) is some(lacking) {
    fail Mistake {
      line: none,
      message: "[listener {lacking.name}] needs a line for \"children\", as another listener has one",
    }
  }

  if listeners.all(listener => listener.children == 0) {
    fail Mistake {
      line: none,
      message: "the listeners' \"children\" total 0, so there's no average",
    }
  }
}

fn lacks(heading: Str) -> Mistake {
  Mistake { line: none, message: "there's no {heading} section" }
}

pub fn read(text: Str) -> Study {
  // No level has two chances, so the order of the lines never picks one.
  claim if succeeds {
    every listener in result.listeners { are_apart(listener.bands) }
  }

  // A spell fits every tone, even past every cap.
  claim if succeeds {
    every listener in result.listeners {
      if listener.spell is some(length) { spell.always_fits(length, listener.lapse) }
    }
  }

  claim if succeeds { can_be_averaged(result.listeners) }

  // Every level that a procedure names is one of its own.
  claim if succeeds {
    every procedure in result.procedures {
      procedure.quietest <= procedure.start <= procedure.loudest
        and procedure.quietest <= procedure.pass_level <= procedure.loudest
    }
  }

  var limits: Limits? = none, procedures = List<Procedure>(), listeners = List<Listener>()
  var headings = Set<(Text, Text)>()
  for section in sections.read(text) {
    name = section.visible_name()
    if not headings.add((section.kind, name)) { fail section.mistake("appears twice") }
    match section.kind {
      "limits" => limits = read_limits(section)
      "procedure" | "listener" if name.is_empty() => fail section.mistake("needs a name")
      "procedure" => procedures.push(read_procedure(section))
      "listener" => listeners.push(read_listener(section))
      else => fail section.mistake("has to be [limits], [procedure NAME] or [listener NAME]")
    }
  }

  given_limits = limits else fail lacks("[limits]")
  if procedures.is_empty() { fail lacks("[procedure NAME]") }
  if listeners.is_empty() { fail lacks("[listener NAME]") }
  check_children(listeners)
  Study { limits: given_limits, procedures, listeners }
}
