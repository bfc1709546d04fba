import unicode
import ./model { RealProcedure, RestlessChild }
import ./samples { band, chance, changing, standard, study_text }

fn read_with(old_text: Str, new_text: Str) -> Study {
  expect study_text.contains(old_text)
  read(study_text.replace(old_text, new_text))
}

fn mistake_with(old_text: Str, new_text: Str) -> Text {
  _ = read_with(old_text, new_text) catch mistake {
    return "{mistake.line else 0}: {mistake.message}"
  }

  "no mistake"
}

test "every setting lands in its field" {
  limits = Limits {
    wrong_referral: chance("5%"),
    wrong_pass: chance("1/100"),
    inconclusive: chance("20%"),
  }

  ann = Listener {
    name: "Ann",
    truth: :should_be_referred,
    guess: chance("0"),
    lapse: changing("10%"),
    guess_in_lapse: chance("0"),
    gives_up: changing("0"),
    bands: [
      band(i32.min_value(), 10, "0%"),
      band(15, 15, "25%"),
      band(20, 25, "50%"),
      band(30, i32.max_value(), "100%"),
    ],
  }

  expect read(study_text) == Study { limits, procedures: [standard()], listeners: [ann] }
  expect read_with("be referred", "Pass\nguess: 2%").listeners
    == [Listener { ..ann, truth: :should_pass, guess: chance("2%") }]
  expect read_with("0 to 60", "-10 to 60\nsearch: 15\nedge: 3").procedures
    == [Procedure { ..standard(), quietest: -10, search_step: 15, edge_tones: 3 }]
}

fn rule_text(stop: StoppingRule) -> Text {
  match stop {
    :ascending(rule) => {
      window = rule.window else return "{rule.responses} ascending"
      "{rule.responses} of {window} ascending"
    }
    :reversals(rule) => "{rule.reversals} reversals, average last {rule.averaged}"
  }
}

fn procedure_text(given: Procedure) -> Text {
  search = if given.search_step is some(step) { "search: {step}" } else { "" }
  """
    [procedure {given.name}]
    pass: {given.pass_level}
    cap: {given.cap}
    edge: {given.edge_tones}
    stop: {rule_text(given.rule)}
    {search}
    up: {given.step_up}
    down: {given.step_down}
    start: {given.start}
    levels: {given.quietest} to {given.loudest}
    """
}

fn chance_text(given: Chance) -> Text { "{given.numerator}/{given.denominator}" }

fn listener_text(given: Listener) -> Text {
  var text = "[listener {given.name}]\nshould: pass\n"
  for each_band in given.bands {
    levels = each_band.levels
    text.add("hears {levels.low} to {levels.high}: {chance_text(each_band.chance)}\n")
  }

  for tone, lapse in given.lapse.changes {
    text.add("lapse from tone {tone}: {chance_text(lapse)}\n")
  }

  for tone, leaves in given.gives_up.changes {
    text.add("gives up from tone {tone}: {chance_text(leaves)}\n")
  }

  if given.spell is some(length) { text.add("spell: {length.numerator}/{length.denominator}\n") }
  text.add("guess in lapse: {chance_text(given.guess_in_lapse)}\n")
  text + "guess: {chance_text(given.guess)}\nlapse: {chance_text(given.lapse.first)}"
}

test "a procedure and a listener read back as they were written" (
  real: RealProcedure,
  cap: Count,
  pass_above: u8,
  drawn: RestlessChild,
) {
  child = drawn.fitted()
  pass_level = real.quietest + i32(pass_above) % (real.span + 1)
  written = Procedure { ..real.with_cap(cap), pass_level }
  found = read("{listener_text(child.listener())}\n{study_text}\n{procedure_text(written)}")
  expect found.procedures == [standard(), written]
  expect found.listeners == [child.listener(), read(study_text).listeners[0]]
}

// It has the optional settings too.
const full_text: Text = study_text.replace("cap: 20", "cap: 20\nsearch: 15\nedge: 3")
  + "\nguess: 2%\nguess in lapse: 20%\nlapse from tone 11: 30%\ngives up from tone 16: 5%\nspell: 3"
  + "\nchildren: 320"

type Slip = repeated | misspelled | no_value | extra_word | no_colon

test "a slip in any setting is refused on its line, even if the setting is optional" {
  expect read(full_text) succeeds

  slip = each(Slip.all)
  for index, line in full_text.lines() {
    (key, some(value)) = line.cut(':') else continue
    slipped = match slip {
      :repeated => "{line}\n{line}"
      :misspelled => "x{line}"
      :no_value => "{key}:"
      :extra_word => "{line} 5"
      :no_colon => "{key}{value}"
    }

    line_number = if slip is :repeated { index + 2 } else { index + 1 }
    expect read(full_text.replace(line, slipped)) fails mistake and mistake.line == line_number
  }
}

// Every kind of whitespace in Unicode.
const whitespace: List<Char> = List
  .filled_by(0x3001, code => Char.of(u32(code)) else panic("it's below the surrogates"))
  .filter(c => c.is_space())

fn stays_on_line(space: Char) -> Bool {
  space == '\t' or unicode.category(space) is :space_separator
}

test "whatever an editor may show as a line's end, the line after it is never skipped" {
  ending = each(whitespace.filter(c => not stays_on_line(c)))
  comment = each("", " # a note")
  lines = full_text.lines()
  for at in 1..lines.size {
    text = lines[..at].join("\n") + "{comment}{ending}" + lines[at..].join("\n")
    shares_a_line = not (lines[at - 1] + comment).is_empty() and not lines[at].is_empty()
    if ending != '\n' and shares_a_line {
      expect read(text) fails mistake and mistake.line == at
    } else {
      expect read(text) == read(full_text)
    }
  }
}

test "no setting that a procedure needs is filled in" {
  key = each("levels", "start", "down", "up", "stop", "cap", "pass")
  expect mistake_with("\n{key}:", "\n#") == "6: [procedure Standard] needs a line for \"{key}\""
}

test "case and spacing don't matter in a value" {
  phrase = each("0 to 60", "2 of 3 ascending", "be referred")
  expect read_with(phrase, phrase.upper_ascii().replace(" ", "  ")) == read(study_text)
}

test "any kind of space can stand for a plain one" {
  spaced = full_text.replace("%", " %").replace("/", " / ")
  space = each(whitespace.filter(stays_on_line))
  expect read(spaced.replace(" ", "{space}")) == read(full_text)
}

test "each form of stopping rule is read" {
  expect parse_rule("2 ascending") == :ascending(AscendingRule { responses: 2, window: none })
  expect parse_rule("3 of 3 ascending") == :ascending(AscendingRule { responses: 3, window: 3 })
  expect parse_rule("6 reversals") == :reversals(ReversalRule { reversals: 6, averaged: 6 })
  expect parse_rule("6 reversals, average last 4")
    == :reversals(ReversalRule { reversals: 6, averaged: 4 })
}

test "a rule that can't be met is refused" {
  rule = each("", "0 ascending", "3 of 2 ascending", "2 of 3", "2 reversals, average last 3")
  expect mistake_with("2 of 3 ascending", rule).starts_with(`11: "stop" has to be a rule`)
}

test "a number that's out of range is refused" {
  expect mistake_with("cap: 20", "cap: " + each("0", "-1", "2.5", "2147483648", ""))
    == `12: "cap" has to be a whole number from 1 to 2147483647`
  expect mistake_with("pass: 20", "pass: 9999999999")
    == `13: "pass" has to be a whole number of dB, such as 20`
  expect mistake_with("start: 30", "start: 65") == `8: "start" has to be from 0 to 60`
  expect mistake_with("0 to 60", "60 to 0").starts_with(`7: "levels" has to go from quiet to loud`)
}

test "a start or a pass level is accepted just when it's among the levels" (real: RealProcedure) {
  given = real.with_cap(20)
  (low, high) = (given.quietest, given.loudest)
  level = each(i32.min_value(), low - 1, low, low + 1, high - 1, high, high + 1, i32.max_value())
  key = each("start", "pass")
  text = procedure_text(Procedure { ..given, start: low, pass_level: low })
      .replace("{key}: {low}", "{key}: {level}")
    + "\n{study_text}"
  if low <= level <= high {
    expect read(text) succeeds
  } else {
    expect read(text) fails mistake
      and mistake.line is some(line)
      and text.lines()[line - 1] == "{key}: {level}"
  }
}

test "a chance that's out of range is refused" {
  expect mistake_with("lapse: 10%", "lapse: " + each("10", "100.1%", "-1%", "3/2", "often"))
    == `17: "lapse" has to be a chance from 0% to 100%, such as 5%, 0.05 or 1/20`
}

// A number that may be meant as a percentage, from 0 to 120.
data Numeral { units: Units, hundredths: Hundredths? }
type Units = Int where 0 <= it <= 120
type Hundredths = Int where 0 <= it <= 99

fn limits_text(fault: Fault, value: Str) -> Text {
  lines = Fault.all.map(other => "{other.label}: " + if other == fault { value } else { "7%" })
  "[limits]\n{lines.join("\n")}\n" + study_text.lines()[4..].join("\n")
}

test "a limit is never read as more or less than the percentage that was typed" (typed: Numeral) {
  fault = each(Fault.all)
  digits = "{typed.units}" + if typed.hundredths is some(n) { ".{n.zero_pad(2)}" } else { "" }
  hundredths = 100 * typed.units + (typed.hundredths else 0)
  meant = fraction.whole(u64(hundredths)).divided_by(10_000)
  for ending in ["%", " %", ""] {
    text = limits_text(fault, digits + ending)
    if hundredths == 0 or (ending != "" and hundredths <= 10_000) {
      expect read(text).limits.on(fault).is_equal_to(meant)
    } else {
      expect read(text) fails mistake
        and mistake.line == 2 + Int(fault)
        and mistake.message.contains("needs its %")
    }
  }
}

test "a limit may be a fraction or a plain zero, and a listener's chance a plain number" {
  fault = each(Fault.all)
  for value in ["1/20", "1 / 1", "0/3", "0", "0.000", ".0"] {
    expect read(limits_text(fault, value)).limits.on(fault) == chance(value)
  }

  expect read_with("lapse: 10%", "lapse: 0.1").listeners[0].lapse == changing("0.1")
  expect read_with("100%", "1").listeners[0].bands[3].chance == chance("1")
}

// A plain number that's over one is too large for a chance, so these stay close to it.
data NearOne { leading_zeros: Zeros, hundredths: UpToTwo, trailing_zeros: Zeros }
type Zeros = Int where 0 <= it <= 30
type UpToTwo = Int where 0 <= it <= 200

fn NearOne.digits(self) -> Text {
  fraction_digits = if @hundredths % 100 == 0 { "" } else { (@hundredths % 100).zero_pad(2) }
  places = fraction_digits + "0".repeat(@trailing_zeros)
  "0".repeat(@leading_zeros) + "{@hundredths / 100}" + if places == "" { "" } else { ".{places}" }
}

test "a forgotten % never makes anything but hearing certain" (drawn: NearOne) {
  // A spell wouldn't fit every lapse.
  text = full_text.replace("\nspell: 3", "")
  for hundredths in [drawn.hundredths, 99, 100, 101] {
    digits = NearOne { ..drawn, hundredths }.digits()
    for index, line in text.lines() {
      (key, some(value)) = line.cut(':') else continue
      if not value.ends_with("%") or Fault.all.any(fault => fault.label == key) { continue }

      expect read(text.replace(line, "{key}: {digits}%")) succeeds
      plain = text.replace(line, "{key}: {digits}")
      if hundredths < 100 or (hundredths == 100 and key.starts_with("hears")) {
        expect read(plain) succeeds
      } else {
        expect read(plain) fails mistake
          and mistake.line == index + 1
          and mistake.message.contains("1% or 100%") == (hundredths == 100)
      }
    }
  }
}

test "any of a listener's chances may be certain, if that's plainly meant" {
  key = each("guess", "lapse", "guess in lapse", "lapse from tone 2", "gives up from tone 2")
  value = each("100%", "100.0 %", "1/1", "7 / 7")
  expect read_with("lapse: 10%", "{key}: {value}") succeeds
}

const change_names: List<Text> = ["lapse", "gives up"]

test "a change's tone is a whole number of at least 2" {
  name = each(change_names)
  for ending in [
    "tone 1", "tone 0", "tone -3", "tone 2.5", "tone 2147483648", "tone", "tone3", "3",
  ] {
    expect mistake_with("lapse: 10%", "{name} from {ending}: 5%")
      == "17: \"{name} from {ending}\" has to be like \"{name} from tone 11\", with a whole number "
        + "from 2 to 2147483647"
  }

  expect read_with("lapse: 10%", "{name} from tone {each(2, i32.max_value())}: 5%") succeeds
}

test "a tone can't have two chances, however it's written" {
  name = each(change_names)
  again = each("tone 4", "tone 04", "tone +4", "TONE  4")
  expect read_with("lapse: 10%", "{name} from tone 4: 5%\n{name} from {again}: 5%") fails mistake
    and mistake.line == 18
}

test "a spell is a number of tones that's at least 1" {
  for (typed, meant) in [("1", "1"), ("3", "3"), ("2.5", "5/2"), ("10 / 4", "5/2")] {
    expect read_with("10%", "10%\nspell: {typed}").listeners[0].spell?.exact_text() == meant
  }

  for typed in ["0", "0.99", "2/3", "-2", "1/0", "300%", "long"] {
    expect mistake_with("10%", "10%\nspell: {typed}")
      == `18: "spell" has to be a number of tones that's at least 1, such as 3, 2.5 or 5/2`
  }
}

test "a spell is refused just when some tone has no fit, and the first is named" (
  child: RestlessChild,
) {
  text = "{listener_text(child.listener())}\n{study_text}"
  if child.first_misfit() is some(tone) {
    expect read(text) fails mistake
      and mistake.line is some(line)
      and text.lines()[line - 1].starts_with("spell:")
      and mistake.message.contains(" tone {tone} ")
  } else {
    expect read(text) succeeds
  }
}

test "a number of children is a whole number from 0 to 2147483647" {
  for (typed, meant) in [("0", 0), ("320", 320), ("2147483647", 2147483647)] {
    text = "{study_text}\nchildren: {typed}\n[listener Bob]\nshould: pass\nchildren: 1"
    expect read(text).listeners.map(listener => listener.children) == [i32(meant), 1]
  }

  for typed in ["-1", "2147483648", "4294967297", "2.5", "2.0", "4/2", "5%", "1,000", "1e3", ""] {
    expect mistake_with("10%", "10%\nchildren: {typed}")
      == `18: "children" has to be a whole number from 0 to 2147483647`
  }
}

test "only a listener has children, and only once" {
  expect mistake_with("10%", "10%\nchildren: 3\nChildren: 3")
    == `19: "children" was already given on line 18`
  expect mistake_with("cap: 20", "children: 3") == `12: "children" isn't a setting of [procedure]`
}

test "every listener has children or none does, and they can't total 0" {
  lines = List.filled_by(3, _ => each("", "children: 0", "children: 2147483647"))
  var text = study_text.split_text("\n\n").list()[..2].join("\n")
  for at, line in lines { text.add("\n[listener L{at}]\nshould: pass\n{line}") }

  if lines.find("") is some(first) and lines.any(line => line != "") {
    expect read(text) fails mistake
      and mistake.message
        == "[listener L{first}] needs a line for \"children\", as another listener has one"
  } else if lines.all(line => line == "children: 0") {
    expect read(text) fails mistake
      and mistake.message == `the listeners' "children" total 0, so there's no average`
  } else {
    expect read(text) succeeds
  }
}

test "a level can't have two chances" {
  expect mistake_with("from 30", "from 25")
    == `21: "hears from 25" overlaps the levels of an earlier line`
  expect mistake_with("20 to 25", "25 to 20").starts_with(`20: "hears 25 to 20" has to be like`)
}

test "no limit or truth is assumed" {
  expect mistake_with("inconclusive: 20%", "") == `1: [limits] needs a line for "inconclusive"`
  expect mistake_with("should: be referred", "") == `15: [listener Ann] needs a line for "should"`
  expect mistake_with("be referred", "fail") == `16: "should" has to be "pass" or "be referred"`
}

test "a misspelled setting isn't skipped" {
  expect mistake_with("lapse", "laps") == `17: "laps" isn't a setting of [listener]`
  expect mistake_with("lapse", "gives up") == `17: "gives up" isn't a setting of [listener]`
  expect mistake_with("cap", "caps") == `12: "caps" isn't a setting of [procedure]`
  expect mistake_with("wrong pass", "miss") == `3: "miss" isn't a setting of [limits]`
}

test "a study needs one of each kind of section, and no heading twice" {
  parts = study_text.split_text("\n\n").list()
  expect mistake_with(parts[0], "") == "0: there's no [limits] section"
  expect mistake_with(parts[1], "") == "0: there's no [procedure NAME] section"
  expect mistake_with(parts[2], "") == "0: there's no [listener NAME] section"
  expect mistake_with("listener Ann", "procedure Standard")
    == "15: [procedure Standard] appears twice"
  expect mistake_with(" Ann", "") == "15: [listener] needs a name"
  expect mistake_with("[limits]", "[limits A]") == "1: [limits A] can't have a name"
  expect mistake_with("listener Ann", "child Ann").starts_with("15: [child Ann] has to be")
}

test "a name is the same whether its accent is one character or two" {
  first = procedure_text(Procedure { ..standard(), name: "B\u{e9}k\u{e9}sy", cap: 2 })
  second = procedure_text(Procedure { ..standard(), name: "Be\u{301}ke\u{301}sy" })
  expect read("{study_text}\n{first}\n{second}") fails mistake
    and mistake.message == "[procedure Be\u{301}ke\u{301}sy] appears twice"
}

table Unseen       | text: Str {
  nothing          | ""
  soft_hyphen      | "\u{ad}"
  zero_width_space | "\u{200b}"
  word_joiner      | "\u{2060}"
  byte_order_mark  | "\u{feff}"
}

// A way to type a name that doesn't change how it reads.
data Typing { splits_accents: Bool, spaces: [u8; 2], doubles_spaces: Bool, unseen: [Unseen; 3] }

fn Typing.of_name(self, name: Str) -> Text {
  spaces = whitespace.filter(c => unicode.category(c) is :space_separator)
  var gap = "{spaces[Int(@spaces[0]) % spaces.size]}{@unseen[1].text}"
  if @doubles_spaces { gap.push_char(spaces[Int(@spaces[1]) % spaces.size]) }
  letters = if @splits_accents { unicode.nfd(name) } else { unicode.nfc(name) }
  "{@unseen[0].text}{letters.replace(" ", gap)}{@unseen[2].text}"
}

test "two headings are refused just when they read the same" (first: Typing, second: Typing) {
  sample = study_text.split_text("\n\n").list()[each(1, 2)].replace("Standard", "Ann")
  for other in ["Zoë B", "Zoe B", "zoë B", "ZoëB"] {
    text = [
      study_text,
      sample.replace("Ann", first.of_name("Zoë B")),
      sample.replace("Ann", second.of_name(other)),
    ].join("\n")

    if other == "Zoë B" {
      expect read(text) fails mistake and mistake.message.ends_with("appears twice")
    } else {
      expect read(text) succeeds
    }
  }
}

test "a name that can't be seen is no name" (typing: Typing) {
  expect mistake_with(each("Standard", "Ann"), typing.of_name(" ")).ends_with("needs a name")
}

test "a damaged file is read or refused, and never panics" (position: u16, new_byte: u8?) {
  var damaged = copy study_text.bytes
  at = Int(position) % damaged.size
  if new_byte is some(byte) { damaged[at] = byte } else { damaged.truncate(at) }
  _ = read(damaged.utf8_lossy()) catch _ { return }
}
