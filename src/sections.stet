// Splits a study file into sections such as "[listener Ann]", with lines such as "guess: 5%".
import unicode

// What's wrong with a study file. A mistake in the file as a whole has no line.
pub data Mistake { line: Int?, message: Text }

// The key and the value are in lower case, with one space between words.
pub data Setting { line: Int, key: Text, value: Text }

pub data Section { line: Int, kind: Text, name: Text, settings: List<Setting> }

pub fn Setting.mistake(self, message: Str) -> Mistake {
  Mistake { line: @line, message: "\"{@key}\" {message}" }
}

pub fn Section.mistake(self, message: Str) -> Mistake {
  title = if @name.is_empty() { @kind } else { "{@kind} {@name}" }
  Mistake { line: @line, message: "[{title}] {message}" }
}

// The name as it reads, however its accents and spaces were typed. Unlike `unicode.name_key`, this
// keeps its case.
pub fn Section.visible_name(self) -> Text {
  shown = unicode.split_where(@name, unicode.is_default_ignorable).join("")
  unicode.nfc(unicode.words(shown).join(" "))
}

pub fn Section.optional(self, key: Str) -> read Setting? {
  @settings.first_where(setting => setting.key == key)
}

pub fn Section.required(self, key: Str) -> read Setting {
  @optional(key) else fail @mistake("needs a line for \"{key}\"")
}

// Call this first, so that a misspelled key is reported as that, and not as a missing one.
pub fn Section.check_keys(self, is_known: fn(Str) -> Bool) {
  for setting in @settings {
    if not is_known(setting.key) { fail setting.mistake("isn't a setting of [{@kind}]") }
  }
}

fn read_heading(line: Int, bracketed: Str) -> Section {
  heading = bracketed.strip_suffix("]")
    else fail Mistake { line, message: "a heading has to end with ]" }
  (kind, rest) = unicode.split_prefix_where(unicode.trim(heading), c => not c.is_space())
  name = unicode.trim(rest)
  if name.char_list().any(c => c.is_unsafe_to_print()) {
    fail Mistake { line, message: "a name can't have control characters" }
  }

  Section { line, kind: kind.lower_ascii(), name, settings: [] }
}

fn normalized(text: Str) -> Text { unicode.words(text).join(" ").lower_ascii() }

fn Section.add(edit self, line: Int, text: Str) {
  (key, some(value)) = text.cut(':')
    else fail Mistake { line, message: "expected a [heading], or a setting such as \"cap: 30\"" }

  setting = Setting { line, key: normalized(key), value: normalized(value) }
  if @optional(setting.key) is some(earlier) {
    fail setting.mistake("was already given on line {earlier.line}")
  }

  @settings.push(setting)
}

// Editors disagree about whether these end a line, and so about where a comment ends.
fn is_doubtful_break(c: Char) -> Bool {
  c is '\r' | '\u{b}' | '\u{c}' | '\u{85}' | '\u{2028}' | '\u{2029}'
}

pub fn read(text: Str) -> List<Section> {
  var sections = List<Section>()
  for index, commented in text.lines() {
    line = index + 1
    if unicode.trim(commented).char_list().any(is_doubtful_break) {
      fail Mistake {
        line,
        message: "there's a line break here that only some editors show, so replace it with a "
          + "plain one",
      }
    }

    content = unicode.trim(commented.cut('#').0)
    if content.is_empty() { continue }

    if content.strip_prefix("[") is some(bracketed) {
      sections.push(read_heading(line, bracketed))
    } else {
      edit section = sections.last()
        else fail Mistake { line, message: "expected a heading, such as [limits]" }
      section.add(line, content)
    }
  }

  sections
}
