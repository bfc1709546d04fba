// The sections that the end-to-end tests put their study files together from. Each ends with a line
// break, so they can be joined with `+`.

pub fn limits(
  wrong_referral: Str = "20%",
  wrong_pass: Str = "10%",
  inconclusive: Str = "10%",
) -> Text {
  """
    [limits]
    wrong referral: {wrong_referral}
    wrong pass: {wrong_pass}
    inconclusive: {inconclusive}

    """
}

pub const loose_limits: Text = limits("50%", "50%", "50%")

fn lines(settings: [Str]) -> Text { settings.map(setting => "{setting}\n").join("") }

// Every procedure here goes down by 10 dB after a response.
pub fn procedure(
  name: Str,
  levels: Str,
  start: Int,
  cap: Int,
  up: Int = 5,
  stop: Str = "1 ascending",
  pass: Int = 20,
  optional: [Str] = [],
) -> Text {
  "[procedure {name}]\n" + lines(optional) + """
    levels: {levels}
    start: {start}
    down: 10
    up: {up}
    stop: {stop}
    cap: {cap}
    pass: {pass}

    """
}

pub fn quick(cap: Int, levels: Str = "20 to 40", start: Int = 30, optional: [Str] = []) -> Text {
  procedure("Quick", levels, start, cap, up: 10, optional: optional)
}

pub const quick_on_two_levels: Text = quick(cap: 4, levels: "20 to 30", optional: ["edge: 1"])

pub const start_high: Text = procedure("Start high", levels: "10 to 50", start: 40, cap: 10)
pub const start_low: Text = procedure("Start low", levels: "10 to 50", start: 20, cap: 10)

pub fn should_pass(name: Str, settings: [Str]) -> Text {
  "[listener {name}]\nshould: pass\n" + lines(settings)
}

pub fn should_be_referred(name: Str, settings: [Str]) -> Text {
  "[listener {name}]\nshould: be referred\n" + lines(settings)
}

// A listener who hears 15 dB half of the time.
pub fn normal_hearing(name: Str, settings: [Str] = []) -> Text {
  should_pass(name, settings)
    + lines(["hears up to 10: 0%", "hears 15: 50%", "hears from 20: 100%"])
}

// A listener who hears 40 dB half of the time.
pub fn hearing_loss(name: Str, settings: [Str] = []) -> Text {
  should_be_referred(name, settings)
    + lines(["hears up to 35: 0%", "hears 40: 50%", "hears from 45: 100%"])
}

// A line to put after a listener.
pub fn children(count: Int) -> Text { "children: {count}\n" }

pub const hears_everything = "hears from 0: 100%"

pub const normal: Text = normal_hearing("Normal", ["lapse: 5%"])
pub const loss: Text = hearing_loss("Loss", ["guess: 1%"])
pub const well: Text = should_pass("Well", ["lapse: 0.1", "hears from 0: 1"])

pub const mild_loss: Text =
  should_be_referred("Mild loss", ["guess: 10%", "hears up to 25: 0%", "hears from 30: 100%"])

// A whole study that's small enough to work by hand. "Once" plays 20 dB once, and "Twice" plays it
// until two replies in a row agree. Ann responds 9 times in 10, and Bob once in 10.
pub const screening = """
  [limits]
  wrong referral: 5%
  wrong pass: 5%
  inconclusive: 10%

  [procedure Once]
  levels: 20 to 20
  start: 20
  down: 10
  up: 5
  stop: 9 ascending
  edge: 1
  cap: 3
  pass: 20

  [procedure Twice]
  levels: 20 to 20
  start: 20
  down: 10
  up: 5
  stop: 9 ascending
  cap: 3
  pass: 20

  [listener Ann]
  should: pass
  lapse: 10%
  hears 20: 100%

  [listener Bob]
  should: be referred
  guess: 10%
  hears 20: 0%
  """
