// What's refused, with which message and exit code. A refused study prints no results.
import server/scenarios { CommandResult, run_command }
import ../main { screening_report, with_tool }
import ./parts {
  hearing_loss, hears_everything, limits, loose_limits, mild_loss, normal, normal_hearing,
  procedure, quick, quick_on_two_levels, screening, should_pass, start_low, well,
}

fn refusal(message: Str) -> CommandResult {
  CommandResult { exit_code: 2, stderr: "hearing-odds: {message}\n" }
}

// A study that only lacks its listeners.
const six_tones: Text =
  limits("5%", "2%", "5%") + procedure("Six tones", levels: "10 to 40", start: 30, cap: 6)

// Mistakes in the file.

test "bad input exits with 2, and prints no results" with scenarios {
  with_tool(() => {
    expect run_command("x") == refusal(`"x": no such file or folder`)
    expect run_command("-", input: "") == refusal("there's no [limits] section")
    expect run_command("-", input: screening.replace("lapse", "laps"))
      == refusal(`line 27: "laps" isn't a setting of [listener]`)
    expect run_command("-", input: screening.replace("hears 20: 0%", "hears 25: 0%")) == refusal(
      `[procedure Once] can play 20 dB, but [listener Bob] has no "hears" line for that level`
    )

    scenarios.write_file("binary", [u8(0xff), 0xfe])
    expect run_command("binary") == refusal("the study isn't UTF-8 text")
    expect run_command("").exit_code == 2
  })
}

test "a mistyped pass level is refused" with scenarios {
  input = limits() + quick_on_two_levels.replace("pass: 20", "pass: 200") + well + mild_loss
  with_tool(() => {
    expect run_command("-", input) == refusal(`line 13: "pass" has to be from 20 to 30`)
  })
}

test "a comment that ends in a lone carriage return doesn't swallow the next setting"
    with scenarios {
  with_tool(() => {
    input = screening.replace("should: pass\n", "should: pass # restless\r")
    expect run_command("-", input) == refusal(
      "line 26: there's a line break here that only some editors show, so replace it with a plain one"
    )
  })
}

test "the same tone twice is refused" with scenarios {
  child = should_pass("Twice", [
    "gives up from tone 4: 10%",
    "gives up from tone 04: 20%",
    hears_everything,
  ])
  with_tool(() => {
    expect run_command("-", input: loose_limits + quick(cap: 5) + child)
      == refusal(`line 16: "gives up from tone 04" has the same tone as an earlier line`)
  })
}

test "two hears lines can't share even one level" with scenarios {
  child = should_pass("Ann", ["hears up to 20: 0%", "hears from 20: 100%"])
  with_tool(() => {
    expect run_command("-", input: six_tones + child)
      == refusal(`line 16: "hears from 20" overlaps the levels of an earlier line`)
  })
}

test "two names that only differ in how they were typed are refused" with scenarios {
  first = should_pass("Zo\u{eb} B", [hears_everything])
  second = should_pass("Zoe\u{308}  B", ["hears from 0: 50%"])
  with_tool(() => {
    expect run_command("-", input: six_tones + first + second)
      == refusal("line 16: [listener Zoe\u{308}  B] appears twice")
  })
}

// A study of two listeners, with one of these settings each.
fn two_listeners(first: Str, second: Str) -> Text {
  limits() + start_low + normal_hearing("Normal", [first]) + hearing_loss("Loss", [second])
}

test "children that are missing, total 0 or aren't whole are refused" with scenarios {
  with_tool(() => {
    expect run_command("-", input: two_listeners("children: 40", ""))
      == refusal(`[listener Loss] needs a line for "children", as another listener has one`)
    expect run_command("-", input: two_listeners("children: 0", "children: 0"))
      == refusal(`the listeners' "children" total 0, so there's no average`)
    expect run_command("-", input: two_listeners("children: 40", "children: 2.5"))
      == refusal(`line 21: "children" has to be a whole number from 0 to 2147483647`)
  })
}

// A forgotten %.

test "a forgotten % doesn't switch a limit off" with scenarios {
  rest = quick_on_two_levels + mild_loss
  message =
    "has to be from 0% to 100% and needs its %, as in 5%, unless it's a fraction such as 1/20"
  with_tool(() => {
    expect run_command("-", input: limits(wrong_pass: "1") + rest)
      == refusal("line 3: \"wrong pass\" {message}")
    expect run_command("-", input: limits(wrong_referral: "0.5") + rest)
      == refusal("line 2: \"wrong referral\" {message}")
  })
}

test "a listener's chance of a plain 1 is refused, as it may have been meant as 1%" with scenarios {
  start = limits(wrong_pass: "1%") + start_low
  lapsing = hearing_loss("Eager loss", ["guess: 10%", "lapse: 1"])
  pressing = normal_hearing("Normal", ["lapse: 5%", "guess in lapse: 1.00"])
  message = "is a plain 1, which may have lost its %, so write 1% or 100%"
  with_tool(() => {
    expect run_command("--rounded -", input: start + normal + lapsing)
      == refusal("line 22: \"lapse\" {message}")
    expect run_command("--rounded -", input: start + pressing)
      == refusal("line 16: \"guess in lapse\" {message}")
  })
}

test "100%, 1/1, a plain number below one and a plain 1 on a hears line are all accepted"
    with scenarios {
  listener = """
    [listener Tires]
    should: pass
    lapse: 0.5
    guess: 0
    guess in lapse: 100%
    gives up from tone 5: 1/1
    hears up to 10: 0
    hears 15: 0.5
    hears from 20: 1

    """

  stdout = """
    Start low, with Tires (should pass)
      Threshold       Decision        Chance  Exactly
      10 dB           pass           25.000%  1/4
      15 dB           pass           56.250%  9/16
      20 dB           pass           12.500%  1/8
      gave up         inconclusive    6.250%  1/16
      cap reached     inconclusive    0.000%  0
      total                         100.000%  1
      wrong referral                  0.000%  0
      expected tones                   3.375  27/8

    Each rate below is that of the listener who fares worst.
    Procedure  Average tones  Wrong referral  Wrong pass  Inconclusive  Meets limits
    Start low          3.375          0.000%     untried        6.250%  yes
    (limits)                         50.000%     10.000%       50.000%

    Recommended: Start low, with 3.375 tones on average.
    The wrong pass limit wasn't tried: no listener should be referred.

    """

  input = limits("50%", "10%", "50%") + start_low + listener
  with_tool(() => { expect run_command("-", input) == CommandResult { stdout } })
}

// Spells that don't fit the lapses.

fn misfit(line: Int, tone: Int) -> CommandResult {
  refusal(
    "line {line}: \"spell\" doesn't fit the lapses: no chance of drifting off from 0% to 100% "
      + "gives tone {tone} its chance of a lapse"
  )
}

test "a spell that doesn't fit is refused, even past every cap" with scenarios {
  child =
    should_pass("Worn out", ["lapse: 10%", "spell: 2", "lapse from tone 40: 80%", hears_everything])
  with_tool(() => {
    expect run_command("-", input: loose_limits + quick(cap: 5) + child)
      == misfit(line: 16, tone: 41)
  })
}

test "a spell is refused if lapses fall faster than it ends" with scenarios {
  child =
    should_pass("Wakes", ["lapse: 40%", "lapse from tone 3: 10%", "spell: 4", hears_everything])
  with_tool(() => {
    expect run_command("-", input: loose_limits + quick(cap: 5) + child)
      == misfit(line: 17, tone: 3)
  })
}

// Studies that are too large.

fn too_large(procedure: Str, listener: Str, limit: Int) -> CommandResult {
  message = "the study is too large: [procedure {procedure}] with [listener {listener}] has more "
    + "than {limit} histories running at once, so lower the cap or raise --max-histories"
  CommandResult { ..refusal(message), exit_code: 4 }
}

test "a study that's too large exits with 4, and prints no results" with scenarios {
  with_tool(() => {
    // "Twice" has two histories running after each tone: the last reply was a response, or a miss.
    expect run_command("--max-histories 1 study") == too_large("Twice", "Ann", 1)
    expect run_command("--max-histories 1 -", input: screening.replace("lapse: 10%", ""))
      == too_large("Twice", "Bob", 1)
  })
}

test "one procedure that's too large stops the whole study" with scenarios {
  standard = procedure("Standard", levels: "0 to 70", start: 30, cap: 30, stop: "2 of 3 ascending")
  unsteady = should_pass("Unsteady", [
    "guess: 5%",
    "lapse: 15%",
    "hears up to 5: 5%",
    "hears 10: 50%",
    "hears from 15: 100%",
  ])
  input = limits() + quick_on_two_levels + standard + unsteady + mild_loss
  with_tool(() => {
    expect run_command("--max-histories 10 -", input) == too_large("Standard", "Unsteady", 10)
  })
}

test "of a listener that's too large and one that lacks a level, the earlier is named"
    with scenarios {
  coin = should_pass("Coin", ["hears from 0: 50%"])
  forgot = should_pass("Forgot", ["hears from 25: 100%"])
  with_tool(() => {
    expect run_command("--max-histories 1 -", input: six_tones + coin + forgot)
      == too_large("Six tones", "Coin", 1)
    expect run_command("--max-histories 1 -", input: six_tones + forgot + coin) == refusal(
      `[procedure Six tones] can play 20 dB, but [listener Forgot] has no "hears" line for that level`
    )
  })
}

test "every limit that's enough gives the same report" with scenarios {
  with_tool(() => {
    enough: List<Text> = ["2", "3", "02", "4294967296", "9223372036854775808", "9".repeat(6000)]
    for limit in enough {
      expect run_command("--max-histories {limit} study")
        == CommandResult { stdout: screening_report }
    }
  })
}

test "--max-histories has to be a whole number of at least 1" with scenarios {
  with_tool(() => {
    for limit in ["0", "00", "-1", "-99999999999999999999", "1.5", "1e6", "1,000", "many", ""] {
      finished = run_command("study --max-histories={limit}")
      expect finished.exit_code == 2 and finished.stdout == ""
      expect finished.stderr.contains("--max-histories")
    }
  })
}
