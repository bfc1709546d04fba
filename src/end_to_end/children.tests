// How the listeners' numbers of children bear on the averages and the recommendation.
import server/scenarios { CommandResult, run_command }
import ../main { with_tool }
import ./parts {
  children, hearing_loss, limits, loss, normal, normal_hearing, procedure, screening,
  should_be_referred, should_pass, start_high, start_low,
}
import ./tables

// These two never guess or lapse.
const steady_normal: Text = normal_hearing("Steady normal")
const steady_loss: Text = hearing_loss("Steady loss")

const steady_tables: Text = tables.high_steady_normal
  + tables.high_steady_loss
  + tables.low_steady_normal
  + tables.low_steady_loss

test "the average and the recommendation go by the numbers of children" with scenarios {
  input = limits() + start_high + start_low + normal + children(95) + loss + children(5)
  ending = """
    Average tones go by each listener's number of children.
    Each rate below is that of the listener who fares worst.
    Procedure   Average tones  Wrong referral  Wrong pass  Inconclusive  Meets limits
    Start high          5.095         16.513%     <0.001%        0.002%  yes
    Start low           3.576          7.494%      0.020%       <0.001%  yes
    (limits)                          20.000%     10.000%       10.000%

    Recommended: Start low, with 3.576 tones on average.

    """

  stdout = tables.high_normal + tables.high_loss + tables.low_normal + tables.low_loss + ending
  with_tool(() => {
    expect run_command("--rounded -", input) == CommandResult { stdout }
  })
}

test "the largest numbers of children can tie exactly" with scenarios {
  listeners = steady_normal + children(2147483646) + steady_loss + children(1908874352)
  input = limits() + start_high + start_low + listeners
  ending = """
    Average tones go by each listener's number of children.
    Each rate below is that of the listener who fares worst.
    Procedure   Average tones  Wrong referral  Wrong pass  Inconclusive  Meets limits
    Start high          4.441          0.000%      0.000%        0.000%  yes
    Start low           4.441          0.000%      0.000%        0.000%  yes
    (limits)                          20.000%     10.000%       10.000%

    Recommended: Start high, with 4.441 tones on average.
    Start low also meets the limits, and is exactly as short.

    """

  with_tool(() => {
    expect run_command("-", input) == CommandResult { stdout: steady_tables + ending }
  })
}

test "one child in four billion breaks that tie" with scenarios {
  listeners = steady_normal + children(2147483646) + steady_loss + children(1908874351)
  input = limits() + start_high + start_low + listeners
  ending = """
    Average tones go by each listener's number of children.
    Each rate below is that of the listener who fares worst.
    Procedure   Average tones  Wrong referral  Wrong pass  Inconclusive  Meets limits
    Start high          4.441          0.000%      0.000%        0.000%  yes
    Start low           4.441          0.000%      0.000%        0.000%  yes
    (limits)                          20.000%     10.000%       10.000%

    Recommended: Start low, with 4.441 tones on average.

    """

  with_tool(() => {
    expect run_command("--rounded -", input)
      == CommandResult { stdout: tables.without_fractions(steady_tables) + ending }
  })
}

test "numbers of children work with spells and giving up" with scenarios {
  fidget = normal_hearing("Fidget", ["lapse: 10%", "spell: 2", "gives up from tone 3: 25%"])
  input = limits() + start_low + fidget + children(30) + steady_loss + children(10)
  ending = """
    Average tones go by each listener's number of children.
    Each rate below is that of the listener who fares worst.
    Procedure  Average tones  Wrong referral  Wrong pass  Inconclusive  Meets limits
    Start low          3.661          9.995%      0.000%       34.944%  no
    (limits)                         20.000%     10.000%       10.000%

    Start low is over the inconclusive limit for Fidget: 34.944%

    No procedure meets the limits for every listener.

    """

  stdout = tables.low_fidget + tables.without_fractions(tables.low_steady_loss) + ending
  with_tool(() => {
    expect run_command("--rounded -", input) == CommandResult { exit_code: 1, stdout }
  })
}

// A listener with `children: 0`.

test "a listener with no children still has its own tables" with scenarios {
  severe =
    should_be_referred("Severe", ["hears up to 40: 0%", "hears 45: 100%", "hears from 50: 100%"])
  listeners = normal + children(3) + severe + children(0) + loss + children(1)
  input = limits() + start_high + start_low + listeners
  ending = """
    Average tones go by each listener's number of children.
    Each rate below is that of the listener who fares worst.
    Procedure   Average tones  Wrong referral  Wrong pass  Inconclusive  Meets limits
    Start high          4.710         16.513%     <0.001%        0.002%  yes
    Start low           3.971          7.494%      0.020%       <0.001%  yes
    (limits)                          20.000%     10.000%       10.000%

    Recommended: Start low, with 3.971 tones on average.

    """

  high = tables.high_normal + tables.high_severe + tables.high_loss
  low = tables.low_normal + tables.low_severe + tables.low_loss
  with_tool(() => {
    expect run_command("--rounded -", input) == CommandResult { stdout: high + low + ending }
  })
}

const averaging_line = "Average tones go by each listener's number of children.\n"

// Cy isn't expected this year, and guesses more often than Bob.
const cy = "\n[listener Cy]\nshould: be referred\nchildren: 0\nguess: 1/8\nhears 20: 0%\n"

fn comparison(report: Str) -> Text { report.cut_text(averaging_line).1 else "" }

test "a listener with no children counts in the worst rates, but not in the averages"
    with scenarios {
  // Cy fares worse than Bob under both procedures, and is within the limits.
  input = screening
    .replace("should:", "children: 5\nshould:")
    .replace("wrong pass: 5%", "wrong pass: 1/8")
    .replace("inconclusive: 10%", "inconclusive: 20%")
  with_tool(() => {
    output = run_command("-", input: input + cy).stdout
    expect output.contains("Once, with Cy") and output.contains("Twice, with Cy")
    expect comparison(output) == """
      Each rate below is that of the listener who fares worst.
      Procedure  Average tones  Wrong referral  Wrong pass  Inconclusive  Meets limits
      Once               1.000         10.000%     12.500%        0.000%  no
      Twice              2.180          1.900%      2.930%       10.938%  yes
      (limits)                          5.000%     12.500%       20.000%

      Once is over the wrong referral limit for Ann: 10.000%

      Recommended: Twice, with 2.180 tones on average.

      """
  })
}

test "a procedure that's over a limit for a listener with no children isn't recommended"
    with scenarios {
  // Without Cy, "Once" meets these limits, and is the shorter.
  input = screening
    .replace("should:", "children: 5\nshould:")
    .replace(": 5%", ": 10%")
    .replace("inconclusive: 10%", "inconclusive: 20%")
  with_tool(() => {
    expect run_command("-", input).stdout.contains("Recommended: Once")
    expect comparison(run_command("-", input: input + cy).stdout) == """
      Each rate below is that of the listener who fares worst.
      Procedure  Average tones  Wrong referral  Wrong pass  Inconclusive  Meets limits
      Once               1.000         10.000%     12.500%        0.000%  no
      Twice              2.180          1.900%      2.930%       10.938%  yes
      (limits)                         10.000%     10.000%       20.000%

      Once is over the wrong pass limit for Cy: 12.500%

      Recommended: Twice, with 2.180 tones on average.

      """
  })
}

test "the only listener of its kind rules a procedure out, even with no children" with scenarios {
  once =
    procedure("Once", "20 to 20", start: 20, cap: 3, stop: "9 ascending", optional: ["edge: 1"])
  twice = procedure("Twice", "20 to 20", start: 20, cap: 3, stop: "9 ascending")
  eve = should_pass("Eve", ["guess: 0", "lapse: 1/20", "hears 20 to 20: 1"]) + children(30)
  di = should_be_referred("Di", ["guess: 1/5", "lapse: 0", "hears 20 to 20: 0"]) + children(0)
  input = limits("1/10", "1/10", "1/5") + once + twice + eve + di
  ending = """
    Average tones go by each listener's number of children.
    Each rate below is that of the listener who fares worst.
    Procedure  Average tones  Wrong referral  Wrong pass  Inconclusive  Meets limits
    Once               1.000          5.000%     20.000%        0.000%  no
    Twice              2.095          0.488%      7.200%       16.000%  yes
    (limits)                         10.000%     10.000%       20.000%

    Once is over the wrong pass limit for Di: 20.000%

    Recommended: Twice, with 2.095 tones on average.

    """

  stdout = tables.once_eve + tables.once_di + tables.twice_eve + tables.twice_di + ending
  with_tool(() => { expect run_command("-", input) == CommandResult { stdout } })
}
