// Which procedures meet the limits, and which of them is recommended.
import server/scenarios { CommandResult, run_command }
import ../main { with_tool }
import ./parts { limits, loss, normal, procedure, screening, should_pass, start_high, start_low }
import ./tables

test "it exits with 1 if no procedure meets the limits" with scenarios {
  with_tool(() => {
    finished = run_command("-", input: screening.replace("inconclusive: 10%", "inconclusive: 8%"))
    expect finished.exit_code == 1
    expect finished.stdout.ends_with(
      "Twice is over the inconclusive limit for Bob: 9.000%\n\n"
        + "No procedure meets the limits for every listener.\n"
    )
  })
}

test "a tie is pointed out" with scenarios {
  with_tool(() => {
    expect run_command("-", input: screening.replace("edge: 1", "edge: 2")).stdout.ends_with(
      "Recommended: Once, with 2.180 tones on average.\n"
        + "Twice also meets the limits, and is exactly as short.\n"
    )
  })
}

test "a rate that's too small to show is still over a limit of zero" with scenarios {
  once = procedure("Once", levels: "20 to 20", start: 20, cap: 1, optional: ["edge: 1"])
  child = should_pass("Nearly sure", ["guess: 0", "lapse: 1/1000000", "hears 20 to 20: 1"])
  input = limits("0/1", "0/1", "0/1") + once + child
  stdout = """
    Once, with Nearly sure (should pass)
      Threshold       Decision        Chance  Exactly
      20 dB           pass          >99.999%  999999/1000000
      above 20 dB     refer          <0.001%  1/1000000
      cap reached     inconclusive    0.000%  0
      total                         100.000%  1
      wrong referral                 <0.001%  1/1000000
      expected tones                   1.000  1

    Each rate below is that of the listener who fares worst.
    Procedure  Average tones  Wrong referral  Wrong pass  Inconclusive  Meets limits
    Once               1.000         <0.001%     untried        0.000%  no
    (limits)                          0.000%      0.000%        0.000%

    Once is over the wrong referral limit for Nearly sure: <0.001%

    No procedure meets the limits for every listener.
    The wrong pass limit wasn't tried: no listener should be referred.

    """

  with_tool(() => {
    expect run_command("-", input) == CommandResult { exit_code: 1, stdout }
  })
}

// Limits that were copied from a report.

const both_starts: Text = start_high + start_low + normal + loss

const both_starts_tables: Text =
  tables.high_normal + tables.high_loss + tables.low_normal + tables.low_loss

test "a rate that's just under the limit that it's shown as meets it" with scenarios {
  input = limits(wrong_referral: "7.494%") + both_starts
  ending = """
    Each rate below is that of the listener who fares worst.
    Procedure   Average tones  Wrong referral  Wrong pass  Inconclusive  Meets limits
    Start high          4.229         16.513%     <0.001%        0.002%  no
    Start low           4.464          7.494%      0.020%       <0.001%  yes
    (limits)                           7.494%     10.000%       10.000%

    Start high is over the wrong referral limit for Normal: 16.513%

    Recommended: Start low, with 4.464 tones on average.

    """

  with_tool(() => {
    expect run_command("--rounded -", input)
      == CommandResult { stdout: both_starts_tables + ending }
  })
}

test "a rate that's just over the limit that it's shown as says so" with scenarios {
  input = limits(wrong_referral: "16.513%", wrong_pass: "0.020%") + both_starts
  ending = """
    Each rate below is that of the listener who fares worst.
    Procedure   Average tones  Wrong referral  Wrong pass  Inconclusive  Meets limits
    Start high          4.229         16.513%     <0.001%        0.002%  no
    Start low           4.464          7.494%      0.020%       <0.001%  yes
    (limits)                          16.513%      0.020%       10.000%

    Start high is over the wrong referral limit for Normal: 16.513%, over by less than 0.001%

    Recommended: Start low, with 4.464 tones on average.

    """

  with_tool(() => {
    expect run_command("--rounded -", input)
      == CommandResult { stdout: both_starts_tables + ending }
    expect run_command("-", input).stdout.ends_with(ending)
  })
}
