// These tests run the real main on a simulated machine.
import server/scenarios { CommandResult, run_command, start_command }
import ./end_to_end/parts { screening }
import ./samples

pub const screening_report = """
  Once, with Ann (should pass)
    Threshold       Decision        Chance  Exactly
    20 dB           pass           90.000%  9/10
    above 20 dB     refer          10.000%  1/10
    cap reached     inconclusive    0.000%  0
    total                         100.000%  1
    wrong referral                 10.000%  1/10
    expected tones                   1.000  1

  Once, with Bob (should be referred)
    Threshold       Decision        Chance  Exactly
    20 dB           pass           10.000%  1/10
    above 20 dB     refer          90.000%  9/10
    cap reached     inconclusive    0.000%  0
    total                         100.000%  1
    wrong pass                     10.000%  1/10
    expected tones                   1.000  1

  Twice, with Ann (should pass)
    Threshold       Decision        Chance  Exactly
    20 dB           pass           89.100%  891/1000
    above 20 dB     refer           1.900%  19/1000
    cap reached     inconclusive    9.000%  9/100
    total                         100.000%  1
    wrong referral                  1.900%  19/1000
    expected tones                   2.180  109/50

  Twice, with Bob (should be referred)
    Threshold       Decision        Chance  Exactly
    20 dB           pass            1.900%  19/1000
    above 20 dB     refer          89.100%  891/1000
    cap reached     inconclusive    9.000%  9/100
    total                         100.000%  1
    wrong pass                      1.900%  19/1000
    expected tones                   2.180  109/50

  Each rate below is that of the listener who fares worst.
  Procedure  Average tones  Wrong referral  Wrong pass  Inconclusive  Meets limits
  Once               1.000         10.000%     10.000%        0.000%  no
  Twice              2.180          1.900%      1.900%        9.000%  yes
  (limits)                          5.000%      5.000%       10.000%

  Once is over the wrong referral limit for Ann: 10.000%
  Once is over the wrong pass limit for Bob: 10.000%

  Recommended: Twice, with 2.180 tones on average.

  """

pub fn with_tool(scene: fn()) {
  scenarios.run(main, autostart: false, files: [("study", screening)], scene)
}

test "a study that was worked by hand, from a file or standard input" with scenarios {
  with_tool(() => {
    expect run_command("study") == CommandResult { stdout: screening_report }
    expect run_command("-", input: screening) == CommandResult { stdout: screening_report }
  })
}

test "--rounded leaves out the fractions" with scenarios {
  with_tool(() => {
    output = run_command("--rounded study").stdout
    expect output.contains("Chance\n  20 dB           pass           89.100%\n")
    expect not output.contains("/")
  })
}

test "it exits with 1 if no procedure meets the limits" with scenarios {
  with_tool(() => {
    finished = run_command("-", input: screening.replace("inconclusive: 10%", "inconclusive: 8%"))
    expect finished.exit_code == 1
    expect finished.stdout.ends_with(
      "Twice is over the inconclusive limit for Bob: 9.000%\n\n"
        + "No procedure meets the limits for every listener.\n"
    )
  })
}

test "a tie is pointed out" with scenarios {
  with_tool(() => {
    expect run_command("-", input: screening.replace("edge: 1", "edge: 2")).stdout.ends_with(
      "Recommended: Once, with 2.180 tones on average.\n"
        + "Twice also meets the limits, and is exactly as short.\n"
    )
  })
}

test "thresholds are listed from quiet to loud" with scenarios {
  with_tool(() => {
    input = samples.study_text.replace("0 to 60", "-10 to 20").replace("start: 30", "start: 0")
    output = run_command("-", input: input.replace("lapse", "guess")).stdout
    expect output.lines()[2..11].map(line => line.words().first() else "").join(" ")
      == "-10 -5 0 5 10 15 20 above cap"
  })
}

test "a reader that goes away ends the tool with 141" with scenarios {
  with_tool(() => {
    process = start_command("study")
    process.close_output()
    expect process.wait_for_exit(1m) == 141
  })
}

const school_limits = """
  [limits]
  wrong referral: 20%
  wrong pass: 10%
  inconclusive: 10%

  """

const start_high = """
  [procedure Start high]
  levels: 10 to 50
  stop: 1 ascending
  start: 40
  down: 10
  up: 5
  cap: 10
  pass: 20

  """

const start_low = """
  [procedure Start low]
  levels: 10 to 50
  stop: 1 ascending
  start: 20
  down: 10
  up: 5
  cap: 10
  pass: 20

  """

const both_starts: Text = school_limits + start_high + start_low

// Limits that were copied from a report.

const normal_and_loss = """
  [listener Normal]
  should: pass
  lapse: 5%
  hears up to 10: 0%
  hears 15: 50%
  hears from 20: 100%
  [listener Loss]
  should: be referred
  guess: 1%
  hears up to 35: 0%
  hears 40: 50%
  hears from 45: 100%

  """

const normal_and_loss_tables = """
  Start high, with Normal (should pass)
    Threshold       Decision        Chance
    15 dB           pass           40.725%
    20 dB           pass           42.762%
    25 dB           refer           6.425%
    30 dB           refer           0.321%
    35 dB           refer           4.529%
    40 dB           refer           0.226%
    45 dB           refer           4.761%
    50 dB           refer           0.250%
    above 50 dB     refer           0.001%
    cap reached     inconclusive   <0.001%
    total                         100.000%
    wrong referral                 16.513%
    expected tones                   5.191

  Start high, with Loss (should be referred)
    Threshold       Decision        Chance
    10 dB           pass           <0.001%
    15 dB           pass           <0.001%
    20 dB           pass           <0.001%
    25 dB           refer           0.005%
    30 dB           refer           0.005%
    35 dB           refer           0.505%
    40 dB           refer          25.242%
    45 dB           refer          74.240%
    cap reached     inconclusive    0.002%
    total                         100.000%
    wrong pass                     <0.001%
    expected tones                   3.267

  Start low, with Normal (should pass)
    Threshold       Decision        Chance
    15 dB           pass           45.125%
    20 dB           pass           47.381%
    25 dB           refer           7.119%
    30 dB           refer           0.356%
    35 dB           refer           0.018%
    40 dB           refer           0.001%
    45 dB           refer          <0.001%
    50 dB           refer          <0.001%
    above 50 dB     refer          <0.001%
    cap reached     inconclusive   <0.001%
    total                         100.000%
    wrong referral                  7.494%
    expected tones                   3.478

  Start low, with Loss (should be referred)
    Threshold       Decision        Chance
    10 dB           pass           <0.001%
    15 dB           pass            0.010%
    20 dB           pass            0.010%
    25 dB           refer           1.000%
    30 dB           refer           0.990%
    35 dB           refer           0.980%
    40 dB           refer          48.990%
    45 dB           refer          48.020%
    cap reached     inconclusive    0.000%
    total                         100.000%
    wrong pass                      0.020%
    expected tones                   5.450


  """

test "a rate that's just under the limit that it's shown as meets it" with scenarios {
  ending = """
    Each rate below is that of the listener who fares worst.
    Procedure   Average tones  Wrong referral  Wrong pass  Inconclusive  Meets limits
    Start high          4.229         16.513%     <0.001%        0.002%  no
    Start low           4.464          7.494%      0.020%       <0.001%  yes
    (limits)                           7.494%     10.000%       10.000%

    Start high is over the wrong referral limit for Normal: 16.513%

    Recommended: Start low, with 4.464 tones on average.

    """

  input = both_starts.replace("referral: 20%", "referral: 7.494%") + normal_and_loss
  with_tool(() => {
    expect run_command("--rounded -", input)
      == CommandResult { stdout: normal_and_loss_tables + ending }
  })
}

test "a rate that's just over the limit that it's shown as says so" with scenarios {
  ending = """
    Each rate below is that of the listener who fares worst.
    Procedure   Average tones  Wrong referral  Wrong pass  Inconclusive  Meets limits
    Start high          4.229         16.513%     <0.001%        0.002%  no
    Start low           4.464          7.494%      0.020%       <0.001%  yes
    (limits)                          16.513%      0.020%       10.000%

    Start high is over the wrong referral limit for Normal: 16.513%, over by less than 0.001%

    Recommended: Start low, with 4.464 tones on average.

    """

  input = both_starts
      .replace("referral: 20%", "referral: 16.513%")
      .replace("pass: 10%", "pass: 0.020%")
    + normal_and_loss
  with_tool(() => {
    expect run_command("--rounded -", input)
      == CommandResult { stdout: normal_and_loss_tables + ending }
    expect run_command("-", input).stdout.ends_with(ending)
  })
}
