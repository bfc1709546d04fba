// These tests run the real main on a simulated machine.
import server/scenarios { CommandResult, run_command, start_command }
import ./end_to_end/parts { screening }
import ./samples

pub const screening_report = """
  Once, with Ann (should pass)
    Threshold       Decision        Chance  Exactly
    20 dB           pass           90.000%  9/10
    above 20 dB     refer          10.000%  1/10
    cap reached     inconclusive    0.000%  0
    total                         100.000%  1
    wrong referral                 10.000%  1/10
    expected tones                   1.000  1

  Once, with Bob (should be referred)
    Threshold       Decision        Chance  Exactly
    20 dB           pass           10.000%  1/10
    above 20 dB     refer          90.000%  9/10
    cap reached     inconclusive    0.000%  0
    total                         100.000%  1
    wrong pass                     10.000%  1/10
    expected tones                   1.000  1

  Twice, with Ann (should pass)
    Threshold       Decision        Chance  Exactly
    20 dB           pass           89.100%  891/1000
    above 20 dB     refer           1.900%  19/1000
    cap reached     inconclusive    9.000%  9/100
    total                         100.000%  1
    wrong referral                  1.900%  19/1000
    expected tones                   2.180  109/50

  Twice, with Bob (should be referred)
    Threshold       Decision        Chance  Exactly
    20 dB           pass            1.900%  19/1000
    above 20 dB     refer          89.100%  891/1000
    cap reached     inconclusive    9.000%  9/100
    total                         100.000%  1
    wrong pass                      1.900%  19/1000
    expected tones                   2.180  109/50

  Each rate below is that of the listener who fares worst.
  Procedure  Average tones  Wrong referral  Wrong pass  Inconclusive  Meets limits
  Once               1.000         10.000%     10.000%        0.000%  no
  Twice              2.180          1.900%      1.900%        9.000%  yes
  (limits)                          5.000%      5.000%       10.000%

  Once is over the wrong referral limit for Ann: 10.000%
  Once is over the wrong pass limit for Bob: 10.000%

  Recommended: Twice, with 2.180 tones on average.

  """

pub fn with_tool(scene: fn()) {
  scenarios.run(main, autostart: false, files: [("study", screening)], scene)
}

test "a study that was worked by hand, from a file or standard input" with scenarios {
  with_tool(() => {
    expect run_command("study") == CommandResult { stdout: screening_report }
    expect run_command("-", input: screening) == CommandResult { stdout: screening_report }
  })
}

test "--rounded leaves out the fractions" with scenarios {
  with_tool(() => {
    output = run_command("--rounded study").stdout
    expect output.contains("Chance\n  20 dB           pass           89.100%\n")
    expect not output.contains("/")
  })
}

test "it exits with 1 if no procedure meets the limits" with scenarios {
  with_tool(() => {
    finished = run_command("-", input: screening.replace("inconclusive: 10%", "inconclusive: 8%"))
    expect finished.exit_code == 1
    expect finished.stdout.ends_with(
      "Twice is over the inconclusive limit for Bob: 9.000%\n\n"
        + "No procedure meets the limits for every listener.\n"
    )
  })
}

test "a tie is pointed out" with scenarios {
  with_tool(() => {
    expect run_command("-", input: screening.replace("edge: 1", "edge: 2")).stdout.ends_with(
      "Recommended: Once, with 2.180 tones on average.\n"
        + "Twice also meets the limits, and is exactly as short.\n"
    )
  })
}

test "thresholds are listed from quiet to loud" with scenarios {
  with_tool(() => {
    input = samples.study_text.replace("0 to 60", "-10 to 20").replace("start: 30", "start: 0")
    output = run_command("-", input: input.replace("lapse", "guess")).stdout
    expect output.lines()[2..11].map(line => line.words().first() else "").join(" ")
      == "-10 -5 0 5 10 15 20 above cap"
  })
}

test "a reader that goes away ends the tool with 141" with scenarios {
  with_tool(() => {
    process = start_command("study")
    process.close_output()
    expect process.wait_for_exit(1m) == 141
  })
}

const averaging_line = "Average tones go by each listener's number of children.\n"

// Cy isn't expected this year, and guesses more often than Bob.
const cy = "\n[listener Cy]\nshould: be referred\nchildren: 0\nguess: 1/8\nhears 20: 0%\n"

fn comparison(report: Str) -> Text { report.cut_text(averaging_line).1 else "" }

test "a listener with no children counts in the worst rates, but not in the averages"
    with scenarios {
  // Cy fares worse than Bob under both procedures, and is within the limits.
  input = screening
    .replace("should:", "children: 5\nshould:")
    .replace("wrong pass: 5%", "wrong pass: 1/8")
    .replace("inconclusive: 10%", "inconclusive: 20%")
  with_tool(() => {
    output = run_command("-", input: input + cy).stdout
    expect output.contains("Once, with Cy") and output.contains("Twice, with Cy")
    expect comparison(output) == """
      Each rate below is that of the listener who fares worst.
      Procedure  Average tones  Wrong referral  Wrong pass  Inconclusive  Meets limits
      Once               1.000         10.000%     12.500%        0.000%  no
      Twice              2.180          1.900%      2.930%       10.938%  yes
      (limits)                          5.000%     12.500%       20.000%

      Once is over the wrong referral limit for Ann: 10.000%

      Recommended: Twice, with 2.180 tones on average.

      """
  })
}

test "a procedure that's over a limit for a listener with no children isn't recommended"
    with scenarios {
  // Without Cy, "Once" meets these limits, and is the shorter.
  input = screening
    .replace("should:", "children: 5\nshould:")
    .replace(": 5%", ": 10%")
    .replace("inconclusive: 10%", "inconclusive: 20%")
  with_tool(() => {
    expect run_command("-", input).stdout.contains("Recommended: Once")
    expect comparison(run_command("-", input: input + cy).stdout) == """
      Each rate below is that of the listener who fares worst.
      Procedure  Average tones  Wrong referral  Wrong pass  Inconclusive  Meets limits
      Once               1.000         10.000%     12.500%        0.000%  no
      Twice              2.180          1.900%      2.930%       10.938%  yes
      (limits)                         10.000%     10.000%       20.000%

      Once is over the wrong pass limit for Cy: 12.500%

      Recommended: Twice, with 2.180 tones on average.

      """
  })
}

const school_limits = """
  [limits]
  wrong referral: 20%
  wrong pass: 10%
  inconclusive: 10%

  """

const start_high = """
  [procedure Start high]
  levels: 10 to 50
  stop: 1 ascending
  start: 40
  down: 10
  up: 5
  cap: 10
  pass: 20

  """

const start_low = """
  [procedure Start low]
  levels: 10 to 50
  stop: 1 ascending
  start: 20
  down: 10
  up: 5
  cap: 10
  pass: 20

  """

const both_starts: Text = school_limits + start_high + start_low

// Two listeners who never guess or lapse, with one more line each.
fn steady_pair(first: Str, second: Str) -> Text {
  """
    [listener Normal]
    should: pass
    {first}
    hears up to 10: 0%
    hears 15: 50%
    hears from 20: 100%
    [listener Loss]
    should: be referred
    {second}
    hears up to 35: 0%
    hears 40: 50%
    hears from 45: 100%

    """
}

test "the average and the recommendation go by the numbers of children" with scenarios {
  listeners = """
    [listener Normal]
    should: pass
    lapse: 5%
    children: 95
    hears up to 10: 0%
    hears 15: 50%
    hears from 20: 100%
    [listener Loss]
    should: be referred
    guess: 1%
    children: 5
    hears up to 35: 0%
    hears 40: 50%
    hears from 45: 100%

    """

  stdout = """
    Start high, with Normal (should pass)
      Threshold       Decision        Chance
      15 dB           pass           40.725%
      20 dB           pass           42.762%
      25 dB           refer           6.425%
      30 dB           refer           0.321%
      35 dB           refer           4.529%
      40 dB           refer           0.226%
      45 dB           refer           4.761%
      50 dB           refer           0.250%
      above 50 dB     refer           0.001%
      cap reached     inconclusive   <0.001%
      total                         100.000%
      wrong referral                 16.513%
      expected tones                   5.191

    Start high, with Loss (should be referred)
      Threshold       Decision        Chance
      10 dB           pass           <0.001%
      15 dB           pass           <0.001%
      20 dB           pass           <0.001%
      25 dB           refer           0.005%
      30 dB           refer           0.005%
      35 dB           refer           0.505%
      40 dB           refer          25.242%
      45 dB           refer          74.240%
      cap reached     inconclusive    0.002%
      total                         100.000%
      wrong pass                     <0.001%
      expected tones                   3.267

    Start low, with Normal (should pass)
      Threshold       Decision        Chance
      15 dB           pass           45.125%
      20 dB           pass           47.381%
      25 dB           refer           7.119%
      30 dB           refer           0.356%
      35 dB           refer           0.018%
      40 dB           refer           0.001%
      45 dB           refer          <0.001%
      50 dB           refer          <0.001%
      above 50 dB     refer          <0.001%
      cap reached     inconclusive   <0.001%
      total                         100.000%
      wrong referral                  7.494%
      expected tones                   3.478

    Start low, with Loss (should be referred)
      Threshold       Decision        Chance
      10 dB           pass           <0.001%
      15 dB           pass            0.010%
      20 dB           pass            0.010%
      25 dB           refer           1.000%
      30 dB           refer           0.990%
      35 dB           refer           0.980%
      40 dB           refer          48.990%
      45 dB           refer          48.020%
      cap reached     inconclusive    0.000%
      total                         100.000%
      wrong pass                      0.020%
      expected tones                   5.450

    Average tones go by each listener's number of children.
    Each rate below is that of the listener who fares worst.
    Procedure   Average tones  Wrong referral  Wrong pass  Inconclusive  Meets limits
    Start high          5.095         16.513%     <0.001%        0.002%  yes
    Start low           3.576          7.494%      0.020%       <0.001%  yes
    (limits)                          20.000%     10.000%       10.000%

    Recommended: Start low, with 3.576 tones on average.

    """

  with_tool(() => {
    expect run_command("--rounded -", input: both_starts + listeners) == CommandResult { stdout }
  })
}

test "the largest numbers of children can tie exactly" with scenarios {
  listeners = steady_pair("children: 2147483646", "children: 1908874352")
  stdout = """
    Start high, with Normal (should pass)
      Threshold       Decision        Chance  Exactly
      15 dB           pass           50.000%  1/2
      20 dB           pass           50.000%  1/2
      cap reached     inconclusive    0.000%  0
      total                         100.000%  1
      wrong referral                  0.000%  0
      expected tones                   5.500  11/2

    Start high, with Loss (should be referred)
      Threshold       Decision        Chance  Exactly
      40 dB           refer          25.000%  1/4
      45 dB           refer          75.000%  3/4
      cap reached     inconclusive    0.000%  0
      total                         100.000%  1
      wrong pass                      0.000%  0
      expected tones                   3.250  13/4

    Start low, with Normal (should pass)
      Threshold       Decision        Chance  Exactly
      15 dB           pass           50.000%  1/2
      20 dB           pass           50.000%  1/2
      cap reached     inconclusive    0.000%  0
      total                         100.000%  1
      wrong referral                  0.000%  0
      expected tones                   3.500  7/2

    Start low, with Loss (should be referred)
      Threshold       Decision        Chance  Exactly
      40 dB           refer          50.000%  1/2
      45 dB           refer          50.000%  1/2
      cap reached     inconclusive    0.000%  0
      total                         100.000%  1
      wrong pass                      0.000%  0
      expected tones                   5.500  11/2

    Average tones go by each listener's number of children.
    Each rate below is that of the listener who fares worst.
    Procedure   Average tones  Wrong referral  Wrong pass  Inconclusive  Meets limits
    Start high          4.441          0.000%      0.000%        0.000%  yes
    Start low           4.441          0.000%      0.000%        0.000%  yes
    (limits)                          20.000%     10.000%       10.000%

    Recommended: Start high, with 4.441 tones on average.
    Start low also meets the limits, and is exactly as short.

    """

  with_tool(() => {
    expect run_command("-", input: both_starts + listeners) == CommandResult { stdout }
  })
}

test "one child in four billion breaks that tie" with scenarios {
  listeners = steady_pair("children: 2147483646", "children: 1908874351")
  stdout = """
    Start high, with Normal (should pass)
      Threshold       Decision        Chance
      15 dB           pass           50.000%
      20 dB           pass           50.000%
      cap reached     inconclusive    0.000%
      total                         100.000%
      wrong referral                  0.000%
      expected tones                   5.500

    Start high, with Loss (should be referred)
      Threshold       Decision        Chance
      40 dB           refer          25.000%
      45 dB           refer          75.000%
      cap reached     inconclusive    0.000%
      total                         100.000%
      wrong pass                      0.000%
      expected tones                   3.250

    Start low, with Normal (should pass)
      Threshold       Decision        Chance
      15 dB           pass           50.000%
      20 dB           pass           50.000%
      cap reached     inconclusive    0.000%
      total                         100.000%
      wrong referral                  0.000%
      expected tones                   3.500

    Start low, with Loss (should be referred)
      Threshold       Decision        Chance
      40 dB           refer          50.000%
      45 dB           refer          50.000%
      cap reached     inconclusive    0.000%
      total                         100.000%
      wrong pass                      0.000%
      expected tones                   5.500

    Average tones go by each listener's number of children.
    Each rate below is that of the listener who fares worst.
    Procedure   Average tones  Wrong referral  Wrong pass  Inconclusive  Meets limits
    Start high          4.441          0.000%      0.000%        0.000%  yes
    Start low           4.441          0.000%      0.000%        0.000%  yes
    (limits)                          20.000%     10.000%       10.000%

    Recommended: Start low, with 4.441 tones on average.

    """

  with_tool(() => {
    expect run_command("--rounded -", input: both_starts + listeners) == CommandResult { stdout }
  })
}

test "a listener with no children still has its own tables" with scenarios {
  listeners = """
    [listener Normal]
    should: pass
    lapse: 5%
    children: 3
    hears up to 10: 0%
    hears 15: 50%
    hears from 20: 100%
    [listener Severe]
    should: be referred
    children: 0
    hears up to 40: 0%
    hears 45: 100%
    hears from 50: 100%
    [listener Loss]
    should: be referred
    guess: 1%
    children: 1
    hears up to 35: 0%
    hears 40: 50%
    hears from 45: 100%

    """

  stdout = """
    Start high, with Normal (should pass)
      Threshold       Decision        Chance
      15 dB           pass           40.725%
      20 dB           pass           42.762%
      25 dB           refer           6.425%
      30 dB           refer           0.321%
      35 dB           refer           4.529%
      40 dB           refer           0.226%
      45 dB           refer           4.761%
      50 dB           refer           0.250%
      above 50 dB     refer           0.001%
      cap reached     inconclusive   <0.001%
      total                         100.000%
      wrong referral                 16.513%
      expected tones                   5.191

    Start high, with Severe (should be referred)
      Threshold       Decision        Chance
      45 dB           refer         100.000%
      cap reached     inconclusive    0.000%
      total                         100.000%
      wrong pass                      0.000%
      expected tones                   2.000

    Start high, with Loss (should be referred)
      Threshold       Decision        Chance
      10 dB           pass           <0.001%
      15 dB           pass           <0.001%
      20 dB           pass           <0.001%
      25 dB           refer           0.005%
      30 dB           refer           0.005%
      35 dB           refer           0.505%
      40 dB           refer          25.242%
      45 dB           refer          74.240%
      cap reached     inconclusive    0.002%
      total                         100.000%
      wrong pass                     <0.001%
      expected tones                   3.267

    Start low, with Normal (should pass)
      Threshold       Decision        Chance
      15 dB           pass           45.125%
      20 dB           pass           47.381%
      25 dB           refer           7.119%
      30 dB           refer           0.356%
      35 dB           refer           0.018%
      40 dB           refer           0.001%
      45 dB           refer          <0.001%
      50 dB           refer          <0.001%
      above 50 dB     refer          <0.001%
      cap reached     inconclusive   <0.001%
      total                         100.000%
      wrong referral                  7.494%
      expected tones                   3.478

    Start low, with Severe (should be referred)
      Threshold       Decision        Chance
      45 dB           refer         100.000%
      cap reached     inconclusive    0.000%
      total                         100.000%
      wrong pass                      0.000%
      expected tones                   6.000

    Start low, with Loss (should be referred)
      Threshold       Decision        Chance
      10 dB           pass           <0.001%
      15 dB           pass            0.010%
      20 dB           pass            0.010%
      25 dB           refer           1.000%
      30 dB           refer           0.990%
      35 dB           refer           0.980%
      40 dB           refer          48.990%
      45 dB           refer          48.020%
      cap reached     inconclusive    0.000%
      total                         100.000%
      wrong pass                      0.020%
      expected tones                   5.450

    Average tones go by each listener's number of children.
    Each rate below is that of the listener who fares worst.
    Procedure   Average tones  Wrong referral  Wrong pass  Inconclusive  Meets limits
    Start high          4.710         16.513%     <0.001%        0.002%  yes
    Start low           3.971          7.494%      0.020%       <0.001%  yes
    (limits)                          20.000%     10.000%       10.000%

    Recommended: Start low, with 3.971 tones on average.

    """

  with_tool(() => {
    expect run_command("--rounded -", input: both_starts + listeners) == CommandResult { stdout }
  })
}

test "numbers of children work with spells and giving up" with scenarios {
  listeners = """
    [listener Normal]
    should: pass
    lapse: 10%
    spell: 2
    children: 30
    gives up from tone 3: 25%
    hears up to 10: 0%
    hears 15: 50%
    hears from 20: 100%
    [listener Loss]
    should: be referred
    children: 10
    hears up to 35: 0%
    hears 40: 50%
    hears from 45: 100%

    """

  stdout = """
    Start low, with Normal (should pass)
      Threshold       Decision        Chance
      15 dB           pass           31.042%
      20 dB           pass           24.019%
      25 dB           refer           6.247%
      30 dB           refer           2.343%
      35 dB           refer           0.878%
      40 dB           refer           0.329%
      45 dB           refer           0.124%
      50 dB           refer           0.060%
      above 50 dB     refer           0.014%
      gave up         inconclusive   34.935%
      cap reached     inconclusive    0.009%
      total                         100.000%
      wrong referral                  9.995%
      expected tones                   3.048

    Start low, with Loss (should be referred)
      Threshold       Decision        Chance
      40 dB           refer          50.000%
      45 dB           refer          50.000%
      cap reached     inconclusive    0.000%
      total                         100.000%
      wrong pass                      0.000%
      expected tones                   5.500

    Average tones go by each listener's number of children.
    Each rate below is that of the listener who fares worst.
    Procedure  Average tones  Wrong referral  Wrong pass  Inconclusive  Meets limits
    Start low          3.661          9.995%      0.000%       34.944%  no
    (limits)                         20.000%     10.000%       10.000%

    Start low is over the inconclusive limit for Normal: 34.944%

    No procedure meets the limits for every listener.

    """

  with_tool(() => {
    expect run_command("--rounded -", input: school_limits + start_low + listeners)
      == CommandResult { exit_code: 1, stdout }
  })
}

// Limits that were copied from a report.

const normal_and_loss = """
  [listener Normal]
  should: pass
  lapse: 5%
  hears up to 10: 0%
  hears 15: 50%
  hears from 20: 100%
  [listener Loss]
  should: be referred
  guess: 1%
  hears up to 35: 0%
  hears 40: 50%
  hears from 45: 100%

  """

const normal_and_loss_tables = """
  Start high, with Normal (should pass)
    Threshold       Decision        Chance
    15 dB           pass           40.725%
    20 dB           pass           42.762%
    25 dB           refer           6.425%
    30 dB           refer           0.321%
    35 dB           refer           4.529%
    40 dB           refer           0.226%
    45 dB           refer           4.761%
    50 dB           refer           0.250%
    above 50 dB     refer           0.001%
    cap reached     inconclusive   <0.001%
    total                         100.000%
    wrong referral                 16.513%
    expected tones                   5.191

  Start high, with Loss (should be referred)
    Threshold       Decision        Chance
    10 dB           pass           <0.001%
    15 dB           pass           <0.001%
    20 dB           pass           <0.001%
    25 dB           refer           0.005%
    30 dB           refer           0.005%
    35 dB           refer           0.505%
    40 dB           refer          25.242%
    45 dB           refer          74.240%
    cap reached     inconclusive    0.002%
    total                         100.000%
    wrong pass                     <0.001%
    expected tones                   3.267

  Start low, with Normal (should pass)
    Threshold       Decision        Chance
    15 dB           pass           45.125%
    20 dB           pass           47.381%
    25 dB           refer           7.119%
    30 dB           refer           0.356%
    35 dB           refer           0.018%
    40 dB           refer           0.001%
    45 dB           refer          <0.001%
    50 dB           refer          <0.001%
    above 50 dB     refer          <0.001%
    cap reached     inconclusive   <0.001%
    total                         100.000%
    wrong referral                  7.494%
    expected tones                   3.478

  Start low, with Loss (should be referred)
    Threshold       Decision        Chance
    10 dB           pass           <0.001%
    15 dB           pass            0.010%
    20 dB           pass            0.010%
    25 dB           refer           1.000%
    30 dB           refer           0.990%
    35 dB           refer           0.980%
    40 dB           refer          48.990%
    45 dB           refer          48.020%
    cap reached     inconclusive    0.000%
    total                         100.000%
    wrong pass                      0.020%
    expected tones                   5.450


  """

test "a rate that's just under the limit that it's shown as meets it" with scenarios {
  ending = """
    Each rate below is that of the listener who fares worst.
    Procedure   Average tones  Wrong referral  Wrong pass  Inconclusive  Meets limits
    Start high          4.229         16.513%     <0.001%        0.002%  no
    Start low           4.464          7.494%      0.020%       <0.001%  yes
    (limits)                           7.494%     10.000%       10.000%

    Start high is over the wrong referral limit for Normal: 16.513%

    Recommended: Start low, with 4.464 tones on average.

    """

  input = both_starts.replace("referral: 20%", "referral: 7.494%") + normal_and_loss
  with_tool(() => {
    expect run_command("--rounded -", input)
      == CommandResult { stdout: normal_and_loss_tables + ending }
  })
}

test "a rate that's just over the limit that it's shown as says so" with scenarios {
  ending = """
    Each rate below is that of the listener who fares worst.
    Procedure   Average tones  Wrong referral  Wrong pass  Inconclusive  Meets limits
    Start high          4.229         16.513%     <0.001%        0.002%  no
    Start low           4.464          7.494%      0.020%       <0.001%  yes
    (limits)                          16.513%      0.020%       10.000%

    Start high is over the wrong referral limit for Normal: 16.513%, over by less than 0.001%

    Recommended: Start low, with 4.464 tones on average.

    """

  input = both_starts
      .replace("referral: 20%", "referral: 16.513%")
      .replace("pass: 10%", "pass: 0.020%")
    + normal_and_loss
  with_tool(() => {
    expect run_command("--rounded -", input)
      == CommandResult { stdout: normal_and_loss_tables + ending }
    expect run_command("-", input).stdout.ends_with(ending)
  })
}
