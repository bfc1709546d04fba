// These tests run the real main on a simulated machine, and cover its input and output. Those in
// end_to_end/ do the same for what it answers, with a file for each subject.
import server/scenarios { CommandResult, run_command, start_command }
import ./end_to_end/parts { screening }

pub const screening_report = """
  Once, with Ann (should pass)
    Threshold       Decision        Chance  Exactly
    20 dB           pass           90.000%  9/10
    above 20 dB     refer          10.000%  1/10
    cap reached     inconclusive    0.000%  0
    total                         100.000%  1
    wrong referral                 10.000%  1/10
    expected tones                   1.000  1

  Once, with Bob (should be referred)
    Threshold       Decision        Chance  Exactly
    20 dB           pass           10.000%  1/10
    above 20 dB     refer          90.000%  9/10
    cap reached     inconclusive    0.000%  0
    total                         100.000%  1
    wrong pass                     10.000%  1/10
    expected tones                   1.000  1

  Twice, with Ann (should pass)
    Threshold       Decision        Chance  Exactly
    20 dB           pass           89.100%  891/1000
    above 20 dB     refer           1.900%  19/1000
    cap reached     inconclusive    9.000%  9/100
    total                         100.000%  1
    wrong referral                  1.900%  19/1000
    expected tones                   2.180  109/50

  Twice, with Bob (should be referred)
    Threshold       Decision        Chance  Exactly
    20 dB           pass            1.900%  19/1000
    above 20 dB     refer          89.100%  891/1000
    cap reached     inconclusive    9.000%  9/100
    total                         100.000%  1
    wrong pass                      1.900%  19/1000
    expected tones                   2.180  109/50

  Each rate below is that of the listener who fares worst.
  Procedure  Average tones  Wrong referral  Wrong pass  Inconclusive  Meets limits
  Once               1.000         10.000%     10.000%        0.000%  no
  Twice              2.180          1.900%      1.900%        9.000%  yes
  (limits)                          5.000%      5.000%       10.000%

  Once is over the wrong referral limit for Ann: 10.000%
  Once is over the wrong pass limit for Bob: 10.000%

  Recommended: Twice, with 2.180 tones on average.

  """

// The machine has the screening in a file named "study".
pub fn with_tool(scene: fn()) {
  scenarios.run(main, autostart: false, files: [("study", screening)], scene)
}

test "a study that was worked by hand, from a file or standard input" with scenarios {
  with_tool(() => {
    expect run_command("study") == CommandResult { stdout: screening_report }
    expect run_command("-", input: screening) == CommandResult { stdout: screening_report }
  })
}

test "a file in a folder may have comments, capitals, extra spaces and Windows line endings"
    with scenarios {
  typed = """
    # Autumn screening
    [LIMITS]
    Wrong Referral : 10 %   # the most that I accept
    wrong  pass: 1/20
    inconclusive: 50%

    [Procedure Any two]
    levels: 10 TO 40
    start: 20
    down: 10
    up: 5
    stop: 2 Ascending
    cap: 8
    pass: 20

    [listener Ann LEE]
    should: PASS
    hears up to 10: 0
    hears 15: .5
    hears from 20: 1

    """

  stdout = """
    Any two, with Ann LEE (should pass)
      Threshold       Decision        Chance  Exactly
      15 dB           pass           50.000%  1/2
      20 dB           pass           25.000%  1/4
      cap reached     inconclusive   25.000%  1/4
      total                         100.000%  1
      wrong referral                  0.000%  0
      expected tones                   7.000  7

    Each rate below is that of the listener who fares worst.
    Procedure  Average tones  Wrong referral  Wrong pass  Inconclusive  Meets limits
    Any two            7.000          0.000%     untried       25.000%  yes
    (limits)                         10.000%      5.000%       50.000%

    Recommended: Any two, with 7.000 tones on average.
    The wrong pass limit wasn't tried: no listener should be referred.

    """

  with_tool(() => {
    scenarios.write_file("studies/autumn.txt", typed.replace("\n", "\r\n"))
    expect run_command("studies/autumn.txt") == CommandResult { stdout }
  })
}

test "--rounded leaves out the fractions" with scenarios {
  with_tool(() => {
    output = run_command("--rounded study").stdout
    expect output.contains("Chance\n  20 dB           pass           89.100%\n")
    expect not output.contains("/")
  })
}

test "a reader that goes away ends the tool with 141" with scenarios {
  with_tool(() => {
    process = start_command("study")
    process.close_output()
    expect process.wait_for_exit(1m) == 141
  })
}
