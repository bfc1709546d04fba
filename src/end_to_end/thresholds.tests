// The table of thresholds that's printed for each procedure and listener.
import server/scenarios { CommandResult, run_command }
import ../main { with_tool }
import ../samples
import ./parts { limits, procedure, should_be_referred, should_pass }

test "thresholds are listed from quiet to loud" with scenarios {
  with_tool(() => {
    input = samples.study_text.replace("0 to 60", "-10 to 20").replace("start: 30", "start: 0")
    output = run_command("-", input: input.replace("lapse", "guess")).stdout
    expect output.lines()[2..11].map(line => line.words().first() else "").join(" ")
      == "-10 -5 0 5 10 15 20 above cap"
  })
}

test "a search goes below 0 dB, and an average of reversals is rounded up there too"
    with scenarios {
  searching = procedure(
    "Search first",
    levels: "-20 to 40",
    start: 20,
    cap: 10,
    stop: "3 reversals",
    pass: 10,
    optional: ["search: 20", "edge: 3"],
  )
  keen = should_pass("Keen", [
    "guess: 0",
    "lapse: 0",
    "hears up to -15: 0",
    "hears -14 to -10: 1/2",
    "hears from -9: 1",
  ])
  loss =
    should_be_referred("Loss", ["guess: 1/50", "lapse: 0", "hears up to 25: 0", "hears from 26: 1"])
  input = limits("1/10", "1/20", "1/10") + searching + keen + loss

  // Keen's reversals average -16 2/3 or -13 1/3 dB.
  stdout = """
    Search first, with Keen (should pass)
      Threshold       Decision        Chance
      -16 dB          pass           50.000%
      -13 dB          pass           50.000%
      cap reached     inconclusive    0.000%
      total                         100.000%
      wrong referral                  0.000%
      expected tones                   6.500

    Search first, with Loss (should be referred)
      Threshold       Decision        Chance
      -20 dB          pass           <0.001%
      -18 dB          pass            0.001%
      -16 dB          pass            0.001%
      -15 dB          pass           <0.001%
      -13 dB          pass            0.001%
      -10 dB          pass            0.001%
      -6 dB           pass            0.001%
      -5 dB           pass           <0.001%
      -3 dB           pass            0.001%
      -1 dB           pass           <0.001%
      0 dB            pass            0.039%
      2 dB            pass           <0.001%
      4 dB            pass            0.038%
      7 dB            pass            0.038%
      9 dB            pass           <0.001%
      10 dB           pass            0.037%
      12 dB           refer          <0.001%
      14 dB           refer           0.070%
      15 dB           refer           0.001%
      17 dB           refer           1.737%
      19 dB           refer           0.001%
      20 dB           refer           0.001%
      22 dB           refer           0.038%
      24 dB           refer           0.038%
      25 dB           refer           0.037%
      27 dB           refer           1.808%
      29 dB           refer           1.921%
      30 dB           refer          94.119%
      cap reached     inconclusive    0.072%
      total                         100.000%
      wrong pass                      0.157%
      expected tones                   6.093

    Each rate below is that of the listener who fares worst.
    Procedure     Average tones  Wrong referral  Wrong pass  Inconclusive  Meets limits
    Search first          6.296          0.000%      0.157%        0.072%  yes
    (limits)                            10.000%      5.000%       10.000%

    Recommended: Search first, with 6.296 tones on average.

    """

  with_tool(() => {
    expect run_command("--rounded -", input) == CommandResult { stdout }
  })
}
