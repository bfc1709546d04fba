// The odds of children who drift off in spells, tire, guess during a lapse or give up.
import server/scenarios { CommandResult, run_command }
import ../main { with_tool }
import ./parts { limits, loose_limits, procedure, quick }

test "a spell bunches lapses, unless it's as long as they last by chance" with scenarios {
  listeners = """
    [listener Afresh]
    should: pass
    lapse: 20%
    hears from 0: 100%
    [listener Same]
    should: pass
    lapse: 20%
    spell: 1.25
    hears from 0: 100%
    [listener Dreamy]
    should: pass
    lapse: 20%
    spell: 4
    hears from 0: 100%

    """

  input = loose_limits + quick(cap: 4) + listeners

  // Lapses of 20% last 1.25 tones by chance, so Same has just the numbers that Afresh has. Dreamy
  // passes more often, but also ends above 40 dB more often.
  stdout = """
    Quick, with Afresh (should pass)
      Threshold       Decision        Chance  Exactly
      20 dB           pass           51.200%  64/125
      30 dB           refer          23.040%  144/625
      40 dB           refer          21.760%  136/625
      above 40 dB     refer           0.800%  1/125
      cap reached     inconclusive    3.200%  4/125
      total                         100.000%  1
      wrong referral                 45.600%  57/125
      expected tones                   3.000  3

    Quick, with Same (should pass)
      Threshold       Decision        Chance  Exactly
      20 dB           pass           51.200%  64/125
      30 dB           refer          23.040%  144/625
      40 dB           refer          21.760%  136/625
      above 40 dB     refer           0.800%  1/125
      cap reached     inconclusive    3.200%  4/125
      total                         100.000%  1
      wrong referral                 45.600%  57/125
      expected tones                   3.000  3

    Quick, with Dreamy (should pass)
      Threshold       Decision        Chance  Exactly
      20 dB           pass           70.313%  45/64
      30 dB           refer           2.422%  31/1280
      40 dB           refer           9.688%  31/320
      above 40 dB     refer          11.250%  9/80
      cap reached     inconclusive    6.328%  81/1280
      total                         100.000%  1
      wrong referral                 23.359%  299/1280
      expected tones                   3.034  971/320

    Each rate below is that of the listener who fares worst.
    Procedure  Average tones  Wrong referral  Wrong pass  Inconclusive  Meets limits
    Quick              3.011         45.600%     untried        6.328%  yes
    (limits)                         50.000%     50.000%       50.000%

    Recommended: Quick, with 3.011 tones on average.
    The wrong pass limit wasn't tried: no listener should be referred.

    """

  with_tool(() => {
    expect run_command("--max-histories 3 -", input) == CommandResult { stdout }
  })
}

test "a child tires or settles, with or without spells" with scenarios {
  listeners = """
    [listener Tiring]
    should: pass
    lapse from tone 4: 50%
    lapse from tone 60: 40%
    lapse from tone 2: 20%
    hears from 0: 100%
    [listener Settling]
    should: pass
    lapse: 90%
    spell: 2
    lapse from tone 2: 1/2
    lapse from tone 4: 0.25
    hears from 0: 100%

    """

  input = limits("60%", "50%", "50%") + quick(cap: 5) + listeners

  // Tiring always attends to the first tone, and Settling seldom does.
  stdout = """
    Quick, with Tiring (should pass)
      Threshold       Decision        Chance  Exactly
      20 dB           pass           64.000%  16/25
      30 dB           refer          24.000%  6/25
      40 dB           refer           7.000%  7/100
      above 40 dB     refer           1.000%  1/100
      cap reached     inconclusive    4.000%  1/25
      total                         100.000%  1
      wrong referral                 32.000%  8/25
      expected tones                   3.300  33/10

    Quick, with Settling (should pass)
      Threshold       Decision        Chance  Exactly
      20 dB           pass            2.500%  1/40
      30 dB           refer           3.750%  3/80
      40 dB           refer          70.000%  7/10
      above 40 dB     refer          23.125%  37/160
      cap reached     inconclusive    0.625%  1/160
      total                         100.000%  1
      wrong referral                 96.875%  31/32
      expected tones                   2.625  21/8

    Each rate below is that of the listener who fares worst.
    Procedure  Average tones  Wrong referral  Wrong pass  Inconclusive  Meets limits
    Quick              2.963         96.875%     untried        4.000%  no
    (limits)                         60.000%     50.000%       50.000%

    Quick is over the wrong referral limit for Settling: 96.875%

    No procedure meets the limits for every listener.
    The wrong pass limit wasn't tried: no listener should be referred.

    """

  with_tool(() => {
    expect run_command("-", input) == CommandResult { exit_code: 1, stdout }
  })
}

test "a level that's kept from a child by a short spell or by giving up needs no chance"
    with scenarios {
  listeners = """
    [listener Blinks]
    should: pass
    lapse: 25%
    spell: 1
    hears 20 to 30: 100%
    [listener Leaves]
    should: be referred
    gives up from tone 3: 100%
    hears 20 to 30: 0%

    """

  input = limits("50%", "50%", "100%") + quick(cap: 6, levels: "20 to 60", start: 20) + listeners

  // It takes two misses in a row to reach 40 dB. Blinks never has two, and Leaves is gone by then.
  stdout = """
    Quick, with Blinks (should pass)
      Threshold       Decision        Chance  Exactly
      20 dB           pass           50.000%  1/2
      30 dB           refer          50.000%  1/2
      cap reached     inconclusive    0.000%  0
      total                         100.000%  1
      wrong referral                 50.000%  1/2
      expected tones                   2.250  9/4

    Quick, with Leaves (should be referred)
      Threshold       Decision        Chance  Exactly
      gave up         inconclusive  100.000%  1
      cap reached     inconclusive    0.000%  0
      total                         100.000%  1
      wrong pass                      0.000%  0
      expected tones                   2.000  2

    Each rate below is that of the listener who fares worst.
    Procedure  Average tones  Wrong referral  Wrong pass  Inconclusive  Meets limits
    Quick              2.125         50.000%      0.000%      100.000%  yes
    (limits)                         50.000%     50.000%      100.000%

    Recommended: Quick, with 2.125 tones on average.

    """

  with_tool(() => { expect run_command("-", input) == CommandResult { stdout } })
}

test "giving up has its own row, and counts toward the inconclusive limit" with scenarios {
  listeners = """
    [listener Fidget]
    should: pass
    lapse: 20%
    gives up from tone 5: 10%
    gives up from tone 4: 50%
    hears from 0: 100%
    [listener Loss]
    should: be referred
    guess: 10%
    gives up from tone 4: 75%
    hears up to 30: 0%
    hears from 31: 100%

    """

  long = procedure("Long", levels: "20 to 40", start: 30, cap: 6, up: 10)
  short = procedure("Short", levels: "20 to 40", start: 20, cap: 3, up: 10)
  input = limits("40%", "50%", "20%") + long + short + listeners

  // Short is over before either child can give up, so only Long has the row "gave up".
  stdout = """
    Long, with Fidget (should pass)
      Threshold       Decision        Chance  Exactly
      20 dB           pass           51.200%  64/125
      30 dB           refer          17.920%  112/625
      40 dB           refer          21.798%  85148/390625
      above 40 dB     refer           0.899%  3512/390625
      gave up         inconclusive    8.183%  6393/78125
      cap reached     inconclusive    0.000%  0
      total                         100.000%  1
      wrong referral                 40.617%  31732/78125
      expected tones                   2.936  229412/78125

    Long, with Loss (should be referred)
      Threshold       Decision        Chance  Exactly
      20 dB           pass            0.100%  1/1000
      30 dB           refer           0.923%  369/40000
      40 dB           refer          92.076%  147321/160000
      gave up         inconclusive    6.902%  11043/160000
      cap reached     inconclusive    0.000%  0
      total                         100.000%  1
      wrong pass                      0.100%  1/1000
      expected tones                   2.123  339681/160000

    Short, with Fidget (should pass)
      Threshold       Decision        Chance  Exactly
      20 dB           pass           64.000%  16/25
      30 dB           refer          28.800%  36/125
      40 dB           refer           3.200%  4/125
      cap reached     inconclusive    4.000%  1/25
      total                         100.000%  1
      wrong referral                 32.000%  8/25
      expected tones                   2.200  11/5

    Short, with Loss (should be referred)
      Threshold       Decision        Chance  Exactly
      20 dB           pass            1.000%  1/100
      30 dB           refer           9.900%  99/1000
      40 dB           refer          81.000%  81/100
      cap reached     inconclusive    8.100%  81/1000
      total                         100.000%  1
      wrong pass                      1.000%  1/100
      expected tones                   2.900  29/10

    Each rate below is that of the listener who fares worst.
    Procedure  Average tones  Wrong referral  Wrong pass  Inconclusive  Meets limits
    Long               2.530         40.617%      0.100%        8.183%  no
    Short              2.550         32.000%      1.000%        8.100%  yes
    (limits)                         40.000%     50.000%       20.000%

    Long is over the wrong referral limit for Fidget: 40.617%

    Recommended: Short, with 2.550 tones on average.

    """

  with_tool(() => { expect run_command("-", input) == CommandResult { stdout } })
}

test "the four settings work together" with scenarios {
  listeners = """
    [listener Restless]
    should: pass
    guess: 5%
    lapse: 15%
    spell: 5/2
    lapse from tone 5: 30%
    guess in lapse: 20%
    gives up from tone 7: 5%
    hears up to 20: 90%
    hears from 21: 100%
    [listener Presser]
    should: be referred
    guess: 10%
    lapse: 20%
    guess in lapse: 50%
    hears up to 25: 0%
    hears from 26: 100%

    """

  procedures = procedure("Two of three", "20 to 40", start: 30, cap: 9, stop: "2 of 3 ascending")
    + procedure("Reversals", "20 to 40", start: 30, cap: 8, stop: "3 reversals, average last 2")
  input = limits("30%", "10%", "40%") + procedures + listeners

  // Restless has all four settings, and Presser only "guess in lapse".
  stdout = """
    Two of three, with Restless (should pass)
      Threshold       Decision        Chance
      20 dB           pass           84.295%
      25 dB           refer           5.900%
      30 dB           refer           0.377%
      35 dB           refer           0.558%
      40 dB           refer           0.357%
      above 40 dB     refer           1.805%
      gave up         inconclusive    1.664%
      cap reached     inconclusive    5.043%
      total                         100.000%
      wrong referral                  8.997%
      expected tones                   4.296

    Two of three, with Presser (should be referred)
      Threshold       Decision        Chance
      20 dB           pass            6.804%
      25 dB           refer           6.656%
      30 dB           refer          61.552%
      35 dB           refer           1.756%
      40 dB           refer           0.021%
      above 40 dB     refer           0.019%
      cap reached     inconclusive   23.191%
      total                         100.000%
      wrong pass                      6.804%
      expected tones                   7.700

    Reversals, with Restless (should pass)
      Threshold       Decision        Chance
      20 dB           pass           80.887%
      23 dB           refer          10.422%
      25 dB           refer           2.143%
      28 dB           refer           1.108%
      30 dB           refer           0.662%
      33 dB           refer           0.605%
      35 dB           refer           0.484%
      above 40 dB     refer           1.764%
      gave up         inconclusive    0.476%
      cap reached     inconclusive    1.450%
      total                         100.000%
      wrong referral                 17.187%
      expected tones                   3.973

    Reversals, with Presser (should be referred)
      Threshold       Decision        Chance
      20 dB           pass            5.619%
      23 dB           refer          15.605%
      25 dB           refer          63.970%
      28 dB           refer           7.900%
      30 dB           refer           6.346%
      33 dB           refer           0.162%
      35 dB           refer           0.080%
      above 40 dB     refer           0.018%
      cap reached     inconclusive    0.301%
      total                         100.000%
      wrong pass                      5.619%
      expected tones                   5.129

    Each rate below is that of the listener who fares worst.
    Procedure     Average tones  Wrong referral  Wrong pass  Inconclusive  Meets limits
    Two of three          5.998          8.997%      6.804%       23.191%  yes
    Reversals             4.551         17.187%      5.619%        1.926%  yes
    (limits)                            30.000%     10.000%       40.000%

    Recommended: Reversals, with 4.551 tones on average.

    """

  with_tool(() => {
    expect run_command("--rounded -", input) == CommandResult { stdout }
  })
}
