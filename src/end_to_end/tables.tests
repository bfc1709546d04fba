// The tables that come before the comparison in a report. They're kept here so that a test of the
// comparison can check the whole report, and still show only the part that it's about.

// Returns exact tables as --rounded prints them, which is without their last column.
pub fn without_fractions(exact: Str) -> Text {
  rounded = exact.lines()
    .map(line => if line.starts_with(" ") { line.cut_last(' ').0.trim_end() } else { line })
  rounded.join("\n") + "\n"
}

// With exact fractions.

pub const quick_well = """
  Quick, with Well (should pass)
    Threshold       Decision        Chance  Exactly
    20 dB           pass           81.000%  81/100
    30 dB           refer           8.100%  81/1000
    above 30 dB     refer          10.900%  109/1000
    cap reached     inconclusive    0.000%  0
    total                         100.000%  1
    wrong referral                 19.000%  19/100
    expected tones                   1.990  199/100


  """

pub const quick_mild_loss = """
  Quick, with Mild loss (should be referred)
    Threshold       Decision        Chance  Exactly
    20 dB           pass           10.000%  1/10
    30 dB           refer          90.000%  9/10
    cap reached     inconclusive    0.000%  0
    total                         100.000%  1
    wrong pass                     10.000%  1/10
    expected tones                   2.900  29/10


  """

pub const high_steady_normal = """
  Start high, with Steady normal (should pass)
    Threshold       Decision        Chance  Exactly
    15 dB           pass           50.000%  1/2
    20 dB           pass           50.000%  1/2
    cap reached     inconclusive    0.000%  0
    total                         100.000%  1
    wrong referral                  0.000%  0
    expected tones                   5.500  11/2


  """

pub const high_steady_loss = """
  Start high, with Steady loss (should be referred)
    Threshold       Decision        Chance  Exactly
    40 dB           refer          25.000%  1/4
    45 dB           refer          75.000%  3/4
    cap reached     inconclusive    0.000%  0
    total                         100.000%  1
    wrong pass                      0.000%  0
    expected tones                   3.250  13/4


  """

pub const low_steady_normal = """
  Start low, with Steady normal (should pass)
    Threshold       Decision        Chance  Exactly
    15 dB           pass           50.000%  1/2
    20 dB           pass           50.000%  1/2
    cap reached     inconclusive    0.000%  0
    total                         100.000%  1
    wrong referral                  0.000%  0
    expected tones                   3.500  7/2


  """

pub const low_steady_loss = """
  Start low, with Steady loss (should be referred)
    Threshold       Decision        Chance  Exactly
    40 dB           refer          50.000%  1/2
    45 dB           refer          50.000%  1/2
    cap reached     inconclusive    0.000%  0
    total                         100.000%  1
    wrong pass                      0.000%  0
    expected tones                   5.500  11/2


  """

pub const once_eve = """
  Once, with Eve (should pass)
    Threshold       Decision        Chance  Exactly
    20 dB           pass           95.000%  19/20
    above 20 dB     refer           5.000%  1/20
    cap reached     inconclusive    0.000%  0
    total                         100.000%  1
    wrong referral                  5.000%  1/20
    expected tones                   1.000  1


  """

pub const once_di = """
  Once, with Di (should be referred)
    Threshold       Decision        Chance  Exactly
    20 dB           pass           20.000%  1/5
    above 20 dB     refer          80.000%  4/5
    cap reached     inconclusive    0.000%  0
    total                         100.000%  1
    wrong pass                     20.000%  1/5
    expected tones                   1.000  1


  """

pub const twice_eve = """
  Twice, with Eve (should pass)
    Threshold       Decision        Chance  Exactly
    20 dB           pass           94.763%  7581/8000
    above 20 dB     refer           0.488%  39/8000
    cap reached     inconclusive    4.750%  19/400
    total                         100.000%  1
    wrong referral                  0.488%  39/8000
    expected tones                   2.095  419/200


  """

pub const twice_di = """
  Twice, with Di (should be referred)
    Threshold       Decision        Chance  Exactly
    20 dB           pass            7.200%  9/125
    above 20 dB     refer          76.800%  96/125
    cap reached     inconclusive   16.000%  4/25
    total                         100.000%  1
    wrong pass                      7.200%  9/125
    expected tones                   2.320  58/25


  """

// With --rounded.

pub const high_normal = """
  Start high, with Normal (should pass)
    Threshold       Decision        Chance
    15 dB           pass           40.725%
    20 dB           pass           42.762%
    25 dB           refer           6.425%
    30 dB           refer           0.321%
    35 dB           refer           4.529%
    40 dB           refer           0.226%
    45 dB           refer           4.761%
    50 dB           refer           0.250%
    above 50 dB     refer           0.001%
    cap reached     inconclusive   <0.001%
    total                         100.000%
    wrong referral                 16.513%
    expected tones                   5.191


  """

pub const high_loss = """
  Start high, with Loss (should be referred)
    Threshold       Decision        Chance
    10 dB           pass           <0.001%
    15 dB           pass           <0.001%
    20 dB           pass           <0.001%
    25 dB           refer           0.005%
    30 dB           refer           0.005%
    35 dB           refer           0.505%
    40 dB           refer          25.242%
    45 dB           refer          74.240%
    cap reached     inconclusive    0.002%
    total                         100.000%
    wrong pass                     <0.001%
    expected tones                   3.267


  """

pub const high_severe = """
  Start high, with Severe (should be referred)
    Threshold       Decision        Chance
    45 dB           refer         100.000%
    cap reached     inconclusive    0.000%
    total                         100.000%
    wrong pass                      0.000%
    expected tones                   2.000


  """

pub const high_eager_loss = """
  Start high, with Eager loss (should be referred)
    Threshold       Decision        Chance
    10 dB           pass            0.006%
    15 dB           pass            0.054%
    20 dB           pass            0.049%
    25 dB           refer           0.539%
    30 dB           refer           0.485%
    35 dB           refer           5.387%
    40 dB           refer          26.648%
    45 dB           refer          66.671%
    cap reached     inconclusive    0.161%
    total                         100.000%
    wrong pass                      0.109%
    expected tones                   3.414


  """

pub const low_normal = """
  Start low, with Normal (should pass)
    Threshold       Decision        Chance
    15 dB           pass           45.125%
    20 dB           pass           47.381%
    25 dB           refer           7.119%
    30 dB           refer           0.356%
    35 dB           refer           0.018%
    40 dB           refer           0.001%
    45 dB           refer          <0.001%
    50 dB           refer          <0.001%
    above 50 dB     refer          <0.001%
    cap reached     inconclusive   <0.001%
    total                         100.000%
    wrong referral                  7.494%
    expected tones                   3.478


  """

pub const low_loss = """
  Start low, with Loss (should be referred)
    Threshold       Decision        Chance
    10 dB           pass           <0.001%
    15 dB           pass            0.010%
    20 dB           pass            0.010%
    25 dB           refer           1.000%
    30 dB           refer           0.990%
    35 dB           refer           0.980%
    40 dB           refer          48.990%
    45 dB           refer          48.020%
    cap reached     inconclusive    0.000%
    total                         100.000%
    wrong pass                      0.020%
    expected tones                   5.450


  """

pub const low_severe = """
  Start low, with Severe (should be referred)
    Threshold       Decision        Chance
    45 dB           refer         100.000%
    cap reached     inconclusive    0.000%
    total                         100.000%
    wrong pass                      0.000%
    expected tones                   6.000


  """

pub const low_eager_loss = """
  Start low, with Eager loss (should be referred)
    Threshold       Decision        Chance
    10 dB           pass            0.100%
    15 dB           pass            0.990%
    20 dB           pass            0.891%
    25 dB           refer           9.802%
    30 dB           refer           8.822%
    35 dB           refer           7.940%
    40 dB           refer          39.301%
    45 dB           refer          32.155%
    cap reached     inconclusive    0.000%
    total                         100.000%
    wrong pass                      1.981%
    expected tones                   4.991


  """

pub const low_attentive = """
  Start low, with Attentive (should pass)
    Threshold       Decision        Chance
    15 dB           pass           48.020%
    20 dB           pass           48.980%
    25 dB           refer           2.940%
    30 dB           refer           0.059%
    35 dB           refer           0.001%
    40 dB           refer          <0.001%
    45 dB           refer          <0.001%
    50 dB           refer          <0.001%
    above 50 dB     refer          <0.001%
    cap reached     inconclusive   <0.001%
    total                         100.000%
    wrong referral                  3.000%
    expected tones                   3.490


  """

pub const low_fidget = """
  Start low, with Fidget (should pass)
    Threshold       Decision        Chance
    15 dB           pass           31.042%
    20 dB           pass           24.019%
    25 dB           refer           6.247%
    30 dB           refer           2.343%
    35 dB           refer           0.878%
    40 dB           refer           0.329%
    45 dB           refer           0.124%
    50 dB           refer           0.060%
    above 50 dB     refer           0.014%
    gave up         inconclusive   34.935%
    cap reached     inconclusive    0.009%
    total                         100.000%
    wrong referral                  9.995%
    expected tones                   3.048


  """

pub const low_restless = """
  Start low, with Restless (should pass)
    Threshold       Decision        Chance
    15 dB           pass           36.125%
    20 dB           pass           39.467%
    25 dB           refer          18.374%
    30 dB           refer           2.714%
    35 dB           refer           0.387%
    40 dB           refer           0.055%
    45 dB           refer           0.008%
    50 dB           refer           0.001%
    above 50 dB     refer          <0.001%
    gave up         inconclusive    2.870%
    cap reached     inconclusive   <0.001%
    total                         100.000%
    wrong referral                 21.539%
    expected tones                   3.418


  """
