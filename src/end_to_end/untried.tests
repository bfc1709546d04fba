// A limit is untried just when no listener is of the kind that could break it.
import server/scenarios { CommandResult, run_command }
import ../main { with_tool }
import ./parts {
  children, hearing_loss, limits, mild_loss, normal, normal_hearing, quick_on_two_levels,
  start_high, start_low, well,
}
import ./tables

test "with no child who should be referred, the wrong pass rate is untried" with scenarios {
  input = limits("20%", "2%", "5%") + quick_on_two_levels + well
  ending = """
    Each rate below is that of the listener who fares worst.
    Procedure  Average tones  Wrong referral  Wrong pass  Inconclusive  Meets limits
    Quick              1.990         19.000%     untried        0.000%  yes
    (limits)                         20.000%      2.000%        5.000%

    Recommended: Quick, with 1.990 tones on average.
    The wrong pass limit wasn't tried: no listener should be referred.

    """

  with_tool(() => {
    expect run_command("-", input) == CommandResult { stdout: tables.quick_well + ending }
  })
}

test "with no child who should pass, the wrong referral rate is untried" with scenarios {
  input = limits("20%", "2%", "5%") + quick_on_two_levels + mild_loss
  ending = """
    Each rate below is that of the listener who fares worst.
    Procedure  Average tones  Wrong referral  Wrong pass  Inconclusive  Meets limits
    Quick              2.900         untried     10.000%        0.000%  no
    (limits)                         20.000%      2.000%        5.000%

    Quick is over the wrong pass limit for Mild loss: 10.000%

    No procedure meets the limits for every listener.
    The wrong referral limit wasn't tried: no listener should pass.

    """

  with_tool(() => {
    expect run_command("-", input)
      == CommandResult { exit_code: 1, stdout: tables.quick_mild_loss + ending }
  })
}

test "with both kinds of child, every limit is tried" with scenarios {
  input = limits("1/5", "100%", "0") + quick_on_two_levels + well + mild_loss
  ending = """
    Each rate below is that of the listener who fares worst.
    Procedure  Average tones  Wrong referral  Wrong pass  Inconclusive  Meets limits
    Quick              2.445         19.000%     10.000%        0.000%  yes
    (limits)                         20.000%    100.000%        0.000%

    Recommended: Quick, with 2.445 tones on average.

    """

  with_tool(() => {
    expect run_command("--max-histories 1000 -", input)
      == CommandResult { stdout: tables.quick_well + tables.quick_mild_loss + ending }
  })
}

test "a limit is tried even if only a listener with no children could break it" with scenarios {
  listeners = normal + children(95) + hearing_loss("Eager loss", ["guess: 10%"]) + children(0)
  input = limits() + start_high + start_low + listeners
  ending = """
    Average tones go by each listener's number of children.
    Each rate below is that of the listener who fares worst.
    Procedure   Average tones  Wrong referral  Wrong pass  Inconclusive  Meets limits
    Start high          5.191         16.513%      0.109%        0.161%  yes
    Start low           3.478          7.494%      1.981%       <0.001%  yes
    (limits)                          20.000%     10.000%       10.000%

    Recommended: Start low, with 3.478 tones on average.

    """

  stdout =
    tables.high_normal + tables.high_eager_loss + tables.low_normal + tables.low_eager_loss + ending
  with_tool(() => {
    expect run_command("--rounded -", input) == CommandResult { stdout }
  })
}

test "a listener with no children can have the worst rates, and leave another limit untried"
    with scenarios {
  attentive = normal_hearing("Attentive", ["lapse: 2%"]) + children(320)
  restless = normal_hearing("Restless", ["lapse: 15%", "gives up from tone 4: 5%"]) + children(0)
  input = limits(wrong_referral: "30%") + start_low + attentive + restless
  ending = """
    Average tones go by each listener's number of children.
    Each rate below is that of the listener who fares worst.
    Procedure  Average tones  Wrong referral  Wrong pass  Inconclusive  Meets limits
    Start low          3.490         21.539%     untried        2.870%  yes
    (limits)                         30.000%     10.000%       10.000%

    Recommended: Start low, with 3.490 tones on average.
    The wrong pass limit wasn't tried: no listener should be referred.

    """

  with_tool(() => {
    expect run_command("--rounded -", input)
      == CommandResult { stdout: tables.low_attentive + tables.low_restless + ending }
  })
}
