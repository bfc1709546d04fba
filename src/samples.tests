// Values that the tests of several modules start from.
import ./procedure { AscendingRule, Procedure }

// Down 10, up 5, until two of three ascending tones at one level get a response.
pub fn standard() -> Procedure {
  Procedure {
    name: "Standard",
    quietest: 0,
    loudest: 60,
    start: 30,
    step_down: 10,
    step_up: 5,
    rule: :ascending(AscendingRule { responses: 2, window: 3 }),
    edge_tones: 2,
    cap: 20,
    pass_level: 20,
  }
}
