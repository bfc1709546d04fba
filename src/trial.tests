import ./samples { changing, child, standard }
import ./study { assessed, one_tone }

fn rates(procedure: Procedure, listener: Listener) -> Text {
  trial = assessed([procedure], [listener])[0].trials[0]
  Fault.all.map(fault => trial.rate(procedure, fault).exact_text()).join(" ")
}

test "a lapse can refer wrongly, and a guess can pass wrongly" {
  expect rates(one_tone(), child(10, lapse: "1/10")) == "1/10 0 0"
  expect rates(one_tone(), child(40, guess: "1/20")) == "0 1/20 0"
}

test "an inconclusive test is neither a pass nor a referral" {
  expect rates(Procedure { ..standard(), cap: 2 }, child(each(10, 40))) == "0 0 1"
}

test "giving up counts with the cap, and is neither a pass nor a referral" {
  leaving = Listener { ..child(each(10, 40)), gives_up: changing("0", [(2, "1/3")]) }
  expect rates(Procedure { ..standard(), cap: 2 }, leaving) == "0 0 1"
}
