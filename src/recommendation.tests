import ./procedure { Procedure }
import ./samples { child, standard }
import ./study { assessed, group, limits_of, one_tone, quick }

test "the shortest procedure is recommended, and the first of equals" {
  assessments = assessed([standard(), quick(), quick(), standard()], [child(10), child(40)])
  expect recommend(assessments, limits_of("0", "0", "0")) == 1
}

test "the numbers of children decide which procedure is shortest" {
  // The children take 3 and 4 tones, or 4 and 2 from the louder start.
  procedures = [quick(), Procedure { ..quick(), start: 40 }]
  for (mild, severe, shortest) in [(9, 1, 0), (1, 9, 1)] {
    assessments = assessed(procedures, [group(i32(mild), child(25)), group(i32(severe), child(45))])
    expect recommend(assessments, limits_of("0", "0", "0")) == shortest
  }
}

test "a rate may equal its limit, but not pass it by a hair" {
  assessments = assessed([one_tone()], [child(10, lapse: "1/10"), child(40, guess: "1/20")])
  expect recommend(assessments, limits_of("10%", "5%", "0")) == 0
  expect recommend(assessments, limits_of("0.099999999999999999999999", "5%", "0")) is none
  expect recommend(assessments, limits_of("10%", "0.049999999999999999999999", "0")) is none
}

test "one listener over a limit rules a procedure out, even if the mean is under it" {
  listeners = [child(40), child(40, guess: "8%"), child(40)]
  expect recommend(assessed([one_tone(), standard()], listeners), limits_of("1", "5%", "1")) == 1
}

test "a listener with no children still rules a procedure out" {
  listeners = [group(9, child(40)), group(0, child(40, guess: "8%"))]
  expect recommend(assessed([one_tone(), standard()], listeners), limits_of("1", "5%", "1")) == 1
}

test "a procedure can't win by a cap that's too low to find a threshold" {
  assessments = assessed([Procedure { ..standard(), cap: 1 }, standard()], [child(10)])
  expect recommend(assessments, limits_of("0", "0", "99%")) == 1
}

test "with no procedures, none is recommended" {
  expect recommend(assessed([], [child(10)]), limits_of("1", "1", "1")) is none
}
