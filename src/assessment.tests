import ./samples { child }
import ./study { Crowd, assessed, group, one_tone, quick }

test "with no children given, the average gives each listener the same weight" {
  // The first child takes 3 tones and the second takes 4.
  expect assessed([quick()], [child(25), child(45)])[0].average_tones.exact_text() == "7/2"
}

test "the average counts a listener once for each of its children" {
  listeners = [group(3, child(25)), group(0, child(55)), group(1, child(45))]
  expect assessed([quick()], listeners)[0].average_tones.exact_text() == "13/4"
}

test "the children may total more than one listener can have" {
  most = i32.max_value()
  listeners = [group(most, child(25)), group(most, child(25)), group(most - 1, child(45))]
  expect assessed([quick()], listeners)[0].average_tones.exact_text() == "10737418233/3221225470"
}

test "lengths with different denominators are averaged exactly" {
  // A third tone is needed if the first two replies differ, so the lengths are 5/2, 22/9 and 2.
  twice = Procedure { ..one_tone(), edge_tones: 2, cap: 3 }
  listeners = [child(10, lapse: "1/2"), child(40, guess: "1/3"), child(10)]
  expect assessed([twice], listeners)[0].average_tones.exact_text() == "125/54"
}

test "no listener is lost from an average, however many there are" (crowd: Crowd) {
  // Listener n has n children, and takes 3 tones if n is odd and 4 if it's even.
  listeners =
    List.filled_by(crowd, at => group(i32(at + 1), child(if at % 2 == 0 { 25 } else { 45 })))
  var tones: u64 = 0, children: u64 = 0
  for n in 1..=u64(crowd) {
    tones += n * (4 - n % 2)
    children += n
  }

  expected = fraction.whole(tones).divided_by(children)
  expect assessed([quick()], listeners)[0].average_tones.is_equal_to(expected)
}
