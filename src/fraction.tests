type Positive = u32 where it > 0

fn ratio(numerator: u64, denominator: u64) -> Fraction { whole(numerator).divided_by(denominator) }

test "a decimal, a percentage and a ratio are read exactly" {
  text = each("0.05", ".05", "0.0500", "5%", "5.0 %", "1/20", "5 / 100")
  expect read(text)?.exact_text() == "1/20"
}

test "a long decimal loses no digits" {
  expect read("0.333333333333333333333")?.exact_text()
    == "333333333333333333333/1000000000000000000000"
}

test "anything else isn't a fraction" {
  text =
    each("", ".", "%", "1.", "-1", "+1", "1/0", "1/", "/2", "1/2%", "0.5/2", "1.2.3", "1e-3", "0,5")
  expect read(text) is none
}

test "a chance is from 0 to 1" {
  expect Chance.of(whole(0)) is not none
  expect Chance.of(ratio(7, 7)) is not none
  expect Chance.of(ratio(1001, 1000)) is none
}

test "arithmetic agrees with whole numbers" (a: u16, b: Positive, c: u16, d: Positive) {
  left = ratio(a, b)
  right = ratio(c, d)
  expect left.is_at_most(right) == (Int(a) * d <= Int(c) * b)
  expect left.add(right).exact_text() == ratio(u64(a) * d + u64(c) * b, u64(b) * d).exact_text()
  expect left.mul(right).exact_text() == ratio(u64(a) * c, u64(b) * d).exact_text()
}

test "exact text reads back as the same value" (numerator: u64, denominator: Positive) {
  value = ratio(numerator, denominator)
  again = read(value.exact_text()) else panic("it can be read")
  expect again.is_at_most(value) and value.is_at_most(again)
}

expect ratio(0, 9).exact_text() == "0"
expect ratio(18, 9).exact_text() == "2"
expect opposite(ratio(1, 3)).exact_text() == "2/3"
expect ratio(1, 8).rounded_text(2) == "0.13"
expect ratio(9999, 1000).rounded_text(2) == "10.00"
expect ratio(2, 3).percent_text() == "66.667%"

test "rounding never makes a chance look impossible or certain" {
  expect whole(0).percent_text() == "0.000%"
  expect ratio(1, 10_000_000).percent_text() == "<0.001%"
  expect ratio(9_999_999, 10_000_000).percent_text() == ">99.999%"
  expect whole(1).percent_text() == "100.000%"
}
