// Exact fractions of any size, for chances and averages.
import big { Nat }

// A fraction that's 0 or more. It needn't be in lowest terms, so don't compare two with `==`.
pub data Fraction { numerator: Nat, denominator: Nat } where not denominator.is_zero()

// A fraction from 0 to 1.
pub type Chance = Fraction where it.numerator.compare(it.denominator) <= 0

// It has the value of `above / below`, where `below` is positive.
pub spec fn Fraction.stands_for(self, above: Int, below: Int) -> Bool {
  @numerator.value() * below == above * @denominator.value()
}

// Two ratios that stand for one fraction are equal.
pub proof fn same_ratio(chance: Fraction, weight: Int, out_of: Int, above: Int, below: Int) {
  require chance.stands_for(weight, out_of) and chance.stands_for(above, below)
  claim weight * below == above * out_of
}

pub fn whole(n: u64) -> Fraction {
  claim result.stands_for(n, 1)

  Fraction { numerator: Nat.from_u64(n), denominator: Nat.from_u64(1) }
}

pub fn Fraction.is_zero(self) -> Bool { @numerator.is_zero() }

pub spec fn at_most(a: Fraction, b: Fraction) -> Bool {
  a.numerator.value() * b.denominator.value() <= b.numerator.value() * a.denominator.value()
}

pub proof fn at_most_is_transitive(a: Fraction, b: Fraction, c: Fraction) {
  about at_most(a, b), at_most(b, c)
  claim if at_most(a, b) and at_most(b, c) { at_most(a, c) }
}

pub fn Fraction.is_at_most(self, other: Fraction) -> Bool {
  claim result == at_most(self, other)

  @numerator.mul(other.denominator).compare(other.numerator.mul(@denominator)) <= 0
}

pub spec fn are_equal(a: Fraction, b: Fraction) -> Bool { at_most(a, b) and at_most(b, a) }

// Multiplying both parts of a ratio by one factor doesn't change it.
pub proof fn factor_cancels(a: Fraction, b: Fraction, above: Int, below: Int, factor: Int) {
  require a.stands_for(above, below) and b.stands_for(factor * above, factor * below)
  require below > 0 and factor > 0
  claim are_equal(a, b)
}

pub fn Fraction.is_equal_to(self, other: Fraction) -> Bool {
  claim result == are_equal(self, other)

  @is_at_most(other) and other.is_at_most(self)
}

pub fn Fraction.add(self, other: Fraction) -> Fraction {
  claim result.stands_for(
    @numerator.value() * other.denominator.value() + other.numerator.value() * @denominator.value(),
    @denominator.value() * other.denominator.value(),
  )

  Fraction {
    numerator: @numerator.mul(other.denominator).add(other.numerator.mul(@denominator)),
    denominator: @denominator.mul(other.denominator),
  }
}

// Over any denominator that two fractions share, adding them adds their numerators.
pub proof fn numerators_add(a: Fraction, b: Fraction, a_above: Int, b_above: Int, below: Int) {
  require a.stands_for(a_above, below) and b.stands_for(b_above, below)
  claim a.add(b).stands_for(a_above + b_above, below)
}

// Returns none if the difference would be negative.
pub fn Fraction.checked_sub(self, other: Fraction) -> Fraction? {
  Fraction {
    numerator: try @numerator.mul(other.denominator).checked_sub(other.numerator.mul(@denominator)),
    denominator: @denominator.mul(other.denominator),
  }
}

// Returns none if `other` is zero.
pub fn Fraction.checked_div(self, other: Fraction) -> Fraction? {
  if other.is_zero() { return none }
  @mul(Fraction { numerator: other.denominator, denominator: other.numerator })
}

pub fn Fraction.mul(self, other: Fraction) -> Fraction {
  claim result.stands_for(
    @numerator.value() * other.numerator.value(),
    @denominator.value() * other.denominator.value(),
  )

  Fraction {
    numerator: @numerator.mul(other.numerator),
    denominator: @denominator.mul(other.denominator),
  }
}

pub fn Fraction.divided_by(self, n: u64) -> Fraction {
  require n > 0
  claim result.stands_for(@numerator.value(), @denominator.value() * n)

  Fraction { numerator: @numerator, denominator: @denominator.mul(Nat.from_u64(n)) }
}

// Returns the chance that something doesn't happen.
pub fn opposite(chance: Chance) -> Fraction {
  claim result.numerator.value() == chance.denominator.value() - chance.numerator.value()
  claim result.denominator == chance.denominator

  numerator = chance.denominator.checked_sub(chance.numerator) else panic("a chance is at most 1")
  Fraction { numerator, denominator: chance.denominator }
}

// Returns the chance of something that has one chance if a condition holds, and another if not.
pub fn either(condition: Chance, if_so: Fraction, if_not: Fraction) -> Fraction {
  spec holds = condition.numerator.value()
  spec ways = condition.denominator.value()

  claim result.numerator.value()
    == holds * if_so.numerator.value() * if_not.denominator.value()
      + (ways - holds) * if_not.numerator.value() * if_so.denominator.value()
  claim result.denominator.value() == ways * if_so.denominator.value() * if_not.denominator.value()

  so = condition.numerator.mul(if_so.numerator).mul(if_not.denominator)
  otherwise = opposite(condition).numerator.mul(if_not.numerator).mul(if_so.denominator)
  Fraction {
    numerator: so.add(otherwise),
    denominator: condition.denominator.mul(if_so.denominator).mul(if_not.denominator),
  }
}

pub fn exact_quotient(dividend: Nat, divisor: Nat) -> Nat {
  claim result.value() * divisor.value() == dividend.value() and divisor.value() > 0

  division = dividend.div_rem(divisor) else panic("the divisor isn't zero")
  if not division.remainder.is_zero() { panic("the divisor is a factor of the dividend") }
  division.quotient
}

pub fn Fraction.in_lowest_terms(self) -> Fraction {
  claim result.numerator.value() * @denominator.value()
    == @numerator.value() * result.denominator.value()

  common = @numerator.gcd(@denominator)
  Fraction {
    numerator: exact_quotient(@numerator, common),
    denominator: exact_quotient(@denominator, common),
  }
}

fn power_of_ten(exponent: Size) -> Nat { Nat.from_u64(10).pow(exponent) }

fn read_decimal(text: Str) -> Fraction? {
  (units, after_point) = text.cut('.')
  if after_point == "" { return none }
  places = after_point else ""
  Fraction {
    numerator: try Nat.parse_decimal("{units}{places}"),
    denominator: power_of_ten(places.size),
  }
}

// Reads a decimal such as 0.05, a percentage such as 5%, or a ratio such as 1/20.
pub fn read(text: Str) -> Fraction? {
  if text.strip_suffix("%") is some(percent) {
    return (try read_decimal(percent.trim_end())).divided_by(100)
  }

  (above, some(below)) = text.cut('/') else return read_decimal(text)
  denominator = try Nat.parse_decimal(below.trim_start())
  if denominator.is_zero() { return none }
  Fraction { numerator: try Nat.parse_decimal(above.trim_end()), denominator }
}

// Returns the fraction in lowest terms, such as 1/20, or as a whole number if it is one.
pub fn Fraction.exact_text(self) -> Text {
  lowest = @in_lowest_terms()
  if lowest.denominator == Nat.from_u64(1) { return "{lowest.numerator}" }
  "{lowest.numerator}/{lowest.denominator}"
}

// Rounds to the nearest value with this many decimal places. A tie goes up.
pub fn Fraction.rounded_text(self, places: Size) -> Text {
  require places > 0

  scaled = @numerator.mul(power_of_ten(places)).to_integer()
  rounded =
    scaled.div_rounded(@denominator.to_integer(), :half_up) else panic("a denominator isn't zero")
  digits = rounded.decimal().pad_start(places + 1, '0')
  point = digits.size - places
  "{digits[..point]}.{digits[point..]}"
}

// How many decimal places are shown of a percentage or a number of tones.
pub const shown_places = 3

const shown_zero: Text = "0." + "0".repeat(shown_places)
const shown_hundred: Text = "100." + "0".repeat(shown_places)
const nearly_hundred: Text = "99." + "9".repeat(shown_places)

// One in the last place that's shown.
pub const least_percent: Text = "0." + "0".repeat(shown_places - 1) + "1%"

// Returns a rounded percentage, which is only 0 or 100 if the fraction is exactly that.
pub fn Fraction.percent_text(self) -> Text {
  percent = @mul(whole(100)).rounded_text(shown_places)
  if percent == shown_zero and not @is_zero() { return "<{least_percent}" }
  if percent == shown_hundred and @numerator.compare(@denominator) < 0 {
    return ">{nearly_hundred}%"
  }

  "{percent}%"
}
