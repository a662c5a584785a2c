// Exact fractions, for beats and seconds. Three beats at a tempo of 180 have to come to exactly one
// second, however they're divided, or rounding would decide whether a page can turn.
import big { Nat }
import ./ratio { Ratio }

// It needn't be in lowest terms, so compare with `equals`.
pub type Fraction { numerator: Nat, denominator: Nat }
  claim @denominator.value() > 0

pub spec fn Fraction.value(self) -> Ratio {
  claim result.numerator >= 0 and result.denominator > 0

  Ratio { numerator: @numerator.value(), denominator: @denominator.value() }
}

pub fn Fraction.new(numerator: Size, denominator: Size = 1) -> Fraction {
  require denominator > 0
  claim result.value() == Ratio { numerator, denominator }

  Fraction { numerator: Nat.from_u64(u64(numerator)), denominator: Nat.from_u64(u64(denominator)) }
}

// Adds over the least common denominator, so that a long sum stays small.
pub fn Fraction.plus(self, other: Fraction) -> Fraction {
  claim result.value().equals(@value().plus(other.value()))

  common = @denominator.gcd(other.denominator)
  own_scale = cancel(other.denominator, common)
  other_scale = cancel(@denominator, common)
  Fraction {
    numerator: @numerator.mul(own_scale).add(other.numerator.mul(other_scale)),
    denominator: @denominator.mul(own_scale),
  }
}

pub fn Fraction.times(self, other: Fraction) -> Fraction {
  claim result.value() == @value().times(other.value())

  Fraction {
    numerator: @numerator.mul(other.numerator),
    denominator: @denominator.mul(other.denominator),
  }
}

pub fn Fraction.equals(self, other: Fraction) -> Bool {
  claim result == @value().equals(other.value())

  @numerator.mul(other.denominator).compare(other.numerator.mul(@denominator)) == 0
}

pub fn Fraction.is_zero(self) -> Bool {
  claim result == (@value().numerator == 0)

  @numerator.is_zero()
}

pub fn Fraction.floor(self) -> Nat {
  claim @value().rounds_down_to(result.value())

  division = @numerator.div_rem(@denominator) else panic("a denominator is never zero")
  division.quotient
}

// Writes it in lowest terms, as "3" or "7/2".
pub fn Fraction.text(self) -> Text {
  common = @numerator.gcd(@denominator)
  numerator = cancel(@numerator, common)
  if common == @denominator { "{numerator}" } else { "{numerator}/{cancel(@denominator, common)}" }
}

// The library's `gcd` isn't proved, so this checks that its answer really is a factor.
fn cancel(number: Nat, factor: Nat) -> Nat {
  claim factor.value() > 0 and result.value() * factor.value() == number.value()

  division = number.div_rem(factor) else panic("a common factor is never zero")
  if not division.remainder.is_zero() { panic("a common factor leaves no remainder") }
  division.quotient
}

expect Fraction(1, 3).plus(Fraction(1, 6)).text() == "1/2"
expect Fraction(2, 3).times(Fraction(9, 2)).text() == "3"
expect Fraction(0, 5).text() == "0"
expect Fraction(0, 5).is_zero() and not Fraction(1, 5).is_zero()
expect Fraction(2, 4).equals(Fraction(1, 2)) and not Fraction(2, 4).equals(Fraction(2, 3))

test "a sum is the schoolbook one" (a: u16, b: u16, c: u16, d: u16) {
  first = Int(b) + 1
  second = Int(d) + 1
  sum = Fraction(a, first).plus(Fraction(c, second))
  numerator = a * second + c * first
  expect sum.equals(Fraction(numerator, first * second))
  expect sum.floor() == Nat.from_u64(u64(numerator / (first * second)))
}
