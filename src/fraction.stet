// Exact fractions, for beats and seconds. Three beats at a tempo of 180 have to come to exactly one
// second, however they're divided, or rounding would decide whether a page can turn.
import big { Nat }

// It needn't be in lowest terms, so compare with `equals`.
pub type Fraction { numerator: Nat, denominator: Nat }

pub fn Fraction.new(numerator: Size, denominator: Size = 1) -> Fraction {
  require denominator > 0

  Fraction { numerator: Nat.from_u64(u64(numerator)), denominator: Nat.from_u64(u64(denominator)) }
}

// Adds over the least common denominator, so that a long sum stays small.
pub fn Fraction.plus(self, other: Fraction) -> Fraction {
  common = @denominator.gcd(other.denominator)
  own_scale = divide(other.denominator, common)
  other_scale = divide(@denominator, common)
  Fraction {
    numerator: @numerator.mul(own_scale).add(other.numerator.mul(other_scale)),
    denominator: @denominator.mul(own_scale),
  }
}

pub fn Fraction.times(self, other: Fraction) -> Fraction {
  Fraction {
    numerator: @numerator.mul(other.numerator),
    denominator: @denominator.mul(other.denominator),
  }
}

pub fn Fraction.equals(self, other: Fraction) -> Bool {
  @numerator.mul(other.denominator) == other.numerator.mul(@denominator)
}

pub fn Fraction.floor(self) -> Nat { divide(@numerator, @denominator) }

// Writes it in lowest terms, as "3" or "7/2".
pub fn Fraction.text(self) -> Text {
  common = @numerator.gcd(@denominator)
  numerator = divide(@numerator, common)
  if common == @denominator { "{numerator}" } else { "{numerator}/{divide(@denominator, common)}" }
}

fn divide(dividend: Nat, divisor: Nat) -> Nat {
  division = dividend.div_rem(divisor) else panic("a denominator is never zero")
  division.quotient
}

expect Fraction(1, 3).plus(Fraction(1, 6)).text() == "1/2"
expect Fraction(2, 3).times(Fraction(9, 2)).text() == "3"
expect Fraction(0, 5).text() == "0"
expect Fraction(2, 4).equals(Fraction(1, 2)) and not Fraction(2, 4).equals(Fraction(2, 3))

test "a sum is the schoolbook one" (a: u16, b: u16, c: u16, d: u16) {
  first = Int(b) + 1
  second = Int(d) + 1
  sum = Fraction(a, first).plus(Fraction(c, second))
  numerator = a * second + c * first
  expect sum.equals(Fraction(numerator, first * second))
  expect sum.floor() == Nat.from_u64(u64(numerator / (first * second)))
}
