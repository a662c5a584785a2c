// Schoolbook arithmetic on fractions, for the claims. None of this runs, so nothing is reduced.

// Everything that makes one gives it a denominator above 0.
pub spec data Ratio { numerator: Int, denominator: Int }

pub spec fn Ratio.plus(self, other: Ratio) -> Ratio {
  Ratio {
    numerator: @numerator * other.denominator + other.numerator * @denominator,
    denominator: @denominator * other.denominator,
  }
}

pub spec fn Ratio.times(self, other: Ratio) -> Ratio {
  Ratio { numerator: @numerator * other.numerator, denominator: @denominator * other.denominator }
}

pub spec fn Ratio.equals(self, other: Ratio) -> Bool {
  @denominator > 0
    and other.denominator > 0
    and @numerator * other.denominator == other.numerator * @denominator
}

pub spec fn Ratio.is_at_least(self, whole: Int) -> Bool {
  @denominator > 0 and @numerator >= whole * @denominator
}

pub spec fn Ratio.rounds_down_to(self, whole: Int) -> Bool {
  @is_at_least(whole) and not @is_at_least(whole + 1)
}

pub proof fn equality_is_transitive(a: Ratio, b: Ratio, c: Ratio) {
  require a.equals(b), b.equals(c)
  claim a.equals(c)
}

pub proof fn equals_have_equal_sums(a: Ratio, b: Ratio, added: Ratio) {
  require a.equals(b), added.denominator > 0
  claim a.plus(added).equals(b.plus(added))
}

pub proof fn equals_round_alike(a: Ratio, b: Ratio, whole: Int) {
  require a.equals(b), a.rounds_down_to(whole)
  claim b.rounds_down_to(whole)
}

pub proof fn sum_is_no_less(a: Ratio, added: Ratio, sum: Ratio) {
  require added.numerator >= 0, added.denominator > 0, sum.equals(a.plus(added))
  claim every whole: Int {
    if a.is_at_least(whole) { sum.is_at_least(whole) }
  }
}
