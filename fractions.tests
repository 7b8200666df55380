pub fn fraction(numerator: Int, denominator: Int) -> Fraction {
  common = numerator.gcd(denominator)
  Fraction {
    numerator: Nat.from_u64(u64(numerator / common)),
    denominator: Nat.from_u64(u64(denominator / common)),
  }
}

test "a fraction prints in lowest terms, and a whole number by itself" {
  expect "{Fraction.of(Share.of(2, 12))} {Fraction.whole(0)} {Fraction.whole(1)}" == "1/6 0 1"
}

test "arithmetic is exact and in lowest terms, for all small fractions" {
  for a in 0..=12 {
    for b in 1..=12 {
      for c in 0..=12 {
        for d in 1..=12 { expect_school_arithmetic(a, b, c, d) }
      }
    }
  }
}

fn expect_school_arithmetic(a: Int, b: Int, c: Int, d: Int) {
  (first, second) = (fraction(a, b), fraction(c, d))
  expect first.plus(second) == fraction(a * d + c * b, b * d)
  expect first.times(second) == fraction(a * c, b * d)
  expect first.is_below(second) == (a * d < c * b)
  expect first.at_most(second) == fraction(min(a * d, c * b), b * d)
  if a * d >= c * b { expect first.minus(second) == fraction(a * d - c * b, b * d) }
  if c > 0 { expect first.divided_by(second) == fraction(a * d, b * c) }
}

test "a sum can outgrow 128 bits, and come back" {
  parts = List.filled_by(3, i => fraction(1, 999_999_999_999_999_997 + i))
  sum = parts[0].plus(parts[1]).plus(parts[2])
  expect sum.denominator.bit_length() > 128
  expect sum.minus(parts[0]).minus(parts[2]) == parts[1]
  expect sum.divided_by(sum) == Fraction.whole(1)
}
