// Exact parts of a parcel. Only a holding's denominator is limited, and a sum of holdings can need
// a far larger one, so these are of any size.
import big { Nat }
import ./shares { Share }

// It's 0 or more, and in lowest terms, so that `==` compares values.
pub data Fraction { numerator: Nat, denominator: Nat } where not denominator.is_zero()

pub Fraction is Shown {
  fn text(self) -> Text {
    if @denominator == Nat.from_u64(1) { "{@numerator}" } else { "{@numerator}/{@denominator}" }
  }
}

pub fn Fraction.of(share: Share) -> Fraction {
  Fraction {
    numerator: Nat.from_u64(u64(share.numerator)),
    denominator: Nat.from_u64(u64(share.denominator)),
  }
}

internal fn Fraction.whole(number: Size) -> Fraction {
  Fraction { numerator: Nat.from_u64(u64(number)), denominator: Nat.from_u64(1) }
}

pub fn Fraction.is_zero(self) -> Bool { @numerator.is_zero() }

internal fn Fraction.is_below(self, other: Fraction) -> Bool {
  @numerator.mul(other.denominator).compare(other.numerator.mul(@denominator)) < 0
}

internal fn Fraction.at_most(self, limit: Fraction) -> Fraction {
  if limit.is_below(self) { limit } else { self }
}

// Each operation cancels before it multiplies (Knuth, section 4.5.1). So if one side is small, it
// never looks for a factor that two long numbers share, which takes time in the square of their
// length.
internal fn Fraction.plus(self, other: Fraction) -> Fraction {
  below = cancel(@denominator, other.denominator)
  over(@numerator.mul(below.second).add(other.numerator.mul(below.first)), below)
}

internal fn Fraction.minus(self, other: Fraction) -> Fraction {
  below = cancel(@denominator, other.denominator)
  difference = @numerator.mul(below.second).checked_sub(other.numerator.mul(below.first))
    else panic("no more is taken than is there")
  over(difference, below)
}

// Puts a sum or a difference over the least common multiple of its two denominators.
fn over(numerator: Nat, below: Canceled) -> Fraction {
  reduced = cancel(numerator, below.common)
  Fraction {
    numerator: reduced.first,
    denominator: reduced.second.mul(below.first).mul(below.second),
  }
}

internal fn Fraction.times(self, other: Fraction) -> Fraction {
  down = cancel(@numerator, other.denominator)
  up = cancel(other.numerator, @denominator)
  Fraction { numerator: down.first.mul(up.first), denominator: down.second.mul(up.second) }
}

internal fn Fraction.divided_by(self, other: Fraction) -> Fraction {
  require not other.is_zero()

  @times(Fraction { numerator: other.denominator, denominator: other.numerator })
}

// Two numbers, each divided by the greatest divisor that they had in common.
data Canceled { first: Nat, second: Nat, common: Nat }

fn cancel(first: Nat, second: Nat) -> Canceled {
  common = first.gcd(second)
  Canceled { first: divide(first, common), second: divide(second, common), common }
}

// `Nat.gcd` has no claims, so this tests that it gave a divisor.
fn divide(number: Nat, divisor: Nat) -> Nat {
  if number.div_rem(divisor) is some(found) and found.remainder.is_zero() { return found.quotient }
  panic("a greatest common divisor divides both numbers")
}
