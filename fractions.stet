// Exact parts of a parcel. Only a holding's denominator is limited, and a sum of holdings can need
// a far larger one, so these are of any size.

part proofs/fractions

import big { Nat }
import ./scales { Scale }
import ./shares { Share }

// It's 0 or more, and in lowest terms, so that `==` compares values.
pub data Fraction { numerator: Nat, denominator: Nat } where not denominator.is_zero()

pub Fraction is Shown {
  fn text(self) -> Text {
    if @denominator == Nat.from_u64(1) { "{@numerator}" } else { "{@numerator}/{@denominator}" }
  }
}

// Whether it's a whole number of a scale's pieces.
internal spec fn Fraction.fits(self, scale: Scale) -> Bool {
  opaque
  @pieces(scale) * @denominator.value() == @numerator.value() * scale.pieces
}

internal spec fn Fraction.pieces(self, scale: Scale) -> Int {
  opaque

  claim result >= 0

  @numerator.value() * scale.pieces / @own_scale().pieces
}

internal spec fn Fraction.own_scale(self) -> Scale { Scale { pieces: @denominator.value() } }

pub fn Fraction.of(share: Share) -> Fraction {
  claim result.numerator.value() == share.numerator
  claim result.denominator.value() == share.denominator

  Fraction {
    numerator: Nat.from_u64(u64(share.numerator)),
    denominator: Nat.from_u64(u64(share.denominator)),
  }
}

internal fn Fraction.whole(number: Size) -> Fraction {
  claim result.numerator.value() == number and result.denominator.value() == 1
  claim every scale: Scale {
    result.fits(scale) and result.pieces(scale) == number * scale.pieces
  }

  Fraction { numerator: Nat.from_u64(u64(number)), denominator: Nat.from_u64(1) }
}

internal fn Fraction.one_in(count: Int) -> Fraction {
  proved require count > 0
  claim result.numerator.value() == 1 and result.denominator.value() == count

  Fraction { numerator: Nat.from_u64(1), denominator: Nat.from_u64(u64(count)) }
}

pub fn Fraction.is_zero(self) -> Bool { @numerator.is_zero() }

pub fn Fraction.is_below(self, other: Fraction) -> Bool {
  claim every scale: Scale {
    if @fits(scale) and other.fits(scale) { result == (@pieces(scale) < other.pieces(scale)) }
  } by {
    order_in_pieces(self, other, scale)
  }

  @numerator.mul(other.denominator).compare(other.numerator.mul(@denominator)) < 0
}

internal fn Fraction.at_most(self, limit: Fraction) -> Fraction {
  if limit.is_below(self) { limit } else { self }
}

internal spec fn is_sum(sum: Fraction, a: Fraction, b: Fraction) -> Bool {
  opaque
  sum.numerator.value() * a.denominator.value() * b.denominator.value()
    == (a.numerator.value() * b.denominator.value() + b.numerator.value() * a.denominator.value())
      * sum.denominator.value()
}

internal spec fn is_product(product: Fraction, a: Fraction, b: Fraction) -> Bool {
  opaque
  product.numerator.value() * a.denominator.value() * b.denominator.value()
    == a.numerator.value() * b.numerator.value() * product.denominator.value()
}

// Each operation cancels before it multiplies (Knuth, section 4.5.1). So if one side is small, it
// never looks for a factor that two long numbers share, which takes time in the square of their
// length.
internal fn Fraction.plus(self, other: Fraction) -> Fraction {
  claim is_sum(result, self, other)
  claim every scale: Scale {
    if @fits(scale) and other.fits(scale) {
      result.fits(scale) and result.pieces(scale) == @pieces(scale) + other.pieces(scale)
    }
  } by {
    sum_in_pieces(result, self, other, scale)
  }

  below = cancel(@denominator, other.denominator)
  over(@numerator.mul(below.second).add(other.numerator.mul(below.first)), below)
}

internal fn Fraction.minus(self, other: Fraction) -> Fraction {
  proved require not @is_below(other)
  claim is_sum(self, result, other)
  claim every scale: Scale {
    if @fits(scale) and other.fits(scale) {
      result.fits(scale) and result.pieces(scale) == @pieces(scale) - other.pieces(scale)
    }
  } by {
    difference_in_pieces(self, result, other, scale)
  }

  below = cancel(@denominator, other.denominator)
  difference = @numerator.mul(below.second).checked_sub(other.numerator.mul(below.first))
    else panic("no more is taken than is there")
  over(difference, below)
}

// Puts a sum or a difference over the least common multiple of its two denominators.
fn over(numerator: Nat, below: Canceled) -> Fraction {
  proved require below.first.value() > 0 and below.second.value() > 0 and below.common.value() > 0
  claim result.numerator.value()
      * (below.first.value() * below.second.value() * below.common.value())
    == numerator.value() * result.denominator.value()

  reduced = cancel(numerator, below.common)
  Fraction {
    numerator: reduced.first,
    denominator: reduced.second.mul(below.first).mul(below.second),
  }
}

internal fn Fraction.times(self, other: Fraction) -> Fraction {
  claim is_product(result, self, other)
  claim every scale: Scale {
    every cut: Scale {
      if @fits(scale) and other.fits(cut) {
        result.fits(scale.times(cut))
          and result.pieces(scale.times(cut)) == @pieces(scale) * other.pieces(cut)
      }
    }
  }

  down = cancel(@numerator, other.denominator)
  up = cancel(other.numerator, @denominator)
  Fraction { numerator: down.first.mul(up.first), denominator: down.second.mul(up.second) }
}

internal fn Fraction.divided_by(self, other: Fraction) -> Fraction {
  proved require not other.is_zero()
  claim is_product(self, result, other)

  @times(Fraction { numerator: other.denominator, denominator: other.numerator })
}

// Two numbers, each divided by the greatest divisor that they had in common.
data Canceled { first: Nat, second: Nat, common: Nat }

fn cancel(first: Nat, second: Nat) -> Canceled {
  claim result.common.value() > 0
  claim result.first.value() * result.common.value() == first.value()
  claim result.second.value() * result.common.value() == second.value()

  common = first.gcd(second)
  Canceled { first: divide(first, common), second: divide(second, common), common }
}

// `Nat.gcd` has no claims, so this tests that it gave a divisor.
fn divide(number: Nat, divisor: Nat) -> Nat {
  claim divisor.value() > 0 and result.value() * divisor.value() == number.value()

  if number.div_rem(divisor) is some(found) and found.remainder.is_zero() { return found.quotient }
  panic("a greatest common divisor divides both numbers")
}
