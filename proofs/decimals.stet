// Why the units that are left after rounding down can each go to a different share that lost some.

part of decimals

spec fn units_down(share: Fraction, whole: Int) -> Int {
  share.numerator.value() * whole / share.denominator.value()
}

// Whether a share loses anything when it's rounded down.
spec fn has_remainder(share: Fraction, whole: Int) -> Bool {
  share.numerator.value() * whole % share.denominator.value() != 0
}

proof fn floor_is_near(share: Fraction, whole: Int, scale: Scale) {
  require whole > 0, share.fits(scale)
  claim units_down(share, whole) * scale.pieces <= share.pieces(scale) * whole
  claim share.pieces(scale) * whole
    <= (units_down(share, whole) + Int(has_remainder(share, whole))) * scale.pieces
}

proof fn floors_are_near(shares: [Fraction], whole: Int, scale: Scale) {
  require whole > 0, every share in shares { share.fits(scale) }

  spec exact = shares.sum(share => share.pieces(scale)) * whole
  spec down = shares.sum(share => units_down(share, whole))
  claim down * scale.pieces <= exact
  claim exact <= (down + shares.count(share => has_remainder(share, whole))) * scale.pieces

  if shares.last() is some(last) {
    floor_is_near(last, whole, scale)
    floors_are_near(shares[..shares.size - 1], whole, scale)
  }
}

proof fn floors_nearly_fill(shares: [Fraction], total: DecimalShare) {
  require any scale: Scale { can_apportion(total, shares, scale) }

  spec whole = 10.power(total.places)
  spec left_over = total.units - shares.sum(share => units_down(share, whole))
  claim every share in shares { share.numerator.value() <= share.denominator.value() }
  claim 0 <= left_over <= shares.count(share => has_remainder(share, whole))

  prove every scale: Scale {
    if can_apportion(total, shares, scale) {
      0 <= left_over <= shares.count(share => has_remainder(share, whole))
    }
  } by {
    floors_are_near(shares, whole, scale)
  }
}
