// What the arithmetic of fractions comes to in a scale's pieces.

part of fractions

proof fn has_pieces(x: Fraction, scale: Scale, pieces: Int) {
  require pieces * x.denominator.value() == x.numerator.value() * scale.pieces
  claim x.fits(scale) and x.pieces(scale) == pieces
}

proof fn cancel_factor(a: Int, b: Int, factor: Int) {
  require factor > 0, a * factor == b * factor
  claim a == b
}

proof fn order_in_pieces(a: Fraction, b: Fraction, scale: Scale) {
  require a.fits(scale), b.fits(scale)

  spec (an, ad, bn, bd) =
    (a.numerator.value(), a.denominator.value(), b.numerator.value(), b.denominator.value())
  claim (a.pieces(scale) < b.pieces(scale)) == (an * bd < bn * ad)

  prove (a.pieces(scale) < b.pieces(scale))
    == (a.pieces(scale) * (ad * bd) < b.pieces(scale) * (ad * bd))
  prove (an * bd < bn * ad) == (an * bd * scale.pieces < bn * ad * scale.pieces)
}

proof fn sum_in_pieces(sum: Fraction, a: Fraction, b: Fraction, scale: Scale) {
  require is_sum(sum, a, b), a.fits(scale), b.fits(scale)
  claim sum.fits(scale) and sum.pieces(scale) == a.pieces(scale) + b.pieces(scale)

  pieces = a.pieces(scale) + b.pieces(scale)
  cancel_factor(
    pieces * sum.denominator.value(),
    sum.numerator.value() * scale.pieces,
    a.denominator.value() * b.denominator.value(),
  )
}

proof fn difference_in_pieces(sum: Fraction, a: Fraction, b: Fraction, scale: Scale) {
  require is_sum(sum, a, b), sum.fits(scale), b.fits(scale)
  claim a.fits(scale) and a.pieces(scale) == sum.pieces(scale) - b.pieces(scale)

  pieces = sum.pieces(scale) - b.pieces(scale)
  cancel_factor(
    pieces * a.denominator.value(),
    a.numerator.value() * scale.pieces,
    sum.denominator.value() * b.denominator.value(),
  )
}

internal proof fn product_in_pieces(
  product: Fraction,
  a: Fraction,
  b: Fraction,
  a_scale: Scale,
  b_scale: Scale,
) {
  require is_product(product, a, b), a.fits(a_scale), b.fits(b_scale)

  about is_product(product, a, b), a.fits(a_scale), b.fits(b_scale)
  spec scale = a_scale.times(b_scale)
  claim product.fits(scale) and product.pieces(scale) == a.pieces(a_scale) * b.pieces(b_scale)

  pieces = a.pieces(a_scale) * b.pieces(b_scale)
  cancel_factor(
    pieces * product.denominator.value(),
    product.numerator.value() * scale.pieces,
    a.denominator.value() * b.denominator.value(),
  )
  has_pieces(product, scale, pieces)
}

internal proof fn Fraction.in_finer_pieces(self, scale: Scale, cut: Scale) {
  require @fits(scale)
  claim @fits(scale.times(cut)) and @pieces(scale.times(cut)) == @pieces(scale) * cut.pieces
}

internal proof fn Fraction.in_own_pieces(self) {
  claim @fits(@own_scale()) and @pieces(@own_scale()) == @numerator.value()
}
