// What the arithmetic of fractions comes to in a scale's units.

part of fractions

proof fn has_units(x: Fraction, scale: Scale, units: Int) {
  require units * x.denominator.value() == x.numerator.value() * scale.units
  claim x.fits(scale) and x.units(scale) == units
}

proof fn cancel_factor(a: Int, b: Int, factor: Int) {
  require factor > 0, a * factor == b * factor
  claim a == b
}

proof fn order_in_units(a: Fraction, b: Fraction, scale: Scale) {
  require a.fits(scale), b.fits(scale)

  spec (an, ad, bn, bd) =
    (a.numerator.value(), a.denominator.value(), b.numerator.value(), b.denominator.value())
  claim (a.units(scale) < b.units(scale)) == (an * bd < bn * ad)

  prove b.units(scale) * (ad * bd) == bn * ad * scale.units
  prove (a.units(scale) < b.units(scale))
    == (a.units(scale) * (ad * bd) < b.units(scale) * (ad * bd))
  prove (an * bd < bn * ad) == (an * bd * scale.units < bn * ad * scale.units)
}

proof fn sum_in_units(sum: Fraction, a: Fraction, b: Fraction, scale: Scale) {
  require is_sum(sum, a, b), a.fits(scale), b.fits(scale)
  claim sum.fits(scale) and sum.units(scale) == a.units(scale) + b.units(scale)

  units = a.units(scale) + b.units(scale)
  cancel_factor(
    units * sum.denominator.value(),
    sum.numerator.value() * scale.units,
    a.denominator.value() * b.denominator.value(),
  )
}

proof fn difference_in_units(sum: Fraction, a: Fraction, b: Fraction, scale: Scale) {
  require is_sum(sum, a, b), sum.fits(scale), b.fits(scale)
  claim a.fits(scale) and a.units(scale) == sum.units(scale) - b.units(scale)

  units = sum.units(scale) - b.units(scale)
  cancel_factor(
    units * a.denominator.value(),
    a.numerator.value() * scale.units,
    sum.denominator.value() * b.denominator.value(),
  )
}

internal proof fn product_in_units(
  product: Fraction,
  a: Fraction,
  b: Fraction,
  a_scale: Scale,
  b_scale: Scale,
) {
  require is_product(product, a, b), a.fits(a_scale), b.fits(b_scale)

  about is_product(product, a, b), a.fits(a_scale), b.fits(b_scale)
  spec scale = a_scale.times(b_scale)
  claim product.fits(scale) and product.units(scale) == a.units(a_scale) * b.units(b_scale)

  units = a.units(a_scale) * b.units(b_scale)
  cancel_factor(
    units * product.denominator.value(),
    product.numerator.value() * scale.units,
    a.denominator.value() * b.denominator.value(),
  )
  has_units(product, scale, units)
}

internal proof fn Fraction.in_finer_units(self, scale: Scale, cut: Scale) {
  require @fits(scale)
  claim @fits(scale.times(cut)) and @units(scale.times(cut)) == @units(scale) * cut.units
}

internal proof fn Fraction.in_own_units(self) {
  claim @fits(@own_scale()) and @units(@own_scale()) == @numerator.value()
}
