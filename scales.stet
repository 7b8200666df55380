// The claims' way to add up fractions. They cut the parcel into equal pieces, so small that each
// fraction is a whole number of them, and count those. A unit is something else: it's the last
// place of a decimal.

// How many pieces the parcel is cut into. It's a common denominator.
pub spec data Scale { pieces: Int } where pieces > 0

// Cuts each piece again, into as many as `cut` has.
pub spec fn Scale.times(self, cut: Scale) -> Scale { Scale { pieces: @pieces * cut.pieces } }
