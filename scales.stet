// The claims' way to add up fractions. They cut the parcel into equal units, so small that each
// fraction is a whole number of them, and count those.

// How many units the parcel is cut into. It's a common denominator.
pub spec data Scale { units: Int } where units > 0

// Cuts each unit again.
pub spec fn Scale.times(self, other: Scale) -> Scale { Scale { units: @units * other.units } }
