// Rounds the shares of a parcel to a number of decimal places. closeness.stet says how the claims'
// words here and in totals.stet relate.

part proofs/decimals

import big { Nat }
import decimal
import ./fractions { Fraction }
import ./scales { Scale }

pub type Places = Int where 1 <= it <= 12

pub data InvalidPlaces { places: Int }

pub InvalidPlaces is Shown {
  fn text(self) -> Text { "a share can have 1 to 12 decimal places, and not {@places}" }
}

// A share from 0 to 1, in units of its last place. So 0.250 is 250 units at 3 places.
pub data DecimalShare { units: Int, places: Places }

pub DecimalShare is Shown {
  fn text(self) -> Text { decimal.text(@units, @places) }
}

fn units_in_parcel(places: Places) -> Int {
  claim result == 10.power(places) and 10 <= result <= 1_000_000_000_000

  10.pow(places)
}

// Whether it has these places, is the exact share if that fits in them, and is less than one unit
// of the last place from it in any case.
pub spec fn DecimalShare.stands_for(self, exact: Fraction, places: Int) -> Bool {
  (scaled, below) = (exact.numerator.value() * 10.power(places), exact.denominator.value())
  @places == places
    and 0 <= @units <= 10.power(places)
    and (if scaled % below == 0 { @units * below == scaled })
    and (@units - 1) * below < scaled < (@units + 1) * below
}

// Whether a decimal's units are less than one from this many of a scale's pieces.
pub spec fn is_within_a_unit(units: Int, places: Int, pieces: Int, scale: Scale) -> Bool {
  (units - 1) * scale.pieces < pieces * 10.power(places) < (units + 1) * scale.pieces
}

pub spec fn fill_the_parcel(shares: [Fraction], scale: Scale) -> Bool {
  (every share in shares { share.fits(scale) })
    and shares.sum(share => share.pieces(scale)) == scale.pieces
}

// Rounds shares that add up to 1, so that the decimals do too. Rounding each to the nearest could
// lose part of the parcel, or give out more than there is. If the nearest decimals do add up to 1,
// this gives just those.
pub fn round_whole_parcel(shares: [Fraction], places: Places) -> List<DecimalShare> {
  proved require any scale: Scale { fill_the_parcel(shares, scale) }
  claim result.size == shares.size
  claim every at, share in shares { result[at].stands_for(share, places) }
  claim result.sum(share => share.units) == 10.power(places)

  apportion(DecimalShare { units: units_in_parcel(places), places }, shares)
}

// Whether these shares are part of the parcel, and `total` is less than one unit from their sum.
spec fn can_apportion(total: DecimalShare, shares: [Fraction], scale: Scale) -> Bool {
  held = shares.sum(share => share.pieces(scale))
  (every share in shares { share.fits(scale) })
    and held <= scale.pieces
    and is_within_a_unit(total.units, total.places, held, scale)
}

// Divides a total that's already rounded among the shares that make it up. Each is rounded down,
// and the rest goes, a unit each, to those that lost the most, the earlier first.
pub fn apportion(total: DecimalShare, shares: [Fraction]) -> List<DecimalShare> {
  proved require any scale: Scale { can_apportion(total, shares, scale) }
  claim result.size == shares.size
  claim every at, share in shares { result[at].stands_for(share, total.places) }
  claim result.sum(share => share.units) == total.units

  whole = units_in_parcel(total.places)
  proof floors_nearly_fill(shares, total)
  floors = shares.map(share => round_down(share, whole))
  var units = floors.map(floor => floor.units)
  prove every count in units { count >= 0 }
  prove units.sum() == shares.sum(share => units_down(share, whole))
  prove floors.count(floor => floor.remainder.value() != 0)
    == shares.count(share => has_remainder(share, whole))
  prove 0 <= units.sum() <= total.units
  left_over = total.units - units.sum()
  order = most_lost_first(floors)
  prove 0 <= left_over <= order.size
  for done, at in order[..left_over] {
    invariant units.size == floors.size and units.sum() == total.units - left_over + done
    invariant every i, floor in floors { units[i] == floor.units + Int(order[..done].has(i)) }

    units[at] += 1
  }

  units.map(count => DecimalShare { units: count, places: total.places })
}

// A share's whole units. It lost `remainder / denominator` of one more.
data Floor { units: Int, remainder: Nat, denominator: Nat }

fn round_down(share: Fraction, whole: Int) -> Floor {
  proved require 0 < whole <= 1_000_000_000_000
  proved require share.numerator.value() <= share.denominator.value()
  claim result.units == units_down(share, whole) and 0 <= result.units <= whole
  claim (result.remainder.value() != 0) == has_remainder(share, whole)
  claim if has_remainder(share, whole) { result.units < whole }

  found = share.numerator.mul(Nat.from_u64(u64(whole))).div_rem(share.denominator)
    else panic("a denominator isn't zero")
  units = found.quotient.to_u64() else panic("no share is above 1")
  Floor { units: Int(units), remainder: found.remainder, denominator: share.denominator }
}

// The positions of the shares that lost anything. The sort is stable, which breaks the ties.
fn most_lost_first(floors: [Floor]) -> List<Int> {
  claim result.size == floors.count(floor => floor.remainder.value() != 0)
  claim result.all_distinct(at => at)
  claim every at in result { 0 <= at < floors.size and floors[at].remainder.value() != 0 }

  var positions = List<Int>()
  for at, floor in floors {
    invariant every position in positions { 0 <= position < at }

    if not floor.remainder.is_zero() { positions.push(at) }
  }

  positions.sort_with((a, b) => floors[a].lost_more_than(floors[b]))
  positions
}

fn Floor.lost_more_than(self, other: Floor) -> Bool {
  @remainder.mul(other.denominator).compare(other.remainder.mul(@denominator)) > 0
}
