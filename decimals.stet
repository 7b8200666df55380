// Rounds the shares of a parcel to a number of decimal places.
import big { Nat }
import decimal
import ./fractions { Fraction }

pub type Places = Int where 1 <= it <= 12

pub data InvalidPlaces { places: Int }

pub InvalidPlaces is Shown {
  fn text(self) -> Text { "a share can have 1 to 12 decimal places, and not {@places}" }
}

// A share from 0 to 1, in units of its last place. So 0.250 is 250 units at 3 places.
pub data DecimalShare { units: Int, places: Places } where 0 <= units <= units_in_parcel(places)

pub DecimalShare is Shown {
  fn text(self) -> Text { decimal.text(@units, @places) }
}

fn units_in_parcel(places: Places) -> Int { 10.pow(places) }

// The shares have to add up to 1, and so do the decimals. Rounding each to the nearest could lose
// part of the parcel, or give out more than there is. So all are rounded down, and the units that
// are left go to those that lost the most, the earlier first. If the nearest decimals do add up to
// 1, this gives just those.
pub fn round_together(shares: [Fraction], places: Places) -> List<DecimalShare> {
  whole = units_in_parcel(places)
  floors = shares.map(share => round_down(share, whole))
  var units = floors.map(floor => floor.units)
  left_over = whole - units.sum()
  for at in most_lost_first(floors)[..left_over] { units[at] += 1 }
  units.map(count => DecimalShare { units: count, places })
}

// A share's whole units. It lost `remainder / denominator` of one more.
data Floor { units: Int, remainder: Nat, denominator: Nat }

fn round_down(share: Fraction, whole: Int) -> Floor {
  found = share.numerator.mul(Nat.from_u64(u64(whole))).div_rem(share.denominator)
    else panic("a denominator isn't zero")
  units = found.quotient.to_u64() else panic("no share is above 1")
  Floor { units: Int(units), remainder: found.remainder, denominator: share.denominator }
}

// The positions of the shares that lost anything. The sort is stable, which breaks the ties.
fn most_lost_first(floors: [Floor]) -> List<Int> {
  var positions = List<Int>()
  for at, floor in floors {
    if not floor.remainder.is_zero() { positions.push(at) }
  }

  positions.sort_with((a, b) => floors[a].lost_more_than(floors[b]))
  positions
}

fn Floor.lost_more_than(self, other: Floor) -> Bool {
  @remainder.mul(other.denominator).compare(other.remainder.mul(@denominator)) > 0
}
