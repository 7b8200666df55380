// Rounds a parcel's holdings so that each owner's total is as close as each holding is.
import ./decimals { DecimalShare, Places, round_to_total, round_together }
import ./fractions { Fraction }
import ./holdings { Holding }
import ./records { Deed }
import ./scales { Scale }

pub data DecimalHolding { name: Text, share: DecimalShare, root: Frozen<Deed> }
pub data Rounded { holdings: List<DecimalHolding>, unaccounted: DecimalShare }

// Whether each name's decimals add up to less than one unit from its exact total, by any common
// denominator.
pub spec fn keeps_totals(rounded: [DecimalHolding], exact: [Holding], places: Int) -> Bool {
  every scale: Scale {
    every name: Text {
      units = rounded.sum(each => if each.name == name { each.share.units } else { 0 })
      held = exact.sum(each => if each.name == name { each.share.units(scale) } else { 0 })
      if every each in exact { each.share.fits(scale) } {
        (units - 1) * scale.units < held * 10.power(places) < (units + 1) * scale.units
      }
    }
  }
}

// The holdings have to be sorted by name. The unaccounted share goes last, so an owner wins a tie
// with it.
pub fn round_by_owner(holdings: [Holding], unaccounted: Fraction, places: Places) -> Rounded {
  owners = holdings.chunks_by(each => each.name[..])
  totals = round_together(owners.map(owned => total_of(owned)) + [unaccounted], places)
  var rounded = List<DecimalHolding>()
  for at, owned in owners { rounded.append(round_holdings(owned, totals[at])) }
  Rounded { holdings: rounded, unaccounted: totals[owners.size] }
}

fn total_of(owned: [Holding]) -> Fraction {
  var total = Fraction.whole(0)
  for each in owned { total = total.plus(each.share) }
  total
}

fn round_holdings(owned: [Holding], total: DecimalShare) -> List<DecimalHolding> {
  shares = round_to_total(owned.map(each => each.share), total)
  List.filled_by(owned.size, i => DecimalHolding {
    name: owned[i].name,
    share: shares[i],
    root: owned[i].root,
  })
}
