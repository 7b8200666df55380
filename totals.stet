// Rounds a parcel's holdings so that each owner's total is as close as each holding is.

part closeness, proofs/totals

import ./decimals {
  DecimalShare, Places, apportion, fill_the_parcel, is_within_a_unit, round_whole_parcel,
}
import ./fractions { Fraction }
import ./holdings { Holding, add_up_to_one, are_sorted_by_name }
import ./records { Deed }
import ./scales { Scale }

pub data DecimalHolding { name: Text, share: DecimalShare, root: Frozen<Deed> }
pub data Rounded { holdings: List<DecimalHolding>, unaccounted: DecimalShare }

// The unaccounted share goes last, so an owner wins a tie with it.
pub fn round_by_owner(holdings: [Holding], unaccounted: Fraction, places: Places) -> Rounded {
  proved require add_up_to_one(holdings, unaccounted) and are_sorted_by_name(holdings)
  claim holdings_are_close(result.holdings, holdings, places)
  claim result.unaccounted.stands_for(unaccounted, places)
  claim owners_are_close(result.holdings, holdings, places)
  claim result.holdings.sum(each => each.share.units) + result.unaccounted.units == 10.power(places)

  owners = holdings.chunks_by(each => each.name)
  proof runs_are_owners(holdings, owners)
  exact = owners.map(owned => total_of(owned)) + [unaccounted]
  proof totals_fill_the_parcel(exact, owners, unaccounted)
  totals = round_whole_parcel(exact, places)
  var rounded = List<DecimalHolding>()
  for at, owned in owners {
    invariant holdings_are_close(rounded, joined(owners[..at]), places)
    invariant owners_are_close(rounded, joined(owners[..at]), places)
    invariant rounded.sum(each => each.share.units) == totals[..at].sum(total => total.units)

    proof total_is_close(totals[at], exact[at], owned)
    more = round_holdings(owned, totals[at])
    proof owner_is_new(owners, at)
    proof one_more_owner(rounded, joined(owners[..at]), more, owned, totals[at])
    rounded.append(more)
  }

  prove identical(joined(owners[..owners.size]), holdings)
  Rounded { holdings: rounded, unaccounted: totals[owners.size] }
}

fn total_of(owned: [Holding]) -> Fraction {
  claim is_exact_sum(result, owned)

  var total = Fraction.whole(0)
  for each in owned { total = total.plus(each.share) }
  total
}

fn round_holdings(owned: [Holding], total: DecimalShare) -> List<DecimalHolding> {
  proved require is_close_to_sum(total, owned) and are_part_of_parcel(owned)
  claim holdings_are_close(result, owned, total.places)
  claim result.sum(each => each.share.units) == total.units

  shares = apportion(total, owned.map(each => each.share))
  List.filled_by(owned.size, i => DecimalHolding {
    name: owned[i].name,
    share: shares[i],
    root: owned[i].root,
  })
}
