// Rounds a parcel's holdings so that each owner's total is as close as each holding is.

part proofs/totals

import ./decimals { DecimalShare, Places, fill_the_parcel, round_to_total, round_together }
import ./fractions { Fraction }
import ./holdings { Holding, add_up_to_one, are_sorted_by_name }
import ./records { Deed }
import ./scales { Scale }

pub data DecimalHolding { name: Text, share: DecimalShare, root: Frozen<Deed> }
pub data Rounded { holdings: List<DecimalHolding>, unaccounted: DecimalShare }

// Whether they're the same holdings, with each share changed by less than one unit.
pub spec fn stand_for(rounded: [DecimalHolding], exact: [Holding], places: Int) -> Bool {
  rounded.size == exact.size and every at, holding in rounded {
    holding.name == exact[at].name
      and holding.root == exact[at].root
      and holding.share.stands_for(exact[at].share, places)
  }
}

// Whether each name's decimals add up to less than one unit from its exact total, by any common
// denominator.
pub spec fn keeps_totals(rounded: [DecimalHolding], exact: [Holding], places: Int) -> Bool {
  every scale: Scale {
    every name: Text {
      (units, held) = (units_for(rounded, name), held_by(exact, name, scale))
      if all_fit(exact, scale) {
        (units - 1) * scale.pieces < held * 10.power(places) < (units + 1) * scale.pieces
      }
    }
  }
}

spec fn units_for(rounded: [DecimalHolding], name: Str) -> Int {
  rounded.sum(each => if each.name == name { each.share.units } else { 0 })
}

spec fn held_by(exact: [Holding], name: Str, scale: Scale) -> Int {
  exact.sum(each => if each.name == name { each.share.pieces(scale) } else { 0 })
}

// The unaccounted share goes last, so an owner wins a tie with it.
pub fn round_by_owner(holdings: [Holding], unaccounted: Fraction, places: Places) -> Rounded {
  proved require add_up_to_one(holdings, unaccounted) and are_sorted_by_name(holdings)
  claim stand_for(result.holdings, holdings, places)
  claim result.unaccounted.stands_for(unaccounted, places)
  claim keeps_totals(result.holdings, holdings, places)
  claim result.holdings.sum(each => each.share.units) + result.unaccounted.units == 10.power(places)

  owners = holdings.chunks_by(each => each.name)
  proof runs_are_owners(holdings, owners)
  exact = owners.map(owned => total_of(owned)) + [unaccounted]
  proof totals_fill_the_parcel(exact, owners, unaccounted)
  totals = round_together(exact, places)
  var rounded = List<DecimalHolding>()
  for at, owned in owners {
    invariant stand_for(rounded, joined(owners[..at]), places)
    invariant keeps_totals(rounded, joined(owners[..at]), places)
    invariant rounded.sum(each => each.share.units) == totals[..at].sum(total => total.units)

    proof total_is_near(totals[at], exact[at], owned)
    more = round_holdings(owned, totals[at])
    proof owner_is_new(owners, at)
    proof one_more_owner(rounded, joined(owners[..at]), more, owned, totals[at])
    rounded.append(more)
  }

  prove identical(joined(owners[..owners.size]), holdings)
  Rounded { holdings: rounded, unaccounted: totals[owners.size] }
}

fn total_of(owned: [Holding]) -> Fraction {
  claim is_total(result, owned)

  var total = Fraction.whole(0)
  for each in owned { total = total.plus(each.share) }
  total
}

fn round_holdings(owned: [Holding], total: DecimalShare) -> List<DecimalHolding> {
  proved require is_near(total, owned) and are_part_of_parcel(owned)
  claim stand_for(result, owned, total.places)
  claim result.sum(each => each.share.units) == total.units

  shares = round_to_total(owned.map(each => each.share), total)
  List.filled_by(owned.size, i => DecimalHolding {
    name: owned[i].name,
    share: shares[i],
    root: owned[i].root,
  })
}
