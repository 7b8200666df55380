// Why rounding one owner at a time keeps every owner's total.

part of totals

spec fn joined(owners: [[Holding]]) -> [Holding] { owners.flat_map(owned => owned) }

spec fn are_part_of_parcel(owned: [Holding]) -> Bool {
  any scale: Scale {
    all_fit(owned, scale) and pieces_of(owned, scale) <= scale.pieces
  }
}

proof fn totals_fill_the_parcel(totals: [Fraction], owners: [[Holding]], unaccounted: Fraction) {
  require add_up_to_one(joined(owners), unaccounted)
  require totals.size == owners.size + 1, totals[owners.size] == unaccounted
  require every at, owned in owners { is_exact_sum(totals[at], owned) }
  claim any scale: Scale { fill_the_parcel(totals, scale) }
  claim every owned in owners { are_part_of_parcel(owned) }

  joined_has(owners)
  prove every scale: Scale {
    if all_fit(joined(owners), scale)
        and unaccounted.fits(scale)
        and pieces_of(joined(owners), scale) + unaccounted.pieces(scale) == scale.pieces {
      fill_the_parcel(totals, scale) and every owned in owners {
        all_fit(owned, scale) and pieces_of(owned, scale) <= scale.pieces
      }
    }
  } by {
    prove every owned in owners { all_fit(owned, scale) }
    sum_by_pieces(joined(owners), owners, each => each.share.pieces(scale))
    prove totals[..owners.size].sum(total => total.pieces(scale))
      == owners.sum(owned => owned.sum(each => each.share.pieces(scale)))
    prove fill_the_parcel(totals, scale)
    prove every total in totals { total.pieces(scale) <= scale.pieces }
  }
}

proof fn total_is_close(total: DecimalShare, exact: Fraction, owned: [Holding]) {
  require total.stands_for(exact, total.places), is_exact_sum(exact, owned)
  claim is_close_to_sum(total, owned)
}

// Whether these holdings all have one name, which none of the others has.
spec fn is_one_owner(owned: [Holding], others: [Holding]) -> Bool {
  owned.size > 0
    and (every each in owned { each.name == owned[0].name })
    and every other in others { other.name != owned[0].name }
}

// Whether each list has just one name's holdings, and no two have the same name.
spec fn are_owners(lists: [[Holding]]) -> Bool {
  opaque
  (every owned in lists {
    owned.size > 0 and every each in owned { each.name == owned[0].name }
  })
    and every at in 0..lists.size {
      every earlier in 0..at { lists[earlier][0].name != lists[at][0].name }
    }
}

proof fn owner_is_new(owners: [[Holding]], at: Int) {
  require are_owners(owners), 0 <= at < owners.size
  claim is_one_owner(owners[at], joined(owners[..at]))
}

proof fn runs_are_owners(holdings: [Holding], runs: [[Holding]]) {
  require are_sorted_by_name(holdings), identical(runs, holdings.chunks_by(each => each.name))
  decreases holdings.size
  claim are_owners(runs)
  claim every run in runs { holdings.has(run[0]) }

  if holdings.size > 0 {
    rest = holdings[runs[0].size..]
    prove identical(runs[1..], rest.chunks_by(each => each.name))
    prove every each in runs[0] { each.name == holdings[0].name }
    prove rest.size == 0 or rest[0].name != holdings[0].name
    prove every each in rest { each.name != holdings[0].name }
    runs_are_owners(rest, runs[1..])
  }
}

proof fn joined_has(owners: [[Holding]]) {
  claim every each in joined(owners) {
    any owned in owners { owned.has(each) }
  }

  claim every owned in owners {
    every each in owned { joined(owners).has(each) }
  }

  if owners.size > 0 { joined_has(owners[..owners.size - 1]) }
}

proof fn one_more_owner(
  rounded: [DecimalHolding],
  done: [Holding],
  more: [DecimalHolding],
  owned: [Holding],
  total: DecimalShare,
) {
  require holdings_are_close(rounded, done, total.places),
    owners_are_close(rounded, done, total.places)
  require holdings_are_close(more, owned, total.places), is_one_owner(owned, done)
  require more.sum(each => each.share.units) == total.units, is_close_to_sum(total, owned)
  claim holdings_are_close(rounded + more, done + owned, total.places)
  claim owners_are_close(rounded + more, done + owned, total.places)

  prove every scale: Scale {
    every name: Text {
      if all_fit(done + owned, scale) {
        (units_for(rounded + more, name) - 1) * scale.pieces
          < pieces_for(done + owned, name, scale) * 10.power(total.places)
          < (units_for(rounded + more, name) + 1) * scale.pieces
      }
    }
  } by {
    prove units_for(rounded + more, name) == units_for(rounded, name) + units_for(more, name)
    prove pieces_for(done + owned, name, scale)
      == pieces_for(done, name, scale) + pieces_for(owned, name, scale)
    prove if name == owned[0].name {
      units_for(rounded, name) == 0 and pieces_for(done, name, scale) == 0
    }

    // So this owner's total is all in the new holdings, and no other owner's is.
    prove if name == owned[0].name {
      units_for(more, name) == total.units
        and pieces_for(owned, name, scale) == pieces_of(owned, scale)
    }

    prove if name != owned[0].name {
      units_for(more, name) == 0 and pieces_for(owned, name, scale) == 0
    }
  }
}
