// The claims' words for how close the decimals are to the exact shares. Close always means less
// than one unit of the last place away.
//
// The words for one decimal are in decimals.stet. `stands_for` compares it with one fraction, and
// `is_within_a_unit` with a number of a scale's pieces, which is how the claims add fractions up.
// The words here follow an owner through `round_by_owner`:
// 1. The owner's total `is_exact_sum` of the holdings.
// 2. A decimal `stands_for` that total, and so it `is_close_to_sum` of the holdings.
// 3. That's why `apportion` can share the decimal among them, which it calls `can_apportion`.
// 4. Once every owner is done, both `holdings_are_close` and `owners_are_close`.

part of totals

// Whether a fraction is what these holdings add up to, by any common denominator.
spec fn is_exact_sum(total: Fraction, owned: [Holding]) -> Bool {
  every scale: Scale {
    if all_fit(owned, scale) {
      total.fits(scale) and total.pieces(scale) == pieces_of(owned, scale)
    }
  }
}

// Whether a decimal is close to what these holdings add up to, by any common denominator.
spec fn is_close_to_sum(total: DecimalShare, owned: [Holding]) -> Bool {
  every scale: Scale {
    if all_fit(owned, scale) {
      is_within_a_unit(total.units, total.places, pieces_of(owned, scale), scale)
    }
  }
}

// Whether they're the same holdings, and each decimal stands for its exact share.
pub spec fn holdings_are_close(rounded: [DecimalHolding], exact: [Holding], places: Int) -> Bool {
  rounded.size == exact.size and every at, holding in rounded {
    holding.name == exact[at].name
      and holding.root == exact[at].root
      and holding.share.stands_for(exact[at].share, places)
  }
}

// Whether each name's decimals add up to close to its exact total, by any common denominator.
pub spec fn owners_are_close(rounded: [DecimalHolding], exact: [Holding], places: Int) -> Bool {
  every scale: Scale {
    every name: Text {
      if all_fit(exact, scale) {
        is_within_a_unit(units_for(rounded, name), places, pieces_for(exact, name, scale), scale)
      }
    }
  }
}

spec fn all_fit(holdings: [Holding], scale: Scale) -> Bool {
  every each in holdings { each.share.fits(scale) }
}

spec fn pieces_of(holdings: [Holding], scale: Scale) -> Int {
  holdings.sum(each => each.share.pieces(scale))
}

spec fn units_for(rounded: [DecimalHolding], name: Str) -> Int {
  rounded.sum(each => if each.name == name { each.share.units } else { 0 })
}

spec fn pieces_for(exact: [Holding], name: Str, scale: Scale) -> Int {
  exact.sum(each => if each.name == name { each.share.pieces(scale) } else { 0 })
}
