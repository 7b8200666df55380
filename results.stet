// Puts together what the searches return.

part of titleroot

import ./totals { holdings_are_close, round_by_owner }
import ./visits { is_complete }
import ./walk { Walk }

fn report_on(found: Walk, normalize: pure fn(Str) -> Text) -> Report {
  proved require found.visits.size > 0 and is_complete(found.visits)

  chain = found.chain_from_root()
  loops = found.loops()
  gaps = found.gaps(loops, normalize)
  proof notices_are_the_answers(found)
  Report {
    root: chain.first(),
    chain,
    preserved: interests.preserved(found.notices.keys(), found.search_date),
    gaps,
    loops,
    out_of_order: out_of_order.links_in(chain),
  }
}

// Whether only the shares have changed, and each by less than one unit of the last place.
spec fn is_rounded(rounded: DecimalOwnership, exact: Ownership, places: Int) -> Bool {
  rounded.report == exact.report
    and rounded.short_deeds == exact.short_deeds
    and rounded.unaccounted.stands_for(exact.unaccounted, places)
    and holdings_are_close(rounded.holdings, exact.holdings, places)
}

fn in_decimals(take exact: Ownership, places: Places) -> DecimalOwnership {
  proved require add_up_to_one(exact.holdings, exact.unaccounted)
  proved require are_sorted_by_name(exact.holdings)
  claim is_rounded(result, old exact, places)
  claim owners_are_close(result.holdings, old exact.holdings, places)
  claim result.holdings.sum(holding => holding.share.units) + result.unaccounted.units
    == 10.power(places)

  rounded = round_by_owner(exact.holdings, exact.unaccounted, places)
  DecimalOwnership {
    report: exact.report,
    holdings: rounded.holdings,
    unaccounted: rounded.unaccounted,
    short_deeds: exact.short_deeds,
  }
}
