// Finds a parcel's root of title under a forty-year marketable title statute, by walking its chain
// of deeds back through the caller's index. It can then go forward, to find who holds each share.

pub module

part results, proofs/titleroot

must only panic explicitly

import time { Date }
import ./decimals
import ./fractions
import ./holdings { add_up_to_one, are_sorted_by_name, run_forward }
import ./in_play { deeds_in_play }
import ./interests
import ./ledger
import ./lookups {
  are_unmatched, ask, ask_onward, was_asked_onward, can_precede, is_dead_end, is_earliest,
  is_in_index, is_unbroken, leads_out, was_asked_about, was_filed, was_offered,
}
import ./out_of_order { are_out_of_order }
import ./period
import ./records
import ./shares
import ./totals { owners_are_close }
import ./walk { walk_back }

pub type Places = decimals.Places

pub type Deed = records.Deed
pub type Share = shares.Share
pub type InvalidShare = shares.InvalidShare
pub type Notice = records.Notice
pub type Entries = records.Entries
pub type Preserved = interests.Preserved
pub type Gap = walk.Gap
pub type Loop = walk.Loop
pub type Link = out_of_order.Link
pub type SearchError = walk.SearchError
pub type Fraction = fractions.Fraction
pub type Holding = holdings.Holding
pub type ShortDeed = holdings.ShortDeed
pub type HoldingTooFine = ledger.HoldingTooFine
pub type DecimalShare = decimals.DecimalShare
pub type DecimalHolding = totals.DecimalHolding
pub type InvalidPlaces = decimals.InvalidPlaces

pub data Report {
  // The latest deed that's at least forty years old and has an unbroken chain of newer deeds to the
  // owner.
  root: Deed?,
  // From the root to the owner's deed, including both. It's empty if there's no root.
  chain: List<Deed>,
  // Each interest that has a notice from the last forty years, whether or not there's a root.
  preserved: List<Preserved>,
  // These are in the order that they were met. If there's a root, they didn't keep it from being
  // found. If there's none, there's at least one gap.
  gaps: List<Gap>,
  loops: List<Loop>,
  // Each link in the chain whose first deed was recorded on a later day than its second, in the
  // chain's order. Such a link still holds, but an examiner has to look into it.
  out_of_order: List<Link>,
}

pub data Ownership {
  // What `search` returns.
  report: Report,
  // One for each name and root, sorted by name and then with the oldest root first. None is zero.
  holdings: List<Holding>,
  // The rest of the parcel.
  unaccounted: Fraction,
  // Each deed in play that conveyed less than its share, oldest first, and once for an instrument.
  short_deeds: List<ShortDeed>,
}

// An `Ownership` whose holdings and unaccounted share are rounded. They still add up to exactly 1.
pub data DecimalOwnership {
  report: Report,
  // A holding that's too small to show is listed as zero.
  holdings: List<DecimalHolding>,
  unaccounted: DecimalShare,
  // What these conveyed isn't rounded.
  short_deeds: List<ShortDeed>,
}

// Searches the title as it stood on `search_date`.
//
// `lookup` is called once for each deed that's reached, and if it fails, so does the
// search. Two names match if `normalize` returns the same text for both, and it isn't empty. It
// fails as soon as it has met more than `max_deeds` different deeds, so it ends even if the lookup
// never runs out.
pub fn search<E>(
  owner_deed: Deed,
  search_date: Date,
  lookup: readonly fn(Deed) -> Entries fails E,
  normalize: pure fn(Str) -> Text,
  max_deeds: Size = 100_000,
) -> Report fails E | SearchError uses nothing {
  claim terminates

  // It fails if the owner's deed is too late or a lookup fails, and otherwise only if it has met
  // more than `max_deeds` different deeds.
  claim if succeeds { owner_deed.recorded <= search_date and ask never failed }
  claim if fails {
    owner_deed.recorded > search_date or ask failed _ or any met: List<Deed> {
      met.size > max_deeds and met.all_distinct(deed => deed) and every deed in met {
        deed == owner_deed or any ask(next, _) returned entries {
          entries.deeds.has(deed) and can_precede(deed, next, search_date, normalize)
        }
      }
    }
  }

  // It makes at most `max_deeds` lookups, and none once it has met more deeds than that.
  claim ask.calls.size <= max_deeds
  claim before ask(_, _) {
    any met: List<Deed> {
      met.size <= max_deeds and met.has(owner_deed) and every ask(deed, _) returned entries {
        every source in entries.deeds {
          if can_precede(source, deed, search_date, normalize) { met.has(source) }
        }
      }
    }
  }

  // It asks about no deed twice, and only about those that a chain leads back to.
  claim before ask(deed, _) { not was_asked_about(deed) }
  claim before ask(deed, _) {
    deed == owner_deed or any ask(next, _) returned entries {
      entries.deeds.has(deed) and can_precede(deed, next, search_date, normalize)
    }
  }

  // The root is forty years old, and the chain runs from it to the owner's deed.
  claim if succeeds { result.root == result.chain.first() }
  claim if succeeds and result.root is some(root) {
    period.is_forty_years_old(root.recorded, search_date) and result.chain.last() == owner_deed
  }

  // Each deed in the chain came from the lookup, was on record, and conveys to a grantor of the
  // next.
  claim if succeeds {
    every i in 1..result.chain.size {
      was_offered(result.chain[i - 1], result.chain[i])
        and can_precede(result.chain[i - 1], result.chain[i], search_date, normalize)
    }
  }

  // The root is the only deed in the chain that's forty years old.
  claim if succeeds {
    every i in 1..result.chain.size {
      not period.is_forty_years_old(result.chain[i].recorded, search_date)
    }
  }

  // A link is listed as out of order exactly when it's in the chain and its first deed is the
  // later.
  claim if succeeds { are_out_of_order(result.out_of_order, result.chain) }

  // The walk reaches the owner's deed, and each deed that can come just before one that it reaches.
  claim if succeeds { was_asked_about(owner_deed) }
  claim if succeeds {
    every ask(deed, _) returned entries {
      every source in entries.deeds {
        if can_precede(source, deed, search_date, normalize) { was_asked_about(source) }
      }
    }
  }

  // If any unbroken chain leads back through newer deeds to one that's forty years old, there's a
  // root, and it's no earlier than that deed.
  claim if succeeds {
    every other: List<Deed> {
      if other.last() == owner_deed
          and is_in_index(other)
          and is_unbroken(other, search_date, normalize)
          and period.is_forty_years_old(other[0].recorded, search_date) {
        result.root is some(root) and other[0].recorded <= root.recorded
      }
    }
  }

  // Each timely notice that any lookup returned is listed, under its interest.
  claim if succeeds {
    every ask(_, _) returned entries {
      every notice in entries.notices {
        if period.is_within_forty_years(notice.recorded, search_date) {
          any each in result.preserved {
            each.interest == notice.interest and each.notices.has(notice)
          }
        }
      }
    }
  }

  // No interest is listed without a notice, and each of its notices is real, timely and its own.
  claim if succeeds {
    every each in result.preserved {
      each.notices.size > 0 and every notice in each.notices {
        was_filed(notice)
          and notice.interest == each.interest
          and period.is_within_forty_years(notice.recorded, search_date)
      }
    }
  }

  // Each dead end that the walk reached is reported as a gap.
  claim if succeeds {
    every ask(deed, _) returned entries {
      if is_dead_end(deed, entries.deeds, search_date, normalize) {
        any gap in result.gaps { gap.deed == deed }
      }
    }
  }

  // So is each recent deed from the earliest day of a loop with no way out.
  claim if succeeds {
    every each in result.loops {
      has_no_way_out = every ask(deed, _) returned entries {
        not leads_out(each.deeds, deed, entries.deeds, search_date, normalize)
      }

      every deed in each.deeds {
        if has_no_way_out
            and is_earliest(deed, each.deeds)
            and not period.is_forty_years_old(deed.recorded, search_date) {
          any gap in result.gaps { gap.deed == deed }
        }
      }
    }
  }

  // Nothing else is a gap.
  claim if succeeds {
    every gap in result.gaps {
      not period.is_forty_years_old(gap.deed.recorded, search_date)
    }
  }

  claim if succeeds {
    every gap in result.gaps {
      (any ask(deed, _) returned entries {
        deed == gap.deed and is_dead_end(deed, entries.deeds, search_date, normalize)
      })
        or any each in result.loops {
          is_earliest(gap.deed, each.deeds) and every ask(deed, _) returned entries {
            not leads_out(each.deeds, deed, entries.deeds, search_date, normalize)
          }
        }
    }
  }

  // A gap lists just the deeds that were offered for it and don't link to it.
  claim if succeeds {
    every gap in result.gaps {
      any ask(deed, _) returned entries {
        deed == gap.deed
          and are_unmatched(gap.unmatched, deed, entries.deeds, search_date, normalize)
      }
    }
  }

  // Each cycle that the walk reached is reported, with all its deeds in one loop.
  claim if succeeds {
    every cycle: List<Deed> {
      if cycle.size > 1
          and cycle.last() == cycle[0]
          and was_asked_about(cycle[0])
          and is_in_index(cycle)
          and is_unbroken(cycle, search_date, normalize) {
        any each in result.loops {
          every deed in cycle { each.deeds.has(deed) }
        }
      }
    }
  }

  // An examiner is never left with no root and no deed to look into.
  claim if succeeds and result.root is none { result.gaps.size > 0 }

  found = walk_back(owner_deed, search_date, lookup, normalize, max_deeds)
  proof visits_follow_answers(found.visits, search_date, normalize)
  report_on(found, normalize)
}

// Searches the title as `search` does, and then runs it forward, by the steps in NOTES.md.
//
// `onward_lookup` is called once for each deed in play, and returns this parcel's deeds from any of
// that deed's grantees. `lookup` is also called once for each deed in play that's under forty years
// old and wasn't reached. If either fails, so does this. `max_deeds` counts the different deeds
// that are reached or in play, together.
pub fn search_ownership<E>(
  owner_deed: Deed,
  search_date: Date,
  lookup: readonly fn(Deed) -> Entries fails E,
  onward_lookup: readonly fn(Deed) -> List<Deed> fails E,
  normalize: pure fn(Str) -> Text,
  max_deeds: Size = 100_000,
) -> Ownership fails E | SearchError | HoldingTooFine uses nothing {
  claim terminates

  // The holdings and the unaccounted share add up to exactly the whole parcel.
  claim if succeeds { add_up_to_one(result.holdings, result.unaccounted) }
  claim if succeeds { are_sorted_by_name(result.holdings) }

  // Each holding's root is forty years old. What a deed can convey is claimed in ledger.stet.
  claim if succeeds {
    every holding in result.holdings {
      period.is_forty_years_old(holding.root.recorded, search_date)
    }
  }

  // It fails if either lookup does. Neither is asked about a deed twice, and the second is asked
  // about at most `max_deeds`.
  claim if succeeds { ask never failed and ask_onward never failed }
  claim before ask(deed, _) { not was_asked_about(deed) }
  claim before ask_onward(deed, _) { not was_asked_onward(deed) }
  claim ask_onward.calls.size <= max_deeds

  found = walk_back(owner_deed, search_date, lookup, normalize, max_deeds)
  reached = found.visits.map(visit => visit.deed)
  deeds = deeds_in_play(reached, search_date, lookup, onward_lookup, normalize, max_deeds)
  outcome = run_forward(deeds, search_date, normalize)
  Ownership {
    report: report_on(found, normalize),
    holdings: outcome.holdings,
    unaccounted: outcome.unaccounted,
    short_deeds: outcome.short_deeds,
  }
}

// Does what `search_ownership` does, and rounds its answer to 1 to 12 decimal places.
//
// Each owner's total goes to its nearest decimal, if those add up to 1. If they don't, the totals
// that are closest to halfway go the other way, so three thirds are 0.334, 0.333 and 0.333. Each
// owner's holdings are then rounded to add up to that total.
pub fn search_ownership_in_decimals<E>(
  owner_deed: Deed,
  search_date: Date,
  lookup: readonly fn(Deed) -> Entries fails E,
  onward_lookup: readonly fn(Deed) -> List<Deed> fails E,
  normalize: pure fn(Str) -> Text,
  places: Int,
  max_deeds: Size = 100_000,
) -> DecimalOwnership fails E | SearchError | HoldingTooFine | InvalidPlaces uses nothing {
  claim terminates

  // The exact search is the one that was asked for, and doesn't start if the places are refused.
  claim before search_ownership(deed, date, _, _, _, limit) {
    1 <= places <= 12 and deed == owner_deed and date == search_date and limit == max_deeds
  }

  // It fails just when the places are refused, or the exact search fails.
  claim fails == (not (1 <= places <= 12) or search_ownership failed _)

  // The decimals add up to exactly the whole parcel.
  claim if succeeds {
    result.holdings.sum(holding => holding.share.units) + result.unaccounted.units
      == 10.power(places)
  }

  // It's the exact search's answer, with only the shares changed, and each by less than one unit.
  claim if succeeds {
    any search_ownership(_, _, _, _, _, _) returned exact { is_rounded(result, exact, places) }
  }

  // So is each owner's total, which is then exact if it fits in the places.
  claim if succeeds {
    any search_ownership(_, _, _, _, _, _) returned exact {
      owners_are_close(result.holdings, exact.holdings, places)
    }
  }

  claim if succeeds {
    every holding in result.holdings {
      period.is_forty_years_old(holding.root.recorded, search_date)
    }
  }

  valid_places = Places.of(places) else fail InvalidPlaces { places }
  exact = search_ownership(owner_deed, search_date, lookup, onward_lookup, normalize, max_deeds)
  in_decimals(exact, valid_places)
}
