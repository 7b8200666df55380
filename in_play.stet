// Finds the deeds that bear on who holds the parcel, by going forward from those that the search
// reached.
import time { Date }
import ./lookups { ask_onward, was_asked_onward }
import ./names { Names }
import ./period
import ./records { Deed, oldest_first }
import ./shares { whole_parcel }
import ./walk { SearchError }

// Returns them oldest first. `reached` has no repeats, and nothing from after the search date.
pub fn deeds_in_play<E>(
  reached: [Deed],
  search_date: Date,
  onward_lookup: readonly fn(Deed) -> List<Deed> fails E,
  normalize: pure fn(Str) -> Text,
  max_deeds: Size,
) -> List<Deed> fails E | SearchError {
  claim terminates
  claim if succeeds { ask_onward never failed }
  claim ask_onward.calls.size <= max_deeds
  claim before ask_onward(deed, _) { not was_asked_onward(deed) }

  start = start_day(reached, search_date) else return []

  // These are asked about in the order that they were found.
  var in_play = Set.of(reached.filter(deed => deed.recorded >= start)), asked_count = 0
  too_early_count = reached.count(deed => deed.recorded < start)
  while asked_count < in_play.size {
    decreases max_deeds - asked_count
    invariant 0 <= asked_count <= in_play.size and asked_count <= max_deeds
    invariant ask_onward never failed and ask_onward.calls.size == asked_count
    invariant every ask_onward(asked, _) returned _ {
      in_play.position(asked) is some(at) and at < asked_count
    }

    if too_early_count + in_play.size > max_deeds { fail SearchError.too_many_deeds(max_deeds) }
    deed = in_play.key_at(asked_count)
    grantees = Names.grantees_of(deed, normalize)
    var offered = ask_onward(deed, onward_lookup)
    offered.retain(
      next => start <= next.recorded <= search_date
        and grantees.has_any(next.grantor, next.co_grantors, normalize)
        and not in_play.has(next)
    )

    // Unsorted, the answer's order could decide which of two failures the caller gets.
    in_play.extend(oldest_first(offered))
    asked_count += 1
  }

  oldest_first(in_play.into_list())
}

// Returns none if there's no root.
fn start_day(reached: [Deed], search_date: Date) -> Date? {
  roots = reached.filter(deed => period.is_forty_years_old(deed.recorded, search_date))
  of_whole_parcel = roots.filter(deed => deed.share == whole_parcel)
  of_whole_parcel.map(deed => deed.recorded).max() else roots.map(deed => deed.recorded).min()
}
