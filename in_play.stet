// Finds the deeds that bear on who holds the parcel, by going forward from those that the search
// reached, and back from each recent one that it meets.
import sorted { SortedMap }
import time { Date }
import ./lookups { ask, ask_onward, was_asked_onward }
import ./names { Names }
import ./period
import ./records { Deed, Entries, oldest_first }
import ./shares { whole_parcel }
import ./walk { SearchError, sources_of }

// Returns them oldest first. `reached` has no repeats, and nothing from after the search date. It
// has the sources of each of its deeds, so `lookup` isn't asked about those again.
pub fn deeds_in_play<E>(
  reached: [Deed],
  search_date: Date,
  lookup: readonly fn(Deed) -> Entries fails E,
  onward_lookup: readonly fn(Deed) -> List<Deed> fails E,
  normalize: pure fn(Str) -> Text,
  max_deeds: Size,
) -> List<Deed> fails E | SearchError {
  claim terminates
  claim if succeeds { ask never failed and ask_onward never failed }
  claim ask_onward.calls.size <= max_deeds
  claim before ask_onward(deed, _) { not was_asked_onward(deed) }

  var start = Start.of(reached, search_date) else return []

  // These are asked about in the order that they were found.
  var in_play = Set.of(reached.filter(deed => deed.recorded >= start.day)), asked_count = 0
  reached_count = in_play.size
  too_early_count = reached.count(deed => deed.recorded < start.day)
  while asked_count < in_play.size {
    decreases max_deeds - asked_count
    invariant 0 <= asked_count <= in_play.size and asked_count <= max_deeds
    invariant ask never failed and ask_onward never failed and ask_onward.calls.size == asked_count
    invariant every ask_onward(asked, _) returned _ {
      in_play.position(asked) is some(at) and at < asked_count
    }

    if too_early_count + in_play.size > max_deeds { fail SearchError.too_many_deeds(max_deeds) }
    deed = in_play.key_at(asked_count)
    grantees = Names.grantees_of(deed, normalize)
    var offered = ask_onward(deed, onward_lookup)
    offered.retain(
      next => next.recorded <= search_date
        and grantees.has_any(next.grantor, next.co_grantors, normalize)
        and not in_play.has(next)
    )

    if asked_count >= reached_count and not period.is_forty_years_old(deed.recorded, search_date) {
      entries = ask(deed, lookup)
      for source in sources_of(deed, entries.deeds, search_date, normalize) {
        if in_play.has(source) { continue }
        offered.append(start.move_back_to(source.recorded))
        offered.push(source)
      }
    }

    // Unsorted, the answers' order could decide which of two failures the caller gets.
    in_play.extend(oldest_first(start.admit(offered)))
    asked_count += 1
  }

  oldest_first(in_play.into_list())
}

// No deed from before this day is in play.
type Start {
  day: Date,
  // It can't move if a deed of the whole parcel set it.
  can_move: Bool,
  // The deeds that were too early when they were offered, since no lookup is asked again.
  set_aside: SortedMap<Date, Set<Deed>> = SortedMap(),
}

// Returns none if there's no root.
fn Start.of(reached: [Deed], search_date: Date) -> Start? {
  roots = reached.filter(deed => period.is_forty_years_old(deed.recorded, search_date))
  of_whole_parcel = roots.filter(deed => deed.share == whole_parcel)
  if of_whole_parcel.map(deed => deed.recorded).max() is some(day) {
    return Start { day, can_move: false }
  }

  Start { day: try roots.map(deed => deed.recorded).min(), can_move: true }
}

// Returns the deeds that aren't too early, and sets the others aside.
fn Start.admit(edit self, take deeds: List<Deed>) -> List<Deed> {
  for deed in deeds {
    if @can_move and deed.recorded < @day {
      @set_aside.get_or_insert(deed.recorded, Set()).add(deed)
    }
  }

  deeds.retain(deed => deed.recorded >= @day)
  deeds
}

// Returns the deeds that were set aside and are no longer too early.
fn Start.move_back_to(edit self, day: Date) -> List<Deed> {
  if not @can_move or day >= @day { return [] }

  @day = day
  @set_aside.split_off(day).values().flat_map(deeds => deeds.keys())
}
