// Finds the deeds that bear on who holds the parcel, by going forward from those that the search
// reached, and back from each recent one that it meets.
import sorted { SortedMap }
import time { Date }
import ./linking { followers_of, sources_of }
import ./lookups { ask, ask_onward, was_asked_about, was_asked_onward }
import ./period
import ./records { Deed, Entries, oldest_first }
import ./shares { whole_parcel }
import ./walk { SearchError }

// Returns them oldest first. `reached` has no repeats, and nothing from after the search date. It
// has the sources of each of its deeds, so `lookup` isn't asked about those again.
pub fn deeds_in_play<E>(
  reached: [Deed],
  search_date: Date,
  lookup: readonly fn(Deed) -> Entries fails E,
  onward_lookup: readonly fn(Deed) -> List<Deed> fails E,
  normalize: pure fn(Str) -> Text,
  max_deeds: Size,
) -> List<Deed> fails E | SearchError {
  claim terminates
  claim if succeeds { ask never failed and ask_onward never failed }
  claim ask_onward.calls.size <= max_deeds
  claim before ask(deed, _) { not reached.has(deed) and not was_asked_about(deed) }
  claim before ask_onward(deed, _) { not was_asked_onward(deed) }

  var play = Play.of(reached, search_date) else return []

  // The deeds are asked about in the order that they were found.
  var asked_count = 0
  reached_count = play.deeds.size
  too_early_count = reached.count(deed => deed.recorded < play.start)
  while asked_count < play.deeds.size {
    decreases max_deeds - asked_count
    invariant 0 <= asked_count <= play.deeds.size and asked_count <= max_deeds
    invariant ask never failed and ask_onward never failed and ask_onward.calls.size == asked_count
    invariant every ask_onward(asked, _) returned _ { play.is_among_first(asked, asked_count) }
    invariant every ask(asked, _) returned _ {
      reached.has(asked) or play.is_among_first(asked, asked_count)
    }

    invariant every deed in reached {
      play.is_among_first(deed, reached_count) or play.rules_out(deed)
    }

    if too_early_count + play.deeds.size > max_deeds { fail SearchError.too_many_deeds(max_deeds) }
    deed = play.deeds.key_at(asked_count)
    var onward = followers_of(deed, ask_onward(deed, onward_lookup), search_date, normalize)
    onward.retain(next => not play.deeds.has(next))

    var sources = List<Deed>()
    if asked_count >= reached_count and not period.is_forty_years_old(deed.recorded, search_date) {
      entries = ask(deed, lookup)
      for source in sources_of(deed, entries.deeds, search_date, normalize) {
        if not play.deeds.has(source) { sources.push(source) }
      }
    }

    play.add(onward, sources)
    asked_count += 1
  }

  oldest_first(play.deeds.into_list())
}

// The deeds in play so far. None is from before the start.
type Play {
  deeds: Set<Deed>,
  start: Date,
  // It is if a deed of the whole parcel set it.
  is_start_fixed: Bool,
  // The deeds that were too early when they were offered, since no lookup is asked again.
  set_aside: SortedMap<Date, Set<Deed>> = SortedMap(),
}

spec fn Play.is_among_first(self, deed: Deed, count: Int) -> Bool {
  @deeds.position(deed) is some(at) and at < count
}

spec fn Play.rules_out(self, deed: Deed) -> Bool {
  @is_start_fixed and deed.recorded < @start and not @deeds.has(deed)
}

// Returns none if there's no root.
fn Play.of(reached: [Deed], search_date: Date) -> Play? {
  claim if result is some(play) {
    every deed in reached { play.deeds.has(deed) or play.rules_out(deed) }
  }

  roots = reached.filter(deed => period.is_forty_years_old(deed.recorded, search_date))
  fixed = roots.filter(deed => deed.share == whole_parcel).map(deed => deed.recorded).max()
  start = try (fixed else roots.map(deed => deed.recorded).min())
  Play {
    deeds: Set.of(reached.filter(deed => deed.recorded >= start)),
    start,
    is_start_fixed: fixed is not none,
  }
}

// Takes the deeds that follow one in play, and its sources. Only a source can move the start.
fn Play.add(edit self, take onward: List<Deed>, take sources: List<Deed>) {
  claim @deeds.size >= old @deeds.size
  claim every deed: Deed {
    if (old @deeds).position(deed) is some(at) { @deeds.position(deed) == at }
  }

  claim every deed: Deed {
    if (old self).rules_out(deed) { @rules_out(deed) }
  }

  if not @is_start_fixed {
    if sources.map(deed => deed.recorded).min() is some(day) and day < @start {
      @start = day
      onward.append(@set_aside.split_off(day).values().flat_map(deeds => deeds.keys()))
    }

    for deed in onward {
      if deed.recorded < @start { @set_aside.get_or_insert(deed.recorded, Set()).add(deed) }
    }
  }

  onward.append(sources)
  onward.retain(deed => deed.recorded >= @start)

  // Unsorted, the answers' order could decide which of two failures the caller gets.
  @deeds.extend(oldest_first(onward))
}
