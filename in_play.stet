// Finds the deeds that bear on who holds the parcel, by going forward from those that the search
// reached, and back from each recent one that it meets.
import sorted { SortedMap }
import time { Date }
import ./linking { followers_of, sources_of }
import ./lookups { ask, ask_onward, was_asked_about, was_asked_onward }
import ./period
import ./records { Deed, Entries, oldest_first }
import ./shares { whole_parcel }
import ./walk { SearchError }

// Returns them oldest first. `reached` has no repeats, and nothing from after the search date. It
// has the sources of each of its deeds, so `lookup` isn't asked about those again.
pub fn deeds_in_play<E>(
  reached: [Deed],
  search_date: Date,
  lookup: readonly fn(Deed) -> Entries fails E,
  onward_lookup: readonly fn(Deed) -> List<Deed> fails E,
  normalize: pure fn(Str) -> Text,
  max_deeds: Size,
) -> List<Deed> fails E | SearchError {
  claim terminates
  claim if succeeds { ask never failed and ask_onward never failed }
  claim ask_onward.calls.size <= max_deeds
  claim before ask(deed, _) { not reached.has(deed) and not was_asked_about(deed) }
  claim before ask_onward(deed, _) { not was_asked_onward(deed) }

  var play = Play.of(reached, search_date) else return []

  // The deeds are asked about in the order that they were found.
  var asked_count = 0
  while asked_count < play.deeds.size {
    decreases max_deeds - asked_count
    invariant 0 <= asked_count <= play.deeds.size and asked_count <= max_deeds
    invariant ask never failed and ask_onward never failed and ask_onward.calls.size == asked_count
    invariant every ask_onward(asked, _) returned _ { play.is_among_first(asked, asked_count) }
    invariant every ask(asked, _) returned _ {
      reached.has(asked) or play.is_among_first(asked, asked_count)
    }

    invariant every deed in reached { play.knows_as_reached(deed) }

    if play.met_count() > max_deeds { fail SearchError.too_many_deeds(max_deeds) }
    deed = play.deeds.key_at(asked_count)
    var followers = followers_of(deed, ask_onward(deed, onward_lookup), search_date, normalize)
    followers.retain(follower => not play.deeds.has(follower))

    var sources = List<Deed>()
    if not play.was_reached(asked_count)
        and not period.is_forty_years_old(deed.recorded, search_date) {
      entries = ask(deed, lookup)
      for source in sources_of(deed, entries.deeds, search_date, normalize) {
        if not play.deeds.has(source) { sources.push(source) }
      }
    }

    // Only a source can move the start. A follower that's too early waits until one does.
    released = play.move_start_back_for(sources)
    play.set_aside_too_early(followers)
    play.bring_in(followers + sources + released)
    asked_count += 1
  }

  oldest_first(play.deeds.into_list())
}

// Whether the search for the root reached a deed, or a lookup brought it into play afterward.
type Origin = reached | brought_in

type Play {
  // The deeds in play so far, in the order that they were found. None is from before the start.
  deeds: Set<Deed>,
  // One for each of those. A map from deeds to origins would be slower to turn into the answer.
  origins: List<Origin>,
  start: Date,
  // It is if a deed of the whole parcel set it.
  is_start_fixed: Bool,
  // How many of the reached deeds are from before the start, and so aren't in play.
  left_out_count: Size,
  // The followers that were too early when they were offered, since no lookup is asked again.
  set_aside: SortedMap<Date, Set<Deed>> = SortedMap(),
}
  claim @origins.size == @deeds.size
  // A start that can move begins at the earliest deed reached. So a move never changes this count.
  claim @is_start_fixed or @left_out_count == 0

// Returns none if there's no root.
fn Play.of(reached: [Deed], search_date: Date) -> Play? {
  claim if result is some(play) {
    every deed in reached { play.knows_as_reached(deed) }
  }

  roots = reached.filter(deed => period.is_forty_years_old(deed.recorded, search_date))
  fixed = roots.filter(deed => deed.share == whole_parcel).map(deed => deed.recorded).max()
  start = try (fixed else roots.map(deed => deed.recorded).min())
  deeds = Set.of(reached.filter(deed => deed.recorded >= start))
  Play {
    origins: List.filled(deeds.size, Origin.reached),
    deeds,
    start,
    is_start_fixed: fixed is not none,
    left_out_count: reached.count(deed => deed.recorded < start),
  }
}

fn Play.was_reached(self, position: Int) -> Bool {
  proved require 0 <= position < @deeds.size

  @origins[position] == :reached
}

// How many different deeds have been reached or are in play, which is what `max_deeds` limits.
fn Play.met_count(self) -> Int { @left_out_count + @deeds.size }

// Moves the start back to the earliest of these, unless it's fixed. Returns the deeds that were set
// aside and are no longer too early.
fn Play.move_start_back_for(edit self, sources: [Deed]) -> List<Deed> {
  earliest = sources.map(deed => deed.recorded).min() else return []
  if @is_start_fixed or earliest >= @start { return [] }
  @start = earliest
  @set_aside.split_off(earliest).values().flat_map(deeds => deeds.keys())
}

// Keeps the followers from before the start, in case it moves.
fn Play.set_aside_too_early(edit self, followers: [Deed]) {
  if @is_start_fixed { return }
  for deed in followers {
    if deed.recorded < @start { @set_aside.get_or_insert(deed.recorded, Set()).add(deed) }
  }
}

// Puts these deeds in play, apart from any that are from before the start.
fn Play.bring_in(edit self, take deeds: List<Deed>) {
  claim @deeds.size >= old @deeds.size
  claim every deed: Deed {
    if (old @deeds).position(deed) is some(at) { @deeds.position(deed) == at }
  }

  claim every deed: Deed {
    if (old self).knows_as_reached(deed) { @knows_as_reached(deed) }
  }

  deeds.retain(deed => deed.recorded >= @start)

  // Unsorted, the answers' order could decide which of two failures the caller gets.
  @deeds.extend(oldest_first(deeds))
  @origins.grow_to(@deeds.size, :brought_in)
}

spec fn Play.is_among_first(self, deed: Deed, count: Int) -> Bool {
  @deeds.position(deed) is some(at) and at < count
}

// Whether a deed is in play as one that was reached, or else can never come into play.
spec fn Play.knows_as_reached(self, deed: Deed) -> Bool {
  at = @deeds.position(deed) else return @is_start_fixed and deed.recorded < @start
  @origins.get(at) == :reached
}
