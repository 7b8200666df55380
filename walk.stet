// Walks back through the index from the owner's deed, and keeps what it meets.

part gaps, loops, proofs/loops, proofs/walk

import time { Date }
import ./answers { Answers }
import ./components { number_components }
import ./linking { conveys_to, sources_of }
import ./lookups { are_unmatched, ask, can_precede, is_earliest }
import ./names { Names }
import ./period
import ./records { Deed, Entries, Notice, oldest_first }
import ./visits {
  Visit, are_the_lookups, are_the_notices, chain_is_visited, follows_sources, has_its_sources,
  has_no_way_back, has_visit, is_closed, is_complete, is_cycle, is_trap, is_tree,
}

pub type SearchError = deed_after_search_date | too_many_deeds(Int)

SearchError is Shown {
  fn text(self) -> Text {
    match self {
      :deed_after_search_date => "the owner's deed was recorded after the search date"
      :too_many_deeds(limit) => "the index led to more than {limit} deeds, which is max_deeds"
    }
  }
}

// The number of a deed to visit, and the position of the visit that leads to it.
data Step { number: Size, next: Int? }

// A range of one visit's sources that the walk has yet to try, from the last to the first.
data Untried { position: Int, start: Int, end: Int }

pub type Walk {
  pub readonly search_date: Date,
  pub readonly visits: List<Visit> = [],
  // Each deed that's been found, with the position of its visit once it has one. A deed's number is
  // its place in this map.
  deeds: Map<Deed, Int?>,
  // Lists of deeds' numbers. All the deeds from the same grantors have the same sources, so each
  // list is kept once. A list for each deed would take memory in the square of their number.
  source_lists: Map<List<Int>, ()> = Map(),
  answers: Answers = Answers(),
  pub readonly notices: Set<Notice> = Set(),
}
  claim is_tree(@visits)
  claim are_the_answers(@answers, @visits, @search_date)
  claim are_the_notices(@notices, @visits)
  claim numbers_agree(@visits, @deeds)
  claim lists_agree(@visits, @deeds, @source_lists)
  claim are_all_sources(@deeds, @visits)

// Visits every deed that an unbroken chain leads back to. It goes depth first, so that a chain
// takes in a sale and a sale back, where the shortest one would skip them.
pub fn walk_back<E>(
  owner_deed: Deed,
  search_date: Date,
  lookup: readonly fn(Deed) -> Entries fails E,
  normalize: pure fn(Str) -> Text,
  max_deeds: Size,
) -> Walk fails E | SearchError {
  claim terminates
  claim if succeeds { owner_deed.recorded <= search_date and ask never failed }
  claim if fails {
    owner_deed.recorded > search_date or ask failed _ or any met: List<Deed> {
      met.size > max_deeds and met.all_distinct(deed => deed) and every deed in met {
        deed == owner_deed or any ask(next, _) returned entries {
          entries.deeds.has(deed) and can_precede(deed, next, search_date, normalize)
        }
      }
    }
  }

  claim ask.calls.size <= max_deeds
  claim before ask(_, _) {
    any met: List<Deed> {
      met.size <= max_deeds and met.has(owner_deed) and every ask(deed, _) returned entries {
        every source in entries.deeds {
          if can_precede(source, deed, search_date, normalize) { met.has(source) }
        }
      }
    }
  }

  claim if succeeds {
    result.visits.size > 0 and result.visits[0].deed == owner_deed
  }

  claim if succeeds { result.search_date == search_date }
  claim if succeeds { is_complete(result.visits) }
  claim if succeeds { are_the_lookups(result.visits) }
  claim if succeeds {
    every visit in result.visits { has_its_sources(visit, search_date, normalize) }
  }

  if owner_deed.recorded > search_date { fail SearchError.deed_after_search_date }

  var deeds = Map<Deed, Int?>()
  deeds[owner_deed] = none
  var walk = Walk { search_date, deeds }, pending = List<Untried>()
  var upcoming: Step? = Step { number: 0, next: none }
  while upcoming is some(step) {
    decreases max_deeds - walk.visits.size
    invariant walk.is_on_course(pending, upcoming)
    invariant walk.deeds.size > 0 and walk.deeds.key_at(0) == owner_deed
    invariant if walk.visits.size == 0 {
      upcoming == Step { number: 0, next: none }
    } else {
      walk.visits[0].deed == owner_deed
    }

    invariant walk.search_date == search_date
    invariant ask never failed
      and ask.calls.size == walk.visits.size
      and walk.visits.size <= max_deeds
    invariant are_the_lookups(walk.visits)
    invariant every visit in walk.visits { has_its_sources(visit, search_date, normalize) }

    proof deeds_are_those_met(walk)

    // Each deed that's been found would need a lookup, so there's no use in going on.
    if walk.deeds.size > max_deeds { fail SearchError.too_many_deeds(max_deeds) }
    proof some_deed_has_no_visit(walk, step)
    spec met = walk.deeds.keys()
    prove met.size <= max_deeds and met.size <= Size.max_items() and met.has(owner_deed)
    prove every ask(asked, _) returned entries {
      every source in entries.deeds {
        if can_precede(source, asked, search_date, normalize) { met.has(source) }
      }
    }

    deed = walk.deed_at(step)
    entries = ask(deed, lookup)
    sources = sources_of(deed, entries.deeds, search_date, normalize)
    upcoming = walk.advance(step, entries, sources, edit pending)
  }

  walk
}

fn Walk.deed_at(self, step: Step) -> read Deed {
  proved require step.number < @deeds.size

  @deeds.key_at(step.number)
}

// Takes one step, and returns the one to take after it.
fn Walk.advance(
  edit self,
  step: Step,
  entries: Entries,
  sources: [read Deed],
  edit pending: List<Untried>,
) -> Step? {
  proved require @is_on_course(pending, step)
  claim terminates
  claim @is_on_course(pending, result)
  claim @has_added(old self, step, entries, sources)

  @add(step, entries, sources)
  @put_off_sources(@visits.size - 1, edit pending)
  @next_step(edit pending)
}

// Visits a deed, given what the lookup said of it.
fn Walk.add(edit self, step: Step, entries: Entries, sources: [read Deed]) {
  proved require @can_take(step)
  claim terminates
  claim @has_added(old self, step, entries, sources)

  deed = copy @deed_at(step)
  if may_be_gap(deed, sources, @search_date) { @answers.keep(step.number, entries.deeds) }
  @notices.extend(entries.notices)
  list = @source_lists.position_or_insert(number_all(sources, edit @deeds), ())
  @deeds.value_at(step.number) = @visits.size
  @visits.push(Visit {
    deed,
    number: step.number,
    next: step.next,
    list,
    entries: proof_only(entries),
    sources: proof_only(sources),
  })
}

// Returns the sources' numbers, giving one to each that's new.
fn number_all(sources: [read Deed], edit deeds: Map<Deed, Int?>) -> List<Int> {
  claim terminates
  claim are_numbers_of(result, sources, deeds)
  claim only_adds_deeds(old deeds, deeds)
  claim every number in (old deeds).size..deeds.size { sources.has(deeds.key_at(number)) }

  var numbers = List<Int>()
  for source in sources { numbers.push(deeds.position_or_insert(source, none)) }
  numbers
}

// Adds a visit's sources to `pending`, which is tried from the back. The likeliest source is the
// latest one that was already on record.
fn Walk.put_off_sources(self, position: Int, edit pending: List<Untried>) {
  proved require 0 <= position < @visits.size and are_in_range(pending, @visits)
  claim are_in_range(pending, @visits)
  claim every untried in old pending { pending.has(untried) }
  claim every at in 0..@visits[position].sources.size { is_pending(pending, position, at) }

  recorded = @visits[position].deed.recorded
  sources = @source_lists.key_at(@visits[position].list)
  on_time_count = sources.partition_point(source => @deeds.key_at(source).recorded <= recorded)
  pending.push(Untried { position, start: on_time_count, end: sources.size })
  pending.push(Untried { position, start: 0, end: on_time_count })
}

// Drops sources from the back of `pending`, until it comes to one that hasn't been visited.
fn Walk.next_step(self, edit pending: List<Untried>) -> Step? {
  proved require are_in_range(pending, @visits)
  proved require forgets_nothing(@visits, pending)
  claim terminates
  claim @is_on_course(pending, result)

  while pending.pop() is some(untried) {
    decreases pending.size
    invariant are_in_range(pending, @visits)
    invariant forgets_nothing(@visits, pending)

    sources = @source_lists.key_at(@visits[untried.position].list)
    for at in reverse untried.start..untried.end {
      invariant every done in at..untried.end {
        has_visit(@visits, @visits[untried.position].sources[done])
      }

      if @deeds.value_at(sources[at]) is not none { continue }
      pending.push(Untried { ..untried, end: at + 1 })
      return Step { number: sources[at], next: untried.position }
    }
  }

  none
}

// Returns the chain from the latest deed that's forty years old to the owner's deed. It's empty if
// the walk reached no such deed.
pub fn Walk.chain_from_root(self) -> List<Deed> {
  // No deed that could be the root is passed over for an earlier one, or for none.
  claim every visit in @visits {
    if period.is_forty_years_old(visit.deed.recorded, @search_date) {
      result.first() is some(root) and visit.deed.recorded <= root.recorded
    }
  }

  claim if result.first() is some(root) {
    period.is_forty_years_old(root.recorded, @search_date) and result.last() == @visits[0].deed
  }

  claim every i in 1..result.size {
    any visit in @visits { visit.deed == result[i] and visit.sources.has(result[i - 1]) }
  }

  root = @root_position() else return []
  @path_to_owner(root).map(position => @visits[position].deed)
}

// Returns the positions of the visits from this one to the owner's.
fn Walk.path_to_owner(self, start: Int) -> List<Int> {
  proved require 0 <= start < @visits.size
  claim terminates
  claim result.size > 0 and result[0] == start
  claim every position in result { 0 <= position < @visits.size }
  claim every i in 1..result.size { @visits[result[i - 1]].next == result[i] }
  claim @visits[result[result.size - 1]].next is none

  var path: List<Int> = [start], position = start
  while @visits[position].next is some(next) {
    decreases position
    invariant path.size > 0 and path[0] == start and path[path.size - 1] == position

    path.push(next)
    position = next
  }

  path
}

fn Walk.root_position(self) -> Int? {
  claim if result is some(root) {
    0 <= root < @visits.size
      and period.is_forty_years_old(@visits[root].deed.recorded, @search_date)
  }

  claim every visit in @visits {
    if period.is_forty_years_old(visit.deed.recorded, @search_date) {
      result is some(root) and visit.deed.recorded <= @visits[root].deed.recorded
    }
  }

  // Of two from one day, the first that was met wins.
  claim if result is some(root) {
    every visit in @visits[..root] {
      if period.is_forty_years_old(visit.deed.recorded, @search_date) {
        visit.deed.recorded < @visits[root].deed.recorded
      }
    }
  }

  var root: Int? = none
  for position, visit in @visits {
    if not period.is_forty_years_old(visit.deed.recorded, @search_date) { continue }
    if root is some(best) and visit.deed.recorded <= @visits[best].deed.recorded { continue }
    root = position
  }

  root
}
