// Walks back through the index from the owner's deed, and keeps what it meets.
import graph
import time { Date }
import ./period
import ./records { Deed, Entries, Notice }

pub type SearchError = deed_after_search_date | too_many_deeds(Int)

SearchError is Shown {
  fn text(self) -> Text {
    match self {
      :deed_after_search_date => "the owner's deed was recorded after the search date"
      :too_many_deeds(limit) => "the index led to more than {limit} deeds, which is max_deeds"
    }
  }
}

// A deed to visit. `next` is the position of the visit that led to it, which is one step nearer to
// the owner. Only the owner's deed has none.
data Step { deed: Deed, next: Int? }

// A step that was taken. `list` is the position of the deed's sources in `Walk.source_lists`.
pub data Visit { deed: Deed, next: Int?, list: Int }

// A range of one visit's sources that the walk has yet to try, from the last to the first.
data Untried { position: Int, start: Int, end: Int }

// A deed that's too recent to be the root, and whose grantor has no deed on record. `unmatched` is
// whatever the lookup offered instead, oldest first: deeds to another name, or from after the
// search date.
pub data Gap { deed: Deed, unmatched: List<Deed> }

// Deeds that each lead back to all the others, oldest first. A grantor's deed to themselves can be
// a loop alone.
pub data Loop { deeds: List<Deed> }

pub data Walk {
  visits: List<Visit> = [],
  // Each deed that's been found, with the position of its visit once it has one. A deed's number is
  // its place in this map.
  deeds: Map<Deed, Int?> = Map(),
  // Lists of deeds' numbers. All the deeds from one grantor have the same sources, so each list is
  // kept once. A list for each deed would take memory in the square of their number.
  source_lists: Map<List<Int>, ()> = Map(),
  gaps: List<Gap> = [],
  notices: Set<Notice> = Set(),
}

// Visits every deed that an unbroken chain leads back to. It goes depth first, so that a chain
// takes in a sale and a sale back, where the shortest one would skip them.
//
// It goes behind a deed that's forty years old too, since one that was recorded later may lie
// there. But it leaves that until last, so that a chain doesn't pass through an old deed
// needlessly.
pub fn walk_back<E>(
  owner_deed: Deed,
  search_date: Date,
  lookup: readonly fn(Deed) -> Entries fails E,
  normalize: pure fn(Str) -> Text,
  max_deeds: Size,
) -> Walk fails E | SearchError {
  claim terminates
  claim if succeeds { points_backward(result.visits) }
  claim if succeeds {
    every visit in result.visits { is_linked(visit, result.visits, owner_deed, normalize) }
  }

  if owner_deed.recorded > search_date { fail SearchError.deed_after_search_date }

  var walk = Walk {}, pending = Deque<Untried>()
  var upcoming: Step? = Step { deed: owner_deed, next: none }
  while upcoming is some(step) {
    decreases max_deeds - walk.visits.size

    if walk.visits.size >= max_deeds { fail SearchError.too_many_deeds(max_deeds) }
    walk.add(step, lookup(step.deed), search_date, normalize)
    walk.put_off_sources(walk.visits.size - 1, search_date, edit pending)
    upcoming = walk.next_step(edit pending)
  }

  walk
}

// Visits a deed, given what the lookup said of it.
fn Walk.add(
  edit self,
  step: Step,
  entries: Entries,
  search_date: Date,
  normalize: pure fn(Str) -> Text,
) {
  sources = sources_of(step.deed, entries.deeds, search_date, normalize)
  if sources.is_empty() and not period.is_forty_years_old(step.deed.recorded, search_date) {
    @gaps.push(Gap { deed: step.deed, unmatched: oldest_first(entries.deeds) })
  }

  @notices.extend(entries.notices)
  @deeds[step.deed] = @visits.size
  numbers = sources.map(source => @deeds.position_or_insert(source, none))
  list = @source_lists.position_or_insert(numbers, ())
  @visits.push(Visit { deed: step.deed, next: step.next, list })
}

// Returns the offered deeds that can come just before this one in a chain, oldest first.
fn sources_of(
  deed: Deed,
  offered: [Deed],
  search_date: Date,
  normalize: pure fn(Str) -> Text,
) -> List<Deed> {
  claim every source in result { normalize(source.grantee) == normalize(deed.grantor) }

  grantor = normalize(deed.grantor)
  oldest_first(
    offered.filter(
      source => source.recorded <= search_date and normalize(source.grantee) == grantor
    )
  )
}

fn Walk.sources(self, position: Int) -> [Int] { @source_lists.key_at(@visits[position].list) }

// Adds a visit's sources to `pending`, which is tried from the back. The likeliest source is the
// latest one that was already on record.
fn Walk.put_off_sources(self, position: Int, search_date: Date, edit pending: Deque<Untried>) {
  recorded = @visits[position].deed.recorded
  sources = @sources(position)
  on_time_count = sources.partition_point(source => @deeds.key_at(source).recorded <= recorded)
  on_time = Untried { position, start: 0, end: on_time_count }
  late = Untried { position, start: on_time_count, end: sources.size }
  if period.is_forty_years_old(recorded, search_date) {
    pending.push_front(on_time)
    pending.push_front(late)
  } else {
    pending.push_back(late)
    pending.push_back(on_time)
  }
}

// Takes sources from the back of `pending`, until it finds one that hasn't been visited.
fn Walk.next_step(self, edit pending: Deque<Untried>) -> Step? {
  while pending.pop_back() is some(untried) {
    for at in reverse untried.start..untried.end {
      source = @sources(untried.position)[at]
      if @deeds.value_at(source) is not none { continue }
      pending.push_back(Untried { ..untried, end: at })
      return Step { deed: @deeds.key_at(source), next: untried.position }
    }
  }

  none
}

// Returns the chain from the latest deed that's forty years old to the owner's deed. It's empty if
// the walk reached no such deed.
pub fn Walk.chain_from_root(self, search_date: Date) -> List<Deed> {
  proved require points_backward(@visits)

  // No deed that could be the root is passed over for an earlier one, or for none.
  claim every visit in @visits {
    if period.is_forty_years_old(visit.deed.recorded, search_date) {
      result.first() is some(root) and visit.deed.recorded <= root.recorded
    }
  }

  root = @root_position(search_date) else return []
  @path_to_owner(root).map(position => @visits[position].deed)
}

// Returns the positions of the visits from this one to the owner's.
fn Walk.path_to_owner(self, start: Int) -> List<Int> {
  proved require 0 <= start < @visits.size
  proved require points_backward(@visits)
  claim terminates
  claim result.size > 0 and result[0] == start
  claim every position in result { 0 <= position < @visits.size }
  claim every i in 1..result.size { @visits[result[i - 1]].next == result[i] }
  claim @visits[result[result.size - 1]].next is none

  var path: List<Int> = [start], position = start
  while @visits[position].next is some(next) {
    decreases position
    invariant path.size > 0 and path[0] == start and path[path.size - 1] == position

    path.push(next)
    position = next
  }

  path
}

fn Walk.root_position(self, search_date: Date) -> Int? {
  claim if result is some(root) {
    0 <= root < @visits.size and period.is_forty_years_old(@visits[root].deed.recorded, search_date)
  }

  claim every visit in @visits {
    if period.is_forty_years_old(visit.deed.recorded, search_date) {
      result is some(root) and visit.deed.recorded <= @visits[root].deed.recorded
    }
  }

  var root: Int? = none
  for position, visit in @visits {
    if not period.is_forty_years_old(visit.deed.recorded, search_date) { continue }
    if root is some(best) and visit.deed.recorded <= @visits[best].deed.recorded { continue }
    root = position
  }

  root
}

// Loops that share a deed are reported as one, since a few deeds can form a vast number of cycles.
pub fn Walk.loops(self) -> List<Loop> {
  leads_to = graph.Graph.from_edges(@visits.size + @source_lists.size, @links())
    else panic("links are between visits and lists")

  cycles = leads_to.cycles()
  var groups = Map<Int, List<Deed>>()
  for position, visit in @visits {
    if cycles[position] is some(number) { groups.get_or_insert(number, []).push(visit.deed) }
  }

  groups.map((_, deeds) => Loop { deeds: oldest_first(deeds) })
}

// The edges of a graph whose nodes are the visits, and then the lists of sources. A visit leads to
// its list, and a list to its deeds' visits, so a list's edges are there once however it's shared.
fn Walk.links(self) -> List<(Int, Int)> {
  var links = List<(Int, Int)>()
  for position, visit in @visits { links.push((position, @visits.size + visit.list)) }
  for list in 0..@source_lists.size {
    for source in @source_lists.key_at(list) {
      position = @deeds.value_at(source) else panic("every source is visited")
      links.push((@visits.size + list, position))
    }
  }

  links
}

fn oldest_first(deeds: [Deed]) -> List<Deed> {
  var sorted = deeds.sorted_by(deed => deed.order())
  sorted.dedup()
  sorted
}

// Each visit came from an earlier one, so following `next` can't go round in circles.
pub spec fn points_backward(visits: [Visit]) -> Bool {
  every i, visit in visits {
    if visit.next is some(next) { 0 <= next < i }
  }
}

// Whether a visit is the owner's deed, or conveys to the grantor of the visit that it came from.
pub spec fn is_linked(
  visit: Visit,
  visits: [Visit],
  owner_deed: Deed,
  normalize: pure fn(Str) -> Text,
) -> Bool {
  next = visit.next else return visit.deed == owner_deed
  0 <= next < visits.size and normalize(visit.deed.grantee) == normalize(visits[next].deed.grantor)
}
