// Walks back through the index from the owner's deed, and keeps what it meets.
import graph
import time { Date }
import ./period
import ./records { Deed, Entries, Notice }

pub type SearchError = deed_after_search_date | too_many_deeds(Int)

SearchError is Shown {
  fn text(self) -> Text {
    match self {
      :deed_after_search_date => "the owner's deed was recorded after the search date"
      :too_many_deeds(limit) => "the index led to more than {limit} deeds, which is max_deeds"
    }
  }
}

// A deed that the walk reached. `next` is the position of the visit that it came from, which is one
// step nearer to the owner. Only the owner's deed has none.
pub data Visit { deed: Deed, next: Int? }

// A deed that's too recent to be the root, and whose grantor has no deed on record. `unmatched` is
// whatever the lookup offered instead, oldest first: deeds to another name, or from after the
// search date.
pub data Gap { deed: Deed, unmatched: List<Deed> }

// Deeds that each lead back to all the others, oldest first. A grantor's deed to themselves can be
// a loop alone.
pub data Loop { deeds: List<Deed> }

pub data Walk {
  visits: List<Visit> = [],
  // The positions of each two visits where the first leads back to the second.
  links: List<(Int, Int)> = [],
  gaps: List<Gap> = [],
  notices: Set<Notice> = Set(),
}

// Visits every deed that an unbroken chain leads back to. It goes depth first, so that a chain
// takes in a sale and a sale back, where the shortest one would skip them.
//
// It goes behind a deed that's forty years old too, since one that was recorded later may lie
// there. But it leaves that until last, so that a chain doesn't pass through an old deed
// needlessly.
pub fn walk_back<E>(
  owner_deed: Deed,
  search_date: Date,
  lookup: readonly fn(Deed) -> Entries fails E,
  normalize: pure fn(Str) -> Text,
  max_deeds: Size,
) -> Walk fails E | SearchError {
  claim terminates
  claim if succeeds { points_backward(result.visits) }
  claim if succeeds {
    every visit in result.visits { is_linked(visit, result.visits, owner_deed, normalize) }
  }

  if owner_deed.recorded > search_date { fail SearchError.deed_after_search_date }

  var walk = Walk {}, positions = Map<Deed, Int>()
  var pending = Deque.of([Visit { deed: owner_deed, next: none }])
  while pending.pop_back() is some(visit) {
    decreases (max_deeds - walk.visits.size, pending.size)
    invariant walk.visits.size <= max_deeds
    invariant every _, each in positions { each < walk.visits.size }
    invariant points_backward(walk.visits)
    invariant every each in walk.visits { is_linked(each, walk.visits, owner_deed, normalize) }

    invariant every each in pending { is_linked(each, walk.visits, owner_deed, normalize) }

    position = positions.get_or_insert(visit.deed, walk.visits.size)
    if visit.next is some(next) { walk.links.push((next, position)) }
    if position < walk.visits.size { continue }
    if position >= max_deeds { fail SearchError.too_many_deeds(max_deeds) }

    entries = lookup(visit.deed)
    walk.notices.extend(entries.notices)
    sources = sources_of(visit.deed, entries.deeds, search_date, normalize)
    if period.is_forty_years_old(visit.deed.recorded, search_date) {
      for source in reverse sources { pending.push_front(Visit { deed: source, next: position }) }
    } else {
      if sources.is_empty() {
        walk.gaps.push(Gap { deed: visit.deed, unmatched: oldest_first(entries.deeds) })
      }

      for source in sources { pending.push_back(Visit { deed: source, next: position }) }
    }

    walk.visits.push(visit)
  }

  walk
}

// Returns the offered deeds that can come just before this one in a chain. The likeliest is last,
// and that's the latest one that was already on record.
fn sources_of(
  deed: Deed,
  offered: [Deed],
  search_date: Date,
  normalize: pure fn(Str) -> Text,
) -> List<Deed> {
  claim every source in result { normalize(source.grantee) == normalize(deed.grantor) }

  grantor = normalize(deed.grantor)
  offered
    .filter(source => source.recorded <= search_date and normalize(source.grantee) == grantor)
    .sorted_by(source => (source.recorded <= deed.recorded, source.order()))
}

// Returns the chain from the latest deed that's forty years old to the owner's deed. It's empty if
// the walk reached no such deed.
pub fn Walk.chain_from_root(self, search_date: Date) -> List<Deed> {
  proved require points_backward(@visits)

  // No deed that could be the root is passed over for an earlier one, or for none.
  claim every visit in @visits {
    if period.is_forty_years_old(visit.deed.recorded, search_date) {
      result.first() is some(root) and visit.deed.recorded <= root.recorded
    }
  }

  root = @root_position(search_date) else return []
  @path_to_owner(root).map(position => @visits[position].deed)
}

// Returns the positions of the visits from this one to the owner's.
fn Walk.path_to_owner(self, start: Int) -> List<Int> {
  proved require 0 <= start < @visits.size
  proved require points_backward(@visits)
  claim terminates
  claim result.size > 0 and result[0] == start
  claim every position in result { 0 <= position < @visits.size }
  claim every i in 1..result.size { @visits[result[i - 1]].next == result[i] }
  claim @visits[result[result.size - 1]].next is none

  var path: List<Int> = [start], position = start
  while @visits[position].next is some(next) {
    decreases position
    invariant path.size > 0 and path[0] == start and path[path.size - 1] == position

    path.push(next)
    position = next
  }

  path
}

fn Walk.root_position(self, search_date: Date) -> Int? {
  claim if result is some(root) {
    0 <= root < @visits.size and period.is_forty_years_old(@visits[root].deed.recorded, search_date)
  }

  claim every visit in @visits {
    if period.is_forty_years_old(visit.deed.recorded, search_date) {
      result is some(root) and visit.deed.recorded <= @visits[root].deed.recorded
    }
  }

  var root: Int? = none
  for position, visit in @visits {
    if not period.is_forty_years_old(visit.deed.recorded, search_date) { continue }
    if root is some(best) and visit.deed.recorded <= @visits[best].deed.recorded { continue }
    root = position
  }

  root
}

// Loops that share a deed are reported as one, since a few deeds can form a vast number of cycles.
pub fn Walk.loops(self) -> List<Loop> {
  leads_to = graph.Graph.from_edges(@visits.size, @links) else panic("links are between visits")
  var groups = Map<Int, List<Deed>>()
  for position, group in leads_to.cycles() {
    if group is some(number) {
      groups.get_or_insert(number, []).push(@visits[position].deed)
    }
  }

  groups.map((_, deeds) => Loop { deeds: oldest_first(deeds) })
}

fn oldest_first(deeds: [Deed]) -> List<Deed> {
  var sorted = deeds.sorted_by(deed => deed.order())
  sorted.dedup()
  sorted
}

// Each visit came from an earlier one, so following `next` can't go round in circles.
pub spec fn points_backward(visits: [Visit]) -> Bool {
  every i, visit in visits {
    if visit.next is some(next) { 0 <= next < i }
  }
}

// Whether a visit is the owner's deed, or conveys to the grantor of the visit that it came from.
pub spec fn is_linked(
  visit: Visit,
  visits: [Visit],
  owner_deed: Deed,
  normalize: pure fn(Str) -> Text,
) -> Bool {
  next = visit.next else return visit.deed == owner_deed
  0 <= next < visits.size and normalize(visit.deed.grantee) == normalize(visits[next].deed.grantor)
}
