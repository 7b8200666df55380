// Walks back through the index from the owner's deed, and keeps what it meets.
import graph
import time { Date }
import ./period
import ./records { Deed, Entries, Notice }

pub type SearchError = deed_after_search_date | too_many_deeds(Int)

SearchError is Shown {
  fn text(self) -> Text {
    match self {
      :deed_after_search_date => "the owner's deed was recorded after the search date"
      :too_many_deeds(limit) => "the index led to more than {limit} deeds, which is max_deeds"
    }
  }
}

// A deed that the walk reached. `next` is the position of the visit that it came from, which is one
// step nearer to the owner. Only the owner's deed has none.
pub data Visit { deed: Deed, next: Int? }

// A deed that's too recent to be the root, and whose grantor has no deed on record. `unmatched` is
// whatever the lookup offered instead, oldest first: deeds to another name, or from after the
// search date.
pub data Gap { deed: Deed, unmatched: List<Deed> }

// Deeds that each lead back to all the others, oldest first. A grantor's deed to themselves can be
// a loop alone.
pub data Loop { deeds: List<Deed> }

pub data Walk {
  visits: List<Visit> = [],
  // The positions of each two visits where the first leads back to the second.
  links: List<(Int, Int)> = [],
  gaps: List<Gap> = [],
  notices: Set<Notice> = Set(),
}

// Visits every deed that an unbroken chain leads back to, without going behind one that's forty
// years old. It goes depth first, so that a chain takes in a sale and a sale back, where the
// shortest one would skip them.
pub fn walk_back<E>(
  owner_deed: Deed,
  search_date: Date,
  lookup: readonly fn(Deed) -> Entries fails E,
  normalize: pure fn(Str) -> Text,
  max_deeds: Size,
) -> Walk fails E | SearchError {
  if owner_deed.recorded > search_date { fail SearchError.deed_after_search_date }

  var walk = Walk {}, positions = Map<Deed, Int>()
  var pending: List<Visit> = [Visit { deed: owner_deed, next: none }]
  while pending.pop() is some(visit) {
    position = positions.get_or_insert(visit.deed, walk.visits.size)
    if visit.next is some(next) { walk.links.push((next, position)) }
    if position < walk.visits.size { continue }
    if position >= max_deeds { fail SearchError.too_many_deeds(max_deeds) }

    // Even a root is looked up, since it may be the only deed that brings the notices.
    entries = lookup(visit.deed)
    walk.notices.extend(entries.notices)
    if not period.is_forty_years_old(visit.deed.recorded, search_date) {
      sources = sources_of(visit.deed, entries.deeds, search_date, normalize)
      if sources.is_empty() {
        walk.gaps.push(Gap { deed: visit.deed, unmatched: oldest_first(entries.deeds) })
      }

      for source in take sources { pending.push(Visit { deed: source, next: position }) }
    }

    walk.visits.push(visit)
  }

  walk
}

// Returns the offered deeds that can come just before this one in a chain. The likeliest is last,
// and that's the latest one that was already on record.
fn sources_of(
  deed: Deed,
  offered: [Deed],
  search_date: Date,
  normalize: pure fn(Str) -> Text,
) -> List<Deed> {
  grantor = normalize(deed.grantor)
  offered
    .filter(source => source.recorded <= search_date and normalize(source.grantee) == grantor)
    .sorted_by(source => (source.recorded <= deed.recorded, source.order()))
}

// Returns the chain from the latest deed that's forty years old to the owner's deed. It's empty if
// the walk reached no such deed.
pub fn Walk.chain_from_root(self, search_date: Date) -> List<Deed> {
  var chain = List<Deed>(), next = @root_position(search_date)
  while next is some(position) {
    chain.push(@visits[position].deed)
    next = @visits[position].next
  }

  chain
}

fn Walk.root_position(self, search_date: Date) -> Int? {
  var root: Int? = none
  for position, visit in @visits {
    if not period.is_forty_years_old(visit.deed.recorded, search_date) { continue }
    if root is some(best) and visit.deed.recorded <= @visits[best].deed.recorded { continue }
    root = position
  }

  root
}

// Loops that share a deed are reported as one, since a few deeds can form a vast number of cycles.
pub fn Walk.loops(self) -> List<Loop> {
  leads_to = graph.Graph.from_edges(@visits.size, @links) else panic("links are between visits")
  var groups = Map<Int, List<Deed>>()
  for position, group in leads_to.cycles() {
    if group is some(number) {
      groups.get_or_insert(number, []).push(@visits[position].deed)
    }
  }

  groups.map((_, deeds) => Loop { deeds: oldest_first(deeds) })
}

fn oldest_first(deeds: [Deed]) -> List<Deed> {
  var sorted = deeds.sorted_by(deed => deed.order())
  sorted.dedup()
  sorted
}
