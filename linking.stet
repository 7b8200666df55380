// Decides which deeds link. A deed links to the next when any of its grantees matches any of that
// one's grantors. The earlier in the chain is then a source of the next, which is its follower.
// The claims have their own words for this, in lookups.stet.
import time { Date }
import ./names { Names }
import ./period
import ./records { Deed, borrowed_oldest_first }
import ./visits { are_sources }

// Returns the offered deeds that can come just before this one in a chain, oldest first.
pub fn sources_of(
  deed: Deed,
  offered: [Deed],
  search_date: Date,
  normalize: pure fn(Str) -> Text,
) -> List<read Deed> {
  from offered
  claim are_sources(result, deed, offered, search_date, normalize)

  // An index can't tell a late recording from a stray deed, so the way back ends at an old one.
  if period.is_forty_years_old(deed.recorded, search_date) { return [] }

  grantors = Names.grantors_of(deed, normalize)
  var sources = List<read Deed>()
  for at, source in offered {
    invariant are_sources(sources, deed, offered[..at], search_date, normalize)

    if conveys_to(grantors, source, search_date, normalize) { sources.push(source) }
  }

  borrowed_oldest_first(sources)
}

// Returns the offered deeds that were on record and that this one links to, in the order offered.
pub fn followers_of(
  deed: Deed,
  take offered: List<Deed>,
  search_date: Date,
  normalize: pure fn(Str) -> Text,
) -> List<Deed> {
  grantees = Names.grantees_of(deed, normalize)
  offered.retain(
    next => next.recorded <= search_date
      and grantees.has_any(next.grantor, next.co_grantors, normalize)
  )
  offered
}

// Whether a deed was on record, and is to any of these names.
pub fn conveys_to(
  names: Names,
  deed: Deed,
  search_date: Date,
  normalize: pure fn(Str) -> Text,
) -> Bool {
  deed.recorded <= search_date and names.has_any(deed.grantee, deed.co_grantees, normalize)
}
