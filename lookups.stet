// Asks the caller's index, and has the words that claims use for what it answered.
import time { Date }
import ./period
import ./records { Deed, Entries, Notice }

// A claim can't name the calls of a parameter, so every lookup has to go through here.
pub fn ask<E>(deed: Deed, lookup: readonly fn(Deed) -> Entries fails E) -> Entries fails E {
  lookup(deed)
}

// The same goes for the ownership search's second lookup.
pub fn ask_onward<E>(
  deed: Deed,
  onward_lookup: readonly fn(Deed) -> List<Deed> fails E,
) -> List<Deed> fails E {
  onward_lookup(deed)
}

pub spec fn was_asked_about(deed: Deed) -> Bool {
  any ask(asked, _) returned _ { asked == deed }
}

// Whether the lookup's answer about `deed` had `source` in it.
pub spec fn was_offered(source: Deed, deed: Deed) -> Bool {
  any ask(asked, _) returned entries { asked == deed and entries.deeds.has(source) }
}

pub spec fn was_asked_onward(deed: Deed) -> Bool {
  any ask_onward(asked, _) returned _ { asked == deed }
}

pub spec fn was_filed(notice: Notice) -> Bool {
  any ask(_, _) returned entries { entries.notices.has(notice) }
}

// Whether `source` can come just before `deed` in a chain. Each way back ends at the first deed
// that's forty years old, so nothing comes before one of those.
pub spec fn can_precede(
  source: Deed,
  deed: Deed,
  search_date: Date,
  normalize: pure fn(Str) -> Text,
) -> Bool {
  not period.is_forty_years_old(deed.recorded, search_date)
    and links_to(source, deed, search_date, normalize)
}

// Whether `source` was on record and conveys to any of this deed's grantors.
spec fn links_to(
  source: Deed,
  deed: Deed,
  search_date: Date,
  normalize: pure fn(Str) -> Text,
) -> Bool {
  source.recorded <= search_date and shares_a_name(source, deed, normalize)
}

// Whether any grantee of `first` matches any grantor of `second`.
pub spec fn shares_a_name(first: Deed, second: Deed, normalize: pure fn(Str) -> Text) -> Bool {
  opaque
  is_among(normalize(first.grantee), second.grantor, second.co_grantors, normalize)
    or any grantee in first.co_grantees {
      is_among(normalize(grantee), second.grantor, second.co_grantors, normalize)
    }
}

// Whether a normalized name is on one side of a deed. A blank name is nobody's.
pub spec fn is_among(
  name: Str,
  first: Str,
  others: [Text],
  normalize: pure fn(Str) -> Text,
) -> Bool {
  name != "" and (normalize(first) == name or any other in others { normalize(other) == name })
}

// Whether a list has just the offered deeds that don't link to this one.
pub spec fn are_unmatched(
  listed: [Deed],
  deed: Deed,
  offered: [Deed],
  search_date: Date,
  normalize: pure fn(Str) -> Text,
) -> Bool {
  opaque
  (every each in listed {
    offered.has(each) and not links_to(each, deed, search_date, normalize)
  })
    and every each in offered {
      listed.has(each) or links_to(each, deed, search_date, normalize)
    }
}

pub spec fn is_unbroken(chain: [Deed], search_date: Date, normalize: pure fn(Str) -> Text) -> Bool {
  every i in 1..chain.size { can_precede(chain[i - 1], chain[i], search_date, normalize) }
}

// Whether the index has this chain, as far as the lookups show. A link only has to be in an answer
// if the search asked for it, so the search can't rule a chain out by not asking.
pub spec fn is_in_index(chain: [Deed]) -> Bool {
  every ask(deed, _) returned entries {
    every i in 1..chain.size {
      if deed == chain[i] { entries.deeds.has(chain[i - 1]) }
    }
  }
}

// Whether a deed is too recent to be the root, and nothing that was offered can come before it.
pub spec fn is_dead_end(
  deed: Deed,
  offered: [Deed],
  search_date: Date,
  normalize: pure fn(Str) -> Text,
) -> Bool {
  not period.is_forty_years_old(deed.recorded, search_date)
    and every source in offered { not can_precede(source, deed, search_date, normalize) }
}

// Whether a deed is one of these, and was offered a source that isn't.
pub spec fn leads_out(
  deeds: [Deed],
  deed: Deed,
  offered: [Deed],
  search_date: Date,
  normalize: pure fn(Str) -> Text,
) -> Bool {
  opaque
  deeds.has(deed) and any source in offered {
    can_precede(source, deed, search_date, normalize) and not deeds.has(source)
  }
}

// Whether a deed is one of these, and from their earliest day.
pub spec fn is_earliest(deed: Deed, deeds: [Deed]) -> Bool {
  deeds.has(deed) and every other in deeds { deed.recorded <= other.recorded }
}
