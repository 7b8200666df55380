// The walk's record of each deed that it reached, and what the proofs know of those records.
import time { Date }
import ./lookups { ask, can_precede, is_earliest, leads_out }
import ./period
import ./records { Deed, Entries, Notice }

pub data Visit {
  deed: Deed,
  // The deed's place in `Walk.deeds`.
  number: Size,
  // The position of the visit that led to it, which is one step nearer to the owner. Only the
  // owner's deed has none.
  next: Int?,
  // The place of its sources in `Walk.source_lists`.
  list: Size,
  // What the lookup said of the deed, and the deeds in that answer that can come just before it.
  entries: ProofOnly<Entries>,
  sources: ProofOnly<List<Deed>>,
}

// Each visit but the first is to a source of an earlier one, so `next` can't go round in circles.
pub spec fn is_tree(visits: [Visit]) -> Bool {
  opaque
  every i, visit in visits {
    if visit.next is some(next) {
      0 <= next < i and visits[next].sources.has(visit.deed)
    } else {
      i == 0
    }
  }
}

pub spec fn has_visit(visits: [Visit], deed: Deed) -> Bool {
  any visit in visits { visit.deed == deed }
}

// Every source of every visit was visited too.
pub spec fn is_complete(visits: [Visit]) -> Bool {
  every visit in visits {
    every source in visit.sources { has_visit(visits, source) }
  }
}

// There's a visit for each lookup so far, with its answer, and for nothing else.
pub spec fn are_the_lookups(visits: [Visit]) -> Bool {
  (every visit in visits {
    any ask(deed, _) returned entries {
      identical(visit.deed, deed) and identical(visit.entries, entries)
    }
  })
    and every ask(deed, _) returned entries {
      any visit in visits {
        identical(visit.deed, deed) and identical(visit.entries, entries)
      }
    }
}

// A visit's sources are just the deeds in its answer that can come before it.
pub spec fn has_its_sources(
  visit: Visit,
  search_date: Date,
  normalize: pure fn(Str) -> Text,
) -> Bool {
  are_sources(visit.sources, visit.deed, visit.entries.deeds, search_date, normalize)
}

pub spec fn are_sources(
  sources: [Deed],
  deed: Deed,
  offered: [Deed],
  search_date: Date,
  normalize: pure fn(Str) -> Text,
) -> Bool {
  (every source in sources {
    offered.has(source) and can_precede(source, deed, search_date, normalize)
  })
    and every source in offered {
      if can_precede(source, deed, search_date, normalize) { sources.has(source) }
    }
}

// These are the notices in all the visits' answers, and no others.
pub spec fn are_the_notices(notices: Set<Notice>, visits: [Visit]) -> Bool {
  opaque
  (every visit in visits {
    every notice in visit.entries.notices { notices.has(notice) }
  })
    and every notice in notices {
      any visit in visits { visit.entries.notices.has(notice) }
    }
}

pub spec fn has_no_way_back(visit: Visit, search_date: Date) -> Bool {
  visit.sources.size == 0 and not period.is_forty_years_old(visit.deed.recorded, search_date)
}

// Whether these deeds have no way out: each source of one of them is among them.
pub spec fn is_closed(visits: [Visit], deeds: [Deed]) -> Bool {
  every visit in visits {
    if deeds.has(visit.deed) {
      every source in visit.sources { deeds.has(source) }
    }
  }
}

pub proof fn closed_if_none_leads_out(
  visits: [Visit],
  deeds: [Deed],
  search_date: Date,
  normalize: pure fn(Str) -> Text,
) {
  require every visit in visits { has_its_sources(visit, search_date, normalize) }
  claim is_closed(visits, deeds) == every visit in visits {
    not leads_out(deeds, visit.deed, visit.entries.deeds, search_date, normalize)
  }
}

// Whether these deeds have no way out, and a visit is to one from their earliest day.
pub spec fn is_trap(visits: [Visit], deeds: [Deed]) -> Bool {
  opaque
  is_closed(visits, deeds) and any visit in visits { is_earliest(visit.deed, deeds) }
}

// Whether each deed in a chain is a source of any visit to the next.
pub spec fn follows_sources(visits: [Visit], chain: [Deed]) -> Bool {
  every visit in visits {
    every i in 1..chain.size {
      if visit.deed == chain[i] { visit.sources.has(chain[i - 1]) }
    }
  }
}

// A complete walk that has the last deed of a chain has all the others.
pub proof fn chain_is_visited(visits: [Visit], chain: [Deed], at: Int) {
  require is_complete(visits), follows_sources(visits, chain)
  require 0 <= at < chain.size, has_visit(visits, chain[chain.size - 1])
  decreases chain.size - at
  claim has_visit(visits, chain[at])

  if at + 1 < chain.size { chain_is_visited(visits, chain, at + 1) }
}

// Whether these deeds lead from one that was visited back to itself, which is at both ends.
pub spec fn is_cycle(visits: [Visit], deeds: [Deed]) -> Bool {
  deeds.size > 1
    and deeds[0] == deeds[deeds.size - 1]
    and has_visit(visits, deeds[0])
    and follows_sources(visits, deeds)
}
