// Why a walk's visits show what the search claims of its lookups. A lemma can't ask about calls, so
// these speak of the answers that the visits kept, which `walk_back` claims are the lookups'.

part of titleroot

import ../visits {
  Visit, chain_is_visited, closed_if_none_leads_out, follows_sources, has_its_sources,
  has_no_way_back, has_visit, is_closed,
}

// `is_in_index`, by the visits' answers.
spec fn is_in_answers(visits: [Visit], chain: [Deed]) -> Bool {
  every visit in visits {
    every i in 1..chain.size {
      if visit.deed == chain[i] { visit.entries.deeds.has(chain[i - 1]) }
    }
  }
}

proof fn visits_follow_answers(
  visits: [Visit],
  search_date: Date,
  normalize: pure fn(Str) -> Text,
) {
  require visits.size > 0, is_complete(visits)
  require every visit in visits { has_its_sources(visit, search_date, normalize) }

  // The walk follows every unbroken chain, and has the first deed of each that ends at the owner's.
  claim every chain: List<Deed> {
    if is_in_answers(visits, chain) and is_unbroken(chain, search_date, normalize) {
      follows_sources(visits, chain)
    }
  }

  claim every chain: List<Deed> {
    if chain.last() == visits[0].deed and follows_sources(visits, chain) {
      has_visit(visits, chain[0])
    }
  } by {
    chain_is_visited(visits, chain, 0)
  }

  claim every visit in visits {
    every source in visit.entries.deeds {
      if can_precede(source, visit.deed, search_date, normalize) { has_visit(visits, source) }
    }
  }

  // A visit's sources show whether it's a dead end, and whether a loop has a way out.
  claim every visit in visits {
    has_no_way_back(visit, search_date)
      == is_dead_end(visit.deed, visit.entries.deeds, search_date, normalize)
  }

  claim every each: Loop {
    is_closed(visits, each.deeds) == every visit in visits {
      not leads_out(each.deeds, visit.deed, visit.entries.deeds, search_date, normalize)
    }
  } by {
    closed_if_none_leads_out(visits, each.deeds, search_date, normalize)
  }
}

proof fn notices_are_the_answers(found: Walk) {
  spec notices = found.notices.keys()
  claim every visit in found.visits {
    every notice in visit.entries.notices { notices.has(notice) }
  }

  claim every notice in notices {
    any visit in found.visits { visit.entries.notices.has(notice) }
  }
}
