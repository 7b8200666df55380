// What stays true of the walk's numbers, lists and pending sources as it goes.

part of walk

// Visits and deeds point to each other.
spec fn numbers_agree(visits: [Visit], deeds: Map<Deed, Int?>) -> Bool {
  opaque
  (every position, visit in visits {
    visit.number < deeds.size
      and deeds.entry_list()[visit.number].key == visit.deed
      and deeds.value_at(visit.number) == position
  })
    and every number in 0..deeds.size {
      if deeds.value_at(number) is some(position) {
        0 <= position < visits.size and visits[position].number == number
      }
    }
}

// Each visit's list has the numbers of its sources.
spec fn lists_agree(visits: [Visit], deeds: Map<Deed, Int?>, lists: Map<List<Int>, ()>) -> Bool {
  opaque
  every visit in visits {
    visit.list < lists.size
      and are_numbers_of(lists.entry_list()[visit.list].key, visit.sources, deeds)
  }
}

// Each deed but the owner's was found as a source of some visit.
spec fn are_all_sources(deeds: Map<Deed, Int?>, visits: [Visit]) -> Bool {
  opaque
  every number in 1..deeds.size {
    any visit in visits { visit.sources.has(deeds.entry_list()[number].key) }
  }
}

spec fn are_numbers_of(numbers: [Int], sources: [Deed], deeds: Map<Deed, Int?>) -> Bool {
  numbers.size == sources.size and every at, number in numbers {
    0 <= number < deeds.size and deeds.entry_list()[number].key == sources[at]
  }
}

spec fn only_adds_deeds(was: Map<Deed, Int?>, now: Map<Deed, Int?>) -> Bool {
  was.size <= now.size and every number in 0..now.size {
    if number < was.size {
      now.entry_list()[number].key == was.entry_list()[number].key
        and now.value_at(number) == was.value_at(number)
    } else {
      now.value_at(number) is none
    }
  }
}

// Whether a step is to a deed that has no visit yet, from one that it's a source of.
spec fn Walk.can_take(self, step: Step) -> Bool {
  if step.number >= @deeds.size or @deeds.value_at(step.number) is not none { return false }
  next = step.next else return @visits.size == 0
  0 <= next < @visits.size and @visits[next].sources.has(@deeds.entry_list()[step.number].key)
}

// The walk's deeds are the owner's and the sources of its visits, once each.
proof fn deeds_are_those_met(walk: Walk) {
  spec met = walk.deeds.keys()
  claim met.size == walk.deeds.size and met.all_distinct(deed => deed)
  claim every visit in walk.visits {
    every source in visit.sources { met.has(source) }
  }

  claim every deed in met {
    deed == met[0] or any visit in walk.visits { visit.sources.has(deed) }
  }
}

// The visits and a step that can be taken all have different numbers.
proof fn some_deed_has_no_visit(walk: Walk, step: Step) {
  require walk.can_take(step)
  claim walk.visits.size < walk.deeds.size

  pigeonhole_in_range(walk.visits, visit => visit.number, 0, walk.deeds.size)
}

// Whether this is the walk `was` with one more visit.
spec fn Walk.has_added(self, was: Walk, step: Step, entries: Entries, sources: [Deed]) -> Bool {
  @search_date == was.search_date
    and step.number < was.deeds.size <= @deeds.size
    and @deeds.entry_list()[0].key == was.deeds.entry_list()[0].key
    and @visits.size == was.visits.size + 1
    and (every i, visit in was.visits { identical(@visits[i], visit) })
    and @visits[was.visits.size].deed == was.deeds.entry_list()[step.number].key
    and identical(@visits[was.visits.size].entries, entries)
    and @visits[was.visits.size].sources == sources
}

spec fn are_in_range(pending: [Untried], visits: [Visit]) -> Bool {
  every untried in pending {
    0 <= untried.position < visits.size
      and 0 <= untried.start <= untried.end <= visits[untried.position].sources.size
  }
}

spec fn is_pending(pending: [Untried], position: Int, at: Int) -> Bool {
  any untried in pending {
    untried.position == position and untried.start <= at < untried.end
  }
}

// No source is forgotten: each has been visited, or is still pending.
spec fn forgets_nothing(visits: [Visit], pending: [Untried]) -> Bool {
  opaque
  every position, visit in visits {
    every at, source in visit.sources {
      has_visit(visits, source) or is_pending(pending, position, at)
    }
  }
}

spec fn Walk.is_on_course(self, pending: [Untried], upcoming: Step?) -> Bool {
  step = upcoming else return is_complete(@visits)
  @can_take(step) and are_in_range(pending, @visits) and forgets_nothing(@visits, pending)
}

// The answer is kept for each recent visit that has no earlier source.
spec fn are_the_answers(answers: Answers, visits: [Visit], search_date: Date) -> Bool {
  opaque
  every visit in visits {
    if needs_its_answer(visit, search_date) { answers.holds(visit.number, visit.entries.deeds) }
  }
}

spec fn needs_its_answer(visit: Visit, search_date: Date) -> Bool {
  not period.is_forty_years_old(visit.deed.recorded, search_date)
    and every source in visit.sources { source.recorded >= visit.deed.recorded }
}
