// Finds the gaps among the deeds that a walk reached.

part of walk

// A deed that's too recent to be the root, where the trail stops. Either none of its grantors has a
// deed on record, or it's from the earliest day of a loop with no way out. `unmatched` is whatever
// the lookup offered that doesn't link to it, oldest first: deeds to other names or to none, or
// from after the search date.
pub data Gap { deed: Deed, unmatched: List<Deed> }

pub fn Walk.gaps(self, loops: [Loop], normalize: pure fn(Str) -> Text) -> List<Gap> {
  claim terminates
  claim every visit in @visits {
    if has_no_way_back(visit, @search_date) {
      any gap in result { gap.deed == visit.deed }
    }
  }

  claim every each in loops {
    every deed in each.deeds {
      if is_closed(@visits, each.deeds)
          and is_earliest(deed, each.deeds)
          and has_visit(@visits, deed)
          and not period.is_forty_years_old(deed.recorded, @search_date) {
        any gap in result { gap.deed == deed }
      }
    }
  }

  claim if any each in loops { is_trap(@visits, each.deeds) } {
    result.size > 0
      or any visit in @visits { period.is_forty_years_old(visit.deed.recorded, @search_date) }
  }

  claim every gap in result {
    not period.is_forty_years_old(gap.deed.recorded, @search_date)
  }

  claim every gap in result {
    (any visit in @visits {
      visit.deed == gap.deed and has_no_way_back(visit, @search_date)
    })
      or any each in loops {
        is_closed(@visits, each.deeds) and is_earliest(gap.deed, each.deeds)
      }
  }

  claim every gap in result {
    any visit in @visits {
      visit.deed == gap.deed
        and are_unmatched(gap.unmatched, visit.deed, visit.entries.deeds, @search_date, normalize)
    }
  }

  loop_starts = @starts_of_closed(loops)
  var gaps = List<Gap>()
  for position, visit in @visits {
    invariant every done in @visits[..position] {
      if not period.is_forty_years_old(done.deed.recorded, @search_date)
          and (done.sources.size == 0 or loop_starts.has(done.deed)) {
        any gap in gaps { gap.deed == done.deed }
      }
    }

    if period.is_forty_years_old(visit.deed.recorded, @search_date) { continue }
    if not @has_sources(visit) or loop_starts.has(visit.deed) {
      gaps.push(Gap { deed: visit.deed, unmatched: @unmatched(visit, normalize) })
    }
  }

  prove every deed in loop_starts {
    if has_visit(@visits, deed) and not period.is_forty_years_old(deed.recorded, @search_date) {
      any gap in gaps { gap.deed == deed }
    }
  }

  prove every each in loops {
    every deed in each.deeds {
      if is_closed(@visits, each.deeds) and is_earliest(deed, each.deeds) { loop_starts.has(deed) }
    }
  }

  gaps
}

// Whether a deed could be a gap, as far as its date and its own sources show. An earlier source is
// either in its loop or a way out of it.
fn may_be_gap(deed: Deed, sources: [read Deed], search_date: Date) -> Bool {
  not period.is_forty_years_old(deed.recorded, search_date)
    and sources.all(source => source.recorded >= deed.recorded)
}

fn Walk.has_sources(self, visit: Visit) -> Bool {
  proved require @visits.has(visit)
  claim result == (visit.sources.size > 0)

  not @source_lists.key_at(visit.list).is_empty()
}

// Returns the deeds from the earliest day of each loop that has no way out.
fn Walk.starts_of_closed(self, loops: [Loop]) -> Set<Deed> {
  claim every deed: Deed {
    result.has(deed) == any each in loops {
      is_closed(@visits, each.deeds) and is_earliest(deed, each.deeds)
    }
  }

  var starts = Set<Deed>()
  for each in loops {
    if @has_way_out(each.deeds) { continue }
    earliest = each.deeds.map(deed => deed.recorded).min()
    starts.extend(each.deeds.filter(deed => deed.recorded == earliest))
  }

  starts
}

fn Walk.has_way_out(self, deeds: [Deed]) -> Bool {
  claim result == not is_closed(@visits, deeds)

  numbers = Set.of(deeds.filter_map(deed => @deeds.position(deed)))
  prove every number in 0..@deeds.size { numbers.has(number) == deeds.has(@deeds.key_at(number)) }
  for number in numbers {
    invariant every visit in @visits {
      if deeds.has(visit.deed) and not _rest.has(visit.number) {
        every source in visit.sources { deeds.has(source) }
      }
    }

    position = @deeds.value_at(number) else continue
    if not @are_sources_among(@visits[position], numbers) { return true }
  }

  false
}

fn Walk.are_sources_among(self, visit: Visit, numbers: Set<Int>) -> Bool {
  proved require @visits.has(visit)
  claim result == every source in visit.sources {
    @deeds.position(source) is some(number) and numbers.has(number)
  }

  @source_lists.key_at(visit.list).all(source => numbers.has(source))
}

fn Walk.unmatched(self, visit: Visit, normalize: pure fn(Str) -> Text) -> List<Deed> {
  proved require @visits.has(visit) and needs_its_answer(visit, @search_date)
  claim are_unmatched(result, visit.deed, visit.entries.deeds, @search_date, normalize)

  grantors = Names.grantors_of(visit.deed, normalize)
  var deeds = @answers.get(visit.number) else panic("each gap's answer was kept")
  deeds.retain(deed => not conveys_to(grantors, deed, @search_date, normalize))

  // Otherwise each gap in a dense loop would hold room for all the loop's deeds.
  deeds.shrink_to_fit()
  oldest_first(deeds)
}
