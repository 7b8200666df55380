// Finds the loops among the deeds that a walk reached.

part of walk

// Deeds that each lead back to all the others, oldest first. A grantor's deed to themselves can be
// a loop alone.
pub data Loop { deeds: List<Deed> }

// Loops that share a deed are reported as one, since a few deeds can form a vast number of cycles.
pub fn Walk.loops(self) -> List<Loop> {
  proved require @visits.size > 0 and is_complete(@visits)
  claim terminates

  // A trail that never runs out has to end up in a loop with no way out.
  claim if every visit in @visits { visit.sources.size > 0 } {
    any each in result { is_trap(@visits, each.deeds) }
  }

  claim every each in result {
    every deed in each.deeds { has_visit(@visits, deed) }
  }

  claim every cycle: List<Deed> {
    if is_cycle(@visits, cycle) {
      any each in result {
        every deed in cycle { each.deeds.has(deed) }
      }
    }
  }

  components = @components()
  groups = @group_by_cycle(components)
  proof if every visit in @visits { visit.sources.size > 0 } {
    lowest_group_is_closed(self, components, groups)
  }

  prove every cycle: List<Deed> {
    if is_cycle(@visits, cycle) {
      groups.get(@component_of(cycle[0], components)) is some(group)
        and every deed in cycle { group.has(deed) }
    }
  } by {
    cycle_is_one_component(self, components, cycle)
  }

  loops = as_loops(groups)
  prove every _, group in groups {
    every each in loops {
      if have_same_deeds(each.deeds, group) and is_trap(@visits, group) {
        is_trap(@visits, each.deeds)
      }
    }
  }

  loops
}

// Numbers the components of a graph whose nodes are the deeds, and then the lists of sources.
fn Walk.components(self) -> List<Int> {
  claim terminates
  claim @never_rises_to_sources(result)

  number_components(@deeds.size + @source_lists.size, @edges())
}

// A deed leads to its list, and a list to its deeds, so a list's edges are there once however it's
// shared.
fn Walk.edges(self) -> List<(Int, Int)> {
  claim every visit in @visits { result.has((visit.number, @deeds.size + visit.list)) }
  claim every list in 0..@source_lists.size {
    every source in @source_lists.key_at(list) { result.has((@deeds.size + list, source)) }
  }

  var edges = List<(Int, Int)>()
  for visit in @visits { edges.push((visit.number, @deeds.size + visit.list)) }
  for list in 0..@source_lists.size {
    for source in @source_lists.key_at(list) { edges.push((@deeds.size + list, source)) }
  }

  edges
}

// A deed is on a cycle if its own list of sources leads back to it.
fn Walk.group_by_cycle(self, components: [Int]) -> Map<Int, List<Deed>> {
  proved require components.size == @deeds.size + @source_lists.size
  claim @are_the_groups(result, components)

  var groups = Map<Int, List<Deed>>()
  for visit in @visits {
    component = components[visit.number]
    if component == components[@deeds.size + visit.list] {
      groups.get_or_insert(component, []).push(visit.deed)
    }
  }

  groups
}

fn as_loops(groups: Map<Int, List<Deed>>) -> List<Loop> {
  claim result.size == groups.size
  claim every _, group in groups {
    any each in result { have_same_deeds(each.deeds, group) }
  }

  claim every each in result {
    any _, group in groups { have_same_deeds(each.deeds, group) }
  }

  groups.map((_, deeds) => Loop { deeds: oldest_first(deeds) })
}
