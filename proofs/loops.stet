// Why each cycle ends up in a loop: a source's component is never higher than its deed's, so the
// components can't change on the way round.

part of walk

spec fn Walk.component_of(self, deed: Deed, components: [Int]) -> Int {
  number = @deeds.position(deed) else return 0
  components.get(number) else 0
}

spec fn Walk.is_on_cycle(self, visit: Visit, components: [Int]) -> Bool {
  components.get(visit.number) == components.get(@deeds.size + visit.list)
}

spec fn Walk.never_rises_to_sources(self, components: [Int]) -> Bool {
  components.size == @deeds.size + @source_lists.size and every visit in @visits {
    visit.number < @deeds.size
      and visit.list < @source_lists.size
      and @component_of(visit.deed, components) == components[visit.number]
      and components[@deeds.size + visit.list] <= components[visit.number]
      and every source in visit.sources {
        @component_of(source, components) <= components[@deeds.size + visit.list]
      }
  }
}

// Each group has just the deeds of its component that are on a cycle.
spec fn Walk.are_the_groups(self, groups: Map<Int, List<Deed>>, components: [Int]) -> Bool {
  (every visit in @visits {
    if @is_on_cycle(visit, components) {
      groups.get(components.get(visit.number) else 0) is some(group) and group.has(visit.deed)
    }
  })
    and every component, group in groups {
      every deed in group {
        any visit in @visits {
          visit.deed == deed and components.get(visit.number) == component
        }
      }
    }
}

spec fn have_same_deeds(a: [Deed], b: [Deed]) -> Bool {
  (every deed in a { b.has(deed) }) and every deed in b { a.has(deed) }
}

// The visits with the lowest component have nowhere lower to lead.
proof fn lowest_group_is_closed(walk: Walk, components: [Int], groups: Map<Int, List<Deed>>) {
  require walk.visits.size > 0, is_complete(walk.visits), walk.never_rises_to_sources(components)
  require walk.are_the_groups(groups, components)
  require every visit in walk.visits { visit.sources.size > 0 }
  require every component in components { Int.min_value() <= component <= Int.max_value() }
  claim any _, group in groups { is_trap(walk.visits, group) }

  if walk.visits.min_by(visit => components.get(visit.number) else 0) is some(lowest) {
    spec low = components[lowest.number]
    prove every visit in walk.visits {
      if components[visit.number] == low { walk.is_on_cycle(visit, components) }
    } by {
      prove has_visit(walk.visits, visit.sources[0])
    }

    if groups.get(low) is some(group) {
      if group.min_by(deed => deed.recorded) is some(first) {
        prove is_earliest(first, group) and has_visit(walk.visits, first)
      }
    }
  }
}

proof fn chain_never_falls(walk: Walk, components: [Int], chain: [Deed], from: Int, to: Int) {
  require walk.never_rises_to_sources(components), follows_sources(walk.visits, chain)
  require 0 <= from <= to < chain.size, every deed in chain { has_visit(walk.visits, deed) }
  decreases to - from
  claim walk.component_of(chain[from], components) <= walk.component_of(chain[to], components)

  if from < to {
    chain_never_falls(walk, components, chain, from, to - 1)
    prove has_visit(walk.visits, chain[to])
  }
}

proof fn cycle_is_one_component(walk: Walk, components: [Int], cycle: [Deed]) {
  require is_complete(walk.visits),
    walk.never_rises_to_sources(components),
    is_cycle(walk.visits, cycle)
  claim every deed in cycle {
    any visit in walk.visits {
      visit.deed == deed
        and walk.is_on_cycle(visit, components)
        and components[visit.number] == walk.component_of(cycle[0], components)
    }
  }

  prove every i in 0..cycle.size { has_visit(walk.visits, cycle[i]) } by {
    chain_is_visited(walk.visits, cycle, i)
  }

  prove every i in 0..cycle.size {
    walk.component_of(cycle[i], components) == walk.component_of(cycle[0], components)
  } by {
    chain_never_falls(walk, components, cycle, 0, i)
    chain_never_falls(walk, components, cycle, i, cycle.size - 1)
  }

  prove every i in 1..cycle.size {
    every visit in walk.visits {
      if visit.deed == cycle[i] { walk.is_on_cycle(visit, components) }
    }
  } by {
    prove walk.component_of(cycle[i - 1], components) == walk.component_of(cycle[i], components)
  }
}
