import ./samples { deed, ignore_case, search_in, today }
import ./titleroot { search }

test "a clean chain has no gaps or loops, though the records end behind its root" {
  deeds = [deed("Xia", "Ann", "1940"), deed("Ann", "Bob", "1970"), deed("Bob", "Cy", "2010")]
  report = search_in(deeds)
  expect report.gaps.is_empty() and report.loops.is_empty()
}

test "a loop through the root isn't met" {
  deeds = [deed("Bob", "Ann", "1940"), deed("Ann", "Bob", "1970"), deed("Bob", "Cy", "2010")]
  report = search_in(deeds)
  expect report.chain == deeds[1..] and report.gaps.is_empty()
  expect report.loops.is_empty()
}

test "a gap names the deed where the trail stopped" {
  last = deed("Bob", "Cy", "1990")
  report = search_in([deed("Xia", "Ann", "1970"), last, deed("Cy", "Dee", "2010")])
  expect report.root is none and report.gaps == [Gap { deed: last, unmatched: [] }]
}

test "a gap lists what the lookup offered instead" {
  owner = deed("Bob", "Cy", "2010")
  misspelled = deed("Ann", "Bobb", "1970")
  mistyped = deed("Ann", "Bob", "2070")
  entries = Entries { deeds: [mistyped, misspelled, mistyped], notices: [] }
  report = search(owner, today(), _ => entries, ignore_case)
  expect report.gaps == [Gap { deed: owner, unmatched: [misspelled, mistyped] }]
}

test "a gap on another branch is reported beside the root" {
  stray = deed("Stray", "Bob", "1990")
  deeds = [stray, deed("Ann", "Dee", "1970"), deed("Dee", "Bob", "2000"), deed("Bob", "Cy", "2010")]
  report = search_in(deeds)
  expect report.chain == deeds[1..] and report.gaps.map(gap => gap.deed) == [stray]
}

test "gaps are in the order that they were met" {
  earlier = deed("Ann", "Bob", "1990")
  later = deed("Xia", "Bob", "2000")
  late = deed("Yan", "Bob", "2020")
  report = search_in([earlier, later, late, deed("Bob", "Cy", "2010")])
  expect report.gaps.map(gap => gap.deed) == [later, earlier, late]
}

test "a cycle with no way out is a loop and a gap, and leaves no root" {
  cycle = [deed("Ann", "Bob", "1990"), deed("Bob", "Cy", "1995"), deed("Cy", "Ann", "2000")]
  report = search_in([cycle[2], cycle[0], cycle[1], deed("Ann", "Dee", "2010")])
  expect report.root is none and report.gaps == [Gap { deed: cycle[0], unmatched: [] }]
  expect report.loops == [Loop { deeds: cycle }]
}

test "a loop's gap is beside the root, and among the other gaps in the order that they were met" {
  root = deed("Ann", "Cy", "1970")
  strays = [deed("Xia", "Cy", "1990"), deed("Yan", "Cy", "2005")]
  own = deed("Bob", "Bob", "1995")
  owner = deed("Cy", "Dee", "2010")
  report = search_in([root, strays[0], strays[1], own, deed("Bob", "Cy", "2000"), owner])
  expect report.chain == [root, owner]
  expect report.gaps.map(gap => gap.deed) == [strays[1], own, strays[0]]
}

test "a loop whose way out leads to a gap has none of its own" {
  last = deed("Ann", "Bob", "2005")
  report = search_in([last, deed("Bob", "Bob", "1995"), deed("Bob", "Cy", "2010")])
  expect report.loops.size == 1 and report.gaps.map(gap => gap.deed) == [last]
}

test "a deed that leads back to itself is a loop" {
  own = deed("Ann", "ANN", "2010")
  expect search_in([own]).loops == [Loop { deeds: [own] }]
}

test "separate loops are reported separately, and don't hide the root" {
  deeds = [
    deed("Ann", "Bob", "1970"),
    deed("Bob", "Trust", "1995"),
    deed("Trust", "Bob", "2000"),
    deed("Bob", "Cy", "2005"),
    deed("Cy", "Cy", "2010"),
  ]

  report = search_in(deeds)
  expect report.chain == deeds
  expect report.loops == [Loop { deeds: [deeds[4]] }, Loop { deeds: [deeds[1], deeds[2]] }]
}

test "a dense loop's edges are kept once, and not once for each deed" {
  deeds = List.filled_by(50, i => Deed { ..deed("Ann", "Ann", "{1990 + i / 2}"), id: "{i}" })
  walk = walk_back(deeds[49], today(), _ => Entries { deeds, notices: [] }, ignore_case, 50)
  expect walk.source_lists.size == 1 and walk.edges().size == 100
}

test "no answer is kept for an old deed, or for one with an earlier source" {
  deeds = [deed("Ann", "Bob", "1970"), deed("Xia", "Bob", "1990"), deed("Bob", "Cy", "2010")]
  walk = walk_back(deeds[2], today(), _ => Entries { deeds, notices: [] }, ignore_case, 3)
  kept = deeds.map(each => walk.answers.get(walk.deeds.position(each) else panic("it was met")))
  expect kept[0] is none and kept[1] == deeds and kept[2] is none
}

test "two branches that meet again aren't a loop" {
  report = search_in([
    deed("Ann", "Bob", "1970"),
    deed("Bob", "Cy", "1990"),
    deed("Cy", "Dee", "2000"),
    deed("Cy", "Dee", "2001"),
    deed("Dee", "Eve", "2010"),
  ])

  expect report.chain.size == 4 and report.loops.is_empty()
}
