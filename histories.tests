// Whole reports for short histories that an examiner gave, with each deed known by its number.
import ./samples { deed, ignore_case, notice, today }
import ./titleroot {
  Deed, Entries, HoldingTooFine, InvalidPlaces, Report, ShortDeed, search,
  search_ownership_in_decimals,
}
import ./whole_index { asked_onward, decimals_from, ownership_from, report_from }

// A report by its deeds' numbers. Each gap comes with what it lists as offered instead.
data Summary {
  root: Int? = none,
  chain: List<Int> = [],
  preserved: List<Text> = [],
  gaps: List<(Int, List<Int>)> = [],
  loops: List<List<Int>> = [],
  out_of_order: List<(Int, Int)> = [],
}

fn number(of: Deed) -> Int { of.id.to_int() else panic("ids are numbers") }

fn summary(report: Report) -> Summary {
  Summary {
    root: report.root.map(root => number(root)),
    chain: report.chain.map(number),
    preserved: report.preserved.map(each => each.interest),
    gaps: report.gaps.map(gap => (number(gap.deed), gap.unmatched.map(number))),
    loops: report.loops.map(each => each.deeds.map(number)),
    out_of_order: report.out_of_order.map(link => (number(link.first), number(link.second))),
  }
}

// Numbers the deeds from 1.
fn numbered(deeds: [Deed]) -> List<Deed> {
  List.filled_by(deeds.size, i => Deed { ..deeds[i], id: "{i + 1}" })
}

// Searches from the last deed, with a lookup that offers them all each time.
fn searched(listed: [Deed]) -> Summary {
  deeds = numbered(listed)
  summary(report_from(deeds[deeds.size - 1], deeds))
}

test "a deed back to an earlier owner isn't the root of someone who takes nothing through it" {
  expect searched([
    deed("Ann", "Bob", "1970"),
    deed("Bob", "Cy", "1980"),
    deed("Cy", "Ann", "1985"),
    deed("Cy", "Dee", "2010"),
  ]) == Summary { root: 2, chain: [2, 4] }
}

test "a stray deed to someone who sold long ago isn't the root" {
  expect searched([
    deed("Ann", "Bob", "1950"),
    deed("Bob", "Cy", "1970"),
    deed("Zed", "Ann", "1985"),
    deed("Cy", "Dee", "2010"),
  ]) == Summary { root: 2, chain: [2, 4] }
}

data BehindTheRoot {}

test "the deeds behind the root aren't asked about or counted, and aren't gaps" {
  deeds = numbered([
    deed("Ann", "Bob", "1950"),
    deed("Bob", "Cy", "1970"),
    deed("Zed", "Ann", "2015"),
    deed("Cy", "Dee", "2010"),
  ])

  report = search(deeds[3], today(), from => {
    if number(from) is (1 | 3) { fail BehindTheRoot {} }
    Entries { deeds, notices: [notice("Mineral rights", "2001")] }
  }, ignore_case, max_deeds: 2)

  expect summary(report) == Summary { root: 2, chain: [2, 4], preserved: ["Mineral rights"] }
}

test "a deed that was recorded late doesn't replace the root that it leads to" {
  expect searched([
    deed("Ann", "Bob", "1985"),
    deed("Bob", "Cy", "1980"),
    deed("Cy", "Dee", "2010"),
  ]) == Summary { root: 2, chain: [2, 3] }
}

test "a loop with no way out has a gap at its earliest deed, which shows the misspelled one" {
  expect searched([
    deed("Ann", "Bobb", "1970"),
    deed("Bob", "Trust", "1995"),
    deed("Trust", "Bob", "2000"),
    deed("Bob", "Cy", "2010"),
  ]) == Summary { gaps: [(2, [1, 2, 4])], loops: [[2, 3]] }
}

test "each of such a loop's deeds from its earliest day is a gap, in the order that they were met" {
  expect searched([
    deed("Ann", "Bobb", "1970"),
    deed("Bob", "Trust", "2000"),
    deed("Trust", "Bob", "2000"),
    deed("Bob", "Cy", "2010"),
  ]) == Summary { gaps: [(3, [1, 3, 4]), (2, [1, 2, 4])], loops: [[2, 3]] }
}

test "a loop with a way out has no gap" {
  expect searched([
    deed("Ann", "Bob", "1970"),
    deed("Bob", "Trust", "1995"),
    deed("Trust", "Bob", "2000"),
    deed("Bob", "Cy", "2010"),
  ]) == Summary { root: 1, chain: [1, 2, 3, 4], loops: [[2, 3]] }
}

test "a grantor's deed to himself is a gap, if he has no other" {
  expect searched([
    deed("Ann", "Bobb", "1970"),
    deed("Bob", "Bob", "1995"),
    deed("Bob", "Cy", "2010"),
  ]) == Summary { gaps: [(2, [1, 3])], loops: [[2]] }
}

test "a deed with no grantee doesn't link to one with no grantor" {
  expect searched([deed("Ann", each(" ", ""), "1970"), deed(each("", " "), "Cy", "2010")])
    == Summary { gaps: [(2, [1, 2])] }
}

test "a deed with no names isn't a loop, and lists itself as offered instead" {
  expect searched([deed(" ", " ", "2010")]) == Summary { gaps: [(1, [1])] }
}

test "a deed that was recorded after the next one still links, and is listed as out of order" {
  expect searched([
    deed("Zed", "Ann", "1970"),
    deed("Ann", "Bob", "2020"),
    deed("Bob", "Cy", "1990"),
    deed("Cy", "Dee", "2010"),
  ]) == Summary { root: 1, chain: [1, 2, 3, 4], out_of_order: [(2, 3)] }
}

// An ownership search by its deeds' numbers. A holding is a name, a share and a root.
data Owners {
  report: Summary,
  holdings: List<(Text, Text, Int)> = [],
  unaccounted: Text = "0",
  short: List<(Int, Text)> = [],
}

// Searches from the last deed. The shares are fractions, or decimals if there are `places`.
fn owners(deeds: [Deed], places: Int? = none, max_deeds: Size = 100) -> Owners {
  owner = deeds[deeds.size - 1]
  if places is some(count) {
    found = decimals_from(owner, deeds, count, max_deeds)
    holdings = found.holdings.map(each => (each.name, "{each.share}", number(each.root)))
    return Owners.of(found.report, holdings, "{found.unaccounted}", found.short_deeds)
  }

  exact = ownership_from(owner, deeds, max_deeds)
  holdings = exact.holdings.map(each => (each.name, "{each.share}", number(each.root)))
  Owners.of(exact.report, holdings, "{exact.unaccounted}", exact.short_deeds)
}

fn Owners.of(
  report: Report,
  holdings: [(Text, Text, Int)],
  unaccounted: Str,
  short: [ShortDeed],
) -> Owners {
  Owners {
    report: summary(report),
    holdings,
    unaccounted,
    short: short.map(each => (number(each.deed), "{each.conveyed}")),
  }
}

fn numbers_asked_onward() -> List<Int> { asked_onward().map(number).sorted() }

test "a co-owner who never signed still holds her half" {
  deeds = numbered([
    deed("Ann", "Bob", "1970"),
    deed("Bob", "Bob&Sue", "1990"),
    deed("Bob", "Cy", "2010"),
  ])
  expect owners(deeds) == Owners {
    report: Summary { root: 1, chain: [1, 2, 3], loops: [[2]] },
    holdings: [("cy", "1/2", 1), ("sue", "1/2", 1)],
    short: [(3, "1/2")],
  }
}

test "two halves each have their own root" {
  deeds = numbered([
    deed("Ann", "Bob&Sue", "1960"),
    deed("Sue", "Tom", "1970", "1/2"),
    deed("Tom", "Uma", "1980", "1/2"),
    deed("Bob&Uma&Val", "Cy", "2010"),
  ])

  expect owners(deeds) == Owners {
    report: Summary { root: 3, chain: [3, 4] },
    holdings: [("cy", "1/2", 1), ("cy", "1/2", 3)],
  }
}

test "a grantor who had already sold conveys nothing" {
  deeds = numbered([
    deed("Ann", "Bob", "1970"),
    deed("Bob", "Cy", "1990"),
    deed("Cy", "Eve", "2000"),
    deed("Eve", "Flo", "2030"),
    deed("Bob", "Dee", "2010"),
  ])

  expect owners(deeds, max_deeds: 4) == Owners {
    report: Summary { root: 1, chain: [1, 5] },
    holdings: [("eve", "1", 1)],
    short: [(5, "0")],
  }

  expect numbers_asked_onward() == [1, 2, 3, 5]
  expect owners(deeds, max_deeds: 3) fails :too_many_deeds(3)
}

test "a deed from before the latest old deed of the whole parcel isn't in play" {
  deeds = numbered([
    deed("Ann", "Bob&Sue", "1960"),
    deed("Sue", "Sue&Tom", "1980"),
    deed("Sue&Tom", "Cy", "2010"),
  ])
  expect owners(deeds)
    == Owners { report: Summary { root: 2, chain: [2, 3] }, holdings: [("cy", "1", 2)] }
  expect numbers_asked_onward() == [2, 3]
}

test "a deed takes from its grantors in proportion, and each grantee gets a part of each root" {
  deeds = numbered([
    deed("Ann", "Bob", "1950", "1/2"),
    deed("Xia", "Yan", "1980", "1/4"),
    deed("Bob&Yan", "Cy&Dee&CY", "2010", "2/4"),
  ])
  expect owners(deeds) == Owners {
    report: Summary { root: 2, chain: [2, 3] },
    holdings: [
      ("bob", "1/6", 1),
      ("cy", "1/6", 1),
      ("cy", "1/12", 2),
      ("dee", "1/6", 1),
      ("dee", "1/12", 2),
      ("yan", "1/12", 2),
    ],
    unaccounted: "1/4",
  }
}

test "deeds wait for one that was recorded late, and a blank grantee's part is unaccounted for" {
  expect owners(numbered([
    deed("Zed", "Ann", "1970"),
    deed("Ann", "Bob", "2020"),
    deed("Bob", "Cy", "1990"),
    deed("Cy", "Dee& &Eve", "2010"),
  ]))
    == Owners {
      report: Summary { root: 1, chain: [1, 2, 3, 4], out_of_order: [(2, 3)] },
      holdings: [("dee", "1/3", 1), ("eve", "1/3", 1)],
      unaccounted: "1/3",
    }
}

test "with no root, no deed is in play" {
  expect owners(numbered([deed("Ann", "Bob", "1990"), deed("Bob", "Cy", "2010")]))
    == Owners { report: Summary { gaps: [(1, [1, 2])] }, unaccounted: "1" }
  expect asked_onward().is_empty()
}

test "an owner who sold one half and then bought the other holds it" {
  deeds = numbered([
    deed("Ann", "Bob", "1960", "1/2"),
    deed("Xia", "Sue", "1955", "1/2"),
    deed("Sue", "Tom", "1990", "1/2"),
    deed("Bob", "Sue", "2010", "1/2"),
  ])

  expect owners(deeds, max_deeds: 4) == Owners {
    report: Summary { root: 1, chain: [1, 4] },
    holdings: [("sue", "1/2", 1), ("tom", "1/2", 2)],
  }

  expect owners(deeds, max_deeds: 3) fails :too_many_deeds(3)
}

test "the start moves back for the second lookup's deeds too, but not behind an old deed" {
  deeds = numbered([
    deed("Wes", "Xia", "1940"),
    deed("Xia", "Sue", "1950", "1/2"),
    deed("Sue", "Uma", "1955", "1/4"),
    deed("Ann", "Bob", "1960", "1/2"),
    deed("Sue", "Tom", "1990", "1/4"),
    deed("Bob", "Sue", "2010", "1/2"),
  ])

  expect owners(deeds) == Owners {
    report: Summary { root: 4, chain: [4, 6] },
    holdings: [("sue", "1/2", 4), ("tom", "1/4", 2), ("uma", "1/4", 3)],
  }

  expect numbers_asked_onward() == [2, 3, 4, 5, 6]
}

test "a start that a deed of the whole parcel set doesn't move" {
  deeds = numbered([
    deed("Xia", "Sue", "1955"),
    deed("Ann", "Bob", "1960"),
    deed("Bob", "Sue", "1990", "1/2"),
    deed("Sue", "Tom", "2000", "1/2"),
    deed("Bob", "Cy", "2010", "1/2"),
  ])

  expect owners(deeds, max_deeds: 4) == Owners {
    report: Summary { root: 2, chain: [2, 5] },
    holdings: [("cy", "1/2", 2), ("tom", "1/2", 2)],
  }

  expect numbers_asked_onward() == [2, 3, 4, 5]
}

test "an instrument that's listed twice conveys once, but one with another id is another" {
  var deeds = numbered([
    deed("Ann", "Bob", "1970"),
    deed("BOB", "DEE&CY", "1990", "1/4"),
    deed("Bob", "Cy&Dee", "1990", "1/4"),
  ])

  expect owners(deeds) == Owners {
    report: Summary { root: 1, chain: [1, 3] },
    holdings: [("bob", "1/2", 1), ("cy", "1/4", 1), ("dee", "1/4", 1)],
  }

  deeds[2].id = "2"
  expect owners(deeds, max_deeds: 3) == Owners {
    report: Summary { root: 1, chain: [1, 2] },
    holdings: [("bob", "3/4", 1), ("cy", "1/8", 1), ("dee", "1/8", 1)],
  }

  expect owners(deeds, max_deeds: 2) fails :too_many_deeds(2)
}

test "a re-recorded deed doesn't take the parcel back" {
  expect owners(numbered([
    deed("Ann", "Bob", "1970"),
    deed("Bob", "Cy", "1990"),
    deed("BOB", "CY", "1991"),
    deed("Cy", "Bob", "2010"),
  ]))
    == Owners {
      report: Summary { root: 1, chain: [1, 3, 4], loops: [[2, 3, 4]] },
      holdings: [("bob", "1", 1)],
      short: [(3, "0")],
    }
}

test "a deed with the same terms as an earlier one still waits within its own day" {
  expect owners(numbered([
    deed("Ann", "Bob", "1970"),
    deed("Bob", "Cy", "1990"),
    deed("Bob", "Cy", "2010"),
    deed("Cy", "Bob", "2010"),
  ]))
    == Owners {
      report: Summary { root: 1, chain: [1, 3, 4], loops: [[2, 3, 4]] },
      holdings: [("cy", "1", 1)],
    }
}

test "a deed that missed its turn doesn't hold up another that waits, from any of its grantors" {
  found = owners(numbered([
    deed("Ann", "Bob", "1970"),
    deed("Bob&Val", "Cy", "1990"),
    deed("Val&Bob", "Cy", "1991"),
    deed("Val", "Dee", "1992"),
    deed("Bob", "Eve", "1993"),
    deed("Cy", "Bob&Val", "2010"),
  ]))

  expect found.holdings == [("dee", "1/2", 1), ("eve", "1/2", 1)]
  expect found.short == [(3, "0"), (4, "1/2"), (5, "1/2")]
}

// Ann's deed to P0, and then deeds from P0 to P1 and Q1, from P1 to P2 and Q2, and so on.
fn halvings(count: Size) -> List<Deed> {
  numbered([deed("Ann", "P0", "1970")]) + List.filled_by(count, i => Deed {
    ..deed("P{i}", "P{i + 1}&Q{i + 1}", "2000"),
    id: "{i + 2}",
  })
}

test "a share can be halved 59 times, but not 60" {
  holdings = List.filled_by(59, i => ("q{i + 1}", "1/{2.pow(i + 1)}", 1))
    + [("p59", "1/576460752303423488", 1)]
  short = List.filled_by(58, i => (i + 3, "1/{2.pow(i + 1)}"))
  expect owners(halvings(59)) == Owners {
    report: Summary { root: 1, chain: List.filled_by(60, i => i + 1) },
    holdings: holdings.sorted(),
    short: short.sorted_by(each => "{each.0}"),
  }

  expect owners(halvings(60)) fails HoldingTooFine { deed_id: "61" }
}

test "shares that fit in the places are unchanged" {
  deeds = numbered([deed("Ann", "Bob&Sue", "1970"), deed("Bob", "Cy&Dee", "2010", "1/2")])
  report = Summary { root: 1, chain: [1, 2] }
  expect owners(deeds, places: 8) == Owners {
    report,
    holdings: [("cy", "0.25000000", 1), ("dee", "0.25000000", 1), ("sue", "0.50000000", 1)],
    unaccounted: "0.00000000",
  }

  expect owners(deeds)
    == Owners { report, holdings: [("cy", "1/4", 1), ("dee", "1/4", 1), ("sue", "1/2", 1)] }
}

test "a third is rounded down, and two thirds up" {
  deeds = numbered([deed("Ann", "Bob", "1970"), deed("Bob", "Cy", "2010", "2/3")])
  report = Summary { root: 1, chain: [1, 2] }
  expect owners(deeds, places: 3)
    == Owners { report, holdings: [("bob", "0.333", 1), ("cy", "0.667", 1)], unaccounted: "0.000" }
  expect owners(deeds, places: 12) == Owners {
    report,
    holdings: [("bob", "0.333333333333", 1), ("cy", "0.666666666667", 1)],
    unaccounted: "0.000000000000",
  }
}

test "the unaccounted share is rounded, but not what a short deed conveyed" {
  deeds = numbered([deed("Ann", "Bob", "1970", "1/7"), deed("Bob", "Cy", "2010")])
  expect owners(deeds, places: 4) == Owners {
    report: Summary { root: 1, chain: [1, 2] },
    holdings: [("cy", "0.1429", 1)],
    unaccounted: "0.8571",
    short: [(2, "1/7")],
  }
}

test "a holding that's too small to show is still listed" {
  deeds = numbered([deed("Ann", "Bob", "1970"), deed("Bob", "Cy", "2010", "1/1000")])
  report = Summary { root: 1, chain: [1, 2] }
  expect owners(deeds, places: 2)
    == Owners { report, holdings: [("bob", "1.00", 1), ("cy", "0.00", 1)], unaccounted: "0.00" }
  expect owners(deeds, places: 3)
    == Owners { report, holdings: [("bob", "0.999", 1), ("cy", "0.001", 1)], unaccounted: "0.000" }
}

test "only the answer is rounded, and not each deed" {
  deeds = numbered([
    deed("Ann", "Bob", "1970"),
    deed("Bob", "Cy", "1990", "1/3"),
    deed("Bob", "Cy", "2000", "1/3"),
  ])
  expect owners(deeds, places: 1) == Owners {
    report: Summary { root: 1, chain: [1, 3] },
    holdings: [("bob", "0.3", 1), ("cy", "0.7", 1)],
    unaccounted: "0.0",
  }
}

test "one owner's holdings from two roots are each rounded" {
  deeds = numbered([
    deed("Ann", "Bob", "1950", "1/6"),
    deed("Xia", "Yan", "1980", "5/6"),
    deed("Bob&Yan", "Cy", "2010"),
  ])
  expect owners(deeds, places: 2) == Owners {
    report: Summary { root: 2, chain: [2, 3] },
    holdings: [("cy", "0.17", 1), ("cy", "0.83", 2)],
    unaccounted: "0.00",
  }
}

test "equal owners with several roots get equal totals" {
  deeds =
    numbered(List.filled(6, deed("Ann", "Bob", "1970", "1/6")) + [deed("Bob", "Amy&Zed", "2010")])
  expect owners(deeds, places: 2) == Owners {
    report: Summary { root: 6, chain: [6, 7] },
    holdings: ["amy", "zed"].flat_map(name => [
      (name, "0.09", 1),
      (name, "0.09", 2),
      (name, "0.08", 3),
      (name, "0.08", 4),
      (name, "0.08", 5),
      (name, "0.08", 6),
    ]),
    unaccounted: "0.00",
  }
}

test "a search in decimals compares names as its caller does" {
  deeds = numbered([deed("Ann", "Bob&BOB", "1970")])
  found = search_ownership_in_decimals(
    deeds[0],
    today(),
    _ => Entries { deeds, notices: [] },
    _ => deeds,
    name => name.trim(),
    places: 2,
  )

  expect found.holdings.map(each => (each.name, "{each.share}", number(each.root)))
    == [("BOB", "0.50", 1), ("Bob", "0.50", 1)]
  expect "{found.unaccounted}" == "0.00" and found.short_deeds.is_empty()
}

test "with no root, 1.0 is unaccounted for" {
  expect owners(numbered([deed("Ann", "Bob", "1990"), deed("Bob", "Cy", "2010")]), places: 1)
    == Owners { report: Summary { gaps: [(1, [1, 2])] }, unaccounted: "1.0" }
}

test "fewer than 1 or more than 12 places are refused, with or without a root" {
  deeds = numbered([deed("Ann", "Bob", each("1990", "1970")), deed("Bob", "Cy", "2010")])
  places = each(0, 13, -1, Int.min_value(), Int.max_value())
  expect owners(deeds, places) fails InvalidPlaces { .. }
  expect asked_onward().is_empty()
}

expect "{InvalidPlaces { places: 13 }}" == "a share can have 1 to 12 decimal places, and not 13"

test "three equal owners' decimals add up to the whole parcel" {
  expect owners(numbered([deed("Ann", "Dee&Cy&Bob", "1970")]), places: 3) == Owners {
    report: Summary { root: 1, chain: [1] },
    holdings: [("bob", "0.334", 1), ("cy", "0.333", 1), ("dee", "0.333", 1)],
    unaccounted: "0.000",
  }
}

test "a holding wins a tie with the unaccounted share" {
  deeds = numbered([deed("Ann", "Bob", "1970", "1/8")])
  expect owners(deeds, places: 2) == Owners {
    report: Summary { root: 1, chain: [1] },
    holdings: [("bob", "0.13", 1)],
    unaccounted: "0.87",
  }
}

test "a search in decimals fails where the exact one does" {
  expect owners(halvings(59), places: 1, max_deeds: 60).holdings.size == 60
  expect owners(halvings(59), places: 1, max_deeds: 59) fails :too_many_deeds(59)
  expect owners(halvings(60), places: 1) fails HoldingTooFine { deed_id: "61" }
}
