// Whole answers of the ownership search, on short lists of deeds.
import ./samples { deed }
import ./summaries { Owners, Summary, halvings, number, numbered, owners }
import ./titleroot { Deed, HoldingTooFine, Ownership }
import ./whole_index { asked_onward, ownership_from }

fn numbers_asked_onward() -> List<Int> { asked_onward().map(number).sorted() }

test "a co-owner who never signed still holds her half" {
  deeds = numbered([
    deed("Ann", "Bob", "1970"),
    deed("Bob", "Bob&Sue", "1990"),
    deed("Bob", "Cy", "2010"),
  ])
  expect owners(deeds) == Owners {
    report: Summary { root: 1, chain: [1, 2, 3], loops: [[2]] },
    holdings: [("cy", "1/2", 1), ("sue", "1/2", 1)],
    short: [(3, "1/2")],
  }
}

test "two halves each have their own root" {
  deeds = numbered([
    deed("Ann", "Bob&Sue", "1960"),
    deed("Sue", "Tom", "1970", "1/2"),
    deed("Tom", "Uma", "1980", "1/2"),
    deed("Bob&Uma&Val", "Cy", "2010"),
  ])

  expect owners(deeds) == Owners {
    report: Summary { root: 3, chain: [3, 4] },
    holdings: [("cy", "1/2", 1), ("cy", "1/2", 3)],
  }
}

test "a grantor who had already sold conveys nothing" {
  deeds = numbered([
    deed("Ann", "Bob", "1970"),
    deed("Bob", "Cy", "1990"),
    deed("Cy", "Eve", "2000"),
    deed("Eve", "Flo", "2030"),
    deed("Bob", "Dee", "2010"),
  ])

  expect owners(deeds, max_deeds: 4) == Owners {
    report: Summary { root: 1, chain: [1, 5] },
    holdings: [("eve", "1", 1)],
    short: [(5, "0")],
  }

  expect numbers_asked_onward() == [1, 2, 3, 5]
  expect owners(deeds, max_deeds: 3) fails :too_many_deeds(3)
}

test "a deed from before the latest old deed of the whole parcel isn't in play" {
  deeds = numbered([
    deed("Ann", "Bob&Sue", "1960"),
    deed("Sue", "Sue&Tom", "1980"),
    deed("Sue&Tom", "Cy", "2010"),
  ])
  expect owners(deeds)
    == Owners { report: Summary { root: 2, chain: [2, 3] }, holdings: [("cy", "1", 2)] }
  expect numbers_asked_onward() == [2, 3]
}

test "a deed takes from its grantors in proportion, and each grantee gets a part of each root" {
  deeds = numbered([
    deed("Ann", "Bob", "1950", "1/2"),
    deed("Xia", "Yan", "1980", "1/4"),
    deed("Bob&Yan", "Cy&Dee&CY", "2010", "2/4"),
  ])
  expect owners(deeds) == Owners {
    report: Summary { root: 2, chain: [2, 3] },
    holdings: [
      ("bob", "1/6", 1),
      ("cy", "1/6", 1),
      ("cy", "1/12", 2),
      ("dee", "1/6", 1),
      ("dee", "1/12", 2),
      ("yan", "1/12", 2),
    ],
    unaccounted: "1/4",
  }
}

test "deeds wait for one that was recorded late, and a blank grantee's part is unaccounted for" {
  expect owners(numbered([
    deed("Zed", "Ann", "1970"),
    deed("Ann", "Bob", "2020"),
    deed("Bob", "Cy", "1990"),
    deed("Cy", "Dee& &Eve", "2010"),
  ]))
    == Owners {
      report: Summary { root: 1, chain: [1, 2, 3, 4], out_of_order: [(2, 3)] },
      holdings: [("dee", "1/3", 1), ("eve", "1/3", 1)],
      unaccounted: "1/3",
    }
}

test "with no root, no deed is in play" {
  expect owners(numbered([deed("Ann", "Bob", "1990"), deed("Bob", "Cy", "2010")]))
    == Owners { report: Summary { gaps: [(1, [1, 2])] }, unaccounted: "1" }
  expect asked_onward().is_empty()
}

test "an owner who sold one half and then bought the other holds it" {
  deeds = numbered([
    deed("Ann", "Bob", "1960", "1/2"),
    deed("Xia", "Sue", "1955", "1/2"),
    deed("Sue", "Tom", "1990", "1/2"),
    deed("Bob", "Sue", "2010", "1/2"),
  ])

  expect owners(deeds, max_deeds: 4) == Owners {
    report: Summary { root: 1, chain: [1, 4] },
    holdings: [("sue", "1/2", 1), ("tom", "1/2", 2)],
  }

  expect owners(deeds, max_deeds: 3) fails :too_many_deeds(3)
}

test "the start moves back for the second lookup's deeds too, but not behind an old deed" {
  deeds = numbered([
    deed("Wes", "Xia", "1940"),
    deed("Xia", "Sue", "1950", "1/2"),
    deed("Sue", "Uma", "1955", "1/4"),
    deed("Ann", "Bob", "1960", "1/2"),
    deed("Sue", "Tom", "1990", "1/4"),
    deed("Bob", "Sue", "2010", "1/2"),
  ])

  expect owners(deeds) == Owners {
    report: Summary { root: 4, chain: [4, 6] },
    holdings: [("sue", "1/2", 4), ("tom", "1/4", 2), ("uma", "1/4", 3)],
  }

  expect numbers_asked_onward() == [2, 3, 4, 5, 6]
}

test "a start that a deed of the whole parcel set doesn't move" {
  deeds = numbered([
    deed("Xia", "Sue", "1955"),
    deed("Ann", "Bob", "1960"),
    deed("Bob", "Sue", "1990", "1/2"),
    deed("Sue", "Tom", "2000", "1/2"),
    deed("Bob", "Cy", "2010", "1/2"),
  ])

  expect owners(deeds, max_deeds: 4) == Owners {
    report: Summary { root: 2, chain: [2, 5] },
    holdings: [("cy", "1/2", 2), ("tom", "1/2", 2)],
  }

  expect numbers_asked_onward() == [2, 3, 4, 5]
}

test "an instrument that's listed twice conveys once, but one with another id is another" {
  var deeds = numbered([
    deed("Ann", "Bob", "1970"),
    deed("BOB", "DEE&CY", "1990", "1/4"),
    deed("Bob", "Cy&Dee", "1990", "1/4"),
  ])

  expect owners(deeds) == Owners {
    report: Summary { root: 1, chain: [1, 3] },
    holdings: [("bob", "1/2", 1), ("cy", "1/4", 1), ("dee", "1/4", 1)],
  }

  deeds[2].id = "2"
  expect owners(deeds, max_deeds: 3) == Owners {
    report: Summary { root: 1, chain: [1, 2] },
    holdings: [("bob", "3/4", 1), ("cy", "1/8", 1), ("dee", "1/8", 1)],
  }

  expect owners(deeds, max_deeds: 2) fails :too_many_deeds(2)
}

test "a re-recorded deed doesn't take the parcel back" {
  expect owners(numbered([
    deed("Ann", "Bob", "1970"),
    deed("Bob", "Cy", "1990"),
    deed("BOB", "CY", "1991"),
    deed("Cy", "Bob", "2010"),
  ]))
    == Owners {
      report: Summary { root: 1, chain: [1, 3, 4], loops: [[2, 3, 4]] },
      holdings: [("bob", "1", 1)],
      short: [(3, "0")],
    }
}

test "a deed with the same terms as an earlier one still waits within its own day" {
  expect owners(numbered([
    deed("Ann", "Bob", "1970"),
    deed("Bob", "Cy", "1990"),
    deed("Bob", "Cy", "2010"),
    deed("Cy", "Bob", "2010"),
  ]))
    == Owners {
      report: Summary { root: 1, chain: [1, 3, 4], loops: [[2, 3, 4]] },
      holdings: [("cy", "1", 1)],
    }
}

test "a deed that missed its turn doesn't hold up another that waits, from any of its grantors" {
  found = owners(numbered([
    deed("Ann", "Bob", "1970"),
    deed("Bob&Val", "Cy", "1990"),
    deed("Val&Bob", "Cy", "1991"),
    deed("Val", "Dee", "1992"),
    deed("Bob", "Eve", "1993"),
    deed("Cy", "Bob&Val", "2010"),
  ]))

  expect found.holdings == [("dee", "1/2", 1), ("eve", "1/2", 1)]
  expect found.short == [(3, "0"), (4, "1/2"), (5, "1/2")]
}

test "the report's root can be a deed that conveyed nothing" {
  expect owners(numbered([
    deed("Ann", "Bob", "1960"),
    deed("Xia", "Bob", "1985", "1/100"),
    deed("Bob", "Cy", "2010"),
  ]))
    == Owners {
      report: Summary { root: 2, chain: [2, 3] },
      holdings: [("cy", "1", 1)],
      short: [(2, "0")],
    }
}

// Ann's sale to Sam, his sale back at page 10 on the same day, and her later sale to Cy.
fn sold_back(first_id: Str) -> Ownership {
  deeds = [
    Deed { ..deed("Ann", "Sam", "1980"), id: first_id },
    Deed { ..deed("Sam", "Ann", "1980"), id: "305/10" },
    Deed { ..deed("Ann", "Cy", "2010"), id: "3" },
  ]

  ownership_from(deeds[2], deeds)
}

test "ids sort as text, so page 9 comes after page 10 unless it's padded" {
  unpadded = sold_back("305/9")
  expect unpadded.holdings.map(each => (each.name, "{each.share}", each.root.id))
    == [("sam", "1", "305/9")]
  expect unpadded.short_deeds.map(each => (each.deed.id, "{each.conveyed}")) == [("3", "0")]
  expect unpadded.report.root?.id == "305/10" and unpadded.unaccounted.is_zero()

  padded = sold_back("305/09")
  expect padded.holdings.map(each => (each.name, "{each.share}", each.root.id))
    == [("cy", "1", "305/10")]
  expect padded.short_deeds.is_empty()
  expect padded.report.root?.id == "305/10" and padded.unaccounted.is_zero()
}

test "a sound deed is short if its grantor's title lies behind an old deed" {
  expect owners(numbered([
    deed("Ann", "Bob", "1960"),
    deed("Bob", "Sue", "1965", "1/2"),
    deed("Bob&Sue", "Cy", "1970", "1/2"),
    deed("Sue", "Dee", "2010", "1/4"),
  ]))
    == Owners {
      report: Summary { root: 2, chain: [2, 4] },
      holdings: [("cy", "1/2", 3)],
      unaccounted: "1/2",
      short: [(4, "0")],
    }

  expect numbers_asked_onward() == [2, 3, 4]
}

test "a deed with the same terms as an earlier one conveys, if there's something for it to take" {
  expect owners(numbered([
    deed("Ann", "Bob", "1960", "1/2"),
    deed("Ann", "Bob", "1961", "1/2"),
    deed("Bob", "Cy", "2010"),
  ]))
    == Owners {
      report: Summary { root: 2, chain: [2, 3] },
      holdings: [("cy", "1/2", 1), ("cy", "1/2", 2)],
    }
}

test "a share can be halved 59 times, but not 60" {
  holdings = List.filled_by(59, i => ("q{i + 1}", "1/{2.pow(i + 1)}", 1))
    + [("p59", "1/576460752303423488", 1)]
  short = List.filled_by(58, i => (i + 3, "1/{2.pow(i + 1)}"))
  expect owners(halvings(59)) == Owners {
    report: Summary { root: 1, chain: List.filled_by(60, i => i + 1) },
    holdings: holdings.sorted(),
    short: short.sorted_by(each => "{each.0}"),
  }

  expect owners(halvings(60)) fails HoldingTooFine { deed_id: "61" }
}
