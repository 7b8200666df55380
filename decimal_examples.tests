// Whole answers of the ownership search in decimals, on short lists of deeds.
import ./samples { deed, today }
import ./summaries { Owners, Summary, halvings, number, numbered, owners }
import ./titleroot { Entries, HoldingTooFine, InvalidPlaces, search_ownership_in_decimals }
import ./whole_index { asked_onward }

test "shares that fit in the places are unchanged" {
  deeds = numbered([deed("Ann", "Bob&Sue", "1970"), deed("Bob", "Cy&Dee", "2010", "1/2")])
  report = Summary { root: 1, chain: [1, 2] }
  expect owners(deeds, places: 8) == Owners {
    report,
    holdings: [("cy", "0.25000000", 1), ("dee", "0.25000000", 1), ("sue", "0.50000000", 1)],
    unaccounted: "0.00000000",
  }

  expect owners(deeds)
    == Owners { report, holdings: [("cy", "1/4", 1), ("dee", "1/4", 1), ("sue", "1/2", 1)] }
}

test "a third is rounded down, and two thirds up" {
  deeds = numbered([deed("Ann", "Bob", "1970"), deed("Bob", "Cy", "2010", "2/3")])
  report = Summary { root: 1, chain: [1, 2] }
  expect owners(deeds, places: 3)
    == Owners { report, holdings: [("bob", "0.333", 1), ("cy", "0.667", 1)], unaccounted: "0.000" }
  expect owners(deeds, places: 12) == Owners {
    report,
    holdings: [("bob", "0.333333333333", 1), ("cy", "0.666666666667", 1)],
    unaccounted: "0.000000000000",
  }
}

test "the unaccounted share is rounded, but not what a short deed conveyed" {
  deeds = numbered([deed("Ann", "Bob", "1970", "1/7"), deed("Bob", "Cy", "2010")])
  expect owners(deeds, places: 4) == Owners {
    report: Summary { root: 1, chain: [1, 2] },
    holdings: [("cy", "0.1429", 1)],
    unaccounted: "0.8571",
    short: [(2, "1/7")],
  }
}

test "a holding that's too small to show is still listed" {
  deeds = numbered([deed("Ann", "Bob", "1970"), deed("Bob", "Cy", "2010", "1/1000")])
  report = Summary { root: 1, chain: [1, 2] }
  expect owners(deeds, places: 2)
    == Owners { report, holdings: [("bob", "1.00", 1), ("cy", "0.00", 1)], unaccounted: "0.00" }
  expect owners(deeds, places: 3)
    == Owners { report, holdings: [("bob", "0.999", 1), ("cy", "0.001", 1)], unaccounted: "0.000" }
}

test "an unaccounted share can be too small to show" {
  deeds = numbered([deed("Ann", "Bob", "1970", "999/1000")])
  report = Summary { root: 1, chain: [1] }
  expect owners(deeds, places: 2)
    == Owners { report, holdings: [("bob", "1.00", 1)], unaccounted: "0.00" }
  expect owners(deeds, places: 3)
    == Owners { report, holdings: [("bob", "0.999", 1)], unaccounted: "0.001" }
}

test "of three equal buyers beside a larger owner, the last by name gets the smaller decimal" {
  deeds = numbered([
    deed("Ann", "Bob", "1970"),
    deed("Bob", "Cy", "1990", "1/2"),
    deed("Bob", "Cy", "1991", "1/2"),
    deed("Cy", "Dee&Eve&Flo", "2010", "1/2"),
  ])

  expect owners(deeds, places: 2) == Owners {
    report: Summary { root: 1, chain: [1, 3, 4] },
    holdings: [("cy", "0.50", 1), ("dee", "0.17", 1), ("eve", "0.17", 1), ("flo", "0.16", 1)],
    unaccounted: "0.00",
  }
}

test "only the answer is rounded, and not each deed" {
  deeds = numbered([
    deed("Ann", "Bob", "1970"),
    deed("Bob", "Cy", "1990", "1/3"),
    deed("Bob", "Cy", "2000", "1/3"),
  ])
  expect owners(deeds, places: 1) == Owners {
    report: Summary { root: 1, chain: [1, 3] },
    holdings: [("bob", "0.3", 1), ("cy", "0.7", 1)],
    unaccounted: "0.0",
  }
}

test "one owner's holdings from two roots are each rounded" {
  deeds = numbered([
    deed("Ann", "Bob", "1950", "1/6"),
    deed("Xia", "Yan", "1980", "5/6"),
    deed("Bob&Yan", "Cy", "2010"),
  ])
  expect owners(deeds, places: 2) == Owners {
    report: Summary { root: 2, chain: [2, 3] },
    holdings: [("cy", "0.17", 1), ("cy", "0.83", 2)],
    unaccounted: "0.00",
  }
}

test "equal owners with several roots get equal totals" {
  deeds =
    numbered(List.filled(6, deed("Ann", "Bob", "1970", "1/6")) + [deed("Bob", "Amy&Zed", "2010")])
  expect owners(deeds, places: 2) == Owners {
    report: Summary { root: 6, chain: [6, 7] },
    holdings: ["amy", "zed"].flat_map(name => [
      (name, "0.09", 1),
      (name, "0.09", 2),
      (name, "0.08", 3),
      (name, "0.08", 4),
      (name, "0.08", 5),
      (name, "0.08", 6),
    ]),
    unaccounted: "0.00",
  }
}

test "a search in decimals compares names as its caller does" {
  deeds = numbered([deed("Ann", "Bob&BOB", "1970")])
  found = search_ownership_in_decimals(
    deeds[0],
    today(),
    _ => Entries { deeds, notices: [] },
    _ => deeds,
    name => name.trim(),
    places: 2,
  )

  expect found.holdings.map(each => (each.name, "{each.share}", number(each.root)))
    == [("BOB", "0.50", 1), ("Bob", "0.50", 1)]
  expect "{found.unaccounted}" == "0.00" and found.short_deeds.is_empty()
}

test "with no root, 1.0 is unaccounted for" {
  expect owners(numbered([deed("Ann", "Bob", "1990"), deed("Bob", "Cy", "2010")]), places: 1)
    == Owners { report: Summary { gaps: [(1, [1, 2])] }, unaccounted: "1.0" }
}

test "fewer than 1 or more than 12 places are refused, with or without a root" {
  deeds = numbered([deed("Ann", "Bob", each("1990", "1970")), deed("Bob", "Cy", "2010")])
  places = each(0, 13, -1, Int.min_value(), Int.max_value())
  expect owners(deeds, places) fails InvalidPlaces { .. }
  expect asked_onward().is_empty()
}

expect "{InvalidPlaces { places: 13 }}" == "a share can have 1 to 12 decimal places, and not 13"

test "three equal owners' decimals add up to the whole parcel" {
  expect owners(numbered([deed("Ann", "Dee&Cy&Bob", "1970")]), places: 3) == Owners {
    report: Summary { root: 1, chain: [1] },
    holdings: [("bob", "0.334", 1), ("cy", "0.333", 1), ("dee", "0.333", 1)],
    unaccounted: "0.000",
  }
}

test "a holding wins a tie with the unaccounted share" {
  deeds = numbered([deed("Ann", "Bob", "1970", "1/8")])
  expect owners(deeds, places: 2) == Owners {
    report: Summary { root: 1, chain: [1] },
    holdings: [("bob", "0.13", 1)],
    unaccounted: "0.87",
  }
}

test "a search in decimals fails where the exact one does" {
  expect owners(halvings(59), places: 1, max_deeds: 60).holdings.size == 60
  expect owners(halvings(59), places: 1, max_deeds: 59) fails :too_many_deeds(59)
  expect owners(halvings(60), places: 1) fails HoldingTooFine { deed_id: "61" }
}
