// Whole reports of the search for the root, on short lists of deeds.
import ./samples { deed, ignore_case, notice, today }
import ./summaries { Summary, number, numbered, summary }
import ./titleroot { Deed, Entries, search }
import ./whole_index { report_from }

// Searches from the last deed, with a lookup that offers them all each time.
fn searched(listed: [Deed]) -> Summary {
  deeds = numbered(listed)
  summary(report_from(deeds[deeds.size - 1], deeds))
}

test "a deed back to an earlier owner isn't the root of someone who takes nothing through it" {
  expect searched([
    deed("Ann", "Bob", "1970"),
    deed("Bob", "Cy", "1980"),
    deed("Cy", "Ann", "1985"),
    deed("Cy", "Dee", "2010"),
  ]) == Summary { root: 2, chain: [2, 4] }
}

test "a stray deed to someone who sold long ago isn't the root" {
  expect searched([
    deed("Ann", "Bob", "1950"),
    deed("Bob", "Cy", "1970"),
    deed("Zed", "Ann", "1985"),
    deed("Cy", "Dee", "2010"),
  ]) == Summary { root: 2, chain: [2, 4] }
}

data BehindTheRoot {}

test "the deeds behind the root aren't asked about or counted, and aren't gaps" {
  deeds = numbered([
    deed("Ann", "Bob", "1950"),
    deed("Bob", "Cy", "1970"),
    deed("Zed", "Ann", "2015"),
    deed("Cy", "Dee", "2010"),
  ])

  report = search(deeds[3], today(), from => {
    if number(from) is (1 | 3) { fail BehindTheRoot {} }
    Entries { deeds, notices: [notice("Mineral rights", "2001")] }
  }, ignore_case, max_deeds: 2)

  expect summary(report) == Summary { root: 2, chain: [2, 4], preserved: ["Mineral rights"] }
}

test "a deed that was recorded late doesn't replace the root that it leads to" {
  expect searched([
    deed("Ann", "Bob", "1985"),
    deed("Bob", "Cy", "1980"),
    deed("Cy", "Dee", "2010"),
  ]) == Summary { root: 2, chain: [2, 3] }
}

test "a loop with no way out has a gap at its earliest deed, which shows the misspelled one" {
  expect searched([
    deed("Ann", "Bobb", "1970"),
    deed("Bob", "Trust", "1995"),
    deed("Trust", "Bob", "2000"),
    deed("Bob", "Cy", "2010"),
  ]) == Summary { gaps: [(2, [1, 2, 4])], loops: [[2, 3]] }
}

test "each of such a loop's deeds from its earliest day is a gap, in the order that they were met" {
  expect searched([
    deed("Ann", "Bobb", "1970"),
    deed("Bob", "Trust", "2000"),
    deed("Trust", "Bob", "2000"),
    deed("Bob", "Cy", "2010"),
  ]) == Summary { gaps: [(3, [1, 3, 4]), (2, [1, 2, 4])], loops: [[2, 3]] }
}

test "a loop with a way out has no gap" {
  expect searched([
    deed("Ann", "Bob", "1970"),
    deed("Bob", "Trust", "1995"),
    deed("Trust", "Bob", "2000"),
    deed("Bob", "Cy", "2010"),
  ]) == Summary { root: 1, chain: [1, 2, 3, 4], loops: [[2, 3]] }
}

test "a grantor's deed to himself is a gap, if he has no other" {
  expect searched([
    deed("Ann", "Bobb", "1970"),
    deed("Bob", "Bob", "1995"),
    deed("Bob", "Cy", "2010"),
  ]) == Summary { gaps: [(2, [1, 3])], loops: [[2]] }
}

test "a deed with no grantee doesn't link to one with no grantor" {
  expect searched([deed("Ann", each(" ", ""), "1970"), deed(each("", " "), "Cy", "2010")])
    == Summary { gaps: [(2, [1, 2])] }
}

test "a deed with no names isn't a loop, and lists itself as offered instead" {
  expect searched([deed(" ", " ", "2010")]) == Summary { gaps: [(1, [1])] }
}

test "a deed that was recorded after the next one still links, and is listed as out of order" {
  expect searched([
    deed("Zed", "Ann", "1970"),
    deed("Ann", "Bob", "2020"),
    deed("Bob", "Cy", "1990"),
    deed("Cy", "Dee", "2010"),
  ]) == Summary { root: 1, chain: [1, 2, 3, 4], out_of_order: [(2, 3)] }
}
