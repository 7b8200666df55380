// Whole reports for short histories that an examiner gave, with each deed known by its number.
import ./samples { deed, notice, today }
import ./titleroot { Deed, Entries, Report, search }

// A report by its deeds' numbers. Each gap comes with what it lists as offered instead.
data Summary {
  root: Int? = none,
  chain: List<Int> = [],
  preserved: List<Text> = [],
  gaps: List<(Int, List<Int>)> = [],
  loops: List<List<Int>> = [],
  out_of_order: List<(Int, Int)> = [],
}

fn number(of: Deed) -> Int { of.id.to_int() else panic("ids are numbers") }

fn summary(report: Report) -> Summary {
  Summary {
    root: report.root.map(root => number(root)),
    chain: report.chain.map(number),
    preserved: report.preserved.map(each => each.interest),
    gaps: report.gaps.map(gap => (number(gap.deed), gap.unmatched.map(number))),
    loops: report.loops.map(each => each.deeds.map(number)),
    out_of_order: report.out_of_order.map(link => (number(link.first), number(link.second))),
  }
}

// Makes deeds from rows of a grantor, a grantee and a year, and numbers them from 1.
fn numbered(rows: [(Str, Str, Str)]) -> List<Deed> {
  List.filled_by(rows.size, i => Deed { ..deed(rows[i].0, rows[i].1, rows[i].2), id: "{i + 1}" })
}

fn tidy(name: Str) -> Text { name.trim().lower_ascii() }

// Searches from the last deed, with a lookup that offers them all each time.
fn searched(rows: [(Str, Str, Str)]) -> Summary {
  deeds = numbered(rows)
  summary(search(deeds[deeds.size - 1], today(), _ => Entries { deeds, notices: [] }, tidy))
}

test "a deed back to an earlier owner isn't the root of someone who takes nothing through it" {
  expect searched([
    ("Ann", "Bob", "1970"),
    ("Bob", "Cy", "1980"),
    ("Cy", "Ann", "1985"),
    ("Cy", "Dee", "2010"),
  ]) == Summary { root: 2, chain: [2, 4] }
}

test "a stray deed to someone who sold long ago isn't the root" {
  expect searched([
    ("Ann", "Bob", "1950"),
    ("Bob", "Cy", "1970"),
    ("Zed", "Ann", "1985"),
    ("Cy", "Dee", "2010"),
  ]) == Summary { root: 2, chain: [2, 4] }
}

data BehindTheRoot {}

test "the deeds behind the root aren't asked about or counted, and aren't gaps" {
  deeds = numbered([
    ("Ann", "Bob", "1950"),
    ("Bob", "Cy", "1970"),
    ("Zed", "Ann", "2015"),
    ("Cy", "Dee", "2010"),
  ])

  report = search(deeds[3], today(), from => {
    if number(from) is (1 | 3) { fail BehindTheRoot {} }
    Entries { deeds, notices: [notice("Mineral rights", "2001")] }
  }, tidy, max_deeds: 2)

  expect summary(report) == Summary { root: 2, chain: [2, 4], preserved: ["Mineral rights"] }
}

test "a deed that was recorded late doesn't replace the root that it leads to" {
  expect searched([("Ann", "Bob", "1985"), ("Bob", "Cy", "1980"), ("Cy", "Dee", "2010")])
    == Summary { root: 2, chain: [2, 3] }
}

test "a loop with no way out has a gap at its earliest deed, which shows the misspelled one" {
  expect searched([
    ("Ann", "Bobb", "1970"),
    ("Bob", "Trust", "1995"),
    ("Trust", "Bob", "2000"),
    ("Bob", "Cy", "2010"),
  ]) == Summary { gaps: [(2, [1, 2, 4])], loops: [[2, 3]] }
}

test "each of such a loop's deeds from its earliest day is a gap, in the order that they were met" {
  expect searched([
    ("Ann", "Bobb", "1970"),
    ("Bob", "Trust", "2000"),
    ("Trust", "Bob", "2000"),
    ("Bob", "Cy", "2010"),
  ]) == Summary { gaps: [(3, [1, 3, 4]), (2, [1, 2, 4])], loops: [[2, 3]] }
}

test "a loop with a way out has no gap" {
  expect searched([
    ("Ann", "Bob", "1970"),
    ("Bob", "Trust", "1995"),
    ("Trust", "Bob", "2000"),
    ("Bob", "Cy", "2010"),
  ]) == Summary { root: 1, chain: [1, 2, 3, 4], loops: [[2, 3]] }
}

test "a grantor's deed to himself is a gap, if he has no other" {
  expect searched([("Ann", "Bobb", "1970"), ("Bob", "Bob", "1995"), ("Bob", "Cy", "2010")])
    == Summary { gaps: [(2, [1, 3])], loops: [[2]] }
}

test "a deed with no grantee doesn't link to one with no grantor" {
  expect searched([("Ann", each(" ", ""), "1970"), (each("", " "), "Cy", "2010")])
    == Summary { gaps: [(2, [1, 2])] }
}

test "a deed with no names isn't a loop, and lists itself as offered instead" {
  expect searched([(" ", " ", "2010")]) == Summary { gaps: [(1, [1])] }
}

test "a deed that was recorded after the next one still links, and is listed as out of order" {
  expect searched([
    ("Zed", "Ann", "1970"),
    ("Ann", "Bob", "2020"),
    ("Bob", "Cy", "1990"),
    ("Cy", "Dee", "2010"),
  ]) == Summary { root: 1, chain: [1, 2, 3, 4], out_of_order: [(2, 3)] }
}
