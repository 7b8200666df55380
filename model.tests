// Compares the search with a slow reading of the spec, on small and tangled indexes.
import time { Date }
import ./samples { date, ignore_case, search_in, today }
import ./titleroot { Deed, Entries, Notice, Report, search }
import ./whole_index { asked_back, report_from }

// With so few names and days, deeds often link, tie and loop.
table Name  | spelling: Str {
  ann       | "Ann"
  ann_upper | "ANN"
  bob       | "Bob"
  cy        | "Cy"
  dee       | "Dee"
  blank     | ""
}

type Person = Name where it != :blank

table Day     | written: Str {
  long_ago    | "1950-03-04"
  over_forty  | "1987-01-06"
  forty       | "1987-01-07"
  under_forty | "1987-01-08"
  nineties    | "1995-05-05"
  lately      | "2015-09-09"
  search_day  | "2027-01-07"
  tomorrow    | "2027-01-08"
}

type Id = first | second | third

data Row {
  grantor: Name,
  grantee: Name,
  day: Day,
  id: Id = :first,
  co_grantors: Others = :nobody,
  co_grantees: Others = :nobody,
}

type Others = nobody | one(Name) | two(Name, Name)

fn Others.spellings(self) -> List<Text> {
  match self {
    :nobody => []
    :one(name) => [name.spelling]
    :two(first, second) => [first.spelling, second.spelling]
  }
}

// The model takes time in the fourth power of an index's size.
type Rows = List<Row> where it.size <= 16

fn as_deed(row: Row) -> Deed {
  Deed {
    id: row.id.name,
    grantor: row.grantor.spelling,
    grantee: row.grantee.spelling,
    recorded: date(row.day.written),
    co_grantors: row.co_grantors.spellings(),
    co_grantees: row.co_grantees.spellings(),
  }
}

fn as_notice(row: Row) -> Notice {
  Notice { id: row.grantor.name, interest: row.grantee.spelling, recorded: date(row.day.written) }
}

pub fn is_old(deed: Deed) -> Bool { deed.recorded <= Date { year: 1987, month: 1, day: 7 } }

fn leads_back(from: Deed, to: Deed) -> Bool {
  not is_old(from) and to.recorded <= today() and links(to, from)
}

pub fn links(first: Deed, second: Deed) -> Bool {
  is_grantee(second.grantor, first) or second.co_grantors.any(name => is_grantee(name, first))
}

fn is_grantee(name: Str, of: Deed) -> Bool {
  name != ""
    and (name.equals_no_case_ascii(of.grantee)
      or of.co_grantees.any(other => name.equals_no_case_ascii(other)))
}

// The deeds that are one or more steps back from this one.
pub fn behind(start: Deed, index: [Deed]) -> Set<Deed> {
  var found = Set.of(index.filter(to => leads_back(start, to)))
  loop {
    more = index.filter(to => not found.has(to) and found.any(from => leads_back(from, to)))
    if more.is_empty() { return found }
    found.extend(more)
  }
}

// A recent deed is a gap if everything behind it leads back to it, and none of that is earlier. So
// either nothing is behind it, or it's from the earliest day of a loop with no way out.
fn is_gap(deed: Deed, index: [Deed]) -> Bool {
  not is_old(deed)
    and behind(deed, index)
      .all(other => other.recorded >= deed.recorded and behind(other, index).has(deed))
}

// By date, then by id, and then by the names and the share, with no repeats.
pub fn in_order(deeds: [Deed]) -> List<Deed> {
  var sorted = Set.of(deeds).keys()
  sorted.sort_by(deed => (deed.share.numerator, deed.share.denominator))
  sorted.sort_by(deed => deed.co_grantees[..])
  sorted.sort_by(deed => deed.co_grantors[..])
  sorted.sort_by(deed => deed.grantee[..])
  sorted.sort_by(deed => deed.grantor[..])
  sorted.sort_by(deed => deed.id[..])
  sorted.sort_by(deed => deed.recorded)
  sorted
}

// Adds each longer chain that starts with a deed that hasn't been met, by the choices in NOTES.md.
fn extend_back(chain: [Deed], index: [Deed], edit met: List<List<Deed>>) {
  sources = in_order(index.filter(to => leads_back(chain[0], to))).reversed()
  on_time = sources.filter(source => source.recorded <= chain[0].recorded)
  for source in on_time + sources.filter(source => not on_time.has(source)) {
    if met.any(other => other[0] == source) { continue }
    var longer: List<Deed> = [source]
    longer.extend(chain)
    met.push(longer)
    extend_back(longer, index, edit met)
  }
}

// The chain to the owner from each deed that's reached, in the order that they're met.
fn chains_to(owner: Deed, index: [Deed]) -> List<List<Deed>> {
  var met: List<List<Deed>> = [[owner]]
  extend_back([owner], index, edit met)
  met
}

// Checks what the spec leaves open: which root and chain win, and the order of the gaps and loops.
fn expect_the_choices(owner: Deed, index: [Deed], report: Report) {
  chains = chains_to(owner, index)
  latest = chains.map(chain => chain[0]).filter(is_old).map(deed => deed.recorded).max()
  expect report.chain == (chains.first_where(chain => chain[0].recorded == latest) else [])

  var gaps = List<Deed>(), loops = List<List<Deed>>()
  for deed in chains.map(chain => chain[0]) {
    if is_gap(deed, index) { gaps.push(deed) }
    together = behind(deed, index).filter(other => behind(other, index).has(deed))
    if not together.is_empty() { loops.push_unique(in_order(together.keys())) }
  }

  expect report.gaps.map(gap => gap.deed) == gaps
  expect report.loops.map(each => each.deeds) == loops
}

fn expect_the_model(owner: Deed, index: [Deed], report: Report) {
  expect_the_choices(owner, index, report)
  reached = behind(owner, index).union(Set.of([owner])).keys()

  expect report.root?.recorded == reached.filter(is_old).map(deed => deed.recorded).max()
  expect report.chain.first() == report.root
  if report.root is not none { expect report.chain.last() == owner }
  expect report.chain.count(is_old) == min(report.chain.size, 1)
  for i in 1..report.chain.size {
    expect index.has(report.chain[i - 1]) and leads_back(report.chain[i], report.chain[i - 1])
  }

  neighbors =
    List.filled_by(max(report.chain.size - 1, 0), i => (report.chain[i], report.chain[i + 1]))
  expect report.out_of_order.map(link => (link.first, link.second))
    == neighbors.filter(((first, second)) => second.recorded < first.recorded)

  gaps = reached.filter(deed => is_gap(deed, index))
  expect report.gaps.size == gaps.size
  expect Set.of(report.gaps.map(gap => gap.deed)) == Set.of(gaps)

  on_cycles = reached.filter(deed => behind(deed, index).has(deed))
  expect report.loops.sum(each => each.deeds.size) == on_cycles.size
  for deed in on_cycles {
    together = behind(deed, index).filter(other => behind(other, index).has(deed))
    expect report.loops.any(each => Set.of(each.deeds) == together)
  }

  expect report.root is not none or report.gaps.size > 0
}

// Deeds with several names link so often that they'd crowd out the indexes that have gaps.
fn as_index(rows: [Row], has_co_owners: Bool) -> List<Deed> {
  rows.map(
    row => as_deed(
      if has_co_owners { row } else { Row { ..row, co_grantors: :nobody, co_grantees: :nobody } }
    )
  )
}

test "a search agrees with the model" (rows: Rows, grantor: Name, grantee: Name) {
  owner = as_deed(Row { grantor, grantee, day: :lately })
  index = as_index(rows, has_co_owners: each(false, true)) + [owner]
  expect_the_model(owner, index, search_in(index))

  // A careless lookup, which offers the whole index for every deed.
  report = report_from(owner, index)
  expect_the_model(owner, index, report)
  for gap in report.gaps {
    expect gap.unmatched == in_order(index.filter(offered => not leads_back(gap.deed, offered)))
  }
}

// The deeds to the grantor, and strays that depend on the deed that's asked about.
fn offered_for(from: Deed, index: [Deed]) -> List<Deed> {
  index.filter(each => leads_back(from, each) or each.id == from.id)
}

test "a gap lists what was offered for its own deed" (rows: Rows, grantor: Name) {
  owner = as_deed(Row { grantor, grantee: :dee, day: :lately })
  index = as_index(rows, has_co_owners: each(false, true)) + [owner]
  report = search(
    owner,
    today(),
    from => Entries { deeds: offered_for(from, index), notices: [] },
    ignore_case,
  )
  for gap in report.gaps {
    expect gap.unmatched
      == in_order(offered_for(gap.deed, index).filter(each => not leads_back(gap.deed, each)))
  }
}

test "a search agrees with the model on every index of three deeds in a small world" {
  names: List<Name> = [:ann, :bob, :cy]
  days: List<Day> = [:long_ago, :forty, :under_forty]
  var deeds = List<Deed>()
  for grantor in names {
    for grantee in names {
      for day in days { deeds.push(as_deed(Row { grantor, grantee, day })) }
    }
  }

  for i, first in deeds {
    for second in deeds[i..] {
      for owner in deeds {
        expect_the_model(owner, [first, second, owner], search_in([first, second, owner]))
      }
    }
  }
}

test "the order of the lookup's answer doesn't matter" (rows: List<Row>, grantor: Name) {
  owner = as_deed(Row { grantor, grantee: :dee, day: :lately })
  index = as_index(rows, has_co_owners: each(false, true))
  notices = rows.map(as_notice)
  expect search_in(index + [owner], notices)
    == search_in(index.reversed() + [owner], notices.reversed())
}

test "the preserved interests are those with a timely notice" (rows: List<Row>) {
  owner = as_deed(Row { grantor: :ann, grantee: :bob, day: :lately })
  preserved = search_in([owner], rows.map(as_notice)).preserved
  for name in Name.all {
    timely = rows.filter(
      row => row.grantee == name and row.day is not (:long_ago | :over_forty | :tomorrow)
    )
    listed = preserved.filter(each => each.interest == name.spelling)
    expect listed.size == min(timely.size, 1)
    expect Set.of(listed.flat_map(each => each.notices)) == Set.of(timely.map(as_notice))
  }
}

test "a parcel's true history comes back whole, however often an owner returns" (
  buyers: List<Person>,
) {
  var history = List<Deed>(), seller: Name = :ann, recorded = today()
  for buyer in buyers + [:dee] {
    history.push(as_deed(Row { grantor: seller, grantee: buyer, day: :lately }))
    seller = buyer
  }

  // The sales are six years apart and end today, so the eighth from last is the root.
  for i in reverse 0..history.size {
    history[i].recorded = recorded
    recorded = Date { ..recorded, year: max(recorded.year - 6, 0) }
  }

  expect search_in(history).chain == if history.size >= 8 { history.last_items(8) } else { [] }
}

test "each deed that's reached is looked up once, and no other is" (rows: Rows) {
  owner = as_deed(Row { grantor: :ann, grantee: :bob, day: :lately })
  index = as_index(rows, has_co_owners: each(false, true))
  _ = report_from(owner, index)

  reached = behind(owner, index).union(Set.of([owner]))
  expect asked_back().size == reached.size
  expect Set.of(asked_back()) == reached
}
