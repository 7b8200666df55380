import ./samples { deed, ignore_case, today }

fn in_play(reached: [Deed], index: List<Deed>, max_deeds: Size = 100) -> List<Deed> {
  entries = Entries { deeds: index, notices: [] }
  deeds_in_play(reached, today(), _ => entries, _ => index, ignore_case, max_deeds)
}

fn no_entries(_from: Deed) -> Entries { Entries { deeds: [], notices: [] } }
fn start_day(reached: [Deed], search_date: Date) -> Date? { Play.of(reached, search_date)?.start }

test "the start is the latest old deed of the whole parcel, or else the earliest old deed" {
  halves = [deed("Ann", "Bob", "1980", "1/2"), deed("Ann", "Bob", "1950", "1/2")]
  wholes = [deed("Ann", "Bob", "1960"), deed("Ann", "Bob", "1970"), deed("Ann", "Bob", "1990")]
  expect start_day([halves[0], halves[1], wholes[0], wholes[1], wholes[2]], today())
    == wholes[1].recorded
  expect start_day([halves[0], halves[1], wholes[2]], today()) == halves[1].recorded
  expect start_day([wholes[2]], today()) is none
}

test "an offered deed is in play if it links, from the start through the search date" {
  root = deed("Ann", "Bob&Sue", "1970-06-01")
  counted: List<Deed> = [
    root,
    deed("Bob", "Cy", "1970-06-01"),
    deed("Val&SUE", "Dee", "2027-01-07"),
  ]
  others: List<Deed> = [
    deed("Bob", "Eve", "1970-05-31"),
    deed("Bob", "Flo", "2027-01-08"),
    deed("Ann", "Gus", "1990"),
    deed("Eve", "Hal", "1990"),
  ]

  expect in_play([root], others + counted.reversed() + counted) == counted
}

test "the way forward goes through old deeds, and back to earlier ones" {
  deeds: List<Deed> = [
    deed("Ann", "Bob", "1950"),
    deed("Cy", "Dee", "1960"),
    deed("Bob", "Cy", "1970"),
  ]
  expect in_play(deeds[..1], deeds) == deeds
}

test "a deed that was reached counts toward max_deeds, even if it's before the start" {
  early = deed("Xia", "Bob", "1950")
  deeds: List<Deed> = [deed("Ann", "Bob", "1970"), deed("Bob", "Cy", "2010")]
  expect in_play([early, deeds[0]], deeds, max_deeds: 3) == deeds
  expect in_play([early, deeds[0]], deeds, max_deeds: 2) fails :too_many_deeds(2)
}

test "the way forward ends even if the lookup never runs out of new deeds" {
  reached = [deed("Ann", "Ann", "1970")]
  expect deeds_in_play(
    reached,
    today(),
    no_entries,
    from => [Deed { ..from, id: "{from.id}+" }],
    ignore_case,
    50,
  ) fails :too_many_deeds(50)
}

test "a recent deed brings in the deeds that link to it, through the search date" {
  counted: List<Deed> = [
    deed("Xia", "Val", "1950", "1/2"),
    deed("Ann", "Bob", "1970", "1/2"),
    deed("Bob&Sue", "Cy", "1990"),
    deed("Val", "SUE", "2027-01-07"),
  ]
  others: List<Deed> = [
    deed("Wes", "Xia", "1940"),
    deed("Wes", "Cy", "1980"),
    deed("Wes", "Sue", "2027-01-08"),
  ]

  expect in_play([counted[1]], others + counted, max_deeds: 4) == counted
  expect in_play([counted[1]], others + counted, max_deeds: 3) fails :too_many_deeds(3)
}

test "a deed that was too early comes in once the start has moved back to it, and no sooner" {
  root = deed("Ann", "Bob", "1970", "1/2")
  sale = deed("Bob&Sue", "Cy", "1990")

  // A deed of the whole parcel that wasn't reached doesn't set the start.
  source = deed("Xia", "Sue", "1950-06-01")
  same_day = deed("Bob", "Dee", "1950-06-01")
  too_early = deed("Bob", "Eve", "1950-05-31")
  expect in_play([root], [too_early, same_day, source, sale], max_deeds: 4)
    == [same_day, source, root, sale]
}

test "the way back ends even if the lookup never runs out of new deeds" {
  expect deeds_in_play(
    [deed("Ann", "Bob", "1970")],
    today(),
    from => Entries { deeds: [Deed { ..from, id: "{from.id}+" }], notices: [] },
    _ => [deed("Bob", "Bob", "1990")],
    ignore_case,
    50,
  ) fails :too_many_deeds(50)
}

data Offline { id: Text }

test "a lookup's failure is the call's, and the same one whatever order it answers in" {
  root = deed("Ann", "Bob", "1970")
  sales: List<Deed> = [deed("Bob", "Cy", "1990"), deed("Bob", "Dee", "2000")]
  answer = each(sales, sales.reversed())
  expect deeds_in_play([root], today(), no_entries, from => {
    if from != root { fail Offline { id: from.id } }
    answer
  }, ignore_case, 3) fails Offline { id: "Bob>Cy 1990" }
}
