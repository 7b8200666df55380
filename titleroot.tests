import ./samples { deed, ignore_case, notice, search_in, today }

test "the root is the latest deed that's forty years old" {
  deeds = [
    deed("Ann", "Bob", "1950"),
    deed("Bob", "Cy", "1980"),
    deed("Cy", "Dee", "1995"),
    deed("Dee", "Eve", "2015"),
  ]

  report = search_in(deeds)
  expect report.root == deeds[1] and report.chain == deeds[1..]
}

test "a deed that's one day short isn't the root" {
  first = deed("Ann", "Bob", "1950")
  expect search_in([first, deed("Bob", "Cy", "1987-01-08")]).root == first
  forty = deed("Bob", "Cy", "1987-01-07")
  expect search_in([first, forty]).chain == [forty]
}

test "there's no root if the chain stops short of forty years" {
  report = search_in([deed("Ann", "Bob", "1990"), deed("Bob", "Cy", "2010")])
  expect report.root is none and report.chain.is_empty()
}

test "names are matched by the caller's normalization, whatever the lookup offers" {
  older = deed("Ann", "BOB", "1970")
  owner = deed("Bob", "Cy", "2010")
  entries = Entries { deeds: [older, deed("Ann", "Rob", "1980")], notices: [] }
  expect search(owner, today(), _ => entries, ignore_case).chain == [older, owner]
  expect search(owner, today(), _ => entries, name => name).root is none
}

test "a later deed that leads nowhere doesn't hide the root" {
  deeds = [deed("Stray", "Bob", "2005"), deed("Ann", "Bob", "1970"), deed("Bob", "Cy", "2010")]
  expect search_in(deeds).chain == deeds[1..]
}

test "of two branches, the one with the later root wins" {
  root = deed("Ann", "Bob", "1985")
  owner = deed("Bob", "Cy", "2010")
  deeds = [root, deed("Xia", "Yan", "1960"), deed("Yan", "Bob", "2005"), owner]
  expect search_in(deeds).chain == [root, owner]
}

test "a later deed isn't the root, however far behind an old one it lies" {
  deeds = [
    deed("Ann", "Bob", "1987-01-07"),
    deed("Bob", "Cy", each("1950", "1995")),
    deed("Cy", "Dee", "1980"),
    deed("Dee", "Eve", each("1981", "2010")),
  ]

  expect search_in(deeds).chain
    == if deeds[3].recorded.year == 1981 { deeds[3..] } else { deeds[2..] }
}

test "a deed behind the root doesn't replace it, whatever its date" {
  behind = deed("Ann", "Bob", each("1979", "1980", "1981", "1987-01-07", "1987-01-08"))
  deeds = [behind, deed("Bob", "Cy", "1980"), deed("Cy", "Dee", "2010")]
  expect search_in(deeds).chain == deeds[1..]
}

test "a deed behind an old one is still the root if newer deeds lead to it too" {
  root = deed("Ann", "Bob", "1985")
  owner = deed("Bob", "Cy", "2010")
  deeds = [root, deed("Bob", "Yan", "1960"), deed("Yan", "Bob", "2005"), owner]
  expect search_in(deeds).chain == [root, owner]
}

test "of two roots from one day, the first that's met wins" {
  root = deed("Ann", "Yan", "1980")
  between = deed("Yan", "Bob", "2005")
  owner = deed("Bob", "Cy", "2010")
  expect search_in([deed("Xia", "Bob", "1980"), root, between, owner]).chain
    == [root, between, owner]
}

test "a source from its deed's own day wasn't recorded late" {
  root = deed("Ann", "Bob", "1970")
  same_day = deed("Bob", "Cy", "2010")
  owner = deed("Cy", "Dee", "2010")
  expect search_in([root, deed("Bob", "Cy", "2000"), same_day, owner]).chain
    == [root, same_day, owner]
}

test "a source that was recorded late is tried last, and the latest of those first" {
  root = deed("Ann", "Bob", "1970")
  on_time = deed("Bob", "Cy", "2000")
  late = deed("Bob", "Cy", "2011")
  later = deed("Bob", "Cy", "2012")
  owner = deed("Cy", "Dee", "2010")
  expect search_in([root, late, on_time, later, owner]).chain == [root, on_time, owner]
  expect search_in([root, late, later, owner]).chain == [root, later, owner]
}

test "of two sources from one day, the higher id wins, whatever their names are" {
  (winner, loser) = each(("Ann", "Zoe"), ("Zoe", "Ann"))
  higher = Deed { ..deed(winner, "Bob", "1970"), id: "2" }
  lower = Deed { ..deed(loser, "Bob", "1970"), id: "1" }
  expect search_in([higher, lower, deed("Bob", "Cy", "2010")]).root == higher
}

test "a chain takes in each sale and sale back" {
  deeds = [
    deed("Ann", "Bob", "1970"),
    deed("Bob", "Trust", "1995"),
    deed("Trust", "Bob", "2000"),
    deed("Bob", "Trust", "2005"),
    deed("Trust", "Bob", "2010"),
    deed("Bob", "Cy", "2015"),
  ]

  expect search_in(deeds).chain == deeds
}

test "a deed that was recorded late still links, up to the search date" {
  root = deed("Ann", "Bob", "1970")
  owner = deed("Cy", "Dee", "2010")
  expect search_in([root, deed("Bob", "Cy", "2027-01-07"), owner]).root == root
  expect search_in([root, deed("Bob", "Cy", "2027-01-08"), owner]).root is none
}

test "an owner's deed from after the search date is refused" {
  expect search_in([deed("Ann", "Bob", "2027-01-08")]) fails :deed_after_search_date
}

test "one id can stand for several of an index's rows" {
  root = Deed { ..deed("Ann", "Bob", "1970"), id: "1" }
  owner = Deed { ..deed("Bob", "Cy", "2010"), id: "1" }
  expect search_in([root, owner]).chain == [root, owner]
}

data Offline {}

fn offline_at(name: Str, from: Deed) -> Entries {
  if from.grantor == name { fail Offline {} }
  Entries { deeds: [deed("Ann", "Bob", "1990")], notices: [] }
}

test "a lookup's failure is the search's, and isn't taken for the end of the chain" {
  owner = deed("Bob", "Cy", "2010")
  expect search(owner, today(), from => offline_at("Ann", from), ignore_case) fails Offline {}
}

fn invent_a_deed(from: Deed) -> Entries {
  Entries { deeds: [Deed { ..from, id: "{from.id}+" }], notices: [] }
}

test "the search ends even if the lookup never runs out of new deeds" {
  owner = deed("Ann", "Ann", "2010")
  expect search(owner, today(), invent_a_deed, ignore_case, max_deeds: 50) fails :too_many_deeds(50)
  expect "{SearchError.too_many_deeds(50)}"
    == "the index led to more than 50 deeds, which is max_deeds"
}

test "the root's own lookup has to succeed, but the deeds that it offers aren't followed" {
  owner = deed("Bob", "Bob", "1970")
  expect search(owner, today(), invent_a_deed, ignore_case, max_deeds: 1).chain == [owner]
  expect search(owner, today(), from => offline_at("Ann", from), ignore_case).chain == [owner]
  expect search(owner, today(), from => offline_at("Bob", from), ignore_case) fails Offline {}
}

test "a search may reach exactly max_deeds" {
  root = deed("Ann", "Bob", "1970")
  owner = deed("Bob", "Cy", "2010")
  entries = Entries { deeds: [root, root], notices: [] }
  expect search(owner, today(), _ => entries, ignore_case, max_deeds: 2).root == root
  expect search(owner, today(), _ => entries, ignore_case, max_deeds: 1) fails :too_many_deeds(1)
}

test "a search stops asking as soon as it has met more than max_deeds" {
  owner = deed("Bob", "Cy", "2010")
  sources = [deed("Ann", "Bob", "1990"), deed("Ann", "Bob", "1991"), deed("Ann", "Bob", "1992")]
  expect search(owner, today(), from => {
    if from != owner { fail Offline {} }
    Entries { deeds: sources, notices: [] }
  }, ignore_case, max_deeds: 3) fails :too_many_deeds(3)
}

data Busy {}

fn busy_at(name: Str, from: Deed) -> List<Deed> {
  if from.grantee == name { fail Busy {} }
  []
}

test "either lookup's failure is the ownership search's" {
  owner = deed("Bob", "Cy", "1970")
  expect search_ownership(
    owner,
    today(),
    from => offline_at("Bob", from),
    from => busy_at("Zed", from),
    ignore_case,
  ) fails Offline {}
  expect search_ownership(
    owner,
    today(),
    from => offline_at("Zed", from),
    from => busy_at("Cy", from),
    ignore_case,
  ) fails Busy {}
}

test "the first lookup's failure about a deed that it didn't reach is the ownership search's too" {
  expect search_ownership(
    deed("Bob", "Cy", "1970"),
    today(),
    from => offline_at("Cy", from),
    _ => [deed("Cy", "Dee", "2010")],
    ignore_case,
  ) fails Offline {}
}

test "the notices in its answer about such a deed don't count" {
  sale = deed("Cy", "Dee", "2010")
  found = search_ownership(
    deed("Bob", "Cy", "1970"),
    today(),
    from => Entries { deeds: [], notices: [notice(from.grantor, "2001")] },
    _ => [sale],
    ignore_case,
  )

  expect found.report.preserved.map(each => each.interest) == ["Bob"]
}
