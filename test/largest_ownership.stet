// Runs ownership searches with as many deeds as the default limit allows, and with many names on
// one deed.
import time { Date }
import titleroot { DecimalOwnership, Deed, Entries, Ownership, SearchError, Share }

const limit = 100_000
const today = Date { year: 2027, month: 1, day: 7 }
const lately = Date { year: 2010, month: 1, day: 1 }
const long_ago = Date { year: 1970, month: 1, day: 1 }

fn deed(id: Int, grantor: Str, grantee: Str, recorded: Date = lately, share: Str = "1") -> Deed {
  Deed {
    id: id.zero_pad(6),
    grantor,
    grantee,
    recorded,
    share: Share.read(share) else panic("it's a share"),
  }
}

fn number(of: Deed) -> Int { of.id.to_int() else panic("ids are numbers") }

// Goes forward from a deed that's its own root.
fn search_from(root: Deed, onward: pure fn(Deed) -> List<Deed>) -> Ownership {
  titleroot.search_ownership(
    root,
    today,
    _ => Entries { deeds: [], notices: [] },
    onward,
    name => name,
  )
}

fn check(holds: Bool, what: Str) {
  if not holds { panic("wrong answer for {what}") }
}

fn has_one_owner(found: Ownership, name: Str) -> Bool {
  found.holdings is [only] and only.name == name and "{only.share}" == "1"
}

// The ids fall, so each deed has to wait for one that comes after it.
fn check_long_chain() {
  found = search_from(deed(limit, "Ann", "{limit}", long_ago), from => {
    n = number(from)
    if n == 1 { [] } else { [deed(n - 1, "{n}", "{n - 1}")] }
  })

  check(has_one_owner(found, "1") and found.short_deeds.is_empty(), "one long chain")
}

// All of Bob's sales come before all the sales back, so they're all waiting each time.
fn check_sales_back() {
  count = limit / 2 - 1
  found = search_from(deed(0, "Ann", "Bob", long_ago), from => {
    n = number(from)
    if n == 0 {
      return List.filled_by(count, i => deed(i + 1, "Bob", "{i + 1}"))
    }

    if n <= count { [deed(n + count, "{n}", "Bob")] } else { [] }
  })

  check(has_one_owner(found, "Bob") and found.short_deeds.is_empty(), "many sales back")
}

fn days_earlier(count: Int) -> Date { long_ago.plus_days(-count) else panic("it's a date") }

// Each of Bob's old sales is set aside at first. Each has a recent sale that leads back to a source
// from a day earlier, and that lets the next one in.
fn check_moving_start() {
  count = limit / 3
  root = deed(0, "Ann", "Bob", long_ago, "1/2")
  found = titleroot.search_ownership(
    root,
    today,
    from => {
      n = number(from)
      source = deed(n + count, "Ann", "heir {n}", days_earlier(n - count), "1/{limit}")
      Entries { deeds: [source], notices: [] }
    },
    from => {
      n = number(from)
      if n == 0 {
        return List.filled_by(
          count,
          i => deed(i + 1, "Bob", "{i + 1}", days_earlier(i), "1/{limit}"),
        )
      }

      if n > count { return [] }
      [
        Deed {
          ..deed(n + count, "{n}", "Cy", lately, "2/{limit}"),
          co_grantors: ["heir {n + count}"],
        },
      ]
    },
    name => name,
  )

  check(found.holdings.count(each => each.name == "Cy") == 2 * count, "a start that keeps moving")
}

// Bob's sale is listed in many spellings, and re-recorded as often, before he buys the parcel back.
fn check_repeats() {
  count = limit / 2 - 1
  root = deed(0, "Ann", "Bob", long_ago)
  repeats = List.filled_by(count, i => deed(1, "Bob", "Cy/{i}"))
    + List.filled_by(count, i => deed(i + 2, "Bob", "Cy"))
  back = deed(limit, "Cy", "Bob", today)
  found = titleroot.search_ownership(
    root,
    today,
    _ => Entries { deeds: [], notices: [] },
    from => if from == root { repeats } else { [back] },
    name => name.cut('/').0,
  )

  check(has_one_owner(found, "Bob") and found.short_deeds.size == count, "many repeats")
}

fn roots_to_bob(count: Size, denominator_of: pure fn(Int) -> Int) -> List<Deed> {
  List.filled_by(count, i => deed(i, "Ann", "Bob", long_ago, "1/{denominator_of(i)}"))
}

// Bob gets a part from each of `count` roots, and then sells all that he has.
fn search_roots(count: Size, denominator_of: pure fn(Int) -> Int) -> Ownership {
  roots = roots_to_bob(count, denominator_of)
  owner = deed(count, "Bob", "Cy")
  titleroot.search_ownership(
    owner,
    today,
    from => Entries { deeds: if from == owner { roots } else { [] }, notices: [] },
    _ => [],
    name => name,
  )
}

fn check_many_roots() {
  equal = search_roots(limit - 1, _ => limit)
  check(equal.holdings.size == limit - 1 and "{equal.unaccounted}" == "1/{limit}", "many roots")

  // These have so few factors in common that their sum's denominator has thousands of digits.
  unequal = search_roots(3000, i => 1_000_000_000_000_000_000 - i)
  check(
    unequal.holdings.size == 3000 and unequal.unaccounted.denominator.bit_length() > 100_000,
    "many denominators",
  )
}

// One deed is to all the heirs, and in the second search they all sign another.
fn check_many_heirs() {
  others = List.filled_by(limit - 1, i => "{i + 1}")
  will = Deed { ..deed(0, "Ann", "0", long_ago), co_grantees: others }
  kept = search_from(will, _ => [])
  check(kept.holdings.size == limit and "{kept.holdings[0].share}" == "1/{limit}", "many grantees")

  sale = Deed { ..deed(1, "0", "Bob"), co_grantors: others }
  check(has_one_owner(search_from(will, _ => [sale]), "Bob"), "many grantors")
}

fn search_in_decimals(roots: [Deed], owner: Deed, places: Int) -> DecimalOwnership {
  titleroot.search_ownership_in_decimals(
    owner,
    today,
    from => Entries { deeds: if from == owner { roots } else { [] }, notices: [] },
    _ => [],
    name => name,
    places,
  )
}

fn total_units(found: DecimalOwnership) -> Int {
  found.holdings.sum(each => each.share.units) + found.unaccounted.units
}

fn check_decimals() {
  // Each share is a tenth of a unit, so the nearest decimals would all be zero.
  sale = deed(limit, "Bob", "Cy")
  equal = search_in_decimals(roots_to_bob(limit - 1, _ => limit), sale, 4)
  check(
    equal.holdings.size == limit - 1
      and total_units(equal) == 10_000
      and equal.holdings[..10_000].all(each => "{each.share}" == "0.0001"),
    "many roots in decimals",
  )

  // Each share is just over a third of a unit, and the later ones are the larger.
  unequal = search_in_decimals(roots_to_bob(3000, i => 3_000_000_000_000 - i), sale, 12)
  check(
    "{unequal.unaccounted}" == "0.999999999000"
      and total_units(unequal) == 1_000_000_000_000
      and unequal.holdings[2000..].all(each => "{each.share}" == "0.000000000001"),
    "many denominators in decimals",
  )
}

fn check_endless() {
  _ = search_from(deed(1, "Ann", "Ann", long_ago), from => {
    check(number(from) <= limit, "an endless index, which was asked past the limit")
    [deed(number(from) + 1, "Ann", "Ann")]
  }) catch SearchError.too_many_deeds(_) {
    return
  }

  panic("an endless index gave an answer")
}

fn main() {
  check_long_chain()
  check_sales_back()
  check_moving_start()
  check_repeats()
  check_many_roots()
  check_many_heirs()
  check_decimals()
  check_endless()
}
