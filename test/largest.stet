// Searches sparse indexes as large as the default limit allows, and dense ones of 3,000 deeds. A
// dense one's lookups return the square of its size in all, so at the limit it would take an hour.
import time { Date }
import titleroot { Deed, Entries, Notice, Report }

const limit = 100_000
const dense_size = 3000
const today = Date { year: 2027, month: 1, day: 7 }
const lately = Date { year: 2010, month: 1, day: 1 }
const long_ago = Date { year: 1970, month: 1, day: 1 }

// The deed to owner n from owner `from`.
fn deed(n: Int, from: Int, recorded: Date = lately) -> Deed {
  Deed { id: "{n}", grantor: "{from}", grantee: "{n}", recorded }
}

// Searches from owner 0. `deeds_to` returns the deeds to an owner, who each claim an interest.
fn search(deeds_to: pure fn(Int) -> List<Deed>) -> Report {
  titleroot.search(
    deed(0, 1),
    today,
    from => Entries {
      deeds: deeds_to(from.grantor.to_int() else panic("owners are numbers")),
      notices: [Notice { id: from.id, interest: from.grantor, recorded: lately }],
    },
    name => name,
  )
}

fn check(holds: Bool, what: Str) {
  if not holds { panic("wrong answer for {what}") }
}

// Searches an index that has `count` new deeds in every answer, and mustn't be asked past the
// limit.
fn check_endless(count: Int) {
  _ = search(n => {
    check(1 + (n - 1) * count <= limit, "an endless index, which was asked past the limit")
    List.filled_by(count, i => Deed { ..deed(n, n + 1), id: "{i}" })
  }) catch e {
    check(e == :too_many_deeds(limit), "an endless index")
    return
  }

  panic("an endless index gave a report")
}

fn main() {
  long = search(n => {
    if n == limit { return [] }
    [deed(n, n + 1, if n == limit - 1 { long_ago } else { lately })]
  })

  check(long.chain.size == limit and long.preserved.size == limit, "one long chain")

  // Every other deed was recorded late.
  zigzag = search(n => {
    if n == limit { return [] }
    [deed(n, n + 1, if n == limit - 1 { long_ago } else if n % 2 == 1 { today } else { lately })]
  })

  check(zigzag.out_of_order.size == limit / 2 - 1, "many links out of order")

  ring = search(n => [deed(n, (n + 1) % limit)])
  check(ring.root is none and ring.loops.map(each => each.deeds.size) == [limit], "one long loop")
  check(ring.gaps.size == limit, "one long loop, whose deeds are all from its earliest day")

  wide = search(n => if n == 1 { List.filled_by(limit - 1, i => deed(1, i + 2)) } else { [] })
  check(wide.gaps.size == limit - 1, "many gaps")

  // Each of these deeds leads back to all of them.
  dense = List.filled_by(dense_size, i => Deed { ..deed(1, 1), id: "{i}" })
  knot = search(_ => dense)
  check(knot.loops.map(each => each.deeds.size) == [dense_size], "one dense loop")
  check(knot.gaps.size == dense_size, "one dense loop, whose deeds are all from its earliest day")

  // Any deed of a chain from one day might be a gap, and each of these is offered the whole chain.
  one_day = List.filled_by(dense_size, i => deed(i + 1, i + 2))
  careless = search(_ => one_day)
  check(careless.gaps.map(gap => gap.unmatched.size) == [dense_size], "a careless lookup")

  // Each deed is offered only the ones before it, so no two can share a list of sources.
  ladder = titleroot.search(
    dense[dense_size - 1],
    today,
    from => Entries { deeds: dense[..from.id.to_int() else panic("ids are numbers")], notices: [] },
    name => name,
  )

  check(ladder.loops.is_empty() and ladder.gaps.size == 1, "a different answer for each deed")

  check_endless(1)
  check_endless(1000)
}
