// Searches indexes as large as the default limit allows, in the shapes that would cost the most.
import time { Date }
import titleroot { Deed, Entries, Notice, Report }

const limit = 100_000
const today = Date { year: 2027, month: 1, day: 7 }
const lately = Date { year: 2010, month: 1, day: 1 }
const long_ago = Date { year: 1970, month: 1, day: 1 }

// The deed to owner n from owner `from`.
fn deed(n: Int, from: Int, recorded: Date = lately) -> Deed {
  Deed { id: "{n}", grantor: "{from}", grantee: "{n}", recorded }
}

// Searches from owner 0. `deeds_to` returns the deeds to an owner, who each claim an interest.
fn search(deeds_to: pure fn(Int) -> List<Deed>) -> Report {
  titleroot.search(
    deed(0, 1),
    today,
    from => Entries {
      deeds: deeds_to(from.grantor.to_int() else panic("owners are numbers")),
      notices: [Notice { id: from.id, interest: from.grantor, recorded: lately }],
    },
    name => name,
  )
}

fn check(holds: Bool, what: Str) {
  if not holds { panic("wrong answer for {what}") }
}

fn main() {
  long = search(n => {
    if n == limit { return [] }
    [deed(n, n + 1, if n == limit - 1 { long_ago } else { lately })]
  })

  check(long.chain.size == limit and long.preserved.size == limit, "one long chain")

  ring = search(n => [deed(n, (n + 1) % limit)])
  check(ring.root is none and ring.loops.map(each => each.deeds.size) == [limit], "one long loop")

  wide = search(n => if n == 1 { List.filled_by(limit - 1, i => deed(1, i + 2)) } else { [] })
  check(wide.gaps.size == limit - 1, "many gaps")

  // Each of these deeds leads back to all 1,000 of them.
  knot = search(_ => List.filled_by(1000, i => Deed { ..deed(1, 1), id: "{i}" }))
  check(knot.loops.map(each => each.deeds.size) == [1000], "one dense loop")

  _ = search(n => [deed(n, n + 1)]) catch e {
    check(e == :too_many_deeds(limit), "an endless index")
    return
  }

  panic("an endless index gave a report")
}
