import ./records { Deed, Entries }
import ./samples { deed, ignore_case, notice, search_in, today }
import ./titleroot { search }

fn two_deeds() -> List<Deed> { [deed("Ann", "Bob", "1970"), deed("Bob", "Cy", "2010")] }

test "only a notice from the forty years preserves its interest" {
  report = search_in(two_deeds(), [
    notice("too late", "2027-01-08"),
    notice("last day", "2027-01-07"),
    notice("first day", "1987-01-07"),
    notice("too early", "1987-01-06"),
  ])

  expect report.preserved.map(each => each.interest) == ["first day", "last day"]
}

test "an interest is listed once, with each of its timely notices" {
  lapsed = notice("minerals", "1965")
  renewed = notice("minerals", "1999")
  again = notice("minerals", "2020")
  report = search_in(two_deeds(), [again, lapsed, renewed, again])
  expect report.preserved == [Preserved { interest: "minerals", notices: [renewed, again] }]
}

test "interests are in the order of their first timely notices, and ties go by id" {
  lapsed = notice("cart path", "1960")
  first = notice("well", "1990")
  second = Notice { ..notice("minerals", "1999"), id: "1" }
  third = Notice { ..notice("cart path", "1999"), id: "2" }
  fourth = Notice { ..notice("minerals", "1999"), id: "3" }
  expect search_in(two_deeds(), [fourth, third, lapsed, second, first]).preserved == [
    Preserved { interest: "well", notices: [first] },
    Preserved { interest: "minerals", notices: [second, fourth] },
    Preserved { interest: "cart path", notices: [third] },
  ]
}

test "a notice doesn't move the root" {
  expect search_in(two_deeds(), [notice("minerals", "1999")]).chain == two_deeds()
}

test "notices count when the owner's deed is the root, and when there's no root" {
  only = deed("Ann", "Bob", each("1970", "2010"))
  expect search_in([only], [notice("minerals", "1999")]).preserved.size == 1
}

test "a notice counts whichever deed's lookup brings it" {
  stray = deed("Stray", "Bob", "2000")
  deeds = two_deeds() + [stray]
  bringer = deeds[each(0..3)]
  report = search(
    deeds[1],
    today(),
    from => Entries {
      deeds,
      notices: if from == bringer { [notice("minerals", "1999")] } else { [] },
    },
    ignore_case,
  )

  expect report.preserved.size == 1
}
