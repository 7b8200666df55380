import ./samples { deed, search_in }

test "a link is out of order by one day, but not on the same day" {
  root = deed("Ann", "Bob", "1970")
  owner = deed("Cy", "Dee", "2010-06-01")
  on_time = deed("Bob", "Cy", each("2010-05-31", "2010-06-01"))
  late = deed("Bob", "Cy", "2010-06-02")
  expect search_in([root, on_time, owner]).out_of_order.is_empty()
  expect search_in([root, late, owner]).out_of_order == [Link { first: late, second: owner }]
}

test "links that are out of order are in the chain's order, and may share a deed" {
  deeds = [
    deed("Ann", "Bob", "1970"),
    deed("Bob", "Cy", "2020"),
    deed("Cy", "Dee", "2010"),
    deed("Dee", "Eve", "2000"),
  ]

  expect search_in(deeds).out_of_order
    == [Link { first: deeds[1], second: deeds[2] }, Link { first: deeds[2], second: deeds[3] }]
}

test "no link is listed from outside the chain, or if there's no root" {
  late = deed("Ann", "Bob", "2020")
  owner = deed("Bob", "Cy", "2010")
  expect search_in([late, owner]).out_of_order.is_empty()
  expect search_in([deed("Xia", "Bob", "1970"), late, owner]).out_of_order.is_empty()
}
