import ./samples { deed, search_in }

test "any grantee links to any grantor" {
  deeds = [
    deed("Ann", each("Bob", "Bob&Sue", "Sue&Tom&BOB"), "1970"),
    deed(each("Bob", "Bob&Val", "Uma&Val&bob"), "Cy", "2010"),
  ]

  expect search_in(deeds).chain == deeds
}

test "a deed is a gap only if none of its grantors has a deed" {
  owner = deed("Bob&Val", "Cy", "2010")
  expect search_in([deed("Ann", "Val", "1970"), owner]).gaps.is_empty()
  expect search_in([deed("Ann&Val", "Sue&Cy", "1970"), owner]).gaps.map(gap => gap.deed) == [owner]
}

test "blank names among others don't link" {
  expect search_in([deed("Ann", "Sue&", "1970"), deed("Bob&", "Cy", "2010")]).root is none
}

test "a deed to its grantor and another is a loop" {
  own = deed("Bob", "Sue&Bob", "1990")
  expect search_in([own]).loops.map(each => each.deeds) == [[own]]
}
