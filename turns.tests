import ./records { Deed }
import ./samples { deed, ignore_case, today }

// Returns the deeds' positions, in the order that they're applied.
fn turns_of(deeds: [Deed]) -> List<Int> {
  conveyances = List.filled_by(deeds.size, i => Conveyance.of(deeds[i], i, today(), ignore_case))
  var ledger = Ledger.new(), turns = Turns.new(conveyances), order = List<Int>()
  while turns.next(ledger) is some(position) {
    _ = ledger.apply(conveyances[position])
    order.push(position)
  }

  order
}

test "a deed waits until its grantors hold something, and then goes before later ones" {
  expect turns_of([
    deed("Ann", "Bob", "1970"),
    deed("Val&Cy", "Dee", "1990"),
    deed("Bob", "Cy&Sue", "2000"),
    deed("Sue", "Eve", "2005"),
    deed("Cy", "Flo", "2010"),
  ]) == [0, 2, 1, 3]
}

test "a deed applies only once, though its grantor holds something again" {
  expect turns_of([
    deed("Ann", "Bob", "1970"),
    deed("Bob", "Trust", "1990"),
    deed("Bob", "Cy", "1995"),
    deed("Trust", "Bob", "2000"),
  ]) == [0, 1, 3, 2]
}

test "an old deed also waits for anything to be unaccounted for, but a recent one doesn't" {
  expect turns_of([
    deed("Ann", "Bob", "1950"),
    deed("Xia", "Yan", "1960"),
    deed("Bob", "Cy&", "1990"),
    deed("Cy", "", "2000"),
    deed("", "Dee", "2010"),
  ]) == [0, 2, 1, 3]
}

test "an instrument's later listing gets no turn, though there's something for it to take" {
  sale = deed("Bob", "Cy", "1990", "1/4")
  expect turns_of([deed("Ann", "Bob", "1970"), Deed { ..sale, grantor: "BOB" }, sale]) == [0, 1]
}

test "a deed with an earlier one's terms gets a turn, unless one from a later day has had one" {
  (root, back) = (deed("Ann", "Bob", "1970"), deed("Cy", "Bob", "2010"))
  expect turns_of([root, deed("Bob", "Cy", "1990", "1/2"), deed("Bob", "Cy", "1991", "1/2"), back])
    == [0, 1, 2, 3]
  expect turns_of([root, deed("Bob", "Cy", "1990"), deed("Bob", "Cy", "1991"), back]) == [0, 1, 3]
}
