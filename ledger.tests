import ./records { Deed }
import ./samples { deed, ignore_case, today }

// Applies the deeds in order, and describes the holdings and then the unaccounted share.
fn applied(deeds: [Deed]) -> Text {
  var ledger = Ledger.new()
  for position, each in deeds {
    _ = ledger.apply(Conveyance.of(each, position, today(), ignore_case))
  }

  var lines = List<Text>()
  for name, stake in ledger.holders.by_name {
    for root, share in stake.by_root { lines.push("{name} {share} from {root}") }
  }

  "{lines.sorted().join(", ")}; {ledger.unaccounted}"
}

test "a recent deed takes from all its grantors' holdings in proportion, and keeps their roots" {
  expect applied([
    deed("Ann", "Bob", "1950", "1/2"),
    deed("Xia", "Bob&Yan", "1960", "1/4"),
    deed("Bob&Yan&BOB", "Cy", "2010", "1/4"),
  ]) == "bob 1/12 from 1, bob 1/3 from 0, cy 1/12 from 1, cy 1/6 from 0, yan 1/12 from 1; 1/4"
}

test "an old deed makes up what its grantors lack, as far as it can, and is the new root" {
  first = deed("Ann", "Bob&Sue", "1950", "1/2")
  expect applied([first, deed("Bob", "Cy", "1960", "1/8")])
    == "bob 1/8 from 0, cy 1/8 from 1, sue 1/4 from 0; 1/2"
  expect applied([first, deed("Bob", "Cy", "1960", "1/2")]) == "cy 1/2 from 1, sue 1/4 from 0; 1/4"
  expect applied([first, deed("Bob", "Cy", "1960")]) == "cy 3/4 from 1, sue 1/4 from 0; 0"
  expect applied([first, deed("Bob", "Cy", "1990")]) == "cy 1/4 from 0, sue 1/4 from 0; 1/2"
}

test "grantees that match take one part, and blank ones take one each" {
  expect applied([deed("Ann", "Bob&&BOB&Sue&", "1950")]) == "bob 1/4 from 0, sue 1/4 from 0; 1/2"
  expect applied([deed("Ann", "", "1950")]) == "; 1"
}

test "a holding's denominator may be 10^18, and no more" {
  expect applied([deed("Ann", "Bob", "1950", "1/{max_denominator}")])
    == "bob 1/1000000000000000000 from 0; 999999999999999999/1000000000000000000"
  expect applied([deed("Ann", "Bob", "1950", "1/{max_denominator + 1}")]) fails HoldingTooFine {
    deed_id: "Ann>Bob 1950",
  }

  expect "{HoldingTooFine { deed_id: "7" }}"
    == "deed 7 leaves a holding whose denominator is above 10^18"
}

test "the limit covers what a grantor keeps, and what a grantee ends up with" {
  first = deed("Ann", "Bob&Sue", "1950", "2/3")
  tiny = each(
    deed("Bob", "Cy", "1990", "1/{max_denominator}"),
    deed("Bob", "Sue", "1990", "1/{max_denominator}"),
  )
  expect applied([first, tiny]) fails HoldingTooFine { .. }
}

test "the limit doesn't cover a step on the way, or the unaccounted share" {
  expect applied([
    deed("Ann", "Bob", "1950", "1/3"),
    deed("Bob", "Bob", "1990", "1/{Int.max_value()}"),
  ]) == "bob 1/3 from 0; 2/3"
  expect applied([
    deed("Ann", "Bob", "1950", "1/3"),
    deed("Xia", "Yan", "1960", "1/{max_denominator}"),
  ]).ends_with("; 1999999999999999997/3000000000000000000")
}
