import json { Json }
import ./records { Deed, oldest_first }
import ./samples { deed, search_in, today }

test "a share that isn't above 0 and at most 1 is refused" {
  (numerator, denominator) = each((0, 1), (3, 2), (1, 0), (0, 0), (-1, 2), (1, -2), (-1, -2))
  expect Share.of(numerator, denominator) fails InvalidShare { .. }
}

expect "{InvalidShare { numerator: 3, denominator: 2 }}"
  == "a share has to be above 0 and at most 1, and 3/2 isn't"

test "a share is in lowest terms" {
  expect Share.of(2, 4) == Share.of(1, 2) and "{Share.of(2, 4)}" == "1/2"
  expect "{Share.of(Int.max_value(), Int.max_value())}" == "1"
}

test "shares are compared by size" {
  (smaller, larger) = each(
    (Share.of(1, 3), Share.of(1, 2)),
    (Share.of(1, 1000), Share.of(1, 1)),
    (
      Share.of(9_223_372_036_854_775_805, 9_223_372_036_854_775_806),
      Share.of(9_223_372_036_854_775_806, 9_223_372_036_854_775_807),
    ),
  )

  expect smaller.is_below(larger) and not larger.is_below(smaller) and not larger.is_below(larger)
}

test "shares are sorted by size" {
  var shares = [Share.of(1, 8), Share.of(1, 1), Share.of(1, 2), Share.of(37, 1152), Share.of(3, 4)]
  shares.sort_with((a, b) => a.is_below(b))
  expect "{shares}" == "[37/1152, 1/8, 1/2, 3/4, 1]"
}

test "deeds that differ only in their shares are in order of numerator, and then of denominator" {
  deeds = ["1/2", "1/8", "3/4"].map(share => deed("Ann", "Bob", "1990", share))
  expect oldest_first(deeds.reversed()) == deeds
}

test "a deed that states no share has a share of 1" {
  expect Deed { id: "1", grantor: "Ann", grantee: "Bob", recorded: today() }.share == Share.of(7, 7)
}

test "shares don't affect links or the root" {
  deeds = [
    deed("Ann", "Bob", "1970"),
    deed("Xia", "Bob", "1980", "1/100"),
    deed("Bob", "Cy", "2010"),
  ]

  expect search_in(deeds).chain == deeds[1..]
}

test "deeds that differ only in their shares are different, whatever order they're offered in" {
  half = deed("Ann", "Bob", "1990", "1/2")
  third = deed("Ann", "Bob", "1990", "1/3")
  owner = deed("Bob", "Cy", "2010")
  report = search_in([half, third, half, owner])
  expect report.gaps.size == 2 and report == search_in([third, half, owner])
}

data Saved { deed: Deed }

Saved is Json

test "a caller's saved deeds read back, from before there were shares too" {
  saved = Saved { deed: deed("Ann", "Bob&Sue", "1970", each("1", "1/6")) }
  expect json.decode<Saved>(json.encode(saved)) == saved

  earlier = `{"deed":{"id":"Ann>Bob 1970","grantor":"Ann","grantee":"Bob","recorded":"1970-06-01"}}`
  expect json.decode<Saved>(earlier).deed == deed("Ann", "Bob", "1970")
}

test "a share that's read from text is refused in the same way" {
  expect Share.read(each("0", "3/2", "1/0", "1/", "half")) is none
}
