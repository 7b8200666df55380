import random
import ./decimals { model }
import ./fractions { fraction }
import ./samples { deed }

// Splits the parcel in proportion to each owner's weights and the unaccounted one. Returns the
// units of each holding, and then of the unaccounted share.
fn split(owners: [List<Int>], unaccounted: Int, places: Places) -> List<Int> {
  total = owners.sum(weights => weights.sum()) + unaccounted
  root = Frozen.of(deed("Ann", "Bob", "1970"))
  var holdings = List<Holding>()
  for at, weights in owners {
    for weight in weights {
      holdings.push(Holding { name: at.zero_pad(2), share: fraction(weight, total), root })
    }
  }

  rounded = round_by_owner(holdings, fraction(unaccounted, total), places)
  rounded.holdings.map(each => each.share.units) + [rounded.unaccounted.units]
}

test "an owner's total counts for more than the size of each holding" {
  expect split([[4, 4], [46], [46]], 0, 1) == [1, 0, 5, 4, 0]
}

test "the rest of a total goes to the holdings that lost the most, and never to one that fits" {
  expect split([[10, 13, 14, 13]], 50, 1) == [1, 1, 2, 1, 5]
  expect split([[10, 15, 15]], 60, 1) == [1, 2, 1, 6]
}

test "an owner's total wins a tie with a later name, and with the unaccounted share" {
  expect split([[1, 1], [2]], 2, 1) == [2, 2, 3, 3]
}

// Step 2 of the rule, as NOTES.md words it, one unit at a time.
fn model_of_holdings(weights: [Int], total: Int, whole: Int, owner_units: Int) -> List<Int> {
  var units = weights.map(weight => weight * whole / total)
  while units.sum() < owner_units {
    excess = List.filled_by(units.size, i => (units[i] * total - weights[i] * whole, i))
    units[excess.sorted()[0].1] += 1
  }

  units
}

test "rounding by owner agrees with the model" (seed: u32, places: Places) {
  var rng = random.new(seed)
  for size in 1..=12 {
    // Small weights make ties and shares that fit.
    limit = [2, 5, 10_000][rng.below(3)]
    owners = List.filled_by(size, _ => List.filled_by(1 + rng.below(6), _ => 1 + rng.below(limit)))
    unaccounted = rng.below(limit)
    weights = owners.map(each => each.sum()) + [unaccounted]
    totals = model(weights, 10.pow(places))
    var expected = List<Int>()
    for at, each in owners {
      expected.append(model_of_holdings(each, weights.sum(), 10.pow(places), totals[at]))
    }

    expect split(owners, unaccounted, places) == expected + [totals[size]]
  }
}
