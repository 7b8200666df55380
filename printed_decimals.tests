// Compares the decimals, as they're printed, with the exact search's answer on drawn indexes.
import random
import ./random_indexes { random_index }
import ./ratios { Ratio, ratio, read_ratio }
import ./titleroot { Deed, HoldingTooFine }
import ./whole_index { decimals_from, ownership_from }

fn is_within_a_unit(error: Ratio, places: Int) -> Bool {
  units = error.times(ratio(10.pow(places)))
  units.above.abs().compare(units.below) < 0
}

fn expect_close_decimals(index: List<Deed>, places: Int) {
  exact = ownership_from(index[0], index) catch HoldingTooFine(_) {
    expect decimals_from(index[0], index, places) fails HoldingTooFine { .. }
    return
  }

  found = decimals_from(index[0], index, places)
  expect found.report == exact.report and found.short_deeds == exact.short_deeds
  expect found.holdings.map(each => (each.name, each.root))
    == exact.holdings.map(each => (each.name, each.root))

  fractions = exact.holdings.map(each => "{each.share}") + ["{exact.unaccounted}"]
  var total = ratio(0)
  for at, printed in found.holdings.map(each => "{each.share}") + ["{found.unaccounted}"] {
    expect printed.size == places + 2 and printed[1] == '.'
    expect is_within_a_unit(read_ratio(printed).minus(read_ratio(fractions[at])), places)
    total = total.plus(read_ratio(printed))
  }

  expect total == ratio(1)

  var errors = Map<Text, Ratio>()
  for at, each in found.holdings {
    error = read_ratio("{each.share}").minus(read_ratio(fractions[at]))
    errors[each.name] = (errors.get(each.name) else ratio(0)).plus(error)
  }

  expect errors.all((_, error) => is_within_a_unit(error, places))
}

test "printed decimals are close to the exact answer and add up to 1, and the rest is the same" (
  seed: u32,
) {
  var rng = random.new(seed)
  for size in 0..=14 {
    expect_close_decimals(random_index(edit rng, size), 1 + rng.below(12))
  }
}
