import random
import ./fractions { fraction }

// Splits the parcel in proportion to the weights.
fn split(weights: [Int], places: Places) -> List<DecimalShare> {
  round_whole_parcel(weights.map(weight => fraction(weight, weights.sum())), places)
}

fn printed(weights: [Int], places: Places) -> Text {
  split(weights, places).map(share => "{share}").join(" ")
}

test "a decimal has one digit before the point, and all its places after it" {
  expect printed([1, 3, 0], 3) == "0.250 0.750 0.000"
  expect printed([1, 0], 1) == "1.0 0.0"
  expect printed([1, 0], 12) == "1.000000000000 0.000000000000"
  expect printed([1, 999_999_999_999], 12) == "0.000000000001 0.999999999999"
}

test "each share goes to its nearest decimal, if those add up to 1" {
  expect printed([1, 2], 3) == "0.333 0.667"
  expect printed([37, 1115], 8) == "0.03211806 0.96788194"
  expect printed([24, 25, 51, 0], 2) == "0.24 0.25 0.51 0.00"
  expect printed([12, 13, 75], 1) == "0.1 0.1 0.8"
}

test "if they'd come to less, those closest to halfway go up instead" {
  expect printed([33, 34, 33], 1) == "0.3 0.4 0.3"
  expect printed([0, 1, 1, 1], 3) == "0.000 0.334 0.333 0.333"
}

test "if they'd come to more, those closest to halfway go down instead" {
  expect printed([37, 26, 37], 1) == "0.4 0.2 0.4"
  expect printed([1, 1, 1, 1, 1, 1], 2) == "0.17 0.17 0.17 0.17 0.16 0.16"
}

test "of two shares that are just halfway, the first goes up" {
  expect printed([1, 7], 2) == "0.13 0.87"
  expect printed([7, 1], 2) == "0.88 0.12"
}

test "with more equal owners than units, the first ones get them" {
  expect split(List.filled(300, 1), 2).map(share => share.units)
    == List.filled(100, 1) + List.filled(200, 0)
}

test "a difference far past the last place still decides" {
  third = 333_333_333_333_333_333
  expect printed([third, third + 1, third], 12) == "0.333333333333 0.333333333334 0.333333333333"
}

test "a share's denominator can outgrow 128 bits" {
  var shares = List.filled_by(3, i => fraction(3.pow(36), 999_999_999_999_999_997 + i))
  shares.push(Fraction.whole(1).minus(shares[0]).minus(shares[1]).minus(shares[2]))
  expect shares[3].denominator.bit_length() > 128
  expect round_whole_parcel(shares, 4).map(share => "{share}")
    == ["0.1501", "0.1501", "0.1501", "0.5497"]
}

// The rule for totals, as NOTES.md words it. It starts from the nearest decimals, and while they
// don't add up, moves the one that's furthest from its share in the direction that's needed.
pub fn model(weights: [Int], whole: Int) -> List<Int> {
  total = weights.sum()
  var units = weights.map(weight => (2 * weight * whole + total) / (2 * total))
  while units.sum() != whole {
    excess = List.filled_by(units.size, i => (units[i] * total - weights[i] * whole, i))
    if units.sum() < whole {
      units[excess.sorted()[0].1] += 1
    } else {
      units[excess.sorted()[units.size - 1].1] -= 1
    }
  }

  units
}

test "rounding agrees with the model" (seed: u32, places: Places) {
  var rng = random.new(seed)
  for size in 1..=30 {
    // Small weights make ties, zeros and shares that fit.
    limit = [2, 5, 10_000][rng.below(3)]
    var weights = List.filled_by(size, _ => rng.below(limit))
    weights[rng.below(size)] += 1
    expect split(weights, places).map(share => share.units) == model(weights, 10.pow(places))
  }
}
