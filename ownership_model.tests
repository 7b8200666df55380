// Compares the ownership search with a slow reading of its six steps, on small and tangled indexes.
import big { Integer }
import random
import ./model { behind, in_order, is_old, links }
import ./samples { date, ignore_case, today }
import ./titleroot { Deed, HoldingTooFine, Ownership, Share }
import ./whole_index { asked_back, asked_onward, decimals_from, ownership_from, report_from }

// The model's own fractions, worked as at school.
data Ratio { above: Integer, below: Integer }

fn ratio(above: Int, below: Int = 1) -> Ratio {
  reduced(Integer.from_int(above), Integer.from_int(below))
}

fn reduced(above: Integer, below: Integer) -> Ratio {
  common = above.magnitude.gcd(below.magnitude).to_integer()
  Ratio {
    above: above.div_rem_floor(common)?.quotient else panic("it's divided by 0"),
    below: below.div_rem_floor(common)?.quotient else panic("it's divided by 0"),
  }
}

fn Ratio.plus(self, other: Ratio) -> Ratio {
  reduced(@above.mul(other.below).add(other.above.mul(@below)), @below.mul(other.below))
}

fn Ratio.times(self, other: Ratio) -> Ratio {
  reduced(@above.mul(other.above), @below.mul(other.below))
}

fn Ratio.minus(self, other: Ratio) -> Ratio { @plus(other.times(ratio(-1))) }

fn Ratio.over(self, other: Ratio) -> Ratio {
  reduced(@above.mul(other.below), @below.mul(other.above))
}

fn least(a: Ratio, b: Ratio) -> Ratio {
  if a.minus(b).above.negative { a } else { b }
}

fn written(of: Ratio) -> Text { "{of.above}/{of.below}".trim_suffix("/1") }
fn share_of(deed: Deed) -> Ratio { ratio(deed.share.numerator, deed.share.denominator) }

// Steps 1 and 2.
fn in_play(reached: [Deed], index: [Deed]) -> List<Deed> {
  roots = in_order(reached.filter(is_old))
  start = roots.last_where(deed => share_of(deed) == ratio(1)) else roots.first() else return []
  is_fixed = share_of(start) == ratio(1)
  counted = index.filter(
    deed => deed.recorded <= today() and (not is_fixed or start.recorded <= deed.recorded)
  )
  var found = reached.filter(deed => counted.has(deed))
  while counted.first_where(next => not found.has(next) and is_brought_in(next, found))
      is some(next) {
    found.push(next)
  }

  in_order(found)
}

fn is_brought_in(next: Deed, found: [Deed]) -> Bool {
  found.any(deed => not is_old(deed) and links(next, deed))
    or (found.any(deed => links(deed, next)) and found.any(deed => deed.recorded <= next.recorded))
}

// The holdings are by name and by the root's place among the deeds in play.
data Books { holdings: Map<(Text, Int), Ratio>, unaccounted: Ratio }

fn is_grantor(name: Str, of: Deed) -> Bool { of.grantors().any(each => ignore_case(each) == name) }

fn Books.held_for(self, deed: Deed) -> Ratio {
  var held = ratio(0)
  for (name, _), share in @holdings {
    if is_grantor(name, deed) { held = held.plus(share) }
  }

  held
}

fn Books.can_convey(self, deed: Deed) -> Ratio {
  least(share_of(deed), @held_for(deed).plus(if is_old(deed) { @unaccounted } else { ratio(0) }))
}

// Steps 4 to 6.
fn Books.apply(edit self, deed: Deed, position: Int) {
  held = @held_for(deed)
  from_grantors = least(share_of(deed), held)
  made_up = @can_convey(deed).minus(from_grantors)
  @unaccounted = @unaccounted.minus(made_up)
  var parts: List<(Int, Ratio)> = [(position, made_up)]
  for key in @holdings.keys().filter(key => is_grantor(key.0, deed)) {
    taken = @holdings[key].times(from_grantors).over(held)
    @holdings[key] = @holdings[key].minus(taken)
    parts.push((if is_old(deed) { position } else { key.1 }, taken))
  }

  var grantees = List<Text>()
  for name in deed.grantees().map(name => ignore_case(name)) {
    if name == "" or not grantees.has(name) { grantees.push(name) }
  }

  for name in grantees {
    for (root, taken) in parts {
      split = taken.over(ratio(grantees.size))
      if name == "" {
        @unaccounted = @unaccounted.plus(split)
      } else {
        @holdings[(name, root)] = (@holdings.get((name, root)) else ratio(0)).plus(split)
      }
    }
  }

  @holdings.retain((_, share) => share != ratio(0))
}

data Answer { holdings: List<(Text, Text, Deed)>, unaccounted: Text, short: List<(Deed, Text)> }

fn people(side: [Text]) -> Set<Text> {
  Set.of(side.map(name => ignore_case(name)).filter(name => name != ""))
}

fn have_same_terms(a: Deed, b: Deed) -> Bool {
  share_of(a) == share_of(b)
    and people(a.grantors()) == people(b.grantors())
    and people(a.grantees()) == people(b.grantees())
    and a.grantees().count(name => name == "") == b.grantees().count(name => name == "")
}

fn are_one_instrument(a: Deed, b: Deed) -> Bool {
  a.id == b.id and a.recorded == b.recorded and have_same_terms(a, b)
}

fn may_apply(deed: Deed, deeds: [Deed], applied: [Deed]) -> Bool {
  is_repeat = deeds.first_where(other => have_same_terms(other, deed)) != deed
  not applied.has(deed) and not (is_repeat and applied.any(other => other.recorded > deed.recorded))
}

// Step 3. Returns none if a holding needs too large a denominator.
fn run(listed: [Deed]) -> Answer? {
  deeds =
    listed.filter(deed => listed.first_where(other => are_one_instrument(other, deed)) == deed)
  var books = Books { holdings: Map(), unaccounted: ratio(1) }, conveyed = Map<Deed, Ratio>()
  while deeds.find_where(
    deed => may_apply(deed, deeds, conveyed.keys()) and books.can_convey(deed) != ratio(0)
  ) is some(position) {
    conveyed[deeds[position]] = books.can_convey(deeds[position])
    books.apply(deeds[position], position)
    if books.holdings.any((_, share) => share.below.compare(Integer.from_int(10).pow(18)) > 0) {
      return none
    }
  }

  Answer {
    holdings: books.holdings.keys()
      .sorted()
      .map(key => (key.0, written(books.holdings[key]), deeds[key.1])),
    unaccounted: written(books.unaccounted),
    short: deeds
      .filter(deed => conveyed.get(deed) != share_of(deed))
      .map(deed => (deed, written(conveyed.get(deed) else ratio(0)))),
  }
}

fn as_answer(found: Ownership) -> Answer {
  Answer {
    holdings: found.holdings.map(each => (each.name, "{each.share}", each.root.value)),
    unaccounted: "{found.unaccounted}",
    short: found.short_deeds.map(each => (each.deed, "{each.conveyed}")),
  }
}

fn expect_the_model(index: List<Deed>) {
  reached = behind(index[0], index).union(Set.of([index[0]])).keys()
  deeds = in_play(reached, index)
  count = Set.of(reached + deeds).size
  expect ownership_from(index[0], index, count - 1) fails :too_many_deeds(_)

  expected = run(deeds) else {
    expect ownership_from(index[0], index, count) fails HoldingTooFine { .. }
    return
  }

  (back_count, onward_count) = (asked_back().size, asked_onward().size)
  found = ownership_from(index[0], index, count)
  expect as_answer(found) == expected

  onward = copy asked_onward()[onward_count..]
  expect onward.size == deeds.size and in_order(onward) == deeds

  back = copy asked_back()[back_count..]
  expect back.size == Set.of(back).size
  expect Set.of(back) == Set.of(reached + deeds.filter(deed => not is_old(deed)))

  expect found.report == report_from(index[0], index)
}

const names: List<Text> = ["Ann", "ANN", "Bob", "Cy", "Dee", "Eve", "Flo", ""]

// The last is after the search date.
const days: List<Text> = [
  "1950-03-04", "1970-01-01", "1987-01-07", "1987-01-08", "1995-05-05", "2027-01-07", "2027-01-08",
]

// Two or three of the last ones together need a denominator above the limit.
const denominators: List<Int> = [1, 1, 1, 2, 2, 3, 4, 6, 999_999_937, 1_000_000_000]

fn pick<T: Copy>(edit rng: random.Rng, choices: [T]) -> T { choices[rng.below(choices.size)] }

fn others(edit rng: random.Rng) -> List<Text> {
  List.filled_by(pick(edit rng, [0, 0, 1, 2]), _ => pick(edit rng, names))
}

fn random_deed(edit rng: random.Rng, day_choices: [Text]) -> Deed {
  denominator = pick(edit rng, denominators)
  Deed {
    id: "{9 + rng.below(2)}",
    grantor: pick(edit rng, names),
    grantee: pick(edit rng, names),
    recorded: date(pick(edit rng, day_choices)),
    co_grantors: others(edit rng),
    co_grantees: others(edit rng),
    share: Share.of(1 + rng.below(denominator), denominator),
  }
}

// The owner's deed, and then `size` others.
fn random_index(edit rng: random.Rng, size: Size) -> List<Deed> {
  var index: List<Deed> = [random_deed(edit rng, days[..days.size - 1])]
  for _ in 0..size { index.push(random_deed(edit rng, days)) }
  index
}

test "an ownership search agrees with the model" (seed: u32) {
  var rng = random.new(seed)
  for size in 0..=14 { expect_the_model(random_index(edit rng, size)) }
}

// The same people in another order and spelling, with one of them twice. It has as many blanks.
fn respelled(edit rng: random.Rng, listed: [Text]) -> List<Text> {
  var again = listed + listed.filter(name => name != "").first_items(rng.below(2))
  rng.shuffle(edit again)
  again.map(name => if rng.below(2) == 0 { name.upper_ascii() } else { name.lower_ascii() })
}

fn listed_again(edit rng: random.Rng, deed: Deed) -> Deed {
  from = respelled(edit rng, deed.grantors() + List.filled(rng.below(2), ""))
  to = respelled(edit rng, deed.grantees())
  Deed {
    ..deed,
    grantor: from[0],
    grantee: to[0],
    co_grantors: copy from[1..],
    co_grantees: copy to[1..],
  }
}

// The answer, with each deed known only by its id.
fn by_ids(index: List<Deed>) -> Text {
  found = ownership_from(index[0], index) catch HoldingTooFine(e) { return "{e}" }
  holdings = found.holdings.map(each => (each.name, each.share, each.root.id))
  short = found.short_deeds.map(each => (each.deed.id, each.conveyed))
  "{holdings} {found.unaccounted} {short}"
}

test "the answer is the same however often, and however, an index lists each instrument" (
  seed: u32,
) {
  var rng = random.new(seed)
  for size in 0..=8 {
    var index = random_index(edit rng, size)
    for at in 0..index.size { index[at].id = "{at}" }
    repeats = List.filled_by(size + 1, _ => listed_again(edit rng, index[rng.below(index.size)]))
    expect by_ids(index + repeats) == by_ids(index)
  }
}

// A deed on the same terms or nearly, and often with the same id or day.
fn lookalike(edit rng: random.Rng, of: Deed) -> Deed {
  other = random_deed(edit rng, days)
  var deed = Deed { ..listed_again(edit rng, of), id: other.id }
  if rng.below(2) == 0 { deed.recorded = other.recorded }
  match rng.below(8) {
    0 => deed.share = other.share
    1 => deed.co_grantors.push(other.grantor)
    2 => deed.co_grantees.push(other.grantee)
    3 => deed.co_grantees.push("")
    else => {}
  }

  deed
}

test "an ownership search agrees with the model where deeds have nearly the same terms" (
  seed: u32,
) {
  var rng = random.new(seed)
  for size in 1..=7 {
    var index = random_index(edit rng, size)
    for _ in 0..size {
      index.push(lookalike(edit rng, index[rng.below(index.size)]))
    }

    expect_the_model(index)
  }
}

// Reads a share as it's printed, such as "1/6", "0" or "0.167".
fn read_ratio(text: Str) -> Ratio {
  (above, below) = text.cut('/')
  (before, after) = above.cut('.')
  digits = Integer.parse_decimal(before + (after else "")) else panic("{text} isn't a share")
  divisor = Integer.parse_decimal(below else "1") else panic("{text} isn't a share")
  reduced(digits, divisor.mul_int(10.pow(after?.size else 0)))
}

fn is_within_a_unit(error: Ratio, places: Int) -> Bool {
  units = error.times(ratio(10.pow(places)))
  units.above.abs().compare(units.below) < 0
}

fn expect_close_decimals(index: List<Deed>, places: Int) {
  exact = ownership_from(index[0], index) catch HoldingTooFine(_) {
    expect decimals_from(index[0], index, places) fails HoldingTooFine { .. }
    return
  }

  found = decimals_from(index[0], index, places)
  expect found.report == exact.report and found.short_deeds == exact.short_deeds
  expect found.holdings.map(each => (each.name, each.root))
    == exact.holdings.map(each => (each.name, each.root))

  fractions = exact.holdings.map(each => "{each.share}") + ["{exact.unaccounted}"]
  var total = ratio(0)
  for at, printed in found.holdings.map(each => "{each.share}") + ["{found.unaccounted}"] {
    expect printed.size == places + 2 and printed[1] == '.'
    expect is_within_a_unit(read_ratio(printed).minus(read_ratio(fractions[at])), places)
    total = total.plus(read_ratio(printed))
  }

  expect total == ratio(1)

  var errors = Map<Text, Ratio>()
  for at, each in found.holdings {
    error = read_ratio("{each.share}").minus(read_ratio(fractions[at]))
    errors[each.name] = (errors.get(each.name) else ratio(0)).plus(error)
  }

  expect errors.all((_, error) => is_within_a_unit(error, places))
}

test "printed decimals are close to the exact answer and add up to 1, and the rest is the same" (
  seed: u32,
) {
  var rng = random.new(seed)
  for size in 0..=14 {
    expect_close_decimals(random_index(edit rng, size), 1 + rng.below(12))
  }
}
