// Compares the ownership search with a slow reading of its six steps, on small and tangled indexes.
import big { Integer }
import random
import ./model { behind, in_order, is_old, links }
import ./random_indexes { listed_again, lookalike, random_index }
import ./ratios { Ratio, least, ratio, written }
import ./samples { ignore_case, today }
import ./titleroot { Deed, HoldingTooFine, Ownership }
import ./whole_index { asked_back, asked_onward, ownership_from, report_from }

fn share_of(deed: Deed) -> Ratio { ratio(deed.share.numerator, deed.share.denominator) }

// Steps 1 and 2.
fn in_play(reached: [Deed], index: [Deed]) -> List<Deed> {
  roots = in_order(reached.filter(is_old))
  start = roots.last_where(deed => share_of(deed) == ratio(1)) else roots.first() else return []
  is_fixed = share_of(start) == ratio(1)
  counted = index.filter(
    deed => deed.recorded <= today() and (not is_fixed or start.recorded <= deed.recorded)
  )
  var found = reached.filter(deed => counted.has(deed))
  while counted.first_where(next => not found.has(next) and is_brought_in(next, found))
      is some(next) {
    found.push(next)
  }

  in_order(found)
}

fn is_brought_in(next: Deed, found: [Deed]) -> Bool {
  found.any(deed => not is_old(deed) and links(next, deed))
    or (found.any(deed => links(deed, next)) and found.any(deed => deed.recorded <= next.recorded))
}

// The holdings are by name and by the root's place among the deeds in play.
data Books { holdings: Map<(Text, Int), Ratio>, unaccounted: Ratio }

fn is_grantor(name: Str, of: Deed) -> Bool { of.grantors().any(each => ignore_case(each) == name) }

fn Books.held_for(self, deed: Deed) -> Ratio {
  var held = ratio(0)
  for (name, _), share in @holdings {
    if is_grantor(name, deed) { held = held.plus(share) }
  }

  held
}

fn Books.can_convey(self, deed: Deed) -> Ratio {
  least(share_of(deed), @held_for(deed).plus(if is_old(deed) { @unaccounted } else { ratio(0) }))
}

// Steps 4 to 6.
fn Books.apply(edit self, deed: Deed, position: Int) {
  held = @held_for(deed)
  from_grantors = least(share_of(deed), held)
  made_up = @can_convey(deed).minus(from_grantors)
  @unaccounted = @unaccounted.minus(made_up)
  var parts: List<(Int, Ratio)> = [(position, made_up)]
  for key in @holdings.keys().filter(key => is_grantor(key.0, deed)) {
    taken = @holdings[key].times(from_grantors).over(held)
    @holdings[key] = @holdings[key].minus(taken)
    parts.push((if is_old(deed) { position } else { key.1 }, taken))
  }

  var grantees = List<Text>()
  for name in deed.grantees().map(name => ignore_case(name)) {
    if name == "" or not grantees.has(name) { grantees.push(name) }
  }

  for name in grantees {
    for (root, taken) in parts {
      split = taken.over(ratio(grantees.size))
      if name == "" {
        @unaccounted = @unaccounted.plus(split)
      } else {
        @holdings[(name, root)] = (@holdings.get((name, root)) else ratio(0)).plus(split)
      }
    }
  }

  @holdings.retain((_, share) => share != ratio(0))
}

data Answer { holdings: List<(Text, Text, Deed)>, unaccounted: Text, short: List<(Deed, Text)> }

fn people(side: [Text]) -> Set<Text> {
  Set.of(side.map(name => ignore_case(name)).filter(name => name != ""))
}

fn have_same_terms(a: Deed, b: Deed) -> Bool {
  share_of(a) == share_of(b)
    and people(a.grantors()) == people(b.grantors())
    and people(a.grantees()) == people(b.grantees())
    and a.grantees().count(name => name == "") == b.grantees().count(name => name == "")
}

fn are_one_instrument(a: Deed, b: Deed) -> Bool {
  a.id == b.id and a.recorded == b.recorded and have_same_terms(a, b)
}

fn may_apply(deed: Deed, deeds: [Deed], applied: [Deed]) -> Bool {
  is_repeat = deeds.first_where(other => have_same_terms(other, deed)) != deed
  not applied.has(deed) and not (is_repeat and applied.any(other => other.recorded > deed.recorded))
}

// Step 3. Returns none if a holding needs too large a denominator.
fn run(listed: [Deed]) -> Answer? {
  deeds =
    listed.filter(deed => listed.first_where(other => are_one_instrument(other, deed)) == deed)
  var books = Books { holdings: Map(), unaccounted: ratio(1) }, conveyed = Map<Deed, Ratio>()
  while deeds.find_where(
    deed => may_apply(deed, deeds, conveyed.keys()) and books.can_convey(deed) != ratio(0)
  ) is some(position) {
    conveyed[deeds[position]] = books.can_convey(deeds[position])
    books.apply(deeds[position], position)
    if books.holdings.any((_, share) => share.below.compare(Integer.from_int(10).pow(18)) > 0) {
      return none
    }
  }

  Answer {
    holdings: books.holdings.keys()
      .sorted()
      .map(key => (key.0, written(books.holdings[key]), deeds[key.1])),
    unaccounted: written(books.unaccounted),
    short: deeds
      .filter(deed => conveyed.get(deed) != share_of(deed))
      .map(deed => (deed, written(conveyed.get(deed) else ratio(0)))),
  }
}

fn as_answer(found: Ownership) -> Answer {
  Answer {
    holdings: found.holdings.map(each => (each.name, "{each.share}", each.root.value)),
    unaccounted: "{found.unaccounted}",
    short: found.short_deeds.map(each => (each.deed, "{each.conveyed}")),
  }
}

fn expect_the_model(index: List<Deed>) {
  reached = behind(index[0], index).union(Set.of([index[0]])).keys()
  deeds = in_play(reached, index)
  count = Set.of(reached + deeds).size
  expect ownership_from(index[0], index, count - 1) fails :too_many_deeds(_)

  expected = run(deeds) else {
    expect ownership_from(index[0], index, count) fails HoldingTooFine { .. }
    return
  }

  (back_count, onward_count) = (asked_back().size, asked_onward().size)
  found = ownership_from(index[0], index, count)
  expect as_answer(found) == expected

  onward = copy asked_onward()[onward_count..]
  expect onward.size == deeds.size and in_order(onward) == deeds

  back = copy asked_back()[back_count..]
  expect back.size == Set.of(back).size
  expect Set.of(back) == Set.of(reached + deeds.filter(deed => not is_old(deed)))

  expect found.report == report_from(index[0], index)
}

test "an ownership search agrees with the model" (seed: u32) {
  var rng = random.new(seed)
  for size in 0..=14 { expect_the_model(random_index(edit rng, size)) }
}

// The answer, with each deed known only by its id.
fn by_ids(index: List<Deed>) -> Text {
  found = ownership_from(index[0], index) catch HoldingTooFine(e) { return "{e}" }
  holdings = found.holdings.map(each => (each.name, each.share, each.root.id))
  short = found.short_deeds.map(each => (each.deed.id, each.conveyed))
  "{holdings} {found.unaccounted} {short}"
}

test "the answer is the same however often, and however, an index lists each instrument" (
  seed: u32,
) {
  var rng = random.new(seed)
  for size in 0..=8 {
    var index = random_index(edit rng, size)
    for at in 0..index.size { index[at].id = "{at}" }
    repeats = List.filled_by(size + 1, _ => listed_again(edit rng, index[rng.below(index.size)]))
    expect by_ids(index + repeats) == by_ids(index)
  }
}

test "an ownership search agrees with the model where deeds have nearly the same terms" (
  seed: u32,
) {
  var rng = random.new(seed)
  for size in 1..=7 {
    var index = random_index(edit rng, size)
    for _ in 0..size {
      index.push(lookalike(edit rng, index[rng.below(index.size)]))
    }

    expect_the_model(index)
  }
}
