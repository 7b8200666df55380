// Compares the ownership search with who really owns the parcel. These tests know none of its
// rules, so they can catch a rule that's wrong, where the model would agree with it.
import random
import ./samples { date, deed }
import ./titleroot { Deed, Fraction, Ownership }
import ./whole_index { ownership_from }

const acres = 12
const people: List<Text> = ["ann", "bob", "cy", "dee", "eve"]

// A parcel's deeds, oldest first, and how many acres each person owns after them.
data History {
  deeds: List<Deed> = [],
  owned: Map<Text, Int> = Map(),
  // The sales that left the seller with nothing.
  complete_sales: List<Deed> = [],
}

fn History.acres_of(self, name: Str) -> Int { @owned.get(name) else 0 }

fn History.record(edit self, seller: Str, buyer: Str, sold: Int, year: Int) {
  @deeds.push(deed(seller, buyer, "{year}", "{sold}/{acres}"))
  @owned.get_or_insert(seller, 0) -= sold
  @owned.get_or_insert(buyer, 0) += sold
}

fn anyone(edit rng: random.Rng) -> Text { people[rng.below(people.size)] }

// Old deeds from strangers grant the whole parcel. Then in each recent sale, someone sells all or
// part of what they own. So no title lies behind an old deed.
fn true_history(edit rng: random.Rng, sale_count: Size) -> History {
  var history = History {}, ungranted = acres
  while ungranted > 0 {
    granted = 1 + rng.below(ungranted)
    history.record("stranger {ungranted}", anyone(edit rng), granted, 1950 + history.deeds.size)
    ungranted -= granted
  }

  for sale in 0..sale_count {
    owners = people.filter(name => history.acres_of(name) > 0)
    seller = owners[rng.below(owners.size)]
    owned = history.acres_of(seller)
    sold = if rng.below(2) == 0 { owned } else { 1 + rng.below(owned) }
    history.record(seller, anyone(edit rng), sold, 1990 + sale)
    if history.acres_of(seller) == 0 { history.complete_sales.extend(history.deeds.last_items(1)) }
  }

  history
}

// Searches from the last deed.
fn searched(deeds: [Deed]) -> Ownership { ownership_from(deeds[deeds.size - 1], deeds) }

// A holding from one root needn't be whole acres, but someone's total has to be.
fn acres_found(found: Ownership, name: Str) -> Int {
  var total = Fraction.whole(0)
  for each in found.holdings.filter(each => each.name == name) { total = total.plus(each.share) }
  "{total.times(Fraction.whole(acres))}".to_int() else panic("{name} holds {total}")
}

test "on a faultless index, nobody is given what isn't theirs, and the owner has what she bought" (
  seed: u32,
) {
  var rng = random.new(seed)
  for sale_count in 1..=8 {
    history = true_history(edit rng, sale_count)
    found = searched(history.deeds)
    expect found.short_deeds.is_empty()
    for name in people { expect acres_found(found, name) <= history.acres_of(name) }

    last = history.deeds[history.deeds.size - 1]
    expect acres_found(found, last.grantor) == history.acres_of(last.grantor)
    expect acres_found(found, last.grantee) * last.share.denominator >= acres * last.share.numerator
  }
}

test "recording a sale again, when its seller has nothing left, changes nobody's share" (
  seed: u32,
) {
  var rng = random.new(seed)
  for sale_count in 1..=8 {
    history = true_history(edit rng, sale_count)
    again = history.complete_sales.map(sale => Deed {
      ..sale,
      id: "{sale.id} again",
      grantor: sale.grantor.upper_ascii(),
      recorded: date("{sale.recorded.year}-12-01"),
    })

    found = searched(again + history.deeds)
    expect found.holdings == searched(history.deeds).holdings
    expect found.short_deeds.all(each => again.has(each.deed) and each.conveyed.is_zero())
  }
}
