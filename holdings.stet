// Runs the deeds in play forward, to find who holds each share.
import time { Date }
import ./conveyances { Conveyance }
import ./fractions { Fraction }
import ./holders { Holders }
import ./ledger { HoldingTooFine, Ledger }
import ./period
import ./records { Deed }
import ./repeats { Repeat, are_one_instrument, marks_later_listings }
import ./scales { Scale }
import ./turns { Turns, is_waiting }

// What one person holds from one root. The name is normalized. Holdings share their root's deed,
// since each of its many grantees would otherwise have a copy of all their names. Read its fields
// directly, or the whole deed as `root.value`.
pub data Holding { name: Text, share: Fraction, root: Frozen<Deed> }

// A deed that conveyed less than its share, which may be nothing.
pub data ShortDeed { deed: Deed, conveyed: Fraction }

pub data Outcome { holdings: List<Holding>, unaccounted: Fraction, short_deeds: List<ShortDeed> }

// Whether some common denominator shows that these come to exactly the whole parcel.
pub spec fn add_up_to_one(holdings: [Holding], unaccounted: Fraction) -> Bool {
  any scale: Scale {
    unaccounted.fits(scale)
      and (every holding in holdings { holding.share.fits(scale) })
      and holdings.sum(holding => holding.share.pieces(scale)) + unaccounted.pieces(scale)
        == scale.pieces
  }
}

pub spec fn are_sorted_by_name(holdings: [Holding]) -> Bool {
  holdings.sorted((a, b) => a.name < b.name)
}

// The deeds have to be oldest first, with no repeats.
pub fn run_forward(deeds: [Deed], search_date: Date, normalize: pure fn(Str) -> Text) -> Outcome
    fails HoldingTooFine {
  claim terminates
  claim if succeeds { add_up_to_one(result.holdings, result.unaccounted) }
  claim if succeeds { are_sorted_by_name(result.holdings) }
  claim if succeeds {
    every holding in result.holdings {
      period.is_forty_years_old(holding.root.recorded, search_date)
    }
  }

  // No instrument is applied twice.
  claim before Ledger.apply(_, deed) {
    every Ledger.apply(_, earlier) returned _ { not are_one_instrument(earlier, deed) }
  }

  conveyances = List.filled_by(deeds.size, i => Conveyance.of(deeds[i], i, search_date, normalize))
  var ledger = Ledger.new(), turns = Turns.new(conveyances)
  var conveyed = List.filled(deeds.size, Fraction.whole(0))
  while turns.next(ledger) is some(position) {
    decreases turns.statuses.count(is_waiting)

    // A project that adds the package proves the indexes below from this alone, so keep it simple.
    invariant turns.statuses.size == deeds.size and conveyed.size == deeds.size
    invariant turns.deeds == conveyances and marks_later_listings(turns.repeats, conveyances)
    invariant ledger.is_whole()
    invariant every Ledger.apply(_, applied) returned _ {
      any at in 0..deeds.size {
        turns.statuses[at] == :applied
          and turns.repeats[at] != :instrument
          and applied == conveyances[at]
      }
    }

    invariant every root: Int {
      if ledger.holders.has_root(root) {
        0 <= root < deeds.size and period.is_forty_years_old(deeds[root].recorded, search_date)
      }
    }

    conveyed[position] = ledger.apply(conveyances[position])
  }

  // This comes first, so that the turns and the conveyances are freed before the holdings are
  // listed.
  short_deeds = short_among(deeds, conveyed, turns.repeats)
  Outcome {
    holdings: holdings_of(ledger.holders, deeds),
    unaccounted: ledger.unaccounted,
    short_deeds,
  }
}

fn holdings_of(holders: Holders, deeds: [Deed]) -> List<Holding> {
  proved require every root: Int {
    if holders.has_root(root) { 0 <= root < deeds.size }
  }

  claim are_sorted_by_name(result)
  claim every holding in result {
    any root in 0..deeds.size { holders.has_root(root) and holding.root.value == deeds[root] }
  }

  claim every scale: Scale {
    if holders.fits(scale) {
      (every holding in result { holding.share.fits(scale) })
        and result.sum(holding => holding.share.pieces(scale)) == holders.pieces(scale)
    }
  }

  var parts = holders.parts()
  spec unsorted = parts
  parts.sort_by(part => (part.name[..], part.root))
  roots = deeds.map(deed => Frozen.of(deed))
  holdings =
    parts.map(part => Holding { name: part.name, share: part.share, root: roots[part.root] })
  prove every scale: Scale {
    parts.sum(part => part.share.pieces(scale)) == unsorted.sum(part => part.share.pieces(scale))
  } by {
    permutation_sum(parts, unsorted, part => part.share.pieces(scale))
  }

  prove every scale: Scale {
    holdings.sum(holding => holding.share.pieces(scale))
      == parts.sum(part => part.share.pieces(scale))
  }

  holdings
}

fn short_among(deeds: [Deed], conveyed: [Fraction], repeats: [Repeat]) -> List<ShortDeed> {
  proved require conveyed.size == deeds.size and repeats.size == deeds.size

  var short = List<ShortDeed>()
  for position, deed in deeds {
    if repeats[position] != :instrument and conveyed[position].is_below(Fraction.of(deed.share)) {
      short.push(ShortDeed { deed, conveyed: conveyed[position] })
    }
  }

  short
}
