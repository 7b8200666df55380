// Runs the deeds in play forward, to find who holds each share.
import time { Date }
import ./conveyances { Conveyance }
import ./fractions { Fraction }
import ./ledger { HoldingTooFine, Ledger }
import ./records { Deed }
import ./turns { Turns }

// What one person holds from one root. The name is normalized. Holdings share their root's deed,
// since each of its many grantees would otherwise have a copy of all their names.
pub data Holding { name: Text, share: Fraction, root: Frozen<Deed> }

// A deed that conveyed less than its share, which may be nothing.
pub data ShortDeed { deed: Deed, conveyed: Fraction }

pub data Outcome { holdings: List<Holding>, unaccounted: Fraction, short_deeds: List<ShortDeed> }

// The deeds have to be oldest first, with no repeats.
pub fn run_forward(deeds: [Deed], search_date: Date, normalize: pure fn(Str) -> Text) -> Outcome
    fails HoldingTooFine {
  conveyances = List.filled_by(deeds.size, i => Conveyance.of(deeds[i], i, search_date, normalize))
  var ledger = Ledger.new(), turns = Turns.new(conveyances)
  var conveyed = List.filled(deeds.size, Fraction.whole(0))
  while turns.next(ledger) is some(position) {
    conveyed[position] = ledger.apply(conveyances[position])
    turns.follow(conveyances[position])
  }

  Outcome {
    holdings: holdings_in(ledger, deeds),
    unaccounted: ledger.unaccounted,
    short_deeds: short_among(deeds, conveyed),
  }
}

fn holdings_in(ledger: Ledger, deeds: [Deed]) -> List<Holding> {
  var entries = List<(Text, Int, Fraction)>()
  for name, stake in ledger.holders.by_name {
    for root, share in stake.by_root { entries.push((name, root, share)) }
  }

  entries.sort_by(entry => (entry.0[..], entry.1))
  roots = deeds.map(deed => Frozen.of(deed))
  entries.map(((name, root, share)) => Holding { name, share, root: roots[root] })
}

fn short_among(deeds: [Deed], conveyed: [Fraction]) -> List<ShortDeed> {
  var short = List<ShortDeed>()
  for position, deed in deeds {
    if conveyed[position].is_below(Fraction.of(deed.share)) {
      short.push(ShortDeed { deed, conveyed: conveyed[position] })
    }
  }

  short
}
