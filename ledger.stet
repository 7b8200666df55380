// Keeps who holds what, as deeds are applied one at a time.
import ./conveyances { Conveyance }
import ./fractions { Fraction }
import ./stakes { Stake }

const max_denominator = 1_000_000_000_000_000_000

pub data HoldingTooFine { deed_id: Text }

pub HoldingTooFine is Shown {
  fn text(self) -> Text {
    "deed {@deed_id} leaves a holding whose denominator is above 10^18"
  }
}

pub type Ledger {
  // Someone who holds nothing has no entry.
  pub readonly stakes: Map<Text, Stake>,
  pub readonly unaccounted: Fraction,
}

pub fn Ledger.new() -> Ledger { Ledger { stakes: Map(), unaccounted: Fraction.whole(1) } }

// Applies a deed that can convey something, and returns how much it did.
pub fn Ledger.apply(edit self, deed: Conveyance) -> Fraction fails HoldingTooFine {
  conveyed = @withdraw(deed)
  @distribute(conveyed, deed)

  // Until now, a grantor who's also a grantee had only part of a holding.
  if not @is_within_limit(deed, conveyed) { fail HoldingTooFine { deed_id: deed.id } }
  conveyed.total()
}

// Takes out what a deed conveys, and returns it under the roots that it has from now on.
fn Ledger.withdraw(edit self, deed: Conveyance) -> Stake {
  taken = @take_from(deed.grantors, deed.share)
  root = deed.root else return taken

  from_grantors = taken.total()
  made_up = deed.share.minus(from_grantors).at_most(@unaccounted)
  @unaccounted = @unaccounted.minus(made_up)
  Stake.under(root, from_grantors.plus(made_up))
}

// Takes this share from all their holdings in proportion, or all that they hold if that's less.
fn Ledger.take_from(edit self, grantors: [Text], share: Fraction) -> Stake {
  var sellers = List<(Text, Stake)>(), pooled = Stake {}
  for name in grantors {
    stake = @stakes.swap_remove(name) else continue
    pooled.add(stake)
    sellers.push((name, stake))
  }

  held = pooled.total()
  if not share.is_below(held) { return pooled }

  sold = share.divided_by(held)
  kept = Fraction.whole(1).minus(sold)
  for (name, stake) in sellers { @give(name, stake.times(kept)) }
  pooled.times(sold)
}

fn Ledger.distribute(edit self, conveyed: Stake, deed: Conveyance) {
  part_count = Fraction.whole(deed.grantees.size + deed.blank_grantee_count)
  part = conveyed.times(Fraction.whole(1).divided_by(part_count))
  for name in deed.grantees { @give(name, part) }
  if deed.blank_grantee_count > 0 {
    @unaccounted = @unaccounted.plus(part.total().times(Fraction.whole(deed.blank_grantee_count)))
  }
}

fn Ledger.give(edit self, name: Str, stake: Stake) {
  @stakes.get_or_insert(name, Stake {}).add(stake)
}

// This only looks at the holdings that the deed may have changed, since a grantee can have many
// others.
fn Ledger.is_within_limit(self, deed: Conveyance, conveyed: Stake) -> Bool {
  for name in deed.grantors {
    stake = @stakes.get(name) else continue
    if stake.by_root.any((_, share) => is_too_fine(share)) { return false }
  }

  for name in deed.grantees {
    for root, _ in conveyed.by_root {
      if @stakes.get(name)?.by_root.get(root) is some(share) and is_too_fine(share) { return false }
    }
  }

  true
}

fn is_too_fine(share: Fraction) -> Bool {
  denominator = share.denominator.to_u64() else return true
  denominator > max_denominator
}
