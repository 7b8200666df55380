// Keeps who holds what, as deeds are applied one at a time.

part proofs/ledger

import ./conveyances { Conveyance }
import ./fractions { Fraction, product_in_pieces }
import ./holders { Holders }
import ./scales { Scale }
import ./stakes { Stake }

const max_denominator = 1_000_000_000_000_000_000

pub data HoldingTooFine { deed_id: Text }

pub HoldingTooFine is Shown {
  fn text(self) -> Text {
    "deed {@deed_id} leaves a holding whose denominator is above 10^18"
  }
}

pub type Ledger {
  pub readonly holders: Holders,
  pub readonly unaccounted: Fraction,
  // A common denominator of all those shares.
  pub readonly scale: ProofOnly<Scale>,
}

// Whether the holdings and the unaccounted share add up to exactly the whole parcel.
pub spec fn Ledger.is_whole(self) -> Bool { @fits() and @pieces() == @scale.pieces }

spec fn Ledger.fits(self) -> Bool { @holders.fits(@scale) and @unaccounted.fits(@scale) }
spec fn Ledger.pieces(self) -> Int { @holders.pieces(@scale) + @unaccounted.pieces(@scale) }

// Whether a ledger would be whole with what's been taken out of it.
spec fn Ledger.is_whole_with(self, taken: Stake) -> Bool {
  @fits() and taken.fits(@scale) and @pieces() + taken.pieces(@scale) == @scale.pieces
}

// Whether what's been taken out is no more than this share.
spec fn Ledger.is_at_most(self, taken: Stake, share: Fraction) -> Bool {
  share.fits(@scale) and taken.pieces(@scale) <= share.pieces(@scale)
}

pub fn Ledger.new() -> Ledger {
  claim result.is_whole() and result.holders.by_name.size == 0

  Ledger {
    holders: Holders {},
    unaccounted: Fraction.whole(1),
    scale: proof_only(Scale { pieces: 1 }),
  }
}

// Applies a deed that can convey something, and returns how much it did.
pub fn Ledger.apply(edit self, deed: Conveyance) -> Fraction fails HoldingTooFine {
  proved require @is_whole()
  claim @is_whole()
  claim if succeeds { not deed.share.is_below(result) }
  claim every root: Int {
    if @holders.has_root(root) { (old @holders).has_root(root) or deed.root == root }
  }

  conveyed = @withdraw(deed)
  @distribute(conveyed, deed)

  // Until now, a grantor who's also a grantee had only part of a holding.
  if not @is_within_limit(deed, conveyed) { fail HoldingTooFine { deed_id: deed.id } }
  conveyed.total()
}

// Takes out what a deed conveys, and returns it under the roots that it has from now on.
fn Ledger.withdraw(edit self, deed: Conveyance) -> Stake {
  proved require @is_whole()
  claim @is_whole_with(result)

  // No deed conveys more than its share, or takes from anyone but its grantors. Only one that's
  // forty years old takes from the unaccounted part.
  claim @is_at_most(result, deed.share)
  claim every name: Text {
    deed.grantors.has(name) or @holders.agree_on(old @holders, name)
  }

  claim if deed.root is none { @unaccounted == old @unaccounted }

  claim every root: Int {
    if @holders.has_root(root) or result.by_root.has(root) {
      (old @holders).has_root(root) or deed.root == root
    }
  }

  taken = @take_from(deed.grantors, deed.share)
  root = deed.root else return taken

  from_grantors = taken.total()
  made_up = deed.share.minus(from_grantors).at_most(@unaccounted)
  @unaccounted = @unaccounted.minus(made_up)
  Stake.under(root, from_grantors.plus(made_up))
}

// Takes this share from all their holdings in proportion, or all that they hold if that's less.
fn Ledger.take_from(edit self, grantors: [Text], share: Fraction) -> Stake {
  proved require @is_whole()
  claim @is_whole_with(result) and @is_at_most(result, share)
  claim every name: Text { grantors.has(name) or @holders.agree_on(old @holders, name) }

  claim @unaccounted == old @unaccounted
  claim every root: Int {
    if @holders.has_root(root) or result.by_root.has(root) { (old @holders).has_root(root) }
  }

  @cut_pieces_for(share)
  sellers = @holders.take_out(grantors)
  pooled = sellers.pooled()
  held = pooled.total()
  if not share.is_below(held) { return pooled }

  sold = share.divided_by(held)
  spec coarse = @scale
  spec cut = sold.own_scale()
  proof share.in_finer_pieces(coarse, cut)
  proof product_in_pieces(share, sold, held, cut, coarse)
  prove share.pieces(coarse.times(cut)) == held.pieces(coarse) * sold.pieces(cut)
  prove sold.pieces(cut) <= cut.pieces
  kept = Fraction.whole(1).minus(sold)
  @cut_pieces_for(sold)
  @holders.give_back(sellers, kept)
  pooled.times(sold)
}

fn Ledger.distribute(edit self, conveyed: Stake, deed: Conveyance) {
  proved require @is_whole_with(conveyed)
  claim @is_whole()

  // It hands out just what was withdrawn, and takes nothing more.
  claim @holders.have_kept(old @holders, @scale) and not @unaccounted.is_below(old @unaccounted)

  claim every root: Int {
    if @holders.has_root(root) { (old @holders).has_root(root) or conveyed.by_root.has(root) }
  }

  part_count = deed.grantees.size + deed.blank_grantee_count
  split = Fraction.one_in(part_count)
  part = conveyed.times(split)
  spec whole = conveyed.pieces(@scale)
  proof split.in_own_pieces()
  @cut_pieces_for(split)
  prove part.fits(@scale) and part.pieces(@scale) == whole
  prove @pieces() + whole * part_count == @scale.pieces

  @holders.give_each(deed.grantees, part)
  if deed.blank_grantee_count > 0 {
    blank_parts = part.total().times(Fraction.whole(deed.blank_grantee_count))
    spec one = Scale { pieces: 1 }
    prove Fraction.whole(deed.blank_grantee_count).fits(one) and @scale.times(one) == @scale
    @unaccounted = @unaccounted.plus(blank_parts)
  }
}

// This only looks at the holdings that the deed may have changed, since a grantee can have many
// others.
fn Ledger.is_within_limit(self, deed: Conveyance, conveyed: Stake) -> Bool {
  for name in deed.grantors {
    stake = @holders.by_name.get(name) else continue
    if stake.by_root.any((_, share) => is_too_fine(share)) { return false }
  }

  for name in deed.grantees {
    for root, _ in conveyed.by_root {
      if @holders.by_name.get(name)?.by_root.get(root) is some(share) and is_too_fine(share) {
        return false
      }
    }
  }

  true
}

fn is_too_fine(share: Fraction) -> Bool {
  denominator = share.denominator.to_u64() else return true
  denominator > max_denominator
}
