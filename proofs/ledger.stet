// How the ledger's common denominator keeps up with the fractions that it meets.

part of ledger

// This does nothing when it's run.
fn Ledger.cut_pieces_for(edit self, fraction: Fraction) {
  proved require @fits()
  spec cut = fraction.own_scale()
  claim @scale == (old @scale).times(cut)
  claim identical(@holders, old @holders) and @unaccounted == old @unaccounted
  claim @fits() and fraction.fits(@scale) and @pieces() == (old self).pieces() * cut.pieces

  proof @holders.in_finer_pieces(@scale, cut)
  proof fraction.in_finer_pieces(cut, @scale)
  @scale = proof_only(@scale.times(fraction.own_scale()))
}
