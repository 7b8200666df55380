// What one person holds, or one deed conveys, under each root.
import ./fractions { Fraction }
import ./scales { Scale }

// A root is known by its deed's position among those in play.
pub data Stake { by_root: Map<Int, Fraction> = Map() }

pub spec fn Stake.fits(self, scale: Scale) -> Bool {
  every _, share in @by_root { share.fits(scale) }
}

pub spec fn Stake.pieces(self, scale: Scale) -> Int {
  @by_root.values().sum(share => share.pieces(scale))
}

pub fn Stake.under(root: Int, share: Fraction) -> Stake {
  claim every other: Int { result.by_root.has(other) == (other == root) }
  claim every scale: Scale {
    if share.fits(scale) {
      result.fits(scale) and result.pieces(scale) == share.pieces(scale)
    }
  }

  var stake = Stake {}
  stake.by_root[root] = share
  stake
}

pub fn Stake.total(self) -> Fraction {
  claim every scale: Scale {
    if @fits(scale) {
      result.fits(scale) and result.pieces(scale) == @pieces(scale)
    }
  }

  var total = Fraction.whole(0)
  for _, share in @by_root { total = total.plus(share) }
  total
}

pub fn Stake.add(edit self, other: Stake) {
  claim every root: Int {
    if @by_root.has(root) { (old self).by_root.has(root) or other.by_root.has(root) }
  }

  claim every scale: Scale {
    if (old self).fits(scale) and other.fits(scale) {
      @fits(scale) and @pieces(scale) == (old self).pieces(scale) + other.pieces(scale)
    }
  }

  for at in 0..other.by_root.size {
    invariant every scale: Scale {
      if (old self).fits(scale) and other.fits(scale) {
        @fits(scale)
          and @pieces(scale)
            == (old self).pieces(scale)
              + other.by_root.values()[..at].sum(share => share.pieces(scale))
      }
    }

    root = other.by_root.key_at(at)
    share = other.by_root.value_at(at)
    @by_root[root] = if @by_root.get(root) is some(had) { had.plus(share) } else { share }
  }
}

pub fn Stake.times(self, factor: Fraction) -> Stake {
  claim every root: Int {
    if result.by_root.has(root) { @by_root.has(root) }
  }

  claim every scale: Scale {
    every cut: Scale {
      if @fits(scale) and factor.fits(cut) {
        result.fits(scale.times(cut))
          and result.pieces(scale.times(cut)) == @pieces(scale) * factor.pieces(cut)
      }
    }
  }

  var scaled = Stake {}
  for at in 0..@by_root.size {
    invariant every later in at..@by_root.size { not scaled.by_root.has(@by_root.key_at(later)) }
    invariant every scale: Scale {
      every cut: Scale {
        if @fits(scale) and factor.fits(cut) {
          scaled.fits(scale.times(cut))
            and scaled.pieces(scale.times(cut))
              == @by_root.values()[..at].sum(share => share.pieces(scale)) * factor.pieces(cut)
        }
      }
    }

    scaled.by_root[@by_root.key_at(at)] = @by_root.value_at(at).times(factor)
  }

  scaled
}

pub proof fn Stake.in_finer_pieces(self, scale: Scale, cut: Scale) {
  require @fits(scale)

  spec finer = scale.times(cut)
  claim @fits(finer) and @pieces(finer) == @pieces(scale) * cut.pieces

  prove every share in @by_root.values() {
    share.fits(finer) and share.pieces(finer) == cut.pieces * share.pieces(scale)
  } by {
    share.in_finer_pieces(scale, cut)
  }

  sum_scaled(
    @by_root.values(),
    cut.pieces,
    share => share.pieces(scale),
    share => share.pieces(finer),
  )
}
