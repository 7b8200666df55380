// The stakes of several people.
import ./fractions { Fraction }
import ./scales { Scale }
import ./stakes { Stake }

// Someone who holds nothing has no entry.
pub data Holders { by_name: Map<Text, Stake> = Map() }

pub spec fn Holders.fits(self, scale: Scale) -> Bool {
  every _, stake in @by_name { stake.fits(scale) }
}

pub spec fn Holders.pieces(self, scale: Scale) -> Int {
  @by_name.values().sum(stake => stake.pieces(scale))
}

// Whether everyone holds at least as much as they did.
pub spec fn Holders.have_kept(self, was: Holders, scale: Scale) -> Bool {
  every name, stake in was.by_name {
    @by_name.get(name) is some(now) and now.pieces(scale) >= stake.pieces(scale)
  }
}

pub spec fn Holders.has_root(self, root: Int) -> Bool {
  any _, stake in @by_name { stake.by_root.has(root) }
}

pub spec fn Holders.agree_on(self, other: Holders, name: Str) -> Bool {
  identical(@by_name.get(name), other.by_name.get(name))
}

// Removes these people's stakes, and returns them.
pub fn Holders.take_out(edit self, names: [Text]) -> Holders {
  claim every name: Text {
    names.has(name) or (@agree_on(old self, name) and not result.by_name.has(name))
  }

  claim every root: Int {
    if @has_root(root) or result.has_root(root) { (old self).has_root(root) }
  }

  claim every scale: Scale {
    if (old self).fits(scale) {
      @fits(scale)
        and result.fits(scale)
        and @pieces(scale) + result.pieces(scale) == (old self).pieces(scale)
    }
  }

  var taken = Holders {}
  for name in names {
    if @by_name.swap_remove(name) is some(stake) { taken.give(name, stake) }
  }

  taken
}

// Returns what they hold between them.
pub fn Holders.pooled(self) -> Stake {
  claim every root: Int {
    if result.by_root.has(root) { @has_root(root) }
  }

  claim every scale: Scale {
    if @fits(scale) {
      result.fits(scale) and result.pieces(scale) == @pieces(scale)
    }
  }

  var pooled = Stake {}
  for _, stake in @by_name { pooled.add(stake) }
  pooled
}

// Gives each of the sellers this fraction of what they had.
pub fn Holders.give_back(edit self, sellers: Holders, kept: Fraction) {
  claim every name: Text { sellers.by_name.has(name) or @agree_on(old self, name) }
  claim every root: Int {
    if @has_root(root) { (old self).has_root(root) or sellers.has_root(root) }
  }

  claim every scale: Scale {
    every cut: Scale {
      finer = scale.times(cut)
      if sellers.fits(scale) and kept.fits(cut) and (old self).fits(finer) {
        @fits(finer)
          and @pieces(finer) == (old self).pieces(finer) + sellers.pieces(scale) * kept.pieces(cut)
      }
    }
  }

  for at in 0..sellers.by_name.size {
    invariant every scale: Scale {
      every cut: Scale {
        finer = scale.times(cut)
        done = sellers.by_name.values()[..at].sum(stake => stake.pieces(scale))
        if sellers.fits(scale) and kept.fits(cut) and (old self).fits(finer) {
          @fits(finer) and @pieces(finer) == (old self).pieces(finer) + done * kept.pieces(cut)
        }
      }
    }

    @give(sellers.by_name.key_at(at), sellers.by_name.value_at(at).times(kept))
  }
}

pub fn Holders.give_each(edit self, names: [Text], part: Stake) {
  claim every name: Text { names.has(name) or @agree_on(old self, name) }
  claim every root: Int {
    if @has_root(root) { (old self).has_root(root) or part.by_root.has(root) }
  }

  claim every scale: Scale {
    if (old self).fits(scale) and part.fits(scale) {
      @fits(scale)
        and @pieces(scale) == (old self).pieces(scale) + names.size * part.pieces(scale)
        and @have_kept(old self, scale)
    }
  }

  for name in names { @give(name, part) }
}

fn Holders.give(edit self, name: Str, stake: Stake) {
  claim every other: Text { other == name or @agree_on(old self, other) }
  claim every root: Int {
    if @has_root(root) { (old self).has_root(root) or stake.by_root.has(root) }
  }

  claim every scale: Scale {
    if (old self).fits(scale) and stake.fits(scale) {
      @fits(scale)
        and @pieces(scale) == (old self).pieces(scale) + stake.pieces(scale)
        and @have_kept(old self, scale)
    }
  }

  @by_name.get_or_insert(name, Stake {}).add(stake)
}

pub data Part { name: Text, root: Int, share: Fraction }

// Returns what each person holds under each root.
pub fn Holders.parts(self) -> List<Part> {
  claim every part in result { @has_root(part.root) }
  claim every scale: Scale {
    if @fits(scale) {
      (every part in result { part.share.fits(scale) })
        and result.sum(part => part.share.pieces(scale)) == @pieces(scale)
    }
  }

  var parts = List<Part>()
  for name, stake in @by_name { parts.append(parts_of(name, stake)) }
  parts
}

fn parts_of(name: Str, stake: Stake) -> List<Part> {
  claim every part in result { stake.by_root.has(part.root) }
  claim every scale: Scale {
    if stake.fits(scale) {
      (every part in result { part.share.fits(scale) })
        and result.sum(part => part.share.pieces(scale)) == stake.pieces(scale)
    }
  }

  stake.by_root.map((root, share) => Part { name, root, share })
}

pub proof fn Holders.in_finer_pieces(self, scale: Scale, cut: Scale) {
  require @fits(scale)

  spec finer = scale.times(cut)
  claim @fits(finer) and @pieces(finer) == @pieces(scale) * cut.pieces

  prove every stake in @by_name.values() {
    stake.fits(finer) and stake.pieces(finer) == cut.pieces * stake.pieces(scale)
  } by {
    stake.in_finer_pieces(scale, cut)
  }

  sum_scaled(
    @by_name.values(),
    cut.pieces,
    stake => stake.pieces(scale),
    stake => stake.pieces(finer),
  )
}
