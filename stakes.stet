// What one person holds, or one deed conveys, under each root.
import ./fractions { Fraction }

// A root is known by its deed's position among those in play.
pub data Stake { by_root: Map<Int, Fraction> = Map() }

pub fn Stake.under(root: Int, share: Fraction) -> Stake {
  var stake = Stake {}
  stake.by_root[root] = share
  stake
}

pub fn Stake.total(self) -> Fraction {
  var total = Fraction.whole(0)
  for _, share in @by_root { total = total.plus(share) }
  total
}

pub fn Stake.add(edit self, other: Stake) {
  for root, share in other.by_root {
    @by_root[root] = if @by_root.get(root) is some(had) { had.plus(share) } else { share }
  }
}

pub fn Stake.times(self, factor: Fraction) -> Stake {
  var scaled = Stake {}
  for root, share in @by_root { scaled.by_root[root] = share.times(factor) }
  scaled
}
