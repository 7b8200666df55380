// Finds the deeds that repeat an earlier one. An index may list one instrument several times, and a
// deed may be recorded again under another id or date. turns.stet decides which of them convey.
import time { Date }
import ./conveyances { Conveyance }
import ./fractions { Fraction }

// Deeds have the same terms if these are equal.
data Terms { share: Fraction, grantors: [Text], grantees: [Text], blank_grantee_count: Size }

fn terms_of(deed: Conveyance) -> Terms {
  Terms {
    share: deed.share,
    grantors: deed.grantors,
    grantees: deed.grantees,
    blank_grantee_count: deed.blank_grantee_count,
  }
}

pub spec fn are_one_instrument(a: Conveyance, b: Conveyance) -> Bool {
  opaque
  a.id == b.id
    and a.recorded == b.recorded
    and a.share == b.share
    and are_same_people(a.grantors, b.grantors)
    and are_same_people(a.grantees, b.grantees)
    and a.blank_grantee_count == b.blank_grantee_count
}

spec fn are_same_people(a: [Text], b: [Text]) -> Bool {
  (every name in a { b.has(name) }) and every name in b { a.has(name) }
}

fn instrument_of(deed: Conveyance) -> (Str, Date, Terms) {
  (deed.id, deed.recorded, terms_of(deed))
}

proof fn instruments_are_equal(a: Conveyance, b: Conveyance) {
  require a.has_sorted_names(), b.has_sorted_names()
  claim are_one_instrument(a, b) == (instrument_of(a) == instrument_of(b))

  if are_one_instrument(a, b) {
    same_members_sorted(a.grantors, b.grantors, (x, y) => x < y)
    same_members_sorted(a.grantees, b.grantees, (x, y) => x < y)
  }
}

// What a deed has in common with any earlier one.
pub type Repeat = nothing | terms | instrument

// Whether `:instrument` marks just the deeds that list an earlier one's instrument again.
pub spec fn marks_later_listings(repeats: [Repeat], deeds: [Conveyance]) -> Bool {
  repeats.size == deeds.size and every at, deed in deeds {
    (repeats[at] == :instrument)
      == any earlier in 0..at { are_one_instrument(deeds[earlier], deed) }
  }
}

pub fn repeats_in(deeds: [Conveyance]) -> List<Repeat> {
  proved require every deed in deeds { deed.has_sorted_names() }
  claim marks_later_listings(result, deeds)

  prove every a in deeds {
    every b in deeds {
      are_one_instrument(a, b) == (instrument_of(a) == instrument_of(b))
    }
  } by {
    instruments_are_equal(a, b)
  }

  var terms = Set<Terms>(), instruments = Set<(Str, Date, Terms)>(), repeats = List<Repeat>()
  for at, deed in deeds {
    invariant every earlier in 0..at { instruments.has(instrument_of(deeds[earlier])) }
    invariant every key in instruments {
      any earlier in 0..at { key == instrument_of(deeds[earlier]) }
    }

    invariant every done in 0..at {
      (repeats[done] == :instrument)
        == any earlier in 0..done { are_one_instrument(deeds[earlier], deeds[done]) }
    }

    has_new_terms = terms.put(terms_of(deed))
    is_new_instrument = instruments.put(instrument_of(deed))
    repeats.push(
      if not is_new_instrument { :instrument } else if has_new_terms { :nothing } else { :terms }
    )
  }

  repeats
}
