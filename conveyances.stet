// What a deed asks the ledger to do.
import time { Date }
import ./fractions { Fraction }
import ./lookups { is_among }
import ./period
import ./records { Deed }

pub data Conveyance {
  id: Text,
  recorded: Date,
  // The names are normalized and sorted, with no blanks or repeats.
  grantors: List<Text>,
  grantees: List<Text>,
  // Blank names don't match each other, so each takes a part.
  blank_grantee_count: Size,
  share: Fraction,
  // If the deed is forty years old, this is its position, and it's the root of what it conveys.
  root: Int?,
} where grantees.size + blank_grantee_count > 0

pub fn Conveyance.of(
  deed: Deed,
  position: Int,
  search_date: Date,
  normalize: pure fn(Str) -> Text,
) -> Conveyance {
  claim result.root
    == if period.is_forty_years_old(deed.recorded, search_date) { position } else { none }
  claim result.share == Fraction.of(deed.share)
  claim every name in result.grantors { is_among(name, deed.grantor, deed.co_grantors, normalize) }
  claim result.id == deed.id and result.recorded == deed.recorded and result.has_sorted_names()

  grantees = deed.grantees().map(name => normalize(name))
  Conveyance {
    id: deed.id,
    recorded: deed.recorded,
    grantors: different_people(deed.grantors().map(name => normalize(name))),
    grantees: different_people(grantees),
    blank_grantee_count: grantees.count(name => name.is_empty()),
    share: Fraction.of(deed.share),
    root: if period.is_forty_years_old(deed.recorded, search_date) { position } else { none },
  }
}

fn different_people(names: [Text]) -> List<Text> {
  claim every name in result { name != "" and names.has(name) }
  claim result.strictly_sorted((a, b) => a < b)
  claim if result.size == 0 {
    every name in names { name.is_empty() }
  }

  var people = names.filter(name => not name.is_empty())
  people.sort()
  people.dedup()
  people
}

// Deeds have the same terms if these are equal.
data Terms { share: Fraction, grantors: [Text], grantees: [Text], blank_grantee_count: Size }

fn Conveyance.terms(self) -> Terms {
  Terms {
    share: @share,
    grantors: @grantors,
    grantees: @grantees,
    blank_grantee_count: @blank_grantee_count,
  }
}

pub spec fn Conveyance.has_sorted_names(self) -> Bool {
  @grantors.strictly_sorted((a, b) => a < b) and @grantees.strictly_sorted((a, b) => a < b)
}

pub spec fn are_one_instrument(a: Conveyance, b: Conveyance) -> Bool {
  opaque
  a.id == b.id
    and a.recorded == b.recorded
    and a.share == b.share
    and are_same_people(a.grantors, b.grantors)
    and are_same_people(a.grantees, b.grantees)
    and a.blank_grantee_count == b.blank_grantee_count
}

spec fn are_same_people(a: [Text], b: [Text]) -> Bool {
  (every name in a { b.has(name) }) and every name in b { a.has(name) }
}

fn Conveyance.instrument(self) -> (Str, Date, Terms) { (@id, @recorded, @terms()) }

proof fn instruments_are_equal(a: Conveyance, b: Conveyance) {
  require a.has_sorted_names(), b.has_sorted_names()
  claim are_one_instrument(a, b) == (a.instrument() == b.instrument())

  if are_one_instrument(a, b) {
    same_members_sorted(a.grantors, b.grantors, (x, y) => x < y)
    same_members_sorted(a.grantees, b.grantees, (x, y) => x < y)
  }
}

// What a deed has in common with any earlier one.
pub type Repeat = nothing | terms | instrument

pub fn repeats_in(deeds: [Conveyance]) -> List<Repeat> {
  proved require every deed in deeds { deed.has_sorted_names() }
  claim result.size == deeds.size
  claim every at, deed in deeds {
    (result[at] == :instrument) == any earlier in 0..at { are_one_instrument(deeds[earlier], deed) }
  }

  prove every a in deeds {
    every b in deeds {
      are_one_instrument(a, b) == (a.instrument() == b.instrument())
    }
  } by {
    instruments_are_equal(a, b)
  }

  var terms = Set<Terms>(), instruments = Set<(Str, Date, Terms)>(), repeats = List<Repeat>()
  for at, deed in deeds {
    invariant every earlier in 0..at { instruments.has(deeds[earlier].instrument()) }
    invariant every key in instruments {
      any earlier in 0..at { key == deeds[earlier].instrument() }
    }

    invariant every done in 0..at {
      (repeats[done] == :instrument)
        == any earlier in 0..done { are_one_instrument(deeds[earlier], deeds[done]) }
    }

    has_new_terms = terms.put(deed.terms())
    is_new_instrument = instruments.put(deed.instrument())
    repeats.push(
      if not is_new_instrument { :instrument } else if has_new_terms { :nothing } else { :terms }
    )
  }

  repeats
}
