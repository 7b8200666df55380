// What a deed asks the ledger to do.
import time { Date }
import ./fractions { Fraction }
import ./lookups { is_among }
import ./period
import ./records { Deed }

pub data Conveyance {
  id: Text,
  recorded: Date,
  // The names are normalized and sorted, with no blanks or repeats.
  grantors: List<Text>,
  grantees: List<Text>,
  // Blank names don't match each other, so each takes a part.
  blank_grantee_count: Size,
  share: Fraction,
  // If the deed is forty years old, this is its position, and it's the root of what it conveys.
  root: Int?,
} where grantees.size + blank_grantee_count > 0

pub fn Conveyance.of(
  deed: Deed,
  position: Int,
  search_date: Date,
  normalize: pure fn(Str) -> Text,
) -> Conveyance {
  claim result.root
    == if period.is_forty_years_old(deed.recorded, search_date) { position } else { none }
  claim result.share == Fraction.of(deed.share)
  claim every name in result.grantors { is_among(name, deed.grantor, deed.co_grantors, normalize) }

  grantees = deed.grantees().map(name => normalize(name))
  Conveyance {
    id: deed.id,
    recorded: deed.recorded,
    grantors: different_people(deed.grantors().map(name => normalize(name))),
    grantees: different_people(grantees),
    blank_grantee_count: grantees.count(name => name.is_empty()),
    share: Fraction.of(deed.share),
    root: if period.is_forty_years_old(deed.recorded, search_date) { position } else { none },
  }
}

fn different_people(names: [Text]) -> List<Text> {
  claim every name in result { name != "" and names.has(name) }
  claim if result.size == 0 {
    every name in names { name.is_empty() }
  }

  var people = names.filter(name => not name.is_empty())
  people.sort()
  people.dedup()
  people
}

// Deeds have the same terms if these are equal.
data Terms { share: Fraction, grantors: [Text], grantees: [Text], blank_grantee_count: Size }

fn Conveyance.terms(self) -> Terms {
  Terms {
    share: @share,
    grantors: @grantors,
    grantees: @grantees,
    blank_grantee_count: @blank_grantee_count,
  }
}

// What a deed has in common with any earlier one.
pub type Repeat = nothing | terms | instrument

pub fn repeats_in(deeds: [Conveyance]) -> List<Repeat> {
  claim result.size == deeds.size

  var terms = Set<Terms>(), instruments = Set<(Str, Date, Terms)>(), repeats = List<Repeat>()
  for deed in deeds {
    has_new_terms = terms.put(deed.terms())
    is_new_instrument = instruments.put((deed.id, deed.recorded, deed.terms()))
    repeats.push(
      if not is_new_instrument { :instrument } else if has_new_terms { :nothing } else { :terms }
    )
  }

  repeats
}
