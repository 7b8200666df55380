// What a deed asks the ledger to do.
import time { Date }
import ./fractions { Fraction }
import ./lookups { is_among }
import ./period
import ./records { Deed }

pub data Conveyance {
  id: Text,
  recorded: Date,
  // The names are normalized and sorted, with no blanks or repeats.
  grantors: List<Text>,
  grantees: List<Text>,
  // Blank names don't match each other, so each takes a part.
  blank_grantee_count: Size,
  share: Fraction,
  // If the deed is forty years old, this is its position, and it's the root of what it conveys.
  root: Int?,
} where grantees.size + blank_grantee_count > 0

pub fn Conveyance.of(
  deed: Deed,
  position: Int,
  search_date: Date,
  normalize: pure fn(Str) -> Text,
) -> Conveyance {
  claim result.root
    == if period.is_forty_years_old(deed.recorded, search_date) { position } else { none }
  claim result.share == Fraction.of(deed.share)
  claim every name in result.grantors { is_among(name, deed.grantor, deed.co_grantors, normalize) }
  claim result.id == deed.id and result.recorded == deed.recorded and result.has_sorted_names()

  grantees = deed.grantees().map(name => normalize(name))
  Conveyance {
    id: deed.id,
    recorded: deed.recorded,
    grantors: different_people(deed.grantors().map(name => normalize(name))),
    grantees: different_people(grantees),
    blank_grantee_count: grantees.count(name => name.is_empty()),
    share: Fraction.of(deed.share),
    root: if period.is_forty_years_old(deed.recorded, search_date) { position } else { none },
  }
}

fn different_people(names: [Text]) -> List<Text> {
  claim every name in result { name != "" and names.has(name) }
  claim result.strictly_sorted((a, b) => a < b)
  claim if result.size == 0 {
    every name in names { name.is_empty() }
  }

  var people = names.filter(name => not name.is_empty())
  people.sort()
  people.dedup()
  people
}

pub spec fn Conveyance.has_sorted_names(self) -> Bool {
  @grantors.strictly_sorted((a, b) => a < b) and @grantees.strictly_sorted((a, b) => a < b)
}
