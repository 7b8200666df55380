// Matches the names on one side of a deed with those on another.
import ./lookups { is_among, shares_a_name }
import ./records { Deed }

// One side's names, normalized. Most deeds have just one, which is quicker to compare than to hash.
pub data Names { first: Text, others: Set<Text> }

pub fn Names.grantors_of(deed: Deed, normalize: pure fn(Str) -> Text) -> Names {
  claim every source: Deed {
    result.include_any(source.grantee, source.co_grantees, normalize)
      == shares_a_name(source, deed, normalize)
  }

  Names.of(deed.grantor, deed.co_grantors, normalize)
}

pub fn Names.grantees_of(deed: Deed, normalize: pure fn(Str) -> Text) -> Names {
  claim every next: Deed {
    result.include_any(next.grantor, next.co_grantors, normalize)
      == shares_a_name(deed, next, normalize)
  }

  Names.of(deed.grantee, deed.co_grantees, normalize)
}

fn Names.of(first: Str, others: [Text], normalize: pure fn(Str) -> Text) -> Names {
  claim every name: Text {
    result.include(name) == is_among(name, first, others, normalize)
  }

  Names { first: normalize(first), others: Set.of(others.map(name => normalize(name))) }
}

// Whether any name on a side of another deed matches one of these.
pub fn Names.has_any(self, first: Str, others: [Text], normalize: pure fn(Str) -> Text) -> Bool {
  claim result == @include_any(first, others, normalize)

  @has(normalize(first)) or others.any(name => @has(normalize(name)))
}

// A blank name matches nothing, not even another.
fn Names.has(self, name: Str) -> Bool {
  claim result == @include(name)

  not name.is_empty() and (name == @first or @others.has(name))
}

spec fn Names.include(self, name: Str) -> Bool {
  name != "" and (name == @first or @others.has(name))
}

pub spec fn Names.include_any(
  self,
  first: Str,
  others: [Text],
  normalize: pure fn(Str) -> Text,
) -> Bool {
  opaque
  @include(normalize(first)) or any other in others { @include(normalize(other)) }
}
