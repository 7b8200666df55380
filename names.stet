// Matches the names on one side of a deed with those on another.
import ./records { Deed }

// One side's names, normalized. Most deeds have just one, which is quicker to compare than to hash.
pub data Names { first: Text, others: Set<Text> }

pub fn Names.grantors_of(deed: Deed, normalize: pure fn(Str) -> Text) -> Names {
  Names.of(deed.grantor, deed.co_grantors, normalize)
}

pub fn Names.grantees_of(deed: Deed, normalize: pure fn(Str) -> Text) -> Names {
  Names.of(deed.grantee, deed.co_grantees, normalize)
}

fn Names.of(first: Str, others: [Text], normalize: pure fn(Str) -> Text) -> Names {
  Names { first: normalize(first), others: Set.of(others.map(name => normalize(name))) }
}

// Whether any name on a side of another deed matches one of these.
pub fn Names.has_any(self, first: Str, others: [Text], normalize: pure fn(Str) -> Text) -> Bool {
  @has(normalize(first)) or others.any(name => @has(normalize(name)))
}

// A blank name matches nothing, not even another.
fn Names.has(self, name: Str) -> Bool {
  not name.is_empty() and (name == @first or @others.has(name))
}
