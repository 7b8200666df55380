// A function that takes closures is only proved for the ones that it's given. So this gives the
// search a lookup that may answer anything or fail, and a normalization from any table of names.
import time { Date }
import ./lookups { ask, ask_onward }
import ./titleroot { DecimalOwnership, Deed, Entries, Ownership, Report }

pub data Unavailable {}

pub port AnyIndex {
  look_up(from: Deed) readonly -> Entries fails Unavailable
  look_up_onward(from: Deed) readonly -> List<Deed> fails Unavailable
}

pub fn search_any_index(
  owner_deed: Deed,
  search_date: Date,
  names: Map<Text, Text>,
  max_deeds: Size,
) -> Report {
  titleroot.search(
    owner_deed,
    search_date,
    from => AnyIndex.look_up(from),
    name => names.get(name) else name,
    max_deeds,
  )
}

pub fn search_ownership_in_any_index(
  owner_deed: Deed,
  search_date: Date,
  names: Map<Text, Text>,
  max_deeds: Size,
) -> Ownership {
  titleroot.search_ownership(
    owner_deed,
    search_date,
    from => AnyIndex.look_up(from),
    from => AnyIndex.look_up_onward(from),
    name => names.get(name) else name,
    max_deeds,
  )
}

pub fn search_any_index_in_decimals(
  owner_deed: Deed,
  search_date: Date,
  names: Map<Text, Text>,
  places: Int,
  max_deeds: Size,
) -> DecimalOwnership {
  titleroot.search_ownership_in_decimals(
    owner_deed,
    search_date,
    from => AnyIndex.look_up(from),
    from => AnyIndex.look_up_onward(from),
    name => names.get(name) else name,
    places,
    max_deeds,
  )
}

// The search's claims are about the calls of `ask`. This shows that it passes on just what the
// lookup says.
pub fn ask_any_index(deed: Deed) -> Entries {
  claim AnyIndex.look_up.calls.size == 1
  claim if succeeds {
    any AnyIndex.look_up(asked) returned entries { asked == deed and entries == result }
  }

  claim if fails { AnyIndex.look_up failed _ }

  ask(deed, from => AnyIndex.look_up(from))
}

// The same goes for `ask_onward`.
pub fn ask_any_index_onward(deed: Deed) -> List<Deed> {
  claim AnyIndex.look_up_onward.calls.size == 1
  claim if succeeds {
    any AnyIndex.look_up_onward(asked) returned deeds { asked == deed and deeds == result }
  }

  claim if fails { AnyIndex.look_up_onward failed _ }

  ask_onward(deed, from => AnyIndex.look_up_onward(from))
}
