// Runs each search with careless lookups, which offer every deed each time. They go through a port,
// so a test can see what they were asked.
import ./samples { ignore_case, today }
import ./titleroot {
  DecimalOwnership, Deed, Entries, Ownership, Report, search, search_ownership,
  search_ownership_in_decimals,
}

port Index {
  look_back(from: Deed) readonly -> Entries
  look_onward(from: Deed) readonly -> List<Deed>
}

type WholeIndex { deeds: List<Deed> }

WholeIndex is Index {
  fn look_back(self, _from: Deed) -> Entries { Entries { deeds: @deeds, notices: [] } }

  // Neither the order nor repeats should matter.
  fn look_onward(self, _from: Deed) -> List<Deed> { @deeds.reversed() + @deeds }
}

// The deeds that each lookup has been asked about so far in this test, in order.
pub fn asked_back() -> List<Deed> { Index.look_back.calls.map(call => call.args.from) }
pub fn asked_onward() -> List<Deed> { Index.look_onward.calls.map(call => call.args.from) }

pub fn report_from(owner: Deed, deeds: [Deed]) -> Report {
  with Index = WholeIndex { deeds } {
    search(owner, today(), from => Index.look_back(from), ignore_case)
  }
}

pub fn ownership_from(owner: Deed, deeds: [Deed], max_deeds: Size = 100) -> Ownership {
  with Index = WholeIndex { deeds } {
    search_ownership(
      owner,
      today(),
      from => Index.look_back(from),
      from => Index.look_onward(from),
      ignore_case,
      max_deeds,
    )
  }
}

pub fn decimals_from(
  owner: Deed,
  deeds: [Deed],
  places: Int,
  max_deeds: Size = 100,
) -> DecimalOwnership {
  with Index = WholeIndex { deeds } {
    search_ownership_in_decimals(
      owner,
      today(),
      from => Index.look_back(from),
      from => Index.look_onward(from),
      ignore_case,
      places,
      max_deeds,
    )
  }
}
