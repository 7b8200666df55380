// What a county's index holds.
import time { Date }
import ./shares { Share, whole_parcel }

// A recorded conveyance. The id is the county's own, such as a book and a page. An instrument with
// several parties is one deed, which has the first name on each side and then the others.
pub data Deed {
  id: Text,
  grantor: Text,
  grantee: Text,
  recorded: Date,
  co_grantors: List<Text> = [],
  co_grantees: List<Text> = [],
  // How much of the whole parcel it conveys, and not how much of its grantors' part.
  share: Share = whole_parcel,
}

pub fn Deed.grantors(self) -> List<Text> { [@grantor] + @co_grantors }
pub fn Deed.grantees(self) -> List<Text> { [@grantee] + @co_grantees }

// A key that sorts deeds oldest first, with no ties between different ones.
internal fn Deed.order(self) -> (Date, Str, Str, Str, [Text], [Text], Int, Int) {
  (
    @recorded,
    @id,
    @grantor,
    @grantee,
    @co_grantors,
    @co_grantees,
    @share.numerator,
    @share.denominator,
  )
}

// Sorts deeds by `Deed.order`, and drops any repeats.
pub fn oldest_first(take deeds: List<Deed>) -> List<Deed> {
  claim every deed in old deeds { result.has(deed) }
  claim every deed in result { (old deeds).has(deed) }

  deeds.sort_by(deed => deed.order())
  deeds.dedup()
  deeds
}

// The same for borrowed deeds, which are another type of list. In a dense index each deed has
// thousands of sources, and copying them all to call `oldest_first` would slow the walk.
pub fn borrowed_oldest_first(take deeds: List<read Deed>) -> List<read Deed> {
  claim every deed in old deeds { result.has(deed) }
  claim every deed in result { (old deeds).has(deed) }

  deeds.sort_by(deed => deed.order())
  deeds.dedup()
  deeds
}

// A recorded notice that someone still claims an interest in the parcel. Notices are for the same
// interest if they spell `interest` the same way.
pub data Notice { id: Text, interest: Text, recorded: Date }

// What the index says about one deed: the deeds that convey this parcel, and no other, to any of
// its grantors, and the notices that were filed against the parcel. Both can be in any order, and
// can have repeats.
pub data Entries { deeds: List<Deed>, notices: List<Notice> }
