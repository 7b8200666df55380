// What a county's index holds.
import time { Date }

// A recorded conveyance. The id is the county's own, such as a book and a page.
pub data Deed { id: Text, grantor: Text, grantee: Text, recorded: Date }

// A key that sorts deeds oldest first, with no ties between different ones.
internal fn Deed.order(self) -> (Date, Str, Str, Str) { (@recorded, @id, @grantor, @grantee) }

// A recorded notice that someone still claims an interest in the parcel. Notices are for the same
// interest if they spell `interest` the same way.
pub data Notice { id: Text, interest: Text, recorded: Date }

// What the index says about one deed: the deeds that convey this parcel, and no other, to its
// grantor, and the notices that were filed against the parcel. Both can be in any order, and can
// have repeats.
pub data Entries { deeds: List<Deed>, notices: List<Notice> }
