// What a county's index holds.
import time { Date }

// A recorded conveyance. The id is the county's own, such as a book and a page.
pub data Deed { id: Text, grantor: Text, grantee: Text, recorded: Date }

// A key that sorts deeds oldest first, with no ties between different ones.
internal fn Deed.order(self) -> (Date, Str, Str, Str) { (@recorded, @id, @grantor, @grantee) }

// What the index says about one deed: the deeds that convey to its grantor, in any order.
pub data Entries { deeds: List<Deed> }
