# Notes

## Open questions
There are none.

## Rules that must always hold
1. My root was recorded at least forty years before the search date.
2. If an unbroken chain leads back to a deed that old, I get a root. It's the only such deed in my chain, and no later one can be reached through newer deeds alone.
3. My chain runs from the root to the owner's deed, and a grantee of each deed is a grantor of the next, by my own way of comparing names.
4. An interest is listed as preserved exactly when a notice for it was recorded within the forty years.
5. I'm told of each gap and loop that the walk met. If I get no root, I get at least one gap.
6. Each search always ends, and never changes my records.
7. A link in my chain is listed as out of order exactly when its first deed was recorded on a later day than its second.
8. The holdings and the unaccounted share add up to exactly the whole parcel, as fractions or as decimals.
9. No deed conveys more than its share, and one under forty years old conveys only what its grantors hold.
10. Each holding's root is at least forty years old.
11. An owner's total in decimals is exact if it fits in the places that I asked for, and otherwise less than one unit of the last place off. So is each holding, and the unaccounted share.
12. Asking for decimals never changes who's listed, or from which root.
13. An instrument conveys at most once, however often it's listed.

## Other rules
### Dates, names and records
- Forty years run on the calendar from a date to the same date, and include both. So on its fortieth anniversary a deed can be the root, and a notice still preserves. February 29 turns forty on March 1 if that year has no leap day.
- Nothing that was recorded after the search date counts. If the owner's deed was, the search fails.
- A name that normalizes to empty text is blank, and matches nothing, not even another blank. Interests aren't normalized, and are compared as they're spelled.
- A share that's written with a negative number is refused, even -1/-2.
- Two deeds, or two notices, are the same only if all their fields are equal. Shares are compared by value, and names as they're spelled and listed.
- The *deeds' order* is by date, id, grantor, grantee, co-grantors, co-grantees, and then the share's numerator and denominator.
- The order of a lookup's answer, and repeats in it, never matter.
- `max_deeds` counts the owner's deed, each deed that links to a reached one under forty years old, and each deed in play, once each. The search fails as soon as it has met more.
- `max_deeds` and a holding's denominator are the only limits. Nothing is cut short, such as a lookup's answer or what a gap lists.

### The report
- Every deed that links is followed, and each way back ends at its first forty-year-old deed. The lookup is asked about that deed too, but only the notices in its answer count.
- Every timely notice in the answer about a reached deed counts, however new its interest is, and even if no root is found. Those in the ownership search's other answers don't.
- Where there's a choice of chain, each step back tries the deeds that weren't recorded after the one it leads to, and then those that were. Within each group, the last in the deeds' order goes first. Of two possible roots from one day, the first that's met wins.
- A reached deed under forty years old is a gap if no deed links to it. It's also one if it's from the earliest day of a loop with *no way out*, where every deed that links to one of the loop's deeds is itself in the loop. That includes a deed from Bob to himself, if he has no other.
- An offered deed that doesn't link is reported only with the gap that it was offered for.
- Gaps and loops are listed in the order that their deeds were met, and links that are out of order in the chain's order. Interests are in the order of their first timely notices, by date and then by id.

### The ownership search
1. The *start* is the day of the latest forty-year-old deed with a share of 1 that the search reached, and then it's fixed. Otherwise it's the day of the earliest forty-year-old deed reached, and it moves back to the earliest deed that the first lookup brings into play, even past one of the whole parcel. With no root, no deed is in play.
2. The deeds *in play* are those reached, those that the second lookup offers for a deed in play that links to them, and those that the first lookup offers for a deed in play under forty years old, if they link to it. None can be from before the start, wherever that ends up. The second lookup is asked about each deed in play, and the first about each that's under forty years old.
3. At first the whole parcel is unaccounted for. Each deed in play waits until it can convey anything, and is applied at most once. Of those that can, the first in the deeds' order goes next, until none can.
4. A deed conveys its share, or all that its grantors hold if that's less, from all their holdings in proportion. A forty-year-old deed makes up what they lack from the unaccounted part, as far as that goes.
5. Its grantees split that equally, under each root. Names that match count once, on either side. Each blank grantee takes a part of its own, which becomes unaccounted for.
6. A part's root is the last forty-year-old deed that conveyed it.

Two deeds have the *same terms* if they have the same share, the same normalized grantors and grantees, in any order, and as many blank grantees. Repeated names and blank grantors are ignored.
- Deeds in play with the same id, date and terms are one instrument. Only the first in the deeds' order can convey or be short, though each is in play.
- Any other deed with the same terms as an earlier one in play is never applied after a deed from a later day, even if that earlier one is still waiting. If it misses its turn, it's short with 0.

In the answer:
- There's one holding for each normalized name and root, sorted by name, as text, and then by root. Roots and short deeds are in the deeds' order. No exact holding is zero.
- Each deed in play can be short, even one that conveyed nothing.
- The call fails with `HoldingTooFine` if any deed leaves a holding whose denominator in lowest terms is above 10^18. The unaccounted share and what a deed conveyed have no such limit.

### Decimals
1. The owners' totals and the unaccounted share are rounded first. Each goes to the nearest decimal, with a half going up, whenever those add up to 1. When they don't, the fewest go the other way, and they're those closest to halfway.
2. Each owner's holdings are then rounded down, and the rest of that owner's total goes, a unit each, to those that lost the most.

In both steps, a tie goes to the first that's listed, with the unaccounted share last. So 1/8 and 7/8 to two places are 0.13 and 0.87.
- Nothing else is rounded, so what a short deed conveyed stays an exact fraction.
- A wrong number of places fails with `InvalidPlaces`, before either lookup is asked.
- A decimal prints with one digit before the point, and exactly the places that were asked for after it.
