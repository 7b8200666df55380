# Notes

## Open questions
There are none.

## Rules that must always hold
1. My root was recorded at least forty years before the search date.
2. If an unbroken chain leads back to a deed that old, I get a root. It's the only such deed in my chain, and no later one can be reached through newer deeds alone.
3. My chain runs from the root to the owner's deed, and a grantee of each deed is a grantor of the next, by my own way of comparing names.
4. An interest is listed as preserved exactly when a notice for it was recorded within the forty years.
5. I'm told of each gap and loop that the walk met. If I get no root, I get at least one gap.
6. Each search always ends, and never changes my records.
7. A link in my chain is listed as out of order exactly when its first deed was recorded on a later day than its second.
8. The holdings and the unaccounted share add up to exactly the whole parcel, as fractions or as decimals.
9. No deed conveys more than its share, and one under forty years old conveys only what its grantors hold.
10. Each holding's root is at least forty years old.
11. An owner's total in decimals is exact if it fits in the places that I asked for, and otherwise less than one unit of the last place off. So is each holding, and the unaccounted share.
12. Asking for decimals never changes who's listed, or from which root.
13. An instrument conveys at most once, however often it's listed.

## Other rules
- Forty years are counted on the calendar, from a date to the same date. A deed of February 29 turns forty on March 1 if that year has no leap day.
- Both end days are within the forty years. So on its fortieth anniversary a deed can be the root, and a notice still preserves.
- A notice never moves the root. Every timely notice counts, however new its interest is, and even if no root is found.
- Each way back ends at the first forty-year-old deed that it reaches. The lookup is asked about that deed, and the notices in its answer count. The deeds in that answer aren't followed from it, so they add no gap or loop, and nothing toward `max_deeds`.
- A deed links to the next when any of its grantees matches any of that one's grantors. That goes for gaps and loops too, so a deed isn't a gap just because one of its grantors has no deed.
- Where several deeds link to one, all are followed.
- A deed's share is of the whole parcel, above 0 and at most 1, and is 1 unless it's stated. Any other is refused, as is one that's written with a negative number. Shares don't affect links or the search's root.
- A deed that was recorded after the next one still links to it.
- `max_deeds` and a holding's denominator are the only limits. Nothing else is limited or cut short, such as a lookup's answer or what a gap lists.
- Ids sort as text, so page 9 comes after page 11.
- Nothing that was recorded after the search date counts. If the owner's deed was, the search fails.
- Two deeds, or two notices, are the same only if all their fields are equal, since an index may list one instrument once for each party. Shares are compared by value, so 2/4 is 1/2, and names as they're spelled and listed.
- A name that normalizes to empty text matches nothing, not even another such name.
- Interests are compared exactly as they're spelled. The normalization is only for names.
- Where there's a choice of chain, each step back takes the latest deed that wasn't recorded after the one it leads to, and only then tries those that were. Of deeds from one day, the one whose id sorts last goes first, and then the other fields decide. Of two possible roots from one day, the first that's met wins. The order of the lookup's answer never matters.
- Gaps, of both kinds, and loops are listed in the order that their deeds were met. Interests are in the order of their first timely notices, by date and then by id.
- When every deed that links to a loop's deeds is itself in that loop, each of the loop's deeds from its earliest day is also a gap. That includes a deed from Bob to himself, if he has no other. The loop is still reported.
- A deed that the lookup offers but that doesn't link is only reported as part of a gap, the one that it was offered for.

## Other rules of the ownership search
- It starts on the day of the latest forty-year-old deed with a share of 1 that the search reached, or else of the earliest forty-year-old deed reached. With no root, no deed is in play.
- The deeds in play are those reached, those that the second lookup offers for a deed in play that links to them, and those that the first lookup offers for a deed in play under forty years old, if they link to it. Only deeds from the start through the search date count.
- If a deed of the whole parcel set the start, it doesn't move. Otherwise it moves back to the earliest deed that the first lookup brings into play, even past one of the whole parcel, and the second lookup's deeds count from there too.
- The first lookup is asked about each deed that's reached, each other deed in play that's under forty years old, and none twice. If it fails, so does the call. Only the answers about reached deeds go into the report, so notices in the others don't count.
- The second lookup is asked once about each deed in play, and if it fails, so does the call. The order of its answer, and repeats in it, never matter.
- `max_deeds` counts the different deeds reached or in play, together.
- Two deeds have the *same terms* if they have the same share, the same grantors and grantees by my comparing of names, in any order, and as many blank grantees. Names that match count once, and blank grantors are ignored.
- Deeds in play with the same id, date and terms are one instrument. Only the first in the deeds' order can convey or be short. Each is still asked about, and counts toward `max_deeds`.
- At first the whole parcel is unaccounted for. The first unused deed that can convey anything is applied, again and again, until none can. So a deed waits until it can convey something, and applies only once.
- A deed with the same terms as an earlier one in play, in the deeds' order, is never applied after a deed from a later day, even if that earlier one is still waiting. If it misses its turn, it's short with 0.
- Deeds are in order of date, id, grantor, grantee, co-grantors, co-grantees, and then the share's numerator and denominator.
- A deed conveys its share, or all that its grantors hold if that's less, from all their holdings in proportion. A forty-year-old deed makes up what they lack from the unaccounted part, as far as that goes.
- Grantees split what's conveyed equally, under each root. Names that match count once, on either side.
- A blank grantee's part becomes unaccounted for. Each blank grantee takes a part of its own, since blank names don't match each other.
- A part's root is the last forty-year-old deed that conveyed it.
- There's one holding for each normalized name and root, sorted by name, as text, and then in the roots' order. No exact holding is zero.
- The short deeds are those in play that conveyed less than their share, even nothing, in the deeds' order. An instrument's later listings aren't among them.
- The call fails if, once any deed has been applied, a holding's denominator in lowest terms is above 10^18. That limit covers only holdings, so the unaccounted share and what a deed conveyed have none.

## Other rules of decimals
- I can ask for 1 to 12 places. Any other number is refused, before either lookup is asked. Otherwise the call fails just when the exact search does.
- Only the holdings and the unaccounted share are rounded, once every deed has been applied. What a short deed conveyed stays an exact fraction.
- The decimals add up to exactly 1, even when that keeps a share from its nearest decimal. So three thirds are 0.334, 0.333 and 0.333, and equal owners can differ by one unit of the last place.
- The owners' totals and the unaccounted share are rounded first. Each goes to the nearest decimal, with a half going up, whenever those add up to 1. When they don't, the fewest are rounded the other way, and they're those closest to halfway.
- Each owner's holdings are then rounded down, and the rest of that owner's total goes, a unit each, to those that lost the most.
- A tie goes to the first that's listed, with owners in the order of their names and the unaccounted share last. So 1/8 and 7/8 to two places are 0.13 and 0.87.
- A holding that's rounded to zero is still listed.
- A decimal prints with one digit before the point, and exactly the places that I asked for after it.
