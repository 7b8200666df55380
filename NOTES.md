# Notes

## Open questions
None.

## Rules that must always hold
1. My root was recorded at least forty years before the search date.
2. If an unbroken chain leads back to a deed that old, I get a root. It's the only such deed in my chain, and no later one can be reached through newer deeds alone.
3. My chain runs from the root to the owner's deed, and each grantee is the next grantor, by my own way of comparing names.
4. An interest is listed as preserved exactly when a notice for it was recorded within the forty years.
5. I'm told of each gap and loop that the walk met. If I get no root, I get at least one gap.
6. The search always ends, and never changes my records.
7. A link in my chain is listed as out of order exactly when its first deed was recorded on a later day than its second.

## Other rules
- Forty years are counted on the calendar, from a date to the same date. A deed of February 29 turns forty on March 1 if that year has no leap day.
- Both end days are within the forty years. So on its fortieth anniversary a deed can be the root, and a notice still preserves.
- A notice never moves the root. Every timely notice counts, however new its interest is, and even if no root is found.
- Each way back ends at the first forty-year-old deed that it reaches. The lookup is asked about that deed, and the notices in its answer count. The deeds in that answer aren't followed from it, so they add no gap or loop, and nothing toward `max_deeds`.
- Where several deeds convey to one grantor, all are followed.
- A deed that was recorded after the next one still links to it.
- `max_deeds` is the only limit. Nothing else is limited or cut short, such as a lookup's answer or what a gap lists.
- Ids sort as text, so page 9 comes after page 11.
- Nothing that was recorded after the search date counts. If the owner's deed was, the search fails.
- Two deeds, or two notices, are the same only if all their fields are equal, since an index may list one instrument once for each party.
- A name that normalizes to empty text matches nothing, not even another such name.
- Interests are compared exactly as they're spelled. The normalization is only for names.
- Where there's a choice of chain, each step back takes the latest deed that wasn't recorded after the one it leads to, and only then tries those that were. Of deeds from one day, the one whose id sorts last goes first, and then the names decide. Of two possible roots from one day, the first that's met wins. The order of the lookup's answer never matters.
- Gaps, of both kinds, and loops are listed in the order that their deeds were met. Interests are in the order of their first timely notices, by date and then by id.
- When every deed that links to a loop's deeds is itself in that loop, each of the loop's deeds from its earliest day is also a gap. That includes a deed from Bob to himself, if he has no other. The loop is still reported.
- A deed that the lookup offers but that doesn't link is only reported as part of a gap, the one that it was offered for.
