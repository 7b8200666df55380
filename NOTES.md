# Notes

## Open questions
- **What does a claim notice interrupt?** The spec opens with "unless a recorded claim notice interrupts", and later defines the root with no exception. Here a notice never moves the root. It stops the root from clearing that one interest, which is listed as preserved.
- **Must a preserved interest be older than the root?** The spec says "older interests", but also "exactly when" a notice was recorded in time. Here every timely notice counts, however old its interest is, and even if no root is found.
- **Are the first and last days within the forty years?** Here both are, since dropping a live claim is the worse mistake. So on its fortieth anniversary a deed can be the root, and a notice still preserves.
- **What if several deeds convey to one grantor?** Here all are followed, and the root is the latest that any of them leads to. Shares aren't tracked, so an owner who bought two halves gets one root, and the other half's may be older.
- **Does a deed that was recorded after the next one still link to it?** Here it does, since the spec links deeds by names alone. So a sale and a sale back is a loop, though it doesn't hide the root. And if Bob sold in 1990 but his own deed is from 2020, the chain is unbroken, and nothing is reported. Such a link could be reported, or refused.
- **Is there a gap if a grantor's only deed comes from the grantor's own sale?** Here there isn't. With Ann to "Bobb" in 1970, Bob to his trust in 1995, back to Bob in 2000 and Bob to Cy in 2010, the report has a loop, no root and no gap, so the misspelled deed isn't shown. A deed from Bob to himself does the same. A loop with no way out could be given a gap too, at its oldest deed.
- **Should a blank name match another?** Here it does, like any two names that normalize to the same text. So a deed with no grantee links to one with no grantor. That could be a gap instead.
- **Should the walk look behind a deed that's forty years old?** Here it does, back to where the records end, since the spec's root is the latest such deed and a later one may lie behind. With Ann to Bob recorded in 1985 and Bob to Cy in 1980, the root is the 1985 deed. The price is that the lookup is asked about the older deeds too, that they count toward `max_deeds`, and that their loops are reported. A deed that's only reached by going round such a loop can be the root: with Ann to Bob in 1970, Bob to Cy in 1980, Cy to Ann in 1985 and Cy to Dee in 2010, it's the 1985 deed, though Ann never sold again.
- **How can the walk always end, if a lookup can invent deeds forever?** Only by a limit, which the spec doesn't give. Here the search fails as soon as it has met more than `max_deeds` different deeds. That's 100,000 unless the caller sets it. Nothing limits the size of the lookup's answers, so an index that large in which every deed leads to every other would take about an hour. Each gap also keeps its own copy of what was offered instead, and that list could be left out or cut short.

## Rules that must always hold
1. My root was recorded at least forty years before the search date.
2. If an unbroken chain leads back to a deed that old, I get a root, and it's the latest such deed.
3. My chain runs from the root to the owner's deed, and each grantee is the next grantor, by my own way of comparing names.
4. An interest is listed as preserved exactly when a notice for it was recorded within the forty years.
5. I'm told of each gap and loop that the walk met, so I'm never left with no root and no reason.
6. The search always ends, and never changes my records.

## Other rules
- Forty years are counted on the calendar, from a date to the same date. A deed of February 29 turns forty on March 1 if that year has no leap day.
- Nothing that was recorded after the search date counts. If the owner's deed was, the search fails.
- Two deeds, or two notices, are the same only if all their fields are equal, since an index may list one instrument once for each party.
- Interests are compared exactly as they're spelled. The normalization is only for names.
- Where there's a choice of chain, each step back takes the latest deed that wasn't recorded after the one it leads to, and only then tries those that were. Of deeds from one day, the one whose id sorts last as text goes first, and then the names decide. What lies behind a deed that's forty years old is left until last. Of two possible roots from one day, the first that's met wins. The order of the lookup's answer never matters.
- Gaps and loops are listed in the order that they were met. Interests are in the order of their first timely notices, by date and then by id.
- A deed that the lookup offers but that doesn't link is only reported if no other one does, as part of that gap.
