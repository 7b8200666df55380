# titleroot
A Stet package that finds a parcel's root of title under a forty-year marketable title statute. Give it the owner's deed, the search date and a lookup into the county's index. It follows each way back through the index to its first deed that's at least forty years old, takes the latest of those, and tells you what it met on the way. The ownership search then runs the title forward, to find who holds each share and from which root, as fractions or as decimals.

Add it to your project with `stet add PATH_TO_THIS_FOLDER county/titleroot`.

```stet
import time { Date }
import county/titleroot { Deed, Entries, Notice }

fn new_year(year: Int) -> Date { Date.of(year, 1, 1) else panic("not a year") }
fn normalize(name: Str) -> Text { name.trim().lower_ascii() }

fn main() {
  deeds = [
    Deed { id: "305/81", grantor: "Ida Brandt", grantee: "JO MOSS", recorded: new_year(1979) },
    Deed { id: "910/44", grantor: "Jo Moss", grantee: "Lena Park", recorded: new_year(2019) },
  ]
  notices = [Notice { id: "615/72", interest: "Mineral rights", recorded: new_year(2001) }]

  report = titleroot.search(deeds[1], new_year(2027), from => Entries {
    deeds: deeds.filter(deed => normalize(deed.grantee) == normalize(from.grantor)),
    notices,
  }, normalize)

  Console.print("Root: {report.root?.id else "none"}")  // Root: 305/81
  for each in report.preserved { Console.print("Subject to: {each.interest}") }
  for gap in report.gaps { Console.print("Nothing leads to {gap.deed.id}") }
  for each in report.loops { Console.print("A loop includes {each.deeds[0].id}") }
  for link in report.out_of_order { Console.print("{link.first.id} was recorded late") }
}
```

demo/main.stet has a parcel with a gap and a loop. Run it with `stet run demo/main.stet`.

## Deeds
A deed with several parties has one name in `grantor` and one in `grantee`, and the rest in `co_grantors` and `co_grantees`. `deed.grantors()` and `deed.grantees()` list them all. A deed links to the next when any of its grantees matches any of that one's grantors.

Its `share` is of the whole parcel, and is 1 unless you state it. `Share.of(1, 2)` makes one, and fails with `InvalidShare` unless it's above 0 and at most 1. Shares don't affect links or the search's root.

Compare shares by size with `is_below`, which a holding's `Fraction` has too. A program that uses `<`, `sorted()` or `max()` on them is refused when it's built.

```stet
  half = Share.of(1, 2)
  over_half = deeds.filter(deed => half.is_below(deed.share))

  var shares = [Share.of(1, 8), Share.of(1, 1), half, Share.of(37, 1152), Share.of(3, 4)]
  shares.sort_with((a, b) => a.is_below(b))
  Console.print("{shares}")  // [37/1152, 1/8, 1/2, 3/4, 1]
```

## The lookup
It's given a deed, and returns the deeds that convey this parcel to any of that deed's grantors, and the claim notices against the parcel. It may offer this parcel's deeds to other names too, since the search checks each name itself. A name that normalizes to empty text matches nothing. **It must leave out deeds to other parcels.** The search can't tell those apart, so one could become the root or hide a gap.

It's asked about the forty-year-old deed that ends each way back, for its notices, but the deeds in that answer aren't followed. Where the county's records end, it should return no deeds. It has to return notices for the whole parcel, and not just those that cite the deed.

It may read files or call a `readonly` port, but the compiler refuses one that writes. If it fails, the search fails in the same way. The search also fails with a `SearchError` if the owner's deed is from after the search date, or as soon as it has met more than `max_deeds` different deeds (100,000 unless you pass another number). Those are the owner's deed and each one that links to a deed under forty years old, whether or not it's been asked about yet.

## The report
| Field | What it holds |
|-|-|
| `root` | The latest deed that's at least forty years old and has an unbroken chain of newer deeds to the owner, or none. |
| `chain` | The deeds from the root to the owner's, or nothing if there's no root. |
| `preserved` | Each interest that has a notice from the last forty years, with those notices. A notice doesn't move the root, so always read the two together. |
| `gaps` | Each more recent deed with no deed on record to any of its grantors, and each deed from the earliest day of a loop with no way out. Each lists the deeds that the lookup offered for it that don't link. If there's no root, there's at least one. |
| `loops` | Each group of deeds that lead back to one another. An ordinary sale and sale back is one. It has no way out if every deed that links to one of its deeds is also in it. |
| `out_of_order` | Each pair of neighbors in the chain whose `first` was recorded on a later day than its `second`, in the chain's order. Such a link still holds, so examine it. |

There can be gaps and loops beside a root. The search has limits, so even a report with nothing to examine doesn't show that the title is clear:
- An index can't tell a late recording from a stray deed, so the search doesn't look behind a forty-year-old deed. If Ann's deed to Bob was recorded in 1985 and Bob's to Cy in 1980, the root is the 1980 deed. That's the safer one, since a root that's too late clears interests that still bind the parcel.
- The search only looks back. It doesn't notice that a grantor had already sold to someone else, or that a co-owner never signed.
- It doesn't track shares. An owner who bought two halves gets one root, the later one, and the other half's may be older.

The ownership search shows the last two. NOTES.md says how the edge cases were decided.

## The ownership search
`search_ownership` takes what `search` does, and a second lookup. Given a deed, that returns this parcel's deeds from any of its grantees. It may offer this parcel's other deeds too, in any order and with repeats, and it can't change records either.

Here Sue never signed the deed to Cy:

```stet
import time { Date }
import county/titleroot { Deed, Entries, Share }

fn new_year(year: Int) -> Date { Date.of(year, 1, 1) else panic("not a year") }
fn normalize(name: Str) -> Text { name.trim().lower_ascii() }

fn main() {
  deeds: List<Deed> = [
    Deed { id: "1", grantor: "Ann", grantee: "Bob", co_grantees: ["Sue"], recorded: new_year(1960) },
    Deed { id: "2", grantor: "Sue", grantee: "Tom", share: Share.of(1, 6), recorded: new_year(1980) },
    Deed { id: "3", grantor: "Bob", co_grantors: ["Tom"], grantee: "Cy", recorded: new_year(2010) },
  ]

  // Both lookups offer all the parcel's deeds, and the search picks those that link.
  found = titleroot.search_ownership(
    deeds[2],
    new_year(2027),
    _ => Entries { deeds, notices: [] },
    _ => deeds,
    normalize,
  )

  for each in found.holdings { Console.print("{each.name} holds {each.share} from {each.root.id}") }
  for each in found.short_deeds { Console.print("{each.deed.id} only conveyed {each.conveyed}") }
  Console.print("Unaccounted for: {found.unaccounted}")
}
```
```text
cy holds 1/2 from 1
cy holds 1/6 from 2
sue holds 1/3 from 1
3 only conveyed 2/3
Unaccounted for: 0
```

1. The start is the day of the latest forty-year-old deed with a share of 1 that the search reached, or else of the earliest forty-year-old deed reached. With no root, no deed is in play. Unless a deed of the whole parcel set it, the start moves back to the earliest deed that the first lookup brings into play.
2. The deeds in play are those reached, those that the second lookup offers for a deed in play that links to them, and those that the first lookup offers for a deed in play under forty years old, if they link to it. They all have to be from the start through the search date. The second lookup is asked once about each. The first is also asked once about each that's under forty years old and wasn't reached, and the notices in those answers don't count.
3. At first the whole parcel is unaccounted for. The first unused deed that can convey anything is applied, until none can. The order is by date, then id, then the other fields.
4. A deed conveys its share, or all that its grantors hold if that's less, from all their holdings in proportion. A forty-year-old deed makes up what they lack from the unaccounted part, as far as that goes.
5. Its grantees split that equally, under each root. Names that match count once. Each blank grantee takes a part of its own, which becomes unaccounted for.
6. Each part's root is the last forty-year-old deed that conveyed it.

Two deeds have the *same terms* if they have the same share, the same grantors and grantees by your normalization, in any order, and as many blank grantees. Names that match count once, and blank grantors are ignored.
- Deeds in play with the same id, date and terms are one instrument. Only the first in step 3's order can convey or be short, though each counts toward `max_deeds`.
- Any other deed with the same terms as an earlier one in play is never applied after a deed from a later day. If it misses its turn, it's short with 0.

| Field | What it holds |
|-|-|
| `report` | What `search` returns. |
| `holdings` | A normalized `name`, a `share` and its `root`, for each name and root, sorted by name and then by root. None is zero. The root is a `Frozen<Deed>`, so read its fields directly, or the whole deed as `root.value`. |
| `unaccounted` | The rest of the parcel. |
| `short_deeds` | Each `deed` in play that conveyed less than its share, with what it `conveyed`, even 0, in step 3's order. An instrument is listed only once. |

Those shares are exact `Fraction`s in lowest terms, which print as "1/6", "1" or "0". `Fraction.of(deed.share)` makes one to compare with.

It fails when the search would, or when either lookup does. `max_deeds` counts the different deeds reached or in play, together. It also fails, with `HoldingTooFine`, if any deed leaves a holding whose denominator is above 10^18. That limit covers only holdings.

It has limits too:
- A death or a will counts only if it's entered as a deed.
- An instrument with several parties must be given as one deed. If it's given once for each party, each is applied by itself.
- Nothing is followed back from a forty-year-old deed. So a sound deed can still be short, where its grantors' title lies behind one.
- An index can't always tell a re-recording from a second sale. So a re-recording under a new id still conveys again, if there's anything for it to take.
- Ids settle the order within a day, and they sort as text.
- A forty-year-old deed that states no share is taken to convey the whole parcel. If it sets the start, a co-owner from before that day holds nothing, even one who never signed it.

## Shares as decimals
`search_ownership_in_decimals` takes what `search_ownership` does, and a number of `places` from 1 to 12, before `max_deeds`. In the example above, call it instead:

```stet
  found = titleroot.search_ownership_in_decimals(
    deeds[2],
    new_year(2027),
    _ => Entries { deeds, notices: [] },
    _ => deeds,
    normalize,
    places: 8,
  )
```
```text
cy holds 0.50000000 from 1
cy holds 0.16666667 from 2
sue holds 0.33333333 from 1
3 only conveyed 2/3
Unaccounted for: 0.00000000
```

It returns a `DecimalOwnership`, which has the same fields. Each holding's `share`, and `unaccounted`, is a `DecimalShare`, which prints with one digit before the point and all its places after it. To calculate with one, use its `units`, so 0.250 is 250 `units` at 3 `places`. Only the answer is rounded. The same holdings are listed, even one that shows as 0.00, and the report and the short deeds are the exact search's.

**The decimals always add up to exactly 1,** counting the unaccounted share. Each owner's total is exact if it fits in the places, and otherwise less than one unit of the last place off. So is each holding.
1. The owners' totals and the unaccounted share each go to the nearest decimal, with a half going up, whenever those add up. When they don't, the fewest go the other way, and they're those closest to halfway.
2. Each owner's holdings are rounded down, and the rest of that owner's total goes, a unit each, to those that lost the most.

In a tie, the first that's listed gets the larger decimal, and the unaccounted share comes last. So three thirds are 0.334, 0.333 and 0.333, and equal owners, or equal holdings, can differ by one unit of the last place. Two owners who each hold 1/12 from each of six roots get 0.50 each at two places.

Any other number of places fails with `InvalidPlaces`, before either lookup is asked. Otherwise it fails just when `search_ownership` would.

## Time and memory
`max_deeds` limits the number of deeds and lookups, and not the size of the answers. A search takes time for each deed and notice in each answer. Its memory grows with the number of different deeds and notices, with what the gaps list as offered instead, and with the lists of deeds that it keeps. Those are the deeds that link to each deed, and the whole answer for a recent deed that has no earlier one linking to it, since that may be a gap. A list that comes again isn't kept again.

| Index | Time | Memory |
|-|-|-|
| A chain, a loop or a fan of gaps, of 100,000 deeds | under 1 s | up to 220 MB |
| A chain of 100,000 deeds from one day, each offered 20 strays of its own | 1 s | 650 MB |
| 3,000 deeds that each lead back to all of them | 2 s | 8 MB |
| 10,000 like that | 30 s | 24 MB |
| 3,000 deeds from one grantor, each offered all those before it | 1 s | 240 MB |
| 3,000 gaps, each offered all 3,000 deeds instead | 2 s | 1.8 GB |

The time of the last four, and the memory of the last two, grow with the square of the number of deeds. So pass a smaller `max_deeds` if you don't trust the index. The figures were measured by hand.

An ownership search also takes time for each deed that the second lookup offers, and for each holding that a deed changes. Unless a deed of the whole parcel set the start, it keeps each linking deed that's too early, in case the start moves back.

| Index | Time | Memory |
|-|-|-|
| 100,000 deeds in a chain, as sales and sales back, as one owner's roots, as repeats of one sale, or with a start that keeps moving | under 1 s | up to 200 MB |
| One deed with 100,000 grantees or grantors | under 1 s | 90 MB |
| 3,000 roots, all sold on 3,000 times | 6 s | 9 MB |
| 1,000 roots, sold to 1,000 grantees, which is a million holdings | under 1 s | 380 MB |
| 3,000 roots whose shares have different denominators of 18 digits | under 1 s | 6 MB |
| 30,000 like that | 30 s | 60 MB |
| 3,000 like that, and then a sale of a part, which fails | 1 s | 460 MB |

The time of the last five grows with the square of their size, and so does the memory of the two largest. Asking for decimals adds under 1 s for a million holdings. But each owner's total is an exact sum, so it adds 10 s if their 1,000 roots have different denominators of 15 digits, and up to 20 s for the row of 30,000.

## What's proved
The proofs hold whatever your lookups answer, even if they fail, and for any normalization that could be written as a table of names.

A chain is *unbroken* if only its first deed can be forty years old, and each deed before the last:
- is in the lookup's answer for the next,
- conveys to a grantor of the next, by a name that isn't blank, and
- was on record by the search date.

These are proved of `search`. The claims are in titleroot.stet.
- A root was recorded at least forty years before the search date, and its chain is an unbroken one from it to the owner's deed.
- If any unbroken chain leads back to a deed that's forty years old, there's a root, and no such deed is later. The root is the only old deed in its own chain.
- A link in the chain is listed as out of order exactly when its first deed was recorded on a later day than its second, and nothing else is listed.
- The lookup is asked about each deed that an unbroken chain leads back to, once, and about no other.
- An interest is listed exactly when some lookup returned a notice for it from the forty years, and it's listed with just those notices.
- A deed that's reached is a gap exactly when it's under forty years old, and either no offered deed links to it or it's from the earliest day of a reported loop with no way out. Each gap lists just the deeds that were offered for it and don't link to it.
- Each cycle that's reached is reported, with all its deeds in one loop. That a loop holds nothing else is only tested.
- If there's no root, there's a gap.
- The search fails if the owner's deed is from after the search date, or if a lookup fails. Otherwise it fails just when it has met more than `max_deeds` different deeds, and then it makes no more lookups.
- The search ends, as long as each lookup and each normalization does.

These are proved of the ownership search. The claims are in titleroot.stet, holdings.stet, ledger.stet and conveyances.stet.
- The holdings and the unaccounted share add up to exactly the whole parcel.
- No deed conveys more than its share, or takes from anyone but its grantors. One under forty years old takes nothing from the unaccounted part, so it conveys only what its grantors hold. This is proved of the step that takes out what one deed conveys, and not of the whole search. It's only tested that the search gives that step each deed's own share, grantors and age, and that a deed conveys all that it should, to the right people.
- No instrument is applied twice, in whatever order its names are listed. That's proved of the deeds once their names have been normalized. It's only tested that this keeps just the right names, and the right number of blanks.
- Each holding's root is at least forty years old. That it's the right such deed is only tested.
- The call fails if either lookup does. Neither is asked about a deed twice, and the second is asked about at most `max_deeds`.
- The call ends, as long as each lookup and each normalization does.

These are proved of the search in decimals. The claims are in titleroot.stet, totals.stet and decimals.stet.
- The holdings and the unaccounted share add up to exactly 1.
- Each of those is from 0 to 1, and has the places that were asked for. One that fits in them is unchanged, and any other is less than one unit of the last place from the exact share. Whether a share goes up or down is only tested, and so is how it prints.
- Each owner's total, over all their roots, is less than one unit of the last place from the exact total, so it's exact if that fits in the places.
- The holdings have the exact search's names, roots and order, and the report and the short deeds are that search's.
- The call fails just when the places aren't from 1 to 12, or the exact search fails.
- The call ends, as long as each lookup and each normalization does.

`Share.of` is proved to accept just the shares from above 0 to 1 that are written with positive numbers, and to keep their value. `Share.is_below` is proved to go by size, for any two shares.

The proofs stop at what the lookup says, so they can't know of a deed or a notice that it leaves out. They rely on the claims of Stet's std, graph, sorted and big packages, and say nothing about running out of memory.

## What's only tested
These are compared with a plain model on generated indexes, or tried on examples:
- Which of several chains is returned, and which of two roots from one day.
- That each loop is a real one, and that separate loops are kept apart.
- The order of each list but the chain, and that nothing is listed twice.
- Which error a failed search gives.
- That every lookup goes through the functions whose calls the claims are about.
- That the ownership search's report is the same as the search's.
- Which deeds are in play, where the start moves to, and the order that they're applied in.
- Which listing of an instrument conveys, and that a deed that repeats earlier terms never follows one from a later day.
- Who holds how much from which root, which deeds are short, and that shares are in lowest terms and no exact holding is zero.
- Just when the ownership search fails for `max_deeds` or for a denominator.
- That the owners' totals are the nearest decimals whenever those add up to 1, which go the other way when they don't, which holdings get the rest of a total, and how a decimal prints.
- That the search in decimals passes your lookups and your normalization on to the exact search.

The ownership search is also compared with who really owns the parcel, on generated histories of valid sales where no title lies behind a forty-year-old deed.

The compiler refuses a lookup that could change the records, and test/readonly.sh checks that it still does. test/share_order.sh does the same for `<` on shares. test/largest.stet runs the indexes in the first table, apart from the one with strays, the one of 10,000 and the last. test/largest_ownership.stet runs the first, second and fifth rows of the other, and rounds the shares of 100,000 roots and of 3,000 with different denominators.

Four things are checked at run time, by a panic: that the links between the deeds fit in a graph, which holds 2^30 of them, that the lookup's answer was kept for each gap, that a factor that's canceled from a fraction divides it, and that no subtraction of shares goes below zero. The rounding has two more, for a zero denominator and a share above 1, which the claims rule out.
