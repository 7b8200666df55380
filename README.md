# titleroot
A Stet package that finds a parcel's root of title under a forty-year marketable title statute. Give it the owner's deed, the search date and a lookup into the county's index. It follows each way back through the index to its first deed that's at least forty years old, takes the latest of those, and tells you what it met on the way.

Add it to your project with `stet add PATH_TO_THIS_FOLDER county/titleroot`.

```stet
import time { Date }
import county/titleroot { Deed, Entries, Notice }

fn new_year(year: Int) -> Date { Date.of(year, 1, 1) else panic("not a year") }
fn normalize(name: Str) -> Text { name.trim().lower_ascii() }

fn main() {
  deeds = [
    Deed { id: "305/81", grantor: "Ida Brandt", grantee: "JO MOSS", recorded: new_year(1979) },
    Deed { id: "910/44", grantor: "Jo Moss", grantee: "Lena Park", recorded: new_year(2019) },
  ]
  notices = [Notice { id: "615/72", interest: "Mineral rights", recorded: new_year(2001) }]

  report = titleroot.search(deeds[1], new_year(2027), from => Entries {
    deeds: deeds.filter(deed => normalize(deed.grantee) == normalize(from.grantor)),
    notices,
  }, normalize)

  Console.print("Root: {report.root?.id else "none"}")  // Root: 305/81
  for each in report.preserved { Console.print("Subject to: {each.interest}") }
  for gap in report.gaps { Console.print("Nothing leads to {gap.deed.id}") }
  for each in report.loops { Console.print("A loop includes {each.deeds[0].id}") }
  for link in report.out_of_order { Console.print("{link.first.id} was recorded late") }
}
```

demo/main.stet has a parcel with a gap and a loop. Run it with `stet run demo/main.stet`.

## The lookup
It's given a deed, and returns the deeds that convey this parcel to that deed's grantor, and the claim notices against the parcel. It may offer this parcel's deeds to other names too, since the search checks each name itself. A name that normalizes to empty text matches nothing. **It must leave out deeds to other parcels.** The search can't tell those apart, so one could become the root or hide a gap.

It's asked about the forty-year-old deed that ends each way back, for its notices, but the deeds in that answer aren't followed. Where the county's records end, it should return no deeds. It has to return notices for the whole parcel, and not just those that cite the deed.

It may read files or call a `readonly` port, but the compiler refuses one that writes. If it fails, the search fails in the same way. The search also fails with a `SearchError` if the owner's deed is from after the search date, or as soon as it has met more than `max_deeds` different deeds (100,000 unless you pass another number). Those are the owner's deed and each one that links to a deed under forty years old, whether or not it's been asked about yet.

## The report
| Field | What it holds |
|-|-|
| `root` | The latest deed that's at least forty years old and has an unbroken chain of newer deeds to the owner, or none. |
| `chain` | The deeds from the root to the owner's, or nothing if there's no root. |
| `preserved` | Each interest that has a notice from the last forty years, with those notices. A notice doesn't move the root, so always read the two together. |
| `gaps` | Each more recent deed whose grantor has no deed on record, and each deed from the earliest day of a loop with no way out. Each lists the deeds that the lookup offered for it that don't link. If there's no root, there's at least one. |
| `loops` | Each group of deeds that lead back to one another. An ordinary sale and sale back is one. It has no way out if every deed that links to one of its deeds is also in it. |
| `out_of_order` | Each pair of neighbors in the chain whose `first` was recorded on a later day than its `second`, in the chain's order. Such a link still holds, so examine it. |

There can be gaps and loops beside a root. The search has limits, so even a report with nothing to examine doesn't show that the title is clear:
- An index can't tell a late recording from a stray deed, so the search doesn't look behind a forty-year-old deed. If Ann's deed to Bob was recorded in 1985 and Bob's to Cy in 1980, the root is the 1980 deed. That's the safer one, since a root that's too late clears interests that still bind the parcel.
- The search only looks back. It doesn't notice that a grantor had already sold to someone else.
- Shares aren't tracked. An owner who bought two halves gets one root, the later one, and the other half's may be older.

NOTES.md says how the edge cases were decided.

## Time and memory
`max_deeds` limits the number of deeds and lookups, and not the size of the answers. A search takes time for each deed and notice in each answer. Its memory grows with the number of different deeds and notices, with what the gaps list as offered instead, and with the lists of deeds that it keeps. Those are the deeds that link to each deed, and the whole answer for a recent deed that has no earlier one linking to it, since that may be a gap. A list that comes again isn't kept again.

| Index | Time | Memory |
|-|-|-|
| A chain, a loop or a fan of gaps, of 100,000 deeds | under 1 s | up to 180 MB |
| A chain of 100,000 deeds from one day, each offered 20 strays of its own | 1 s | 500 MB |
| 3,000 deeds that each lead back to all of them | 2 s | 13 MB |
| 10,000 like that | 30 s | 18 MB |
| 3,000 deeds from one grantor, each offered all those before it | 1 s | 230 MB |
| 3,000 gaps, each offered all 3,000 deeds instead | 2 s | 1.2 GB |

The time of the last four, and the memory of the last two, grow with the square of the number of deeds. So pass a smaller `max_deeds` if you don't trust the index. The figures were measured by hand.

## What's proved
These are the claims on `search`, in titleroot.stet. They're proved for a lookup that may answer anything or fail, and for a normalization by any table of names. An unbroken chain is one where each deed is in the lookup's answer for the next, conveys to that one's grantor by a name that isn't blank, and was on record by the search date, and where only the first can be forty years old.
- A root was recorded at least forty years before the search date, and its chain is an unbroken one from it to the owner's deed.
- If any unbroken chain leads back to a deed that's forty years old, there's a root, and no such deed is later. The root is the only old deed in its own chain.
- A link in the chain is listed as out of order exactly when its first deed was recorded on a later day than its second, and nothing else is listed.
- The lookup is asked about each deed that an unbroken chain leads back to, once, and about no other.
- An interest is listed exactly when some lookup returned a notice for it from the forty years, and it's listed with just those notices.
- The gaps are just the deeds that were reached, are under forty years old, and either have nothing that can come before them or are from the earliest day of a reported loop with no way out. Each lists just the deeds that were offered for it and don't link to it.
- Each cycle that's reached is reported, with all its deeds in one loop. That a loop holds nothing else is only tested.
- If there's no root, there's a gap.
- The search fails if the owner's deed is from after the search date, or if a lookup fails. Otherwise it fails just when it has met more than `max_deeds` different deeds, and then it makes no more lookups.
- The search ends, as long as each lookup and each normalization does.

The proofs stop at what the lookup says, so they can't know of a deed or a notice that it leaves out. They rely on the claims of Stet's std and graph packages, and say nothing about running out of memory.

## What's only tested
These are compared with a plain model on generated indexes, or tried on examples:
- Which of several chains is returned, and which of two roots from one day.
- That each loop is a real one, and that separate loops are kept apart.
- The order of each list but the chain, and that nothing is listed twice.
- Which error a failed search gives.
- That every lookup goes through the one function whose calls the claims are about.

The compiler refuses a lookup that could change the records, and test/readonly.sh checks that it still does. test/largest.stet runs the indexes in the table, apart from the one with strays, the one of 10,000 and the last.

Two things are checked at run time, by a panic: that the links between the deeds fit in a graph, which holds 2^30 of them, and that the lookup's answer was kept for each gap.
