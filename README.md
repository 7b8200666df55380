# titleroot
A Stet package that finds a parcel's root of title under a forty-year marketable title statute. Give it the owner's deed, the search date and a lookup into the county's index. It walks back through the index, finds the latest deed that's at least forty years old, and tells you what it met on the way.

Add it to your project with `stet add PATH_TO_THIS_FOLDER county/titleroot`.

```stet
import time { Date }
import county/titleroot { Deed, Entries, Notice }

fn new_year(year: Int) -> Date { Date.of(year, 1, 1) else panic("not a year") }
fn normalize(name: Str) -> Text { name.trim().lower_ascii() }

fn main() {
  deeds = [
    Deed { id: "305/81", grantor: "Ida Brandt", grantee: "JO MOSS", recorded: new_year(1979) },
    Deed { id: "910/44", grantor: "Jo Moss", grantee: "Lena Park", recorded: new_year(2019) },
  ]
  notices = [Notice { id: "615/72", interest: "Mineral rights", recorded: new_year(2001) }]

  report = titleroot.search(deeds[1], new_year(2027), from => Entries {
    deeds: deeds.filter(deed => normalize(deed.grantee) == normalize(from.grantor)),
    notices,
  }, normalize)

  Console.print("Root: {report.root?.id else "none"}")  // Root: 305/81
  for each in report.preserved { Console.print("Subject to: {each.interest}") }
  for gap in report.gaps { Console.print("Nothing leads to {gap.deed.id}") }
  for each in report.loops { Console.print("A loop includes {each.deeds[0].id}") }
}
```

demo/main.stet has a parcel with a gap and a loop. Run it with `stet run demo/main.stet`.

## The lookup
It's given a deed, and returns the deeds that convey to that deed's grantor, and the claim notices against the parcel. It may offer too many deeds, since the search checks each name itself. It's asked about the deeds behind the root too, since one of those may have been recorded later. Where the county's records end, it should return no deeds. It has to return notices for the whole parcel, and not just those that cite the deed.

It may read files or call a `readonly` port, but the compiler refuses one that writes. If it fails, the search fails in the same way. The search also fails with a `SearchError` if the owner's deed is from after the search date, or if it meets more than `max_deeds` different deeds (100,000 unless you pass another number).

## The report
| Field | What it holds |
|-|-|
| `root` | The latest deed that's at least forty years old and has an unbroken chain to the owner, or none. |
| `chain` | The deeds from the root to the owner's, or nothing if there's no root. |
| `preserved` | Each interest that has a notice from the last forty years, with those notices. A notice doesn't move the root, so always read the two together. |
| `gaps` | Each more recent deed whose grantor has no deed on record, with whatever the lookup offered instead. |
| `loops` | Each group of deeds that lead back to one another. An ordinary sale and sale back is one. |

There can be gaps and loops beside a root. NOTES.md says how the edge cases were decided.

## What's proved
These hold for a lookup that may answer anything or fail, and for a normalization by any table of names.
- A root that's returned was recorded at least forty years before the search date.
- Its chain runs from the root to the owner's deed, each grantee matches the next grantor, and any other deed in it that's forty years old is older than the root.
- If the walk reached any deed that's forty years old, the root that's picked is the latest of them. That it reaches all that it should is only tested.
- Of the notices that were collected, an interest is listed exactly when one for it is from the forty years. Collecting them from the lookups, and which ones are shown with each interest, are only tested.
- The search ends, as long as each lookup does.

## What's only tested
The deeds that the walk reaches, its gaps and loops, and the preserved interests are compared with a plain model, on generated indexes. Tests also cover when the search fails, and that each deed is looked up once. test/largest.stet runs chains, loops and gaps of 100,000 deeds, in about a second all told. One internal rule, that each link joins two deeds that the walk reached, is checked at run time.
