# titleroot
This Stet package helps a title examiner to clear a parcel under a forty-year marketable title statute. It follows the owner's deed back through the county's index, and finds the *root of title*, which is the latest deed in the chain that's at least forty years old. It also lists the interests that claim notices keep alive, and any gaps and loops in the records. A second search works out who holds each share of the parcel.

## Finding the root
Add the package to your project with `stet add PATH_TO_THIS_FOLDER county/titleroot`. Then save this program as main.stet, and run it with `stet run main.stet`.

```stet
import time { Date }
import county/titleroot { Deed, Entries, Notice, Share }

fn new_year(year: Int) -> Date { Date.of(year, 1, 1) else panic("not a year") }
fn normalize(name: Str) -> Text { name.trim().lower_ascii() }

fn main() {
  // These are all the records of one parcel. Ida sold it to Jo and Sam, and Sam sold his half.
  deeds: List<Deed> = [
    Deed {
      id: "305/081",
      grantor: "Ida Brandt",
      grantee: "Jo Moss",
      co_grantees: ["SAM MOSS"],
      recorded: new_year(1979),
    },
    Deed {
      id: "910/044",
      grantor: "Sam Moss",
      grantee: "Lena Park",
      share: Share.of(1, 2),
      recorded: new_year(2019),
    },
  ]
  notices = [Notice { id: "615/072", interest: "Mineral rights", recorded: new_year(2001) }]
  owner_deed = deeds[1]
  today = new_year(2027)

  // The lookup offers every deed each time, and the search picks out those that link.
  report = titleroot.search(owner_deed, today, _ => Entries { deeds, notices }, normalize)
  Console.print("Root: {report.root?.id else "none"}")
  for each in report.preserved { Console.print("Subject to: {each.interest}") }
  for gap in report.gaps { Console.print("Nothing leads to {gap.deed.id}") }
  for each in report.loops { Console.print("A loop includes {each.deeds[0].id}") }
  for link in report.out_of_order { Console.print("{link.first.id} was recorded late") }

  found = titleroot.search_ownership(
    owner_deed,
    today,
    _ => Entries { deeds, notices },
    _ => deeds,
    normalize,
  )

  for each in found.holdings { Console.print("{each.name} holds {each.share} from {each.root.id}") }
  for each in found.short_deeds { Console.print("{each.deed.id} only conveyed {each.conveyed}") }
  Console.print("Unaccounted for: {found.unaccounted}")
}
```
```text
Root: 305/081
Subject to: Mineral rights
jo moss holds 1/2 from 305/081
lena park holds 1/2 from 305/081
Unaccounted for: 0
```

A deed *links* to the next when any of its grantees matches any of that one's grantors, after your `normalize`. Its `share` is of the whole parcel, and is 1 unless you state it. `Share.of` refuses a share that isn't above 0 and at most 1. Compare shares with `is_below`, since the compiler refuses `<`, `sorted()` and `max()` on them.

The report has the `root`, and the `chain` of deeds from it to the owner's. If there's no root, the chain is empty. A notice never moves the root, so always read the root together with the `preserved` interests. Then look into the other three lists, which can have entries even when there's a root:
- `gaps` has each recent deed where the trail stops, with the deeds that were offered for it and don't link.
- `loops` has each group of deeds that lead back to one another. An ordinary sale and sale back is one.
- `out_of_order` has each link of the chain whose first deed was recorded on a later day than its second. Such a link still holds.

### Writing a lookup
The lookup is given a deed. It returns this parcel's deeds to any of that deed's grantors, or none where the records end, and all the notices against the parcel. It may offer the parcel's other deeds too, as the example's does. If you filter them, compare all the names in `grantors()` and `grantees()`, or you'll lose the deeds of co-owners. The demo shows how, and you can run it with `stet run demo/main.stet`.

**A lookup must leave out the deeds of other parcels.** The search can't tell those apart, so one could become the root or hide a gap.

A lookup may read files or call a `readonly` port, and if it fails, the search fails in the same way. The compiler refuses one that writes. It also refuses one that queries Postgres or a web API, so load the parcel's deeds from those first.

A search gives up after 100,000 different deeds, unless you pass another `max_deeds`. That many usually take under a second, but a tangled index takes far longer, so pass a smaller limit if you don't trust yours. COSTS.md has the measurements.

## Finding who holds each share
`search_ownership` takes a second lookup, which returns this parcel's deeds from any of a deed's grantees. It runs the title forward, and returns the same `report`, the `holdings` of each owner from each root, and the share that's `unaccounted` for. It also lists the `short_deeds`, which conveyed less than their shares. All of those shares are exact fractions.

`search_ownership_in_decimals` takes a number of `places` too, from 1 to 12, and rounds the holdings and the unaccounted share. The decimals always add up to exactly 1, so three thirds are 0.334, 0.333 and 0.333.

NOTES.md has the steps of both, and says how ties and other edge cases are decided.

## Limits
Even a report with nothing to look into doesn't show that the title is clear.
- Neither search looks behind a forty-year-old deed, since an index can't tell a late recording from a stray deed. So a sound deed can be listed as short, if its grantor's title lies behind one.
- `search` only looks back, and ignores shares. It doesn't notice that a grantor had already sold to someone else, or that a co-owner never signed. The ownership search shows those.
- The report's root can be a deed that conveyed nothing to the owner, and an owner who bought two halves gets only the later root. The holdings give each share's own root.
- A forty-year-old deed that states no share is taken to convey the whole parcel. So a co-owner from before it can be left with nothing, even one who never signed it.
- Ids settle the order of deeds within a day, and so can decide who owns the parcel. They sort as text, which puts 305/9 after 305/10, so pad page numbers with zeros.
- Give an instrument with several parties as one deed, or each party's entry is applied by itself. A death or a will counts only if you enter it as a deed.
- An index can't always tell a re-recording from a second sale. So a deed that's recorded again under a new id conveys again, if there's anything for it to take.
- A small unaccounted share or holding can show as zero in decimals. Use the exact search to see whether anything is missing.
- You can save a report as JSON, but you can't save an ownership answer until you've turned its shares into text.

## What's proved
The proofs hold whatever your lookups answer, even if they fail, and for any normalization that could be written as a table of names. They can't know of a record that a lookup leaves out. They rely on the claims of Stet's own packages, and say nothing about running out of memory.

**All three searches** end, as long as your lookups and your normalization do. `search` and `search_ownership` fail if a lookup does, and never ask it about a deed twice.

**The search for the root** is proved to keep these rules.
- The root is at least forty years old. Its chain is an unbroken one to the owner's deed, with no other deed that old.
- If any unbroken chain leads back through newer deeds to a forty-year-old one, there's a root, and no such deed is later. If there's no root, there's a gap.
- It asks the lookup about just the deeds that those chains lead back to.
- An interest is listed exactly when the lookup returned a notice for it from the forty years, and with just those notices.
- A recent deed that it reaches is a gap exactly when no offered deed links to it, or it's from the earliest day of a reported loop with no way out. Nothing else is a gap.
- Each cycle that it reaches is reported within one loop, and it lists just the links of the chain that are out of order.
- It fails only if the owner's deed is from after the search date, a lookup fails, or it has met more than `max_deeds` deeds.

**In the ownership search,** the holdings and the unaccounted share add up to exactly the whole parcel, and each holding's root is at least forty years old. No instrument is applied twice, once its names have been normalized. The step that takes out what one deed conveys takes no more than its share. It takes from nobody but its grantors, except that a forty-year-old deed may take from the unaccounted part.

**The decimals** add up to exactly 1. Each holding, each owner's total and the unaccounted share is exact if it fits in the places, and otherwise less than one unit of the last place off. Nothing else in the exact answer changes, and the call fails just when the places aren't from 1 to 12 or the exact search fails.

`Share.of` is proved to accept just the valid shares and keep their value, and `Share.is_below` to go by size.

## What's only tested
The rest is compared with slow, plain models on generated indexes, or tried on examples.
- Tests check which of several chains or roots from one day is chosen, that each loop is real and separate, the order of each list, that nothing is listed twice, and which error a failed search gives.
- They check which deeds the ownership search uses and in what order, including which of an instrument's listings or a deed's re-recordings convey.
- They check who holds how much from which root, which deeds are short, and when the search fails for a limit. That includes whether each deed is applied with its own share, names and age, and conveys all that it should.
- They check which way each decimal is rounded, how shares print, and that fractions are in lowest terms.
- They check that the ownership search gives the same report as `search`, and that each search uses just the lookups and the normalization that you passed.

The ownership search is also compared with who really owns the parcel, on generated histories of valid sales where no title lies behind a forty-year-old deed. The scripts in test/ run the largest inputs and the example above, and check that the compiler refuses a lookup that writes, and `<` on shares.

A few facts are checked on every call, by a panic. The links have to fit in a graph of 2^30 edges, each gap's answer has to have been kept, and the arithmetic on fractions has to divide evenly and never go below zero.
