# Reviews

## January 7, 2027, of e28ce78
I compared all three searches with a separate model, written from README.md and NOTES.md, on 100,000 random indexes. They had ties, repeats, blank and non-ASCII names, leap days, the year 9999, 19-digit shares, small limits and bad numbers of places, and the answers came in two orders. None differed. I also tried README.md's examples from another project, failing lookups, a share read from text, and the gaps that README.md and NOTES.md name. Large parcels, up to 100,000 deeds and 300,000 holdings, took at most 7 s, and decimals added little.

### Bug: a caller's comparison of two shares gives the wrong answer
In a project that has added the package:

```stet
import county/titleroot { Share }

fn main() {
  half = Share.of(1, 2)
  Console.print("{half < Share.of(1, 3)} {Share.of(1, 1) < Share.of(1, 1000)}")

  shares: List<Share> = [Share.of(1, 8), Share.of(1, 1), half, Share.of(37, 1152), Share.of(3, 4)]
  Console.print("{shares.sorted()} {shares.max() else half}")
}
```

- **Right answer:** `false false`, and then `[37/1152, 1/8, 1/2, 3/4, 1] 1`, or else it shouldn't compile. A half isn't less than a third. NOTES.md says that shares are compared by value, and neither README.md nor `stet doc` warns of any other order.
- **What it did:** it compiled with no warning, and printed `true true`, and then `[1, 1/2, 1/8, 3/4, 37/1152] 37/1152`. So `deeds.filter(deed => deed.share > half)` keeps a deed of 1/8, and drops one of the whole parcel. The searches' own answers aren't affected.

### For the owner to decide
Each of these follows a written rule, but could hurt a user. The searches are on January 7, 2027, from the last deed named.

1. **Equal owners with several roots can end up many units apart.** Take six deeds from Ann to Bob in 1970, each of 1/6, and Bob to Amy and Zed in 2010. Each owns exactly half, but to 2 places Amy's holdings come to 0.52 and Zed's to 0.48. With twenty deeds of 1/20 it's 0.60 and 0.40, and with three of 1/3 to 8 places it's 0.50000001 and 0.49999999. Every tie goes to the name that sorts first. Should an owner's total be within one unit too, as a tax roll would want?
2. **A re-recorded deed can take the parcel back.** Take Ann to Bob 1970, Bob to Cy 1990, the same again in 1991 under a new id, and Cy to Bob 2010. The 1991 deed waits until Bob owns again, so Cy holds 1 and Bob nothing. No deed is short, and the report only shows the loop that any sale back has. Without the 1991 deed, Bob holds 1. Should a deed that's applied after a later one be listed?
3. **2/3 to three places can be 0.666,** though the ticket says 0.667. Take Ann to Zed 1970, and Zed to Bob and Cy 2010 with 1/3. That gives bob 0.167, cy 0.167 and zed 0.666. If Zed is called Abe, he gets 0.667. This comes from the two open questions in NOTES.md.
4. **An unaccounted share can round to nothing.** Ann to Bob 1970 with 999/1000, to 2 places, gives bob 1.00 and 0.00 unaccounted for, just as a whole title does. A tiny holding is still listed, but nothing shows this.
5. **Five deeds with shares from a division order can pass the limit of 10^18.** Take Ann to Bob 1970, Bob to Sue 1990 with 0.03211807, Bob to Tom 1991 with 0.12345679, Sue and Tom to Cy 2000 with 0.01234567, and Sue and Cy to Dee 2010 with 0.01, each as a fraction. It fails with `HoldingTooFine`, even for decimals. Is that limit still wanted?
6. **Two limits that README.md gives leave no sign in the answer.** With Ann to Bob and Sue 1960, Bob to Cy 1980 and Cy to Dee 2010, Dee holds 1 and Sue isn't mentioned. And if the lookup offers Xia's 1985 deed of another parcel to Bob, beside Ann to Bob 1960 and Bob to Cy 2010, it becomes the root.
7. **A sale of a part can take gigabytes before it fails.** With 6,000 roots whose denominators differ and have 18 digits, it took 1.7 GB, which is four times README.md's figure for 3,000. Only a hostile index is likely to have those.

## January 7, 2027, of 862b3d0
**I found no new bug.** The one above is still there.

The first review compared the code with the written rules, so I compared it with who really owns the parcel. I made 30,000 histories of valid deeds, in order and with true shares, and searched each from its last deed. Each answer that had nothing unaccounted for gave everyone their true share. One search failed, with an error. A release gave the same output as a plain build. From another project I also tried lookups that read files, wait, fail with different types, try to write or run a search themselves, and eight searches at once. I tried the edges of `max_deeds` and of a notice's forty years, saving answers as JSON, a deed to 8,000 heirs, and a timeshare of 12,000 deeds (9 to 18 s).

### For the owner to decide
Each of these follows a written rule or the spec's advice, but could hurt a user. The searches are on January 7, 2027, from the last deed named unless it says otherwise.

1. **On a faultless index, the owner's share can go to someone else, with no warning.** Take Ann to Bob 1960, Xia to Sue 1960, Sue to Tom 1990 and Bob to Sue 2010, each with 1/2. Sue and Tom each own half. The answer is that Tom holds 1/2 from deed 1, Sue holds nothing, and 1/2 is unaccounted for. There's no short deed, gap, loop or link out of order. Deed 2 is never in play, so deed 3 waits, and takes the half that Sue bought twenty years later. A search from deed 3 gets both right. Should the search also look back from each deed in play?
2. **A sound deed can be listed as conveying nothing.** Take Ann to Bob 1960, Bob to Sue 1965 with 1/2, Bob and Sue to Cy 1970 with 1/2, and Sue to Dee 2010 with 1/4. Dee owns 1/4, but isn't listed, and deed 4 is short with 0. Deed 1 isn't in play, so all of deed 3 is taken from Sue. Of the 30,000 faultless histories, 2,650 had a short deed, 499 left the owner with nothing, and 10 gave someone more than they own. None of that happened where only the first deed was forty years old.
3. **One instrument can count twice, with no warning.** Take Ann to Bob 1970 and Bob to Cy 1990 with 1/4. If the index also lists that deed as BOB to CY, with the same id and date, Cy holds 1/2 and not 1/4, though the names match. Listing a deed's grantees in another order does the same. An old deed that's re-recorded under a new id can also hide a missing half. With Ann to Bob 1960 with 1/2, the same again in 1961, and Bob to Cy 2010, Cy holds all of it. Should two deeds in play with one id be reported?
4. **A lookup can't query Postgres or a web API.** One that only calls `db.all` with a `select`, or `web.Client.get`, is refused by the compiler with `effect-not-allowed`, even behind a `readonly` port. README.md only says that one that writes is refused, and the demo says "A real lookup would query a database". A caller has to load the parcel's deeds before the search. Is that acceptable? If so, both should say it.
5. **The report's root can be later than the owner's real one.** Take Ann to Bob and Sue 1960, and then Sue to Tom 1980, Bob to Cy 1990 and Tom to Bob 2000, each with 1/2, and search from deed 3. The root is deed 2, by the chain 2, 4, 3, though Cy takes only from deed 1, as his holding shows. The link of 4 and 3 is listed as out of order, though no deed was recorded late. With Ann to Bob 1960, Xia to Bob 1985 with 1/100, and Bob to Cy 2010, the root is deed 2, which conveyed nothing, and the report looks clean. README.md says that a root that's too late clears interests that still bind. Should a chain that's in order win?
6. **Page numbers can decide who owns the parcel.** Take Ann to Sam at 305/9 and Sam to Ann at 305/10, on one day in 1980, and Ann to Cy 2010. Ids sort as text, so Sam holds 1, and deed 3 is short with 0. At pages 7 and 8, Cy holds 1. README.md could tell callers to pad their ids with zeros.
7. **Two of README.md's slow cases together take time in the cube of their size.** 3,000 roots with shares from 1/3000 to 1/5999, all sold on 3,000 times, took 54 s. With denominators of 18 digits, 500 took 3 s and 1,000 took 25 s. Only a hostile index is likely to have those.
8. **An ownership answer can't be saved as JSON as it stands.** A `Report` can, but the compiler refuses a record that holds a `Fraction` or a `DecimalShare`, so a caller has to turn each into text first.
