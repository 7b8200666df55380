# Reviews

## January 7, 2027, of e28ce78
I compared all three searches with a separate model, written from README.md and NOTES.md, on 100,000 random indexes. They had ties, repeats, blank and non-ASCII names, leap days, the year 9999, 19-digit shares, small limits and bad numbers of places, and the answers came in two orders. None differed. I also tried README.md's examples from another project, failing lookups, a share read from text, and the gaps that README.md and NOTES.md name. Large parcels, up to 100,000 deeds and 300,000 holdings, took at most 7 s, and decimals added little.

### Bug: a caller's comparison of two shares gives the wrong answer
In a project that has added the package:

```stet
import county/titleroot { Share }

fn main() {
  half = Share.of(1, 2)
  Console.print("{half < Share.of(1, 3)} {Share.of(1, 1) < Share.of(1, 1000)}")

  shares: List<Share> = [Share.of(1, 8), Share.of(1, 1), half, Share.of(37, 1152), Share.of(3, 4)]
  Console.print("{shares.sorted()} {shares.max() else half}")
}
```

- **Right answer:** `false false`, and then `[37/1152, 1/8, 1/2, 3/4, 1] 1`, or else it shouldn't compile. A half isn't less than a third. NOTES.md says that shares are compared by value, and neither README.md nor `stet doc` warns of any other order.
- **What it did:** it compiled with no warning, and printed `true true`, and then `[1, 1/2, 1/8, 3/4, 37/1152] 37/1152`. So `deeds.filter(deed => deed.share > half)` keeps a deed of 1/8, and drops one of the whole parcel. The searches' own answers aren't affected.

### For the owner to decide
Each of these follows a written rule, but could hurt a user. The searches are on January 7, 2027, from the last deed named.

1. **Equal owners with several roots can end up many units apart.** Take six deeds from Ann to Bob in 1970, each of 1/6, and Bob to Amy and Zed in 2010. Each owns exactly half, but to 2 places Amy's holdings come to 0.52 and Zed's to 0.48. With twenty deeds of 1/20 it's 0.60 and 0.40, and with three of 1/3 to 8 places it's 0.50000001 and 0.49999999. Every tie goes to the name that sorts first. Should an owner's total be within one unit too, as a tax roll would want?
2. **A re-recorded deed can take the parcel back.** Take Ann to Bob 1970, Bob to Cy 1990, the same again in 1991 under a new id, and Cy to Bob 2010. The 1991 deed waits until Bob owns again, so Cy holds 1 and Bob nothing. No deed is short, and the report only shows the loop that any sale back has. Without the 1991 deed, Bob holds 1. Should a deed that's applied after a later one be listed?
3. **2/3 to three places can be 0.666,** though the ticket says 0.667. Take Ann to Zed 1970, and Zed to Bob and Cy 2010 with 1/3. That gives bob 0.167, cy 0.167 and zed 0.666. If Zed is called Abe, he gets 0.667. This comes from the two open questions in NOTES.md.
4. **An unaccounted share can round to nothing.** Ann to Bob 1970 with 999/1000, to 2 places, gives bob 1.00 and 0.00 unaccounted for, just as a whole title does. A tiny holding is still listed, but nothing shows this.
5. **Five deeds with shares from a division order can pass the limit of 10^18.** Take Ann to Bob 1970, Bob to Sue 1990 with 0.03211807, Bob to Tom 1991 with 0.12345679, Sue and Tom to Cy 2000 with 0.01234567, and Sue and Cy to Dee 2010 with 0.01, each as a fraction. It fails with `HoldingTooFine`, even for decimals. Is that limit still wanted?
6. **Two limits that README.md gives leave no sign in the answer.** With Ann to Bob and Sue 1960, Bob to Cy 1980 and Cy to Dee 2010, Dee holds 1 and Sue isn't mentioned. And if the lookup offers Xia's 1985 deed of another parcel to Bob, beside Ann to Bob 1960 and Bob to Cy 2010, it becomes the root.
7. **A sale of a part can take gigabytes before it fails.** With 6,000 roots whose denominators differ and have 18 digits, it took 1.7 GB, which is four times README.md's figure for 3,000. Only a hostile index is likely to have those.
