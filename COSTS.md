# Time and memory
`max_deeds` limits the number of deeds and lookups, and not the size of the answers. A search takes time for each deed and notice in each answer. Its memory grows with the number of different deeds and notices, with what the gaps list as offered instead, and with the lists of deeds that it keeps. Those are the deeds that link to each deed, and the whole answer for a recent deed that has no earlier one linking to it, since that may be a gap. A list that comes again isn't kept again.

| Index | Time | Memory |
|-|-|-|
| A chain, a loop or a fan of gaps, of 100,000 deeds | under 1 s | up to 220 MB |
| A chain of 100,000 deeds from one day, each offered 20 strays of its own | 1 s | 650 MB |
| 3,000 deeds that each lead back to all of them | 2 s | 8 MB |
| 10,000 like that | 30 s | 24 MB |
| 3,000 deeds from one grantor, each offered all those before it | 1 s | 240 MB |
| 3,000 gaps, each offered all 3,000 deeds instead | 2 s | 1.8 GB |

The time of the last four, and the memory of the last two, grow with the square of the number of deeds. So pass a smaller `max_deeds` if you don't trust the index. The figures were measured by hand.

An ownership search also takes time for each deed that the second lookup offers, and for each holding that a deed changes. Unless a deed of the whole parcel set the start, it keeps each linking deed that's too early, in case the start moves back.

| Index | Time | Memory |
|-|-|-|
| 100,000 deeds in a chain, as sales and sales back, as one owner's roots, as repeats of one sale, or with a start that keeps moving | under 1 s | up to 200 MB |
| One deed with 100,000 grantees or grantors | under 1 s | 90 MB |
| 3,000 roots, all sold on 3,000 times | 6 s | 9 MB |
| 1,000 roots, sold to 1,000 grantees, which is a million holdings | under 1 s | 380 MB |
| 3,000 roots whose shares have different denominators of 18 digits | under 1 s | 6 MB |
| 30,000 like that | 30 s | 60 MB |
| 3,000 like that, and then a sale of a part, which fails | 1 s | 460 MB |

The time of the last five grows with the square of their size, and so does the memory of the two largest. Asking for decimals adds under 1 s for a million holdings. But each owner's total is an exact sum, so it adds 10 s if their 1,000 roots have different denominators of 15 digits, and up to 20 s for the row of 30,000.

test/largest.stet runs the indexes in the first table, apart from the one with strays, the one of 10,000 and the last. test/largest_ownership.stet runs the first, second and fifth rows of the other, and rounds the shares of 100,000 roots and of 3,000 with different denominators.
