# Reviews

## 2027-01-08, at 0557889
I found two small bugs, and no wrong quota, catch, risk or standing. "The herring" is examples/herring.json.

### Tried
- 4,000 generated treaties with plans, bases, 0% shares and values at the ends of their ranges, on 1, 3 or 16 cores. All
  matched `--plain`, and none panicked. 190 were refused for too few fish reaching the spawning age. For the rest, a separate
  script worked out the limits, quotas, standings and recommendation again. With up to 20 futures it also rebuilt the tables
  from `--follow`, and for 976 treaties with no noise it followed the stock and the catches in a model of its own.
- The 23 given cases, and README.md's tables. Malformed, repeated and misplaced bases and fields, and odd names. Files that
  were cut short, doubled, nested, linked or piped. A full or closed output. Neighbouring seeds shared no future.
- Ten million futures of 1,000 years with three bases of a billion (42 s), 200 countries with bases in 50 proposals (4 s),
  and 3,000 proposals on 1,000 futures (0.4 s).

### Bugs, worst first
1. **In a near tie, the less fair proposal is recommended if it's listed first.** Give the herring just these proposals.

       { "name": "A", "rule": { "kind": "fixed", "tons": 100000 } },
       { "name": "B", "rule": { "kind": "fixed", "tons": 100000 },
         "share_percents": { "Norland": 42.4, "Vestmark": 39.8, "Skerry Isles": 17.8 } }

   B is right, since NOTES.md recommends the one that's kindest to the country that gives up most, by the printed catches.
   Under A, Vestmark gets 37,500 of its best 39,800, or 94.221%. Under B, Norland gets 42,400 of 45,000, or 94.222%.
   The program recommends A, and B if the two change places. I only saw this with differences under 0.01 of a percentage
   point, so the owner may prefer to call those ties, and say so in NOTES.md.
2. **A blank character gets a second proposal the same name.** Rename the herring's "Status quo" to `"Island deal\u2800"`,
   which ends in a Braille blank. It should be refused, since NOTES.md rules out names that differ only in spaces or
   invisible characters. The program prints "Recommended: Island deal" over two rows that read "Island deal", and the first
   of them is TOO RISKY at 96.42%. This would hardly be typed by accident.

### For the owner to decide
Each of these follows README.md or NOTES.md, but could hurt a delegate.
- **The briefing never says that a limit fell short of the bases.** On the herring, a fixed 20,000 tons with bases of 180,000
  for Norland and 20,000 for the Skerry Isles is acceptable. The Isles' row shows a base of 20,000 and a catch of 2,000, and
  Vestmark's a share of 37.50% and no catch. With a rate, the averages hide it. Add the Isles' 20,000 to "Sliding scale" in
  examples/depleted.json, and in about two of the first ten years only the Isles may fish. See the open question in NOTES.md.
- **A proposal that can't win can change the winner.** Add to the herring a copy of "Sliding scale" with a base of 40,000
  for Norland. That raises Norland's best catch, and the recommendation moves from "Island deal" to "Sliding scale". Norland
  gains 3,275 tons a year by tabling it, and the Isles lose 6,983.
- **Look-alike letters do what bug 2 does.** `"Isl\u0430nd deal"` gives a TOO RISKY row that reads as the recommended one.
- **Rounding can decide a standing.** Start the herring at 100% with no spawning noise and no fishing, and plan for 100% by
  year 10 with a chance of 70%. Only 68.17% of the futures count as rebuilt, so it's TOO SLOW, with a "First year" of 1.
- **A floor of 0 hides any early fall.** Start examples/depleted.json at 1%, with that floor and year 30 as the deadline.
  "Sliding scale" is recommended with a collapse risk of 0.06%. The heading does state the floor.

## 2027-01-08, a second review, at d7eedc5
I looked where the review above didn't, and found one more bug. No code has changed since that review.

### Tried
- 60 herring and depleted treaties with noise of up to 2, against a separate model that counts fish and has its own random
  draws. Risks, shares rebuilt, catches, percentiles and lean years agreed to within sampling error. That model shares out
  scarce fish as the program does, so it's no check on the bug below.
- The exact chance of a lucky pass, for every agreed risk up to 50%, with every number of futures up to 2,000 and a sample
  up to 200,000. The worst was one seed in 478, which is within README.md's one in 400.
- Changes that shouldn't matter: the order of countries, proposals and fields, and one fleet entered as several. Only the
  last changed a standing or a recommendation. Each "First year" of the depleted herring, against all 40 deadlines.
- Exponents, quoted and huge numbers, extreme seeds, a byte order mark, other encodings, names in other scripts, odd options.
- A million futures of three years, with and without many tied catches, and 10,000 fleets in ten futures. All matched `--plain`.
  10,000 countries in 200 futures (1 s), 1,000 surveys averaged (0.5 s), and 500 proposals in ten million one-year futures (28 s).

### Bug
1. **Entering one fleet as two halves gets its country more fish, and can change the recommendation.** In the herring, give
   each of the three countries just this fleet.

       { "name": "boats", "ages": { "low": 12, "high": 12 }, "other_ages_percent": 5 }

   Then enter Norland's twice, under two names, each with `"share_percent": 50`. The briefings should agree but for rounding,
   since the same quotas are fished with the same preferences. The program prints these, as does `--plain`.

   | Norland's boats | Recommended | Risk of "One quarter" | Its catches for Norland, Vestmark and the Isles |
   |-|-|-|-|
   | As one fleet | One quarter | 3.66%, acceptable | 101,034; 91,822; 46,044 |
   | As two halves | Island deal | 9.02%, TOO RISKY | 110,755; 86,006; 43,121 |

   So how a country lists its boats can move fish from its neighbours, and decide whether a proposal passes as safe.

   To see it in one year, give each country one fleet for age 11 alone, with no other ages, and run `--follow 1`. In year 1
   of "Status quo", the quotas are 171,000, 142,500 and 66,500, and 107,734 tons are caught. NOTES.md says that fleets "are cut
   back in proportion", so the catches should be about 48,480, 40,400 and 18,853. They're 42,157, 42,157 and 23,420. With
   Vestmark's fleet in halves, they're 39,233, 46,704 and 21,795, so Vestmark lands more than Norland on a smaller quota.

   I only saw this where fleets run short of their fish. With the three examples' own fleets, entering a country's in tenths
   changed far less. For example, Norland's takes Vestmark from 60,035 to 58,889 tons under the herring's "Status quo".

### For the owner to decide
- **Closing the fishery can be recommended as the fairest.** In examples/depleted.json, keep only "Closure" and two copies of
  "Late start", with shares of 50, 50 and 0, and of 80, 0 and 20. All three are acceptable, and each leaves some country
  nothing. That counts as a tie, so "Closure" wins by being first, and "Each country gets at least 0%".
- **`--follow` can hide a collapse.** Give the herring one future and seed 39. "One quarter" collapses, but its lowest "Stock
  left" reads 15.0%, which isn't below 15%. No year is marked as a collapse. This happened on 14 seeds of 2,999.
- **Whole tons can be refused as not whole.** `"tons": 3.8e5` gets "must be a whole number", though `4.5e1` passes as a percent.
