# Notes

## Rules that must always hold
1. The national quotas add up to exactly the catch limit, in whole tons, whatever the bases. If the
   limit covers the bases, each country gets its own, and isn't a whole ton away from its share of the rest.
2. Following the futures side by side gives exactly what following them one at a time gives, so
   `--plain` prints the same briefing to the last character.
3. A catch rule sees the surveys, and never the true stock.
4. No fleet catches fish that aren't there, or lands more than its quota.
5. A proposal is never called acceptable if its risk of collapse or its "Could be" is over the agreed
   risk, or if its "At least" is under a plan's agreed chance. Only an acceptable proposal is recommended,
   and no other acceptable one is fairer, in whatever order they're listed.
6. A proposal is only said to improve on another if no country is worse off.
7. Every proposal meets the same futures, and the same file always gives the same briefing.
8. No figure comes from a stock that has overflowed.
9. "Could be" is never below the collapse risk shown, and never falls when more of the same number of
   futures collapse.
10. A plan only judges. It changes no survey, limit, quota or catch, so `--follow` prints the same with
    or without it.
11. Entering a fleet as several with the same preferences changes no catch or stock, but for rounding.

## Other rules
### The stock
- A year goes: survey and spawning, limit, fishing, and then growth and natural death. The young join
  the next year, at age 1.
- The stock starts with the mix of ages of an unfished one. Fish stop growing at the oldest age.
- A stock that stays exactly at the level of a collapse, or at a plan's floor or target, may be
  rounded to either side of it.

### Limits and quotas
- `max_change_percent` holds only if this year's and last year's estimates both reach
  `full_above_tons`, and last year's limit wasn't 0. The step is rounded up to a whole ton.
- Quotas come from rounding the running total of the shares, so the order of the countries can decide
  who gets an odd ton. A country's quota is split among its fleets in the same way, and so is a limit
  that's short of the bases, by their running total.
- Bases may add up to more than a rule's fixed tons or its cap, or than a billion. What a country goes
  without in a short year isn't made up later. A year in which it gets its base as quota but can't catch
  it isn't short.

### Fishing
- A fleet wants its whole quota, even if that's more than there is. It spreads that over the ages in
  proportion to each age's tons times how readily it catches it. So if its preferred ages are empty, it
  wants it all from the other ages that it can catch.
- Where the fleets together want more than the catchable share of an age, that share is divided in
  proportion to what each wants of it. What a fleet then goes without isn't made up from other ages,
  passed to another fleet or carried to the next year. One with nothing to catch lands nothing, and a
  stock that's fished to nothing gets a briefing.
- Each fleet's catch is rounded down to whole tons, so a country that's short of fish can land up to a
  ton less for each fleet that it lists. A fleet may kill 0.002% more than its quota, and doesn't land that.

### The briefing
- A future that collapsed in some other year still counts as rebuilt if it's on target at the deadline.
- "Improved on by" goes by catches and lean years as they're printed, and by the exact counts of collapses
  and of futures rebuilt. It can list a proposal that isn't acceptable. A name there is quoted if it has a
  comma or a quote, or reads as just a dash.
- Among proposals whose shares all tie, the first listed is chosen, and then any later one that improves
  on the choice so far.
- "No proposal is recommended" says that each is over the agreed risk if all are too risky, and otherwise
  that none is shown to be within it (and the plan).

### Names and refusals
- Two names count as the same if they differ only in the kind or number of spaces, in invisible characters
  or in how an accent was typed. U+2800, the Braille blank, and U+1D159 count as spaces, and no name can be
  just spaces. Case counts, and names are printed as typed.
- A name in `base_tons` or `share_percents` has to be typed exactly as the country's is.
- When a refusal states a range, it's that field's own. For `--follow 0` that's "1 to 10000000", since the
  options are read before the treaty. A number past the treaty's futures gets the narrower range.
- A steepness of 0.2 is accepted unless the stock runs away in some future, so more futures or another
  seed can get the same assumptions refused. `--follow` only goes by the future that it shows.
- A stock in which fewer than one fish in a million lives to the full spawning age is refused, since
  its numbers could overflow.
