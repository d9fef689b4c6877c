# Notes

## Open questions
- **Should other characters that can print as a blank count as spaces?** Only the two that the ticket names
  do. U+13441, the hieroglyphic blank, still makes a new name. So does U+3164, the Hangul filler, in place
  of the space in "Island deal", since it counts as invisible and joins the words.
- **What of a fleet whose preferred ages are quite empty?** It can want its whole quota from the other ages
  without wanting more of any than there is. The ticket says both that it wants its whole quota, and that
  such catches stay as they were, when it could get less. It wants its whole quota, which rule 11 needs.

## Rules that must always hold
1. The national quotas add up to exactly the catch limit, in whole tons, whatever the bases. If the
   limit covers the bases, each country gets its own, and isn't a whole ton away from its share of the rest.
2. Following the futures side by side gives exactly what following them one at a time gives, so
   `--plain` prints the same briefing to the last character, with or without a plan or base tons.
3. A catch rule sees the surveys, and never the true stock.
4. No fleet catches fish that aren't there, or lands more than its quota.
5. A proposal over the agreed risk of collapse is never recommended. One whose "Could be" is over
   it, or whose "At least" is under a plan's agreed chance, is never called acceptable or recommended.
6. A proposal is only said to improve on another if no country is worse off.
7. Every proposal meets the same futures, and the same file always gives the same briefing.
8. No figure comes from a stock that has overflowed.
9. "Could be" is never below the collapse risk shown, and never falls when more of the same number of
   futures collapse.
10. A plan only judges. It changes no survey, limit, quota or catch, so `--follow` prints the same with
    or without it.
11. Entering a fleet as several with the same preferences changes no catch or stock, but for rounding.
12. No acceptable proposal is fairer than the recommended one, in whatever order they're listed.

## Other rules
- A collapse counts even if the stock recovers. With a plan, the level is its floor before the deadline
  year, and the usual one from that year on.
- A future is rebuilt if it ends the deadline year on target, even if it collapsed in another year.
- "Rebuilt" exactly at the agreed chance isn't too slow. It's shown rounded down.
- "First year" goes by "At least" alone, and may come after the deadline. It doesn't say that the stock
  stays on target, or that the proposal would be within the agreed risk with that deadline.
- A risk exactly at the agreed one isn't too risky. It's shown rounded up.
- The fairest acceptable proposal is recommended. Each country's printed average catch is taken as a share
  of its best under any acceptable proposal, or as 100% if that's 0. The smallest share decides, then the
  second smallest, and so on. They're compared exactly, though the percent that's printed is rounded down.
  The others are still shown as acceptable, since the choice among them is political.
- "Improves on" compares each country's average catch and lean years, and the risk of collapse. With a
  plan, it also compares each country's "Early" and the number of futures rebuilt.
- A stock that stays exactly at the level of a collapse, or at a plan's floor or target, may be
  rounded to either side of it.
- Proposals are compared on catches and lean years as they're printed, and on the exact counts of
  collapses and of futures rebuilt. One that isn't acceptable can still be listed as improving on another.
- Among proposals whose shares all tie, the first listed is chosen, and then any later one that improves
  on the choice so far.
- Two proposals, or two countries, can't have names that differ only in the kind or number of spaces,
  in invisible characters or in how an accent was typed. Case counts, and names are printed as typed.
  Look-alike letters of different alphabets make different names.
- U+2800, the Braille blank, and U+1D159 count as spaces in any name, so neither is a name by itself.
- Under "Improved on by", a name is quoted if it has a comma or a quote, or reads as just a dash.
- "No proposal is recommended" is an answer, so the exit code is 0. It says that each is over the
  agreed risk if all are too risky, and otherwise that none is shown to be within it (and the plan).
- When a refusal of a treaty states a range, it's that field's own.
- The refusal of `--follow 0` says "1 to 10000000", since the options are read before the treaty. A number
  past the treaty's futures is refused with the narrower range.
- Quotas come from rounding the running total of the shares, so the order of the countries can decide
  who gets an odd ton. A country's quota is split among its fleets in the same way, and so is a limit
  that's short of the bases, by their running total.
- Bases may add up to more than a rule's fixed tons or its cap, or than a billion. What a country goes
  without in a short year isn't made up later.
- "Short years" goes by the limit alone. A year in which a country gets its base as quota but can't catch
  it isn't short.
- A name in `base_tons` has to be typed exactly as the country's is, as in `share_percents`.
- A year goes: survey and spawning, limit, fishing, and then growth and natural death. The young join
  the next year, at age 1.
- The stock starts with the mix of ages of an unfished one. Fish stop growing at the oldest age.
- A fleet wants its whole quota, even if that's more than there is. It spreads that over the ages in
  proportion to each age's tons times how readily it catches it. Where the fleets together want more
  than the catchable share of an age, that share is divided in proportion to what each wants of it.
- What a fleet can't catch isn't made up from other ages, passed to another fleet or carried to the next
  year. One with nothing to catch lands nothing, and a stock that's fished to nothing gets a briefing.
- Each fleet's catch is rounded down to whole tons, so a country that's short of fish can land up to a
  ton less for each fleet that it lists. A fleet may kill 0.002% more than its quota, and doesn't land that.
- `max_change_percent` holds only if this year's and last year's estimates both reach
  `full_above_tons`, and last year's limit wasn't 0. The step is rounded up to a whole ton.
- A steepness of 0.2 is accepted unless the stock runs away in some future, so more futures or another
  seed can get the same assumptions refused. `--follow` only goes by the future that it shows.
- A stock in which fewer than one fish in a million lives to the full spawning age is refused, since
  its numbers could overflow.
