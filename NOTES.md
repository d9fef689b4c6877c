# Notes

## Open questions
- **Should the agreed risk allow for sampling error?** Here a risk is just the share of the tried
  futures that collapsed. The example's "Deep cut" has a risk of 5.77% over two million futures, but
  with 1,000 it passes the agreed 5% on 35 seeds of 200 (and with 10,000, on none). The alternative is
  to judge by an upper confidence bound, which would also turn down some that are just within the risk.
- **Does a collapse count if the stock recovers?** The spec doesn't say. Here it does, which is the
  cautious reading: a future has collapsed if it ends any year below the agreed level.
- **What does "improves on for everyone" compare?** Here it's each country's average catch, each
  country's lean years, and the risk of collapse, which they all bear.
- **Which acceptable proposal should be recommended?** The spec only says which mustn't be. Here
  it's the one that's kindest to the country that gives up most. The others are still shown as
  acceptable, since the choice among them is political.
- **Should a steepness of 0.2 be refused outright?** Nothing then limits the young. Here it's
  accepted unless the stock runs away in some future, so more futures or another seed can get the same
  assumptions refused. `--follow` only goes by the future that it shows.
- **Should names with look-alike letters be refused?** Here a Latin and a Cyrillic "a" make two
  names, so one "Island deal" can be recommended while another is too risky. Numbering the proposals
  in the briefing would settle that for every alphabet.

## Rules that must always hold
1. The national quotas add up to exactly the catch limit, in whole tons, and no country is a whole
   ton away from its share.
2. Following the futures side by side gives exactly what following them one at a time gives.
3. A catch rule sees the surveys, and never the true stock.
4. No fleet catches fish that aren't there, or lands more than its quota.
5. A proposal over the agreed risk of collapse is never recommended.
6. A proposal is only said to improve on another if no country is worse off.
7. Every proposal meets the same futures, and the same file always gives the same briefing.
8. No figure comes from a stock that has overflowed.

## Other rules
- A risk exactly at the agreed one is acceptable. It's shown rounded up.
- A stock that stays exactly at the level of a collapse may be rounded to either side of it.
- Proposals are compared on catches and lean years as they're printed, and on the exact count of
  collapses. One that's too risky can still be listed as improving on a riskier one.
- Among equally fair proposals, the first listed is chosen, and then any later one that improves on
  the choice so far.
- Two proposals, or two countries, can't have names that differ only in the kind or number of spaces,
  in invisible characters or in how an accent was typed. Case counts, and names are printed as typed.
- Under "Improved on by", a name is quoted if it has a comma or a quote, or is just a dash.
- "No proposal is recommended" is an answer, so the exit code is 0.
- Quotas come from rounding the running total of the shares, so the order of the countries can decide
  who gets an odd ton. A country's quota is split among its fleets in the same way.
- A year goes: survey and spawning, limit, fishing, and then growth and natural death. The young join
  the next year, at age 1.
- The stock starts with the mix of ages of an unfished one. Fish stop growing at the oldest age.
- Fleets that together want too much of an age are cut back in proportion. What a fleet can't catch
  isn't made up from other ages, passed to another fleet or carried to the next year.
- Catches are rounded down to whole tons. A fleet may kill 0.002% more than its quota, and doesn't
  land that.
- `max_change_percent` holds only if this year's and last year's estimates both reach
  `full_above_tons`, and last year's limit wasn't 0. The step is rounded up to a whole ton.
- A stock in which fewer than one fish in a million lives to the full spawning age is refused, since
  its numbers could overflow.
