# Notes

## Open questions
- **Does a collapse count if the stock recovers?** The spec doesn't say. Here it does, which is the
  cautious reading: a future has collapsed if it ends any year below the agreed level.
- **What does "improves on for everyone" compare?** Here it's each country's average catch, each
  country's lean years, and the risk of collapse, which they all bear.
- **Which acceptable proposal should be recommended?** The spec only says which mustn't be. Here
  it's the one that's kindest to the country that gives up most. The others are still shown as
  acceptable, since the choice among them is political.

## Rules that must always hold
1. The national quotas add up to exactly the catch limit, in whole tons, and no country is a whole
   ton away from its share.
2. Following the futures side by side gives exactly what following them one at a time gives.
3. A catch rule sees the surveys, and never the true stock.
4. No fleet catches fish that aren't there, or lands more than its quota.
5. A proposal over the agreed risk of collapse is never recommended.
6. A proposal is only said to improve on another if no country is worse off.
7. Every proposal meets the same futures, and the same file always gives the same briefing.
