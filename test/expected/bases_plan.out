Northern Shelf herring: 200 futures of 10 years (seed 1)
A collapse is a fall below 15% of the unfished spawning stock.
The agreed risk of one is at most 5%.
The plan is to rebuild to 45% by year 6, with a chance of at least 60%.
Before that year, a collapse is a fall below 15%.

No proposal is recommended: none is shown to be within the agreed risk and the plan.

Proposal      Collapse risk  Could be  Rebuilt  At least  First year  Short years  Standing  Improved on by
By shares             0.00%     4.31%   39.00%    29.34%       never         0.00  TOO SLOW  -
Island base           0.00%     4.31%   40.50%    30.71%       never         0.00  TOO SLOW  -
More for all          2.50%     8.38%    5.00%     2.01%       never         0.00  TOO SLOW  -

Norland (a lean year is under 80 tons)
Proposal       Share  Average catch  Early  Poor  Good  Lean years
By shares     45.00%             78     74    63    92        5.98  TOO SLOW
Island base   45.00%             69     65    54    83        7.25  TOO SLOW
More for all  45.00%            118    123    93   144        1.81  TOO SLOW

Vestmark (a lean year is under 60 tons)
Proposal       Share  Average catch  Early  Poor  Good  Lean years
By shares     37.50%             65     62    52    77        4.55  TOO SLOW
Island base   37.50%             58     54    45    70        6.13  TOO SLOW
More for all  37.50%             98    102    78   120        1.22  TOO SLOW

Skerry Isles (a lean year is under 34 tons)
Proposal       Share  Base  Average catch  Early  Poor  Good  Lean years
By shares     17.50%     0             30     29    24    36        7.03  TOO SLOW
Island base   17.50%    20             47     45    41    52        0.24  TOO SLOW
More for all  17.50%    20             66     68    56    76        0.02  TOO SLOW

Catches are in tons a year. One future in ten averages less than "Poor",
and one in ten more than "Good". A proposal improves on another if it's no
worse for any country's average catch or lean years, or for the risk of
collapse, and is better for at least one of them.
"Could be" allows for luck in the futures drawn. A proposal is UNCERTAIN if
only that figure is over the agreed risk, and more futures may settle it.
"Rebuilt" is the share of futures on target at the deadline, and "Early" is
the average catch until then. Both count towards improving. "At least" allows
for luck, and can make a proposal UNCERTAIN too. "First year" is the earliest
deadline at which it would reach the agreed chance.
"Short years" are those in which the limit is less than the bases together.
The bases are then cut, and a country without one gets nothing.
