Pond carp: 171 futures of 12 years (seed 1)
A collapse is a fall below 20% of the unfished spawning stock.
The agreed risk of one is at most 5%.
The plan is to rebuild to 30% by year 5, with a chance of at least 95%.
Before that year, a collapse is a fall below 10%.

Recommended: Wait
Each country gets at least 100% of its best average catch within the agreed risk and the plan.

Proposal     Collapse risk  Could be  Rebuilt  At least  First year  Standing    Improved on by
Token                0.00%     5.00%  100.00%    95.00%           5  acceptable  A twentieth
Modest               0.00%     5.00%    0.00%     0.00%           9  TOO SLOW    -
Bold               100.00%   100.00%    0.00%     0.00%          11  TOO RISKY   -
A twentieth          0.00%     5.00%  100.00%    95.00%           5  acceptable  -
Pulse                0.00%     5.00%    0.00%     0.00%           4  TOO SLOW    -
Wait                 0.00%     5.00%  100.00%    95.00%           4  acceptable  -

East (a lean year is under 0 tons)
Proposal      Share  Average catch  Early  Poor  Good  Lean years
Token        60.00%             60     60    60    60        0.00
Modest       60.00%            180    180   180   180        0.00  TOO SLOW
Bold         60.00%            210    210   210   210        0.00  TOO RISKY
A twentieth  60.00%             97     60    97    97        0.00
Pulse        60.00%            255    150   255   255        0.00  TOO SLOW
Wait         60.00%            171     45   171   171        0.00

West (a lean year is under 0 tons)
Proposal      Share  Average catch  Early  Poor  Good  Lean years
Token        40.00%             40     40    40    40        0.00
Modest       40.00%            120    120   120   120        0.00  TOO SLOW
Bold         40.00%            140    140   140   140        0.00  TOO RISKY
A twentieth  40.00%             65     40    65    65        0.00
Pulse        40.00%            170    100   170   170        0.00  TOO SLOW
Wait         40.00%            114     30   114   114        0.00

Catches are in tons a year. One future in ten averages less than "Poor",
and one in ten more than "Good". A proposal improves on another if it's no
worse for any country's average catch or lean years, or for the risk of
collapse, and is better for at least one of them.
"Could be" allows for luck in the futures drawn. A proposal is UNCERTAIN if
only that figure is over the agreed risk, and more futures may settle it.
"Rebuilt" is the share of futures on target at the deadline, and "Early" is
the average catch until then. Both count towards improving. "At least" allows
for luck, and can make a proposal UNCERTAIN too. "First year" is the earliest
deadline at which it would reach the agreed chance.
