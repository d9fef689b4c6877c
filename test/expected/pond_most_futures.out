Pond carp: 10,000,000 futures of 1 year (seed 1)
A collapse is a fall below 20% of the unfished spawning stock.
The agreed risk of one is at most 0.01%.

Recommended: A fifth
Each country gets at least 88% of its best average catch within the agreed risk.

Proposal  Collapse risk  Could be  Standing    Improved on by
Greedy          100.00%   100.00%  TOO RISKY   -
Timid             0.00%     0.01%  acceptable  A fifth
A fifth           0.00%     0.01%  acceptable  -
Westward          0.00%     0.01%  acceptable  -

East (a lean year is under 100 tons)
Proposal   Share  Average catch  Poor  Good  Lean years
Greedy    60.00%            540   540   540        0.00  TOO RISKY
Timid     60.00%             61    61    61        1.00
A fifth   60.00%            120   120   120        0.00
Westward  40.00%             60    60    60        1.00

West (a lean year is under 40 tons)
Proposal   Share  Average catch  Poor  Good  Lean years
Greedy    40.00%            360   360   360        0.00  TOO RISKY
Timid     40.00%             40    40    40        0.00
A fifth   40.00%             80    80    80        0.00
Westward  60.00%             90    90    90        0.00

Catches are in tons a year. One future in ten averages less than "Poor",
and one in ten more than "Good". A proposal improves on another if it's no
worse for any country's average catch or lean years, or for the risk of
collapse, and is better for at least one of them.
"Could be" allows for luck in the futures drawn. A proposal is UNCERTAIN if
only that figure is over the agreed risk, and more futures may settle it.
