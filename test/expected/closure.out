Northern Shelf herring: 200 futures of 15 years (seed 1)
A collapse is a fall below 15% of the unfished spawning stock.
The agreed risk of one is at most 5%.
The plan is to rebuild to 30% by year 10, with a chance of at least 70%.
Before that year, a collapse is a fall below 7%.

Recommended: North
Each country gets at least 0% of its best average catch within the agreed risk and the plan.

Proposal  Collapse risk  Could be  Rebuilt  At least  First year  Standing    Improved on by
Closure           0.00%     4.31%   95.50%    88.81%           8  acceptable  -
Mainland          0.00%     4.31%   84.50%    75.35%           9  acceptable  -
North             0.00%     4.31%   86.50%    77.66%           9  acceptable  -

Norland (a lean year is under 80 tons)
Proposal   Share  Average catch  Early  Poor  Good  Lean years
Closure   45.00%              0      0     0     0       15.00
Mainland  50.00%             56     31    26    91       10.70
North     80.00%             93     50    42   149        9.19

Vestmark (a lean year is under 60 tons)
Proposal   Share  Average catch  Early  Poor  Good  Lean years
Closure   37.50%              0      0     0     0       15.00
Mainland  50.00%             56     30    25    90        9.83
North      0.00%              0      0     0     0       15.00

Skerry Isles (a lean year is under 34 tons)
Proposal   Share  Average catch  Early  Poor  Good  Lean years
Closure   17.50%              0      0     0     0       15.00
Mainland   0.00%              0      0     0     0       15.00
North     20.00%             23     12    10    37       10.74

Catches are in tons a year. One future in ten averages less than "Poor",
and one in ten more than "Good". A proposal improves on another if it's no
worse for any country's average catch or lean years, or for the risk of
collapse, and is better for at least one of them.
"Could be" allows for luck in the futures drawn. A proposal is UNCERTAIN if
only that figure is over the agreed risk, and more futures may settle it.
"Rebuilt" is the share of futures on target at the deadline, and "Early" is
the average catch until then. Both count towards improving. "At least" allows
for luck, and can make a proposal UNCERTAIN too. "First year" is the earliest
deadline at which it would reach the agreed chance.
