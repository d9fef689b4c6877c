Northern Shelf herring: 200 futures of 12 years (seed 2)
A collapse is a fall below 15% of the unfished spawning stock.
The agreed risk of one is at most 5%.
The plan is to rebuild to 30% by year 10, with a chance of at least 70%.
Before that year, a collapse is a fall below 7%.

Recommended: Late start
Each country gets at least 100% of its best average catch within the agreed risk and the plan.

Proposal       Collapse risk  Could be  Rebuilt  At least  First year  Short years  Standing    Improved on by
Sliding scale          0.00%     4.31%   58.50%    47.90%       never         0.00  TOO SLOW    -
Island base            0.00%     4.31%   59.00%    48.39%       never         4.00  TOO SLOW    -
Late start             0.00%     4.31%   84.00%    74.78%           9         0.00  acceptable  -

Norland (a lean year is under 80 tons)
Proposal        Share  Average catch  Early  Poor  Good  Lean years
Sliding scale  45.00%             49     39    26    78        8.95  TOO SLOW
Island base    45.00%             44     34    20    72        9.23  TOO SLOW
Late start     45.00%             40     29    15    71        9.58

Vestmark (a lean year is under 60 tons)
Proposal        Share  Average catch  Early  Poor  Good  Lean years
Sliding scale  37.50%             41     33    22    65        8.68  TOO SLOW
Island base    37.50%             36     28    17    60        8.91  TOO SLOW
Late start     37.50%             33     24    12    59        9.39

Skerry Isles (a lean year is under 34 tons)
Proposal        Share  Base  Average catch  Early  Poor  Good  Lean years
Sliding scale  17.50%     0             19     15    10    31        9.24  TOO SLOW
Island base    17.50%    20             32     27    21    43        7.01  TOO SLOW
Late start     17.50%     0             15     11     6    27        9.76

Catches are in tons a year. One future in ten averages less than "Poor",
and one in ten more than "Good". A proposal improves on another if it's no
worse for any country's average catch or lean years, or for the risk of
collapse, and is better for at least one of them.
"Could be" allows for luck in the futures drawn. A proposal is UNCERTAIN if
only that figure is over the agreed risk, and more futures may settle it.
"Rebuilt" is the share of futures on target at the deadline, and "Early" is
the average catch until then. Both count towards improving. "At least" allows
for luck, and can make a proposal UNCERTAIN too. "First year" is the earliest
deadline at which it would reach the agreed chance.
"Short years" are those in which the limit is less than the bases together.
The bases are then cut, and a country without one gets nothing.
