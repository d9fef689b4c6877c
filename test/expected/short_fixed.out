Northern Shelf herring: 200 futures of 5 years (seed 1)
A collapse is a fall below 15% of the unfished spawning stock.
The agreed risk of one is at most 5%.

Recommended: Just enough
Each country gets at least 100% of its best average catch within the agreed risk.

Proposal           Collapse risk  Could be  Short years  Standing    Improved on by
Far short                  0.00%     4.31%         5.00  acceptable  A ton short, Just enough
A ton short                0.00%     4.31%         5.00  acceptable  Just enough
Just enough                0.00%     4.31%         0.00  acceptable  -
Closed with bases          0.00%     4.31%         5.00  acceptable  Far short, A ton short, Just enough
Closed                     0.00%     4.31%         0.00  acceptable  Far short, A ton short, Just enough

Norland (a lean year is under 80,000 tons)
Proposal            Share    Base  Average catch    Poor    Good  Lean years
Far short          45.00%  90,000         18,000  18,000  18,000        5.00
A ton short        45.00%  90,000         89,999  89,999  89,999        0.00
Just enough        45.00%  90,000         90,000  90,000  90,000        0.00
Closed with bases  45.00%  90,000              0       0       0        5.00
Closed             45.00%       0              0       0       0        5.00

Vestmark (a lean year is under 60,000 tons)
Proposal            Share  Average catch  Poor  Good  Lean years
Far short          37.50%              0     0     0        5.00
A ton short        37.50%              0     0     0        5.00
Just enough        37.50%              0     0     0        5.00
Closed with bases  37.50%              0     0     0        5.00
Closed             37.50%              0     0     0        5.00

Skerry Isles (a lean year is under 34,000 tons)
Proposal            Share    Base  Average catch    Poor    Good  Lean years
Far short          17.50%  10,000          2,000   2,000   2,000        5.00
A ton short        17.50%  10,000         10,000  10,000  10,000        5.00
Just enough        17.50%  10,000         10,000  10,000  10,000        5.00
Closed with bases  17.50%  10,000              0       0       0        5.00
Closed             17.50%       0              0       0       0        5.00

Catches are in tons a year. One future in ten averages less than "Poor",
and one in ten more than "Good". A proposal improves on another if it's no
worse for any country's average catch or lean years, or for the risk of
collapse, and is better for at least one of them.
"Could be" allows for luck in the futures drawn. A proposal is UNCERTAIN if
only that figure is over the agreed risk, and more futures may settle it.
"Short years" are those in which the limit is less than the bases together.
The bases are then cut, and a country without one gets nothing.
