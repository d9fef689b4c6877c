Northern Shelf herring: 200 futures of 10 years (seed 1)
A collapse is a fall below 15% of the unfished spawning stock.
The agreed risk of one is at most 5%.

Recommended: Base for share
Each country gets at least 95% of its best average catch within the agreed risk.

Proposal        Collapse risk  Could be  Short years  Standing    Improved on by
By shares               0.00%     4.31%         0.00  acceptable  -
Base for share          0.00%     4.31%         0.00  acceptable  -
Two bases               0.00%     4.31%         0.00  acceptable  -

Norland (a lean year is under 80 tons)
Proposal         Share  Average catch  Poor  Good  Lean years
By shares       45.00%            102    82   121        2.57
Base for share  51.00%            101    78   122        3.06
Two bases       45.00%             78    62    92        5.95

Vestmark (a lean year is under 60 tons)
Proposal         Share  Base  Average catch  Poor  Good  Lean years
By shares       37.50%     0             85    68   100        1.51
Base for share  42.50%     0             84    65   101        2.13
Two bases       37.50%    10             75    61    86        2.16

Skerry Isles (a lean year is under 34 tons)
Proposal         Share  Base  Average catch  Poor  Good  Lean years
By shares       17.50%     0             40    32    47        3.45
Base for share   6.50%    30             43    40    45        0.01
Two bases       17.50%    15             45    39    51        0.64

Catches are in tons a year. One future in ten averages less than "Poor",
and one in ten more than "Good". A proposal improves on another if it's no
worse for any country's average catch or lean years, or for the risk of
collapse, and is better for at least one of them.
"Could be" allows for luck in the futures drawn. A proposal is UNCERTAIN if
only that figure is over the agreed risk, and more futures may settle it.
"Short years" are those in which the limit is less than the bases together.
The bases are then cut, and a country without one gets nothing.
