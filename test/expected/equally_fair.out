Northern Shelf herring: 200 futures of 5 years (seed 1)
A collapse is a fall below 15% of the unfished spawning stock.
The agreed risk of one is at most 5%.

Recommended: Westward
Each country gets at least 88% of its best average catch within the agreed risk.

Proposal   Collapse risk  Could be  Standing    Improved on by
Westward           0.00%     4.31%  acceptable  -
Northward          0.00%     4.31%  acceptable  -

Norland (a lean year is under 80,000 tons)
Proposal    Share  Average catch    Poor    Good  Lean years
Westward   40.00%         40,000  40,000  40,000        5.00
Northward  45.00%         45,000  45,000  45,000        5.00

Vestmark (a lean year is under 60,000 tons)
Proposal    Share  Average catch    Poor    Good  Lean years
Westward   45.00%         45,000  45,000  45,000        5.00
Northward  40.00%         40,000  40,000  40,000        5.00

Skerry Isles (a lean year is under 34,000 tons)
Proposal    Share  Average catch    Poor    Good  Lean years
Westward   15.00%         15,000  15,000  15,000        5.00
Northward  15.00%         15,000  15,000  15,000        5.00

Catches are in tons a year. One future in ten averages less than "Poor",
and one in ten more than "Good". A proposal improves on another if it's no
worse for any country's average catch or lean years, or for the risk of
collapse, and is better for at least one of them.
"Could be" allows for luck in the futures drawn. A proposal is UNCERTAIN if
only that figure is over the agreed risk, and more futures may settle it.
