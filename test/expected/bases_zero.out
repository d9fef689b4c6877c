Northern Shelf herring: 200 futures of 5 years (seed 2027)
A collapse is a fall below 15% of the unfished spawning stock.
The agreed risk of one is at most 5%.

Recommended: Empty
Each country gets at least 100% of its best average catch within the agreed risk.

Proposal  Collapse risk  Could be  Standing    Improved on by
Empty             0.00%     4.31%  acceptable  -
Zero              0.00%     4.31%  acceptable  Empty

Norland (a lean year is under 80,000 tons)
Proposal   Share  Average catch    Poor    Good  Lean years
Empty     45.00%         54,000  54,000  54,000        5.00
Zero      45.00%         45,000  45,000  45,000        5.00

Vestmark (a lean year is under 60,000 tons)
Proposal   Share  Average catch    Poor    Good  Lean years
Empty     37.50%         45,000  45,000  45,000        5.00
Zero      37.50%         37,501  37,501  37,501        5.00

Skerry Isles (a lean year is under 34,000 tons)
Proposal   Share  Average catch    Poor    Good  Lean years
Empty     17.50%         21,000  21,000  21,000        5.00
Zero      17.50%         17,500  17,500  17,500        5.00

Catches are in tons a year. One future in ten averages less than "Poor",
and one in ten more than "Good". A proposal improves on another if it's no
worse for any country's average catch or lean years, or for the risk of
collapse, and is better for at least one of them.
"Could be" allows for luck in the futures drawn. A proposal is UNCERTAIN if
only that figure is over the agreed risk, and more futures may settle it.
