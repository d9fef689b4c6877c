Northern Shelf herring: 200 futures of 8 years (seed 1)
A collapse is a fall below 15% of the unfished spawning stock.
The agreed risk of one is at most 5%.

Recommended: Base for share
Each country gets at least 85% of its best average catch within the agreed risk.

Proposal        Collapse risk  Could be  Short years  Standing    Improved on by
By shares               0.00%     4.31%         0.00  acceptable  -
Island base             0.00%     4.31%         0.00  acceptable  -
Base for share          0.00%     4.31%         0.00  acceptable  -

Norland (a lean year is under 80,000 tons)
Proposal         Share  Average catch    Poor    Good  Lean years
By shares       45.00%         54,000  54,000  54,000        8.00
Island base     45.00%         45,000  45,000  45,000        8.00
Base for share  51.00%         45,900  45,900  45,900        8.00

Vestmark (a lean year is under 60,000 tons)
Proposal         Share  Average catch    Poor    Good  Lean years
By shares       37.50%         45,000  45,000  45,000        8.00
Island base     37.50%         37,500  37,500  37,500        8.00
Base for share  42.50%         38,250  38,250  38,250        8.00

Skerry Isles (a lean year is under 34,000 tons)
Proposal         Share    Base  Average catch    Poor    Good  Lean years
By shares       17.50%       0         21,000  21,000  21,000        8.00
Island base     17.50%  20,000         37,500  37,500  37,500        0.00
Base for share   6.50%  30,000         35,850  35,850  35,850        0.00

Catches are in tons a year. One future in ten averages less than "Poor",
and one in ten more than "Good". A proposal improves on another if it's no
worse for any country's average catch or lean years, or for the risk of
collapse, and is better for at least one of them.
"Could be" allows for luck in the futures drawn. A proposal is UNCERTAIN if
only that figure is over the agreed risk, and more futures may settle it.
"Short years" are those in which the limit is less than the bases together.
The bases are then cut, and a country without one gets nothing.
