Northern Shelf herring: 200 futures of 5 years (seed 1)
A collapse is a fall below 15% of the unfished spawning stock.
The agreed risk of one is at most 5%.

Recommended: By shares
Each country gets at least 75% of its best average catch within the agreed risk.

Proposal        Collapse risk  Could be  Standing    Improved on by
By shares               0.00%     4.31%  acceptable  -
Island deal             0.00%     4.31%  acceptable  -
Northern claim          0.00%     4.31%  acceptable  -

Norland (a lean year is under 80,000 tons)
Proposal         Share  Average catch    Poor    Good  Lean years
By shares       45.00%         45,000  45,000  45,000        5.00
Island deal     43.50%         43,500  43,500  43,500        5.00
Northern claim  60.00%         60,000  60,000  60,000        5.00

Vestmark (a lean year is under 60,000 tons)
Proposal         Share  Average catch    Poor    Good  Lean years
By shares       37.50%         37,500  37,500  37,500        5.00
Island deal     36.50%         36,500  36,500  36,500        5.00
Northern claim  30.00%         30,000  30,000  30,000        5.00

Skerry Isles (a lean year is under 34,000 tons)
Proposal         Share  Average catch    Poor    Good  Lean years
By shares       17.50%         17,500  17,500  17,500        5.00
Island deal     20.00%         20,000  20,000  20,000        5.00
Northern claim  10.00%         10,000  10,000  10,000        5.00

Catches are in tons a year. One future in ten averages less than "Poor",
and one in ten more than "Good". A proposal improves on another if it's no
worse for any country's average catch or lean years, or for the risk of
collapse, and is better for at least one of them.
"Could be" allows for luck in the futures drawn. A proposal is UNCERTAIN if
only that figure is over the agreed risk, and more futures may settle it.
