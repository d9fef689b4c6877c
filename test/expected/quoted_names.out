Northern Shelf herring: 200 futures of 5 years (seed 1)
A collapse is a fall below 15% of the unfished spawning stock.
The agreed risk of one is at most 5%.

Recommended: The "big" one
Each country gets at least 100% of its best average catch within the agreed risk.

Proposal        Collapse risk  Could be  Standing    Improved on by
Least                   0.00%     4.31%  acceptable  "-", "Steady, capped", "The ""big"" one"
-                       0.00%     4.31%  acceptable  "Steady, capped", "The ""big"" one"
Steady, capped          0.00%     4.31%  acceptable  "The ""big"" one"
The "big" one           0.00%     4.31%  acceptable  -

Norland (a lean year is under 80,000 tons)
Proposal         Share  Average catch    Poor    Good  Lean years
Least           45.00%         18,000  18,000  18,000        5.00
-               45.00%         27,000  27,000  27,000        5.00
Steady, capped  45.00%         36,000  36,000  36,000        5.00
The "big" one   45.00%         45,000  45,000  45,000        5.00

Vestmark (a lean year is under 60,000 tons)
Proposal         Share  Average catch    Poor    Good  Lean years
Least           37.50%         15,000  15,000  15,000        5.00
-               37.50%         22,500  22,500  22,500        5.00
Steady, capped  37.50%         30,000  30,000  30,000        5.00
The "big" one   37.50%         37,500  37,500  37,500        5.00

Skerry Isles (a lean year is under 34,000 tons)
Proposal         Share  Average catch    Poor    Good  Lean years
Least           17.50%          7,000   7,000   7,000        5.00
-               17.50%         10,500  10,500  10,500        5.00
Steady, capped  17.50%         14,000  14,000  14,000        5.00
The "big" one   17.50%         17,500  17,500  17,500        5.00

Catches are in tons a year. One future in ten averages less than "Poor",
and one in ten more than "Good". A proposal improves on another if it's no
worse for any country's average catch or lean years, or for the risk of
collapse, and is better for at least one of them.
"Could be" allows for luck in the futures drawn. A proposal is UNCERTAIN if
only that figure is over the agreed risk, and more futures may settle it.
