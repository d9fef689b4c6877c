Northern Shelf herring: 301 futures of 12 years (seed 1)
A collapse is a fall below 15% of the unfished spawning stock.
The agreed risk of one is at most 5%.
The plan is to rebuild to 32.5% by year 12, with a chance of at least 62.25%.
Before that year, a collapse is a fall below 0%.

Recommended: Island deal
Each country gets at least 96% of its best average catch within the agreed risk and the plan.

Proposal     Collapse risk  Could be  Rebuilt  At least  First year  Standing    Improved on by
Token                0.34%     3.52%   88.37%    81.68%          10  acceptable  -
One quarter         17.61%    25.11%   13.62%     8.73%       never  TOO RISKY   -
One tenth            0.34%     3.52%   73.42%    65.18%          12  acceptable  Late start
Late start           0.00%     2.91%   83.72%    76.37%          10  acceptable  -
Island deal          0.00%     2.91%   83.72%    76.37%          10  acceptable  -

Norland (a lean year is under 80,000 tons)
Proposal      Share  Average catch   Early    Poor    Good  Lean years
Token        45.00%         18,000  18,000  18,000  18,000       12.00
One quarter  45.00%         65,550  65,550  43,458  93,165        8.94  TOO RISKY
One tenth    45.00%         39,704  39,704  27,774  54,252       11.18
Late start   45.00%         40,597  40,597  14,639  70,799        9.51
Island deal  43.50%         39,339  39,339  14,168  68,592        9.61

Vestmark (a lean year is under 60,000 tons)
Proposal      Share  Average catch   Early    Poor    Good  Lean years
Token        37.50%         15,000  15,000  15,000  15,000       12.00
One quarter  37.50%         54,625  54,625  36,214  77,638        8.17  TOO RISKY
One tenth    37.50%         33,087  33,087  23,145  45,210       10.84
Late start   37.50%         33,831  33,831  12,199  58,999        9.33
Island deal  36.50%         33,009  33,009  11,888  57,554        9.37

Skerry Isles (a lean year is under 34,000 tons)
Proposal      Share  Average catch   Early    Poor    Good  Lean years
Token        17.50%          7,000   7,000   7,000   7,000       12.00
One quarter  17.50%         25,488  25,488  16,900  36,231        9.55  TOO RISKY
One tenth    17.50%         15,441  15,441  10,801  21,098       11.46
Late start   17.50%         15,788  15,788   5,693  27,533        9.74
Island deal  20.00%         18,087  18,087   6,514  31,537        9.42

Catches are in tons a year. One future in ten averages less than "Poor",
and one in ten more than "Good". A proposal improves on another if it's no
worse for any country's average catch or lean years, or for the risk of
collapse, and is better for at least one of them.
"Could be" allows for luck in the futures drawn. A proposal is UNCERTAIN if
only that figure is over the agreed risk, and more futures may settle it.
"Rebuilt" is the share of futures on target at the deadline, and "Early" is
the average catch until then. Both count towards improving. "At least" allows
for luck, and can make a proposal UNCERTAIN too. "First year" is the earliest
deadline at which it would reach the agreed chance.
