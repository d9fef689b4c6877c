Pond carp: 171 futures of 12 years (seed 1)
A collapse is a fall below 20% of the unfished spawning stock.
The agreed risk of one is at most 5%.
The plan is to rebuild to 30% by year 5, with a chance of at least 95%.
Before that year, a collapse is a fall below 20%.

No proposal is recommended: each is over the agreed risk.

Proposal  Collapse risk  Could be  Rebuilt  At least  First year  Standing   Improved on by
Closure         100.00%   100.00%  100.00%    95.00%           4  TOO RISKY  Token
Token           100.00%   100.00%  100.00%    95.00%           5  TOO RISKY  -

East (a lean year is under 0 tons)
Proposal   Share  Average catch  Early  Poor  Good  Lean years
Closure   60.00%              0      0     0     0        0.00  TOO RISKY
Token     60.00%             60     60    60    60        0.00  TOO RISKY

West (a lean year is under 0 tons)
Proposal   Share  Average catch  Early  Poor  Good  Lean years
Closure   40.00%              0      0     0     0        0.00  TOO RISKY
Token     40.00%             40     40    40    40        0.00  TOO RISKY

Catches are in tons a year. One future in ten averages less than "Poor",
and one in ten more than "Good". A proposal improves on another if it's no
worse for any country's average catch or lean years, or for the risk of
collapse, and is better for at least one of them.
"Could be" allows for luck in the futures drawn. A proposal is UNCERTAIN if
only that figure is over the agreed risk, and more futures may settle it.
"Rebuilt" is the share of futures on target at the deadline, and "Early" is
the average catch until then. Both count towards improving. "At least" allows
for luck, and can make a proposal UNCERTAIN too. "First year" is the earliest
deadline at which it would reach the agreed chance.
