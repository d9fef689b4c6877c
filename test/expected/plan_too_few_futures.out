Pond carp: 170 futures of 12 years (seed 1)
A collapse is a fall below 20% of the unfished spawning stock.
The agreed risk of one is at most 10%.
The plan is to rebuild to 30% by year 5, with a chance of at least 95%.
Before that year, a collapse is a fall below 14%.

No proposal is recommended: none is shown to be within the agreed risk and the plan.

Proposal  Collapse risk  Could be  Rebuilt  At least  First year  Standing   Improved on by
Token             0.00%     5.03%  100.00%    94.97%       never  UNCERTAIN  -
Small             0.00%     5.03%    0.00%     0.00%       never  TOO SLOW   -
Modest          100.00%   100.00%    0.00%     0.00%       never  TOO RISKY  -

East (a lean year is under 0 tons)
Proposal   Share  Average catch  Early  Poor  Good  Lean years
Token     60.00%             60     60    60    60        0.00  UNCERTAIN
Small     60.00%            120    120   120   120        0.00  TOO SLOW
Modest    60.00%            180    180   180   180        0.00  TOO RISKY

West (a lean year is under 0 tons)
Proposal   Share  Average catch  Early  Poor  Good  Lean years
Token     40.00%             40     40    40    40        0.00  UNCERTAIN
Small     40.00%             80     80    80    80        0.00  TOO SLOW
Modest    40.00%            120    120   120   120        0.00  TOO RISKY

Catches are in tons a year. One future in ten averages less than "Poor",
and one in ten more than "Good". A proposal improves on another if it's no
worse for any country's average catch or lean years, or for the risk of
collapse, and is better for at least one of them.
"Could be" allows for luck in the futures drawn. A proposal is UNCERTAIN if
only that figure is over the agreed risk, and more futures may settle it.
"Rebuilt" is the share of futures on target at the deadline, and "Early" is
the average catch until then. Both count towards improving. "At least" allows
for luck, and can make a proposal UNCERTAIN too. "First year" is the earliest
deadline at which it would reach the agreed chance.
