Northern Shelf herring: 70 futures of 5 years (seed 1)
A collapse is a fall below 15% of the unfished spawning stock.
The agreed risk of one is at most 5%.

No proposal is recommended: each is over the agreed risk.

Proposal     Collapse risk  Could be  Standing   Improved on by
Status quo         100.00%   100.00%  TOO RISKY  -
One quarter        100.00%   100.00%  TOO RISKY  -

Norland (a lean year is under 80,000 tons)
Proposal      Share  Average catch  Poor  Good  Lean years
Status quo   45.00%              0     0     0        5.00  TOO RISKY
One quarter  45.00%              0     0     0        5.00  TOO RISKY

Vestmark (a lean year is under 60,000 tons)
Proposal      Share  Average catch  Poor  Good  Lean years
Status quo   37.50%              0     0     0        5.00  TOO RISKY
One quarter  37.50%              0     0     0        5.00  TOO RISKY

Skerry Isles (a lean year is under 34,000 tons)
Proposal      Share  Average catch  Poor  Good  Lean years
Status quo   17.50%              0     0     0        5.00  TOO RISKY
One quarter  17.50%              0     0     0        5.00  TOO RISKY

Catches are in tons a year. One future in ten averages less than "Poor",
and one in ten more than "Good". A proposal improves on another if it's no
worse for any country's average catch or lean years, or for the risk of
collapse, and is better for at least one of them.
"Could be" allows for luck in the futures drawn. A proposal is UNCERTAIN if
only that figure is over the agreed risk, and more futures may settle it.
