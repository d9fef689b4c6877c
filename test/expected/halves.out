Northern Shelf herring: 200 futures of 25 years (seed 13)
A collapse is a fall below 15% of the unfished spawning stock.
The agreed risk of one is at most 5%.

Recommended: Island deal
Each country gets at least 100% of its best average catch within the agreed risk.

Proposal     Collapse risk  Could be  Standing    Improved on by
Status quo          77.50%    85.07%  TOO RISKY   -
One quarter          6.00%    13.18%  TOO RISKY   -
Island deal          0.00%     4.31%  acceptable  -

Norland (a lean year is under 80 tons)
Proposal      Share  Average catch  Poor  Good  Lean years
Status quo   45.00%            101    63   138        5.75  TOO RISKY
One quarter  45.00%            112    86   138        5.18  TOO RISKY
Island deal  43.50%            103    79   127        7.22

Vestmark (a lean year is under 60 tons)
Proposal      Share  Average catch  Poor  Good  Lean years
Status quo   37.50%             85    53   116        5.70  TOO RISKY
One quarter  37.50%             93    72   115        3.18  TOO RISKY
Island deal  36.50%             86    66   107        5.57

Skerry Isles (a lean year is under 34 tons)
Proposal      Share  Average catch  Poor  Good  Lean years
Status quo   17.50%             39    24    53        5.83  TOO RISKY
One quarter  17.50%             43    33    53        7.12  TOO RISKY
Island deal  20.00%             47    36    59        6.05

Catches are in tons a year. One future in ten averages less than "Poor",
and one in ten more than "Good". A proposal improves on another if it's no
worse for any country's average catch or lean years, or for the risk of
collapse, and is better for at least one of them.
"Could be" allows for luck in the futures drawn. A proposal is UNCERTAIN if
only that figure is over the agreed risk, and more futures may settle it.
