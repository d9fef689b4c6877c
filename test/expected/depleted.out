Northern Shelf herring: 600 futures of 20 years (seed 4)
A collapse is a fall below 15% of the unfished spawning stock.
The agreed risk of one is at most 5%.
The plan is to rebuild to 30% by year 10, with a chance of at least 70%.
Before that year, a collapse is a fall below 7%.

Recommended: Late start
Each country gets at least 100% of its best average catch within the agreed risk and the plan.

Proposal       Collapse risk  Could be  Rebuilt  At least  First year  Standing    Improved on by
Closure                0.00%     1.48%   97.33%    94.55%           8  acceptable  -
One quarter           55.84%    61.79%   11.33%     8.00%       never  TOO RISKY   -
Sliding scale          0.00%     1.48%   64.16%    58.12%          16  TOO SLOW    -
Steady hand            0.00%     1.48%   73.50%    67.77%          11  UNCERTAIN   -
Late start             0.00%     1.48%   87.50%    82.88%           9  acceptable  -

Norland (a lean year is under 80,000 tons)
Proposal        Share  Average catch   Early    Poor     Good  Lean years
Closure        45.00%              0       0       0        0       20.00
One quarter    45.00%         83,404  59,518  55,440  113,717       11.27  TOO RISKY
Sliding scale  45.00%         77,247  40,134  50,347  107,865       11.23  TOO SLOW
Steady hand    45.00%         66,404  32,684  46,867   86,442       10.21  UNCERTAIN
Late start     45.00%         70,525  29,983  42,270  101,970       12.54

Vestmark (a lean year is under 60,000 tons)
Proposal        Share  Average catch   Early    Poor    Good  Lean years
Closure        37.50%              0       0       0       0       20.00
One quarter    37.50%         69,503  49,599  46,200  94,765        9.92  TOO RISKY
Sliding scale  37.50%         64,373  33,445  41,956  89,887       10.58  TOO SLOW
Steady hand    37.50%         55,337  27,237  39,056  72,035        9.66  UNCERTAIN
Late start     37.50%         58,771  24,986  35,225  84,975       11.95

Skerry Isles (a lean year is under 34,000 tons)
Proposal        Share  Average catch   Early    Poor    Good  Lean years
Closure        17.50%              0       0       0       0       20.00
One quarter    17.50%         32,435  23,146  21,560  44,223       12.40  TOO RISKY
Sliding scale  17.50%         30,041  15,608  19,580  41,947       11.79  TOO SLOW
Steady hand    17.50%         25,824  12,710  18,226  33,616       11.45  UNCERTAIN
Late start     17.50%         27,427  11,660  16,438  39,655       13.00

Catches are in tons a year. One future in ten averages less than "Poor",
and one in ten more than "Good". A proposal improves on another if it's no
worse for any country's average catch or lean years, or for the risk of
collapse, and is better for at least one of them.
"Could be" allows for luck in the futures drawn. A proposal is UNCERTAIN if
only that figure is over the agreed risk, and more futures may settle it.
"Rebuilt" is the share of futures on target at the deadline, and "Early" is
the average catch until then. Both count towards improving. "At least" allows
for luck, and can make a proposal UNCERTAIN too. "First year" is the earliest
deadline at which it would reach the agreed chance.
