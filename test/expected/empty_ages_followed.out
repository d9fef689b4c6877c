Within reach, in future 1
Year  Spawners  Survey  Limit  East quota  caught  West quota  caught  Stock left
   1      1000    1000    500         300     300         200       0       97.0%
   2       970     970    500         300     300         200       0       96.5%
   3       965     965    500         300     300         200       0       96.5%

Out of reach, in future 1
Year  Spawners  Survey  Limit  East quota  caught  West quota  caught  Stock left
   1      1000    1000   2000        1200     555         800       0       94.4%
   2       944     944   2000        1200     524         800       0       93.9%
   3       939     939   2000        1200     521         800       0       93.8%
