Every clause, in future 2
Year  Spawners  Survey  Limit  Norland quota  caught  Vestmark quota  caught  Skerry Isles quota  caught  Stock left
   1       618     701     26             17      17               0       0                   9       9       13.6%
   2       595     522      3              2       2               0       0                   1       1       13.6%
   3       594     614      0              0       0               0       0                   0       0       15.8%
   4       690    1009     64             43      43               0       0                  21      21       18.4%
   5       804     594     60             40      40               0       0                  20      20       23.0%
   6      1004     752     18             12      12               0       0                   6       6       29.1%
   7      1268     994     89             56      56               6       6                  27      27       35.8%
   8      1561    1081    156             86      86              31      31                  39      39       41.0%
   9      1787    1984    172             94      94              36      36                  42      42       47.1%
  10      2056    2364    190            102     102              43      43                  45      45       58.1%
  11      2532    2317    209            110     110              51      51                  48      48       69.9%
  12      3048    2885    210            111     111              50      50                  49      49       76.7%
  13      3346    2852    210            111     111              50      50                  49      49       77.0%
  14      3357    3549    210            111     111              50      50                  49      49       76.6%
