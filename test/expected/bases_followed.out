Two bases, in future 2
Year  Spawners  Survey  Limit  Norland quota  caught  Vestmark quota  caught  Skerry Isles quota  caught  Stock left
   1      2121    2232    335            136     136             121     121                  78      78       46.7%
   2      1820    2184    328            133     133             118     118                  77      77       39.5%
   3      1540    1643    262            103     103              94      94                  65      65       35.8%
   4      1394    1540    231             89      89              82      82                  60      60       33.7%
   5      1311    1394    209             79      79              74      74                  56      56       31.7%
   6      1236    1161    174             63      63              61      61                  50      50       31.6%

Odd tons, in future 2
Year  Spawners  Survey  Limit  Norland quota  caught  Vestmark quota  caught  Skerry Isles quota  caught  Stock left
   1      2121    2232    101              2       2               1       1                  98      98       52.2%
   2      2034    2441    101              2       2               1       1                  98      98       50.3%
   3      1961    2093    101              2       2               1       1                  98      98       50.1%
   4      1951    2154    101              2       2               1       1                  98      98       50.4%
   5      1964    2088    101              2       2               1       1                  98      98       50.4%
   6      1964    1846    101              2       2               1       1                  98      98       50.9%
