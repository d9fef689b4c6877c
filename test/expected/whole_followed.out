Status quo, in future 1
Year  Spawners  Survey  Limit  Norland quota  caught  Vestmark quota  caught  Skerry Isles quota  caught  Stock left
   1      1811    2743    380            171      40             143      34                  66      15       46.7%
   2      1737    1946    380            171      40             143      34                  66      15       45.1%
   3      1678    1594    380            171      40             143      34                  66      15       46.5%
   4      1730    1646    380            171      40             143      34                  66      15       49.8%
