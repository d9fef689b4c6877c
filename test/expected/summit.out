Northern Shelf herring: 500,000 futures of 50 years (seed 2027)
A collapse is a fall below 15% of the unfished spawning stock.
The agreed risk of one is at most 5%.

Recommended: Rate 24
Each country gets at least 89% of its best average catch within the agreed risk.

Proposal    Collapse risk  Could be  Standing    Improved on by
Fixed 140k          0.23%     0.25%  acceptable  Rate 8, Rate 9, Rate 10, Rate 11, Rate 12, Rate 12.5, Rate 13, Rate 14, Rate 16, Rate 17, Rate 17.5, Rate 20
Fixed 190k          7.22%     7.33%  TOO RISKY   -
Fixed 250k         43.27%    43.48%  TOO RISKY   -
Fixed 380k         97.54%    97.61%  TOO RISKY   Fixed 250k, Rate 8, Rate 9, Rate 10, Rate 11, Rate 12, Rate 12.5, Rate 13, Rate 14, Rate 15, Rate 16, Rate 17, Rate 17.5, Rate 18, Rate 19, Rate 20, Rate 21, Rate 22, Rate 23, Rate 24, Rate 25
Rate 8              0.00%     0.01%  acceptable  Rate 9, Rate 10, Rate 11
Rate 9              0.00%     0.01%  acceptable  Rate 11
Rate 10             0.00%     0.01%  acceptable  -
Rate 11             0.00%     0.01%  acceptable  -
Rate 12             0.03%     0.04%  acceptable  Rate 12.5, Rate 13
Rate 12.5           0.01%     0.01%  acceptable  -
Rate 13             0.01%     0.01%  acceptable  -
Rate 14             0.01%     0.01%  acceptable  -
Rate 15             0.47%     0.50%  acceptable  Rate 16
Rate 16             0.09%     0.11%  acceptable  -
Rate 17             0.02%     0.02%  acceptable  -
Rate 17.5           0.07%     0.08%  acceptable  Rate 17
Rate 18             3.44%     3.52%  acceptable  -
Rate 19             0.55%     0.59%  acceptable  -
Rate 20             0.07%     0.08%  acceptable  -
Rate 21             0.69%     0.73%  acceptable  Rate 19
Rate 22            17.71%    17.87%  TOO RISKY   -
Rate 23             3.29%     3.37%  acceptable  -
Rate 24             0.89%     0.93%  acceptable  -
Rate 25             2.35%     2.41%  acceptable  Rate 19

Norland (a lean year is under 55,000 tons)
Proposal     Share  Average catch    Poor     Good  Lean years
Fixed 140k  30.00%         41,994  42,000   42,000       50.00
Fixed 190k  30.00%         56,290  57,000   57,000        0.74  TOO RISKY
Fixed 250k  30.00%         64,236  30,640   75,000        7.49  TOO RISKY
Fixed 380k  30.00%         38,656  17,766   77,984       32.70  TOO RISKY
Rate 8      30.00%         54,529  44,864   64,844       29.02
Rate 9      30.00%         58,349  47,791   69,588       24.44
Rate 10     28.00%         57,473  46,463   69,058       24.96
Rate 11     30.00%         62,769  51,253   74,074       15.38
Rate 12     30.00%         67,961  55,160   81,597       16.31
Rate 12.5   30.00%         68,966  55,530   83,159       13.45
Rate 13     30.00%         69,645  55,521   84,516       12.85
Rate 14     30.00%         69,130  55,715   82,160       13.80
Rate 15     30.00%         74,675  59,844   90,419       11.87
Rate 16     30.00%         75,960  60,089   92,664        9.26
Rate 17     30.00%         76,470  59,724   94,163       13.89
Rate 17.5   30.00%         73,579  58,503   88,353       14.26
Rate 18     25.00%         66,163  52,245   80,854       18.35
Rate 19     30.00%         79,756  62,109   98,353       10.86
Rate 20     30.00%         79,577  61,372   98,936       15.18
Rate 21     30.00%         77,122  60,915   93,205       13.90
Rate 22     30.00%         83,065  64,071  102,946        9.09  TOO RISKY
Rate 23     32.00%         88,264  67,665  110,164       11.97
Rate 24     30.00%         82,783  63,354  103,588       15.98
Rate 25     30.00%         79,238  61,986   96,627       14.23

Vestmark (a lean year is under 40,000 tons)
Proposal     Share  Average catch    Poor    Good  Lean years
Fixed 140k  22.50%         31,495  31,500  31,500       50.00
Fixed 190k  22.50%         42,206  42,750  42,750        0.74  TOO RISKY
Fixed 250k  22.50%         48,020  22,526  56,250        7.69  TOO RISKY
Fixed 380k  22.50%         28,268  12,860  57,339       32.87  TOO RISKY
Rate 8      22.50%         40,897  33,648  48,633       27.23
Rate 9      22.50%         43,762  35,843  52,191       22.44
Rate 10     22.00%         45,158  36,507  54,260       20.27
Rate 11     22.50%         47,076  38,439  55,556       13.54
Rate 12     22.50%         50,971  41,370  61,198       14.67
Rate 12.5   22.50%         51,725  41,648  62,369       11.73
Rate 13     22.50%         52,233  41,641  63,387       11.98
Rate 14     20.00%         46,087  37,143  54,773       16.15
Rate 15     22.50%         56,006  44,883  67,814       10.51
Rate 16     22.50%         56,970  45,067  69,498        8.69
Rate 17     22.50%         57,352  44,793  70,622       13.26
Rate 17.5   22.50%         55,184  43,877  66,265       13.52
Rate 18     22.50%         59,547  47,021  72,768        8.66
Rate 19     22.50%         59,817  46,581  73,765       10.28
Rate 20     22.50%         59,683  46,029  74,202       14.58
Rate 21     22.50%         57,841  45,686  69,904       13.11
Rate 22     22.50%         62,299  48,053  77,209        8.06  TOO RISKY
Rate 23     24.00%         66,198  50,749  82,623       11.44
Rate 24     22.50%         62,087  47,515  77,691       15.29
Rate 25     22.50%         59,428  46,489  72,470       13.51

Skerry Isles (a lean year is under 34,000 tons)
Proposal     Share  Average catch    Poor    Good  Lean years
Fixed 140k  17.50%         24,496  24,500  24,500       50.00
Fixed 190k  17.50%         32,805  33,250  33,250       50.00  TOO RISKY
Fixed 250k  17.50%         37,059  16,716  43,750        8.34  TOO RISKY
Fixed 380k  17.50%         20,803   9,607  42,432       34.80  TOO RISKY
Rate 8      17.50%         31,809  26,170  37,826       32.30
Rate 9      17.50%         34,037  27,878  40,593       28.19
Rate 10     20.00%         41,052  33,188  49,327       16.34
Rate 11     17.50%         36,615  29,897  43,210       19.17
Rate 12     17.50%         39,644  32,177  47,598       19.58
Rate 12.5   17.50%         40,230  32,393  48,510       16.94
Rate 13     17.50%         40,626  32,387  49,301       16.01
Rate 14     17.50%         40,326  32,500  47,926       15.35
Rate 15     17.50%         43,560  34,909  52,744       14.68
Rate 16     17.50%         44,310  35,052  54,054       10.76
Rate 17     17.50%         44,607  34,839  54,928       15.12
Rate 17.5   17.50%         42,921  34,127  51,539       15.70
Rate 18     18.50%         48,961  38,662  59,832        9.91
Rate 19     17.50%         46,524  36,230  57,373       11.99
Rate 20     17.50%         46,420  35,800  57,713       16.33
Rate 21     17.50%         44,988  35,534  54,370       15.44
Rate 22     17.50%         48,455  37,375  60,052       11.24  TOO RISKY
Rate 23     16.00%         44,132  33,833  55,082       16.02
Rate 24     17.50%         48,290  36,956  60,427       17.33
Rate 25     17.50%         46,222  36,158  56,365       15.65

Eastfirth (a lean year is under 25,000 tons)
Proposal     Share  Average catch    Poor    Good  Lean years
Fixed 140k  14.00%         19,597  19,600  19,600       50.00
Fixed 190k  14.00%         26,271  26,600  26,600        0.72  TOO RISKY
Fixed 250k  14.00%         30,015  14,417  35,000        7.40  TOO RISKY
Fixed 380k  14.00%         18,235   8,457  36,659       32.38  TOO RISKY
Rate 8      14.00%         25,447  20,936  30,261       27.49
Rate 9      14.00%         27,230  22,302  32,474       22.72
Rate 10     14.00%         28,737  23,232  34,529       19.19
Rate 11     14.00%         29,292  23,918  34,568       13.79
Rate 12     14.00%         31,715  25,741  38,078       14.90
Rate 12.5   14.00%         32,184  25,914  38,808       11.98
Rate 13     14.00%         32,501  25,910  39,441       12.07
Rate 14     14.00%         32,261  26,000  38,341       13.13
Rate 15     14.00%         34,848  27,927  42,196       10.71
Rate 16     14.00%         35,448  28,042  43,243        8.77
Rate 17     14.00%         35,686  27,871  43,943       13.35
Rate 17.5   14.00%         34,337  27,301  41,231       13.62
Rate 18     16.00%         42,344  33,437  51,747        4.79
Rate 19     14.00%         37,219  28,984  45,898       10.36
Rate 20     14.00%         37,136  28,640  46,170       14.67
Rate 21     14.00%         35,990  28,427  43,496       13.22
Rate 22     14.00%         38,764  29,900  48,041        8.20  TOO RISKY
Rate 23     13.00%         35,857  27,489  44,754       14.03
Rate 24     14.00%         38,632  29,565  48,341       15.39
Rate 25     14.00%         36,977  28,927  45,092       13.61

Sudholm (a lean year is under 18,000 tons)
Proposal     Share  Average catch    Poor    Good  Lean years
Fixed 140k  10.00%         13,998  14,000  14,000       50.00
Fixed 190k  10.00%         18,760  19,000  19,000        0.75  TOO RISKY
Fixed 250k  10.00%         21,372  10,102  25,000        7.65  TOO RISKY
Fixed 380k  10.00%         12,742   5,858  25,766       32.51  TOO RISKY
Rate 8      10.00%         18,176  14,955  21,615       27.95
Rate 9      10.00%         19,450  15,930  23,196       23.24
Rate 10     10.00%         20,526  16,594  24,664       19.67
Rate 11     10.00%         20,923  17,084  24,691       14.26
Rate 12     10.00%         22,654  18,387  27,199       15.33
Rate 12.5   10.00%         22,989  18,510  27,720       12.41
Rate 13     10.00%         23,215  18,507  28,172       12.24
Rate 14     11.00%         25,348  20,429  30,125       10.99
Rate 15     10.00%         24,892  19,948  30,140       11.05
Rate 16     10.00%         25,320  20,030  30,888        8.92
Rate 17     10.00%         25,490  19,908  31,388       13.51
Rate 17.5   10.00%         24,526  19,501  29,451       13.81
Rate 18     11.00%         29,112  22,988  35,576        5.99
Rate 19     10.00%         26,585  20,703  32,784       10.51
Rate 20     10.00%         26,526  20,457  32,979       14.82
Rate 21     10.00%         25,707  20,305  31,068       13.42
Rate 22     10.00%         27,688  21,357  34,315        8.46  TOO RISKY
Rate 23      9.50%         26,203  20,088  32,705       13.74
Rate 24     10.00%         27,594  21,118  34,529       15.56
Rate 25     10.00%         26,413  20,662  32,209       13.80

Far Banks (a lean year is under 10,000 tons)
Proposal    Share  Average catch    Poor    Good  Lean years
Fixed 140k  6.00%          8,399   8,400   8,400       50.00
Fixed 190k  6.00%         11,245  11,400  11,400        0.80  TOO RISKY
Fixed 250k  6.00%         12,682   5,698  15,000        8.47  TOO RISKY
Fixed 380k  6.00%          7,033   3,217  14,357       33.61  TOO RISKY
Rate 8      6.00%         10,906   8,973  12,969       23.40
Rate 9      6.00%         11,670   9,558  13,918       18.29
Rate 10     6.00%         12,316   9,956  14,798       15.23
Rate 11     6.00%         12,554  10,250  14,815       11.56
Rate 12     6.00%         13,592  11,032  16,319       11.48
Rate 12.5   6.00%         13,793  11,106  16,632        8.52
Rate 13     6.00%         13,929  11,104  16,903       10.67
Rate 14     7.50%         17,282  13,929  20,540        6.82
Rate 15     6.00%         14,935  11,969  18,084        7.97
Rate 16     6.00%         15,192  12,018  18,533        7.57
Rate 17     6.00%         15,294  11,945  18,833       11.99
Rate 17.5   6.00%         14,716  11,701  17,671       12.03
Rate 18     7.00%         18,526  14,629  22,639        2.99
Rate 19     6.00%         15,951  12,422  19,671        9.14
Rate 20     6.00%         15,915  12,274  19,787       13.39
Rate 21     6.00%         15,424  12,183  18,641       11.53
Rate 22     6.00%         16,613  12,814  20,589        6.16  TOO RISKY
Rate 23     5.50%         15,170  11,630  18,934       12.97
Rate 24     6.00%         16,557  12,671  20,718       13.88
Rate 25     6.00%         15,847  12,397  19,325       12.06

Catches are in tons a year. One future in ten averages less than "Poor",
and one in ten more than "Good". A proposal improves on another if it's no
worse for any country's average catch or lean years, or for the risk of
collapse, and is better for at least one of them.
"Could be" allows for luck in the futures drawn. A proposal is UNCERTAIN if
only that figure is over the agreed risk, and more futures may settle it.
