Chosen soaks:
  Soak  Tank  Least  Most   Chosen
  1     S1    470    587.5  532
  2     S2    470    587.5  532
  3     S3    470    587.5  532
  4     S4    470    587.5  532
  5     S5    470    587.5  532
  6     S6    470    587.5  532
  7     S7    470    587.5  532
  8     S8    470    587.5  532
  9     S9    470    587.5  532
  10    S10   470    587.5  532
  11    S11   470    587.5  532
  12    S12   470    587.5  532
  13    S13   470    587.5  532
  14    S14   470    587.5  532
  15    S15   470    587.5  532
  16    S16   470    587.5  532
  17    S17   470    587.5  532
  18    S18   470    587.5  532
  19    S19   470    587.5  532
  20    S20   470    587.5  532

Permitted intervals with these soaks:
  exactly 584
  688 10/13 to 689
  731 9/13 to 733 1/3
  752 2/3 to 752 6/7
  817 7/13 to 822
  850 to 853 7/13
  898 to 900.5
  915 5/11 to 918 2/3
  938 2/3 to 942.8
  966 2/11 to 967
  983 to 985 7/9
  994 8/9 to 996
  1027 1/3 to 1029 1/7
  1062.8 to 1088
  1142 to 1171 1/9
  1199 3/7 to 1200 2/3
  1213 1/3 to 1218.4
  1232.8 to 1232 8/9
  1242 8/9 to 1245
  1262 to 1267 3/7
  1279 1/7 to 1289 1/3
  1310 2/3 to 1317.5
  1328.5 to 1329.6
  1344.4 to 1346 6/7
  1358 6/7 to 1378
  1408 to 1426 2/7
  1438 4/7 to 1440.8
  1456 to 1474 2/3
  1496 2/3 to 1505 5/7
  1518 2/7 to 1523
  1541 to 1552
  1567.6 to 1571 1/3
  1598 to 1644
  1700 to 1756 2/3
  1771 1/3 to 1774.4
  1790.8 to 1801
  1820 to 1845 1/3
  1868 2/3 to 1885.6
  1902.4 to 1934
  1966 to 1996.8
  2014 to 2030 2/3
  2054 2/3 to 2079
  2099 to 2108
  2125.6 to 2200
  2258 to 2357
  2378 to 2401 1/3
  2426 2/3 to 2490
  2524 to 2586 2/3
  2612 2/3 to 2635
  2657 to 2756
  2816 to 2957 1/3
  2984 2/3 to 3046
  3082 to 3142 2/3
  3170 2/3 to 3312
  3374 to 3513 1/3
  3542 2/3 to 3602
  3640 to 3698 2/3
  3728 2/3 to 3868
  3932 to 4158
  4198 to 4424
  4490 to 4714
  4756 to 4980
  5048 to 5270
  5314 to 5536
  5606 to 6092
  6164 to 6648
  6722 to 7204
  7280 to 7760
  7838 to 8316
  8396 to 8872
  8954 to 9428
  9512 to 9984
  10070 to 10540
  10628 to 11096
  11186 or more

Shortest cycle: 584

The hoist repeats this every 584. Basket n enters at 0, and n-1 a cycle before.
  Start  End  Basket  Hoist
  0      25   n       move 1 (S0 to S1)
  25     44           empty (S1 to S20)
  44     69   n-19    move 21 (S20 to S21)
  69     71           empty (S21 to S19)
  71     96   n-18    move 20 (S19 to S20)
  96     98           empty (S20 to S18)
  98     123  n-17    move 19 (S18 to S19)
  123    125          empty (S19 to S17)
  125    150  n-16    move 18 (S17 to S18)
  150    152          empty (S18 to S16)
  152    177  n-15    move 17 (S16 to S17)
  177    179          empty (S17 to S15)
  179    204  n-14    move 16 (S15 to S16)
  204    206          empty (S16 to S14)
  206    231  n-13    move 15 (S14 to S15)
  231    233          empty (S15 to S13)
  233    258  n-12    move 14 (S13 to S14)
  258    260          empty (S14 to S12)
  260    285  n-11    move 13 (S12 to S13)
  285    287          empty (S13 to S11)
  287    312  n-10    move 12 (S11 to S12)
  312    314          empty (S12 to S10)
  314    339  n-9     move 11 (S10 to S11)
  339    341          empty (S11 to S9)
  341    366  n-8     move 10 (S9 to S10)
  366    368          empty (S10 to S8)
  368    393  n-7     move 9 (S8 to S9)
  393    395          empty (S9 to S7)
  395    420  n-6     move 8 (S7 to S8)
  420    422          empty (S8 to S6)
  422    447  n-5     move 7 (S6 to S7)
  447    449          empty (S7 to S5)
  449    474  n-4     move 6 (S5 to S6)
  474    476          empty (S6 to S4)
  476    501  n-3     move 5 (S4 to S5)
  501    503          empty (S5 to S3)
  503    528  n-2     move 4 (S3 to S4)
  528    530          empty (S4 to S2)
  530    555  n-1     move 3 (S2 to S3)
  555    557          empty (S3 to S1)
  557    582  n       move 2 (S1 to S2)
  582    584          empty (S2 to S0)
