Chosen soaks:
  Soak  Tank  Least  Most  Chosen
  1     S1    400    500   421.5
  2     S2    400    500   421.5
  3     S3    400    500   421.5
  4     S4    400    500   421.5
  5     S5    400    500   421.5
  6     S6    400    500   421.5
  7     S7    400    500   421.5
  8     S8    400    500   421.5
  9     S9    400    500   421.5
  10    S10   400    500   421.5
  11    S11   400    500   421.5
  12    S12   400    500   421.5
  13    S13   400    500   421.5
  14    S14   400    500   421.5
  15    S15   400    500   421.5
  16    S16   400    500   421.5
  17    S17   400    500   421.5
  18    S18   400    500   421.5
  19    S19   400    500   421.5
  20    S20   400    500   421.5

Permitted intervals with these soaks:
  exactly 586.5
  655 7/26 to 656.75
  683.25 to 684 7/26
  720.3 to 721.6875
  733 17/22 to 735 1/6
  753.5 to 755.75
  788.625 to 790 1/6
  797.5 to 797.9
  823.75 to 824 11/14
  851.85 to 867.5
  919.5 to 938 5/6
  961.5 to 962.25
  972.75 to 976.3
  996 1/6 to 997.375
  1012.125 to 1015 13/14
  1025 5/14 to 1032.5
  1051.5 to 1056.1875
  1064.8125 to 1065.5
  1077.9 to 1079 9/14
  1089 3/14 to 1102.75
  1130.25 to 1143 5/14
  1153 1/14 to 1154.7
  1167.3 to 1181 1/6
  1200.5 to 1207 1/14
  1216 13/14 to 1220.375
  1235.625 to 1243.9
  1256.7 to 1259 7/12
  1270.75 to 1270 11/14
  1280 11/14 to 1313.5
  1366.5 to 1408.25
  1419.75 to 1422.3
  1435.5 to 1443.375
  1459.125 to 1478.5
  1498.5 to 1511.5
  1524.9 to 1548.75
  1577.25 to 1600.7
  1614.3 to 1627 1/6
  1647.5 to 1666.375
  1682.625 to 1689.9
  1703.7 to 1759.5
  1813.5 to 1889.375
  1906.125 to 1924.5
  1945.5 to 1994.75
  2024.25 to 2073 1/6
  2094.5 to 2112.375
  2129.625 to 2205.5
  2260.5 to 2370.5
  2392.5 to 2440.75
  2471.25 to 2519 1/6
  2541.5 to 2651.5
  2707.5 to 2816.5
  2839.5 to 2886.75
  2918.25 to 2965 1/6
  2988.5 to 3097.5
  3154.5 to 3332.75
  3365.25 to 3543.5
  3601.5 to 3778.75
  3812.25 to 3989.5
  4048.5 to 4224.75
  4259.25 to 4435.5
  4495.5 to 4881.5
  4942.5 to 5327.5
  5389.5 to 5773.5
  5836.5 to 6219.5
  6283.5 to 6665.5
  6730.5 to 7111.5
  7177.5 to 7557.5
  7624.5 to 8003.5
  8071.5 to 8449.5
  8518.5 to 8895.5
  8965.5 or more

Shortest cycle: 586.5

The hoist repeats this every 586.5. Basket n enters at 0, and n-1 a cycle before.
  Start  End    Basket  Hoist
  0      25     n       move 1 (S0 to S1)
  25     26.5           empty (S1 to S4)
  26.5   51.5   n-3     move 5 (S4 to S5)
  51.5   53             empty (S5 to S8)
  53     78     n-6     move 9 (S8 to S9)
  78     79.5           empty (S9 to S12)
  79.5   104.5  n-9     move 13 (S12 to S13)
  104.5  106            empty (S13 to S16)
  106    131    n-12    move 17 (S16 to S17)
  131    132.5          empty (S17 to S20)
  132.5  157.5  n-15    move 21 (S20 to S21)
  157.5  166.5          empty (S21 to S3)
  166.5  191.5  n-2     move 4 (S3 to S4)
  191.5  193            empty (S4 to S7)
  193    218    n-5     move 8 (S7 to S8)
  218    219.5          empty (S8 to S11)
  219.5  244.5  n-8     move 12 (S11 to S12)
  244.5  246            empty (S12 to S15)
  246    271    n-11    move 16 (S15 to S16)
  271    272.5          empty (S16 to S19)
  272.5  297.5  n-14    move 20 (S19 to S20)
  297.5  306.5          empty (S20 to S2)
  306.5  331.5  n-1     move 3 (S2 to S3)
  331.5  333            empty (S3 to S6)
  333    358    n-4     move 7 (S6 to S7)
  358    359.5          empty (S7 to S10)
  359.5  384.5  n-7     move 11 (S10 to S11)
  384.5  386            empty (S11 to S14)
  386    411    n-10    move 15 (S14 to S15)
  411    412.5          empty (S15 to S18)
  412.5  437.5  n-13    move 19 (S18 to S19)
  437.5  446.5          empty (S19 to S1)
  446.5  471.5  n       move 2 (S1 to S2)
  471.5  473            empty (S2 to S5)
  473    498    n-3     move 6 (S5 to S6)
  498    499.5          empty (S6 to S9)
  499.5  524.5  n-6     move 10 (S9 to S10)
  524.5  526            empty (S10 to S13)
  526    551    n-9     move 14 (S13 to S14)
  551    552.5          empty (S14 to S17)
  552.5  577.5  n-12    move 18 (S17 to S18)
  577.5  586.5          empty (S18 to S0)
