Chosen soaks:
  Soak  Tank  Least  Most  Chosen
  1     S1    400    500   437
  2     S2    400    500   437
  3     S3    400    500   437
  4     S4    400    500   437
  5     S5    400    500   437
  6     S6    400    500   437
  7     S7    400    500   437
  8     S8    400    500   437
  9     S9    400    500   437
  10    S10   400    500   437
  11    S11   400    500   437
  12    S12   400    500   437
  13    S13   400    500   437
  14    S14   400    500   437
  15    S15   400    500   437
  16    S16   400    500   437
  17    S17   400    500   437
  18    S18   400    500   437
  19    S19   400    500   437
  20    S20   400    500   437

Permitted intervals with these soaks:
  exactly 479
  600 7/13 to 601 2/3
  671 to 674.5
  697.5 to 700 1/13
  737 to 738.625
  751 4/11 to 753 2/3
  770 1/3 to 773.3
  793 to 793.25
  806.75 to 808 5/9
  816 5/9 to 817
  843 1/6 to 844 1/7
  872.3 to 893
  937 to 960 5/9
  984 3/7 to 984 5/6
  995 5/6 to 999.4
  1020 1/9 to 1021.25
  1035.75 to 1039 4/7
  1049 6/7 to 1057 2/3
  1075 2/3 to 1080.625
  1090.375 to 1090.6
  1103.4 to 1104 5/7
  1115 2/7 to 1130.5
  1155.5 to 1169 6/7
  1180 5/7 to 1181.8
  1195 to 1209 2/3
  1228 1/3 to 1235
  1246 1/7 to 1249.25
  1264.75 to 1273
  1286.6 to 1288 5/6
  1311 4/7 to 1349
  1395 to 1440 5/6
  1453 5/6 to 1455.4
  1469.8 to 1477.25
  1493.75 to 1513 2/3
  1533 2/3 to 1546.6
  1561.4 to 1586.5
  1613.5 to 1637.8
  1653 to 1665 2/3
  1686 1/3 to 1705.25
  1722.75 to 1729
  1744.6 to 1805
  1853 to 1933.25
  1951.75 to 1969 2/3
  1991 2/3 to 2042.5
  2071.5 to 2121 2/3
  2144 1/3 to 2161.25
  2180.75 to 2261
  2311 to 2425 2/3
  2449 2/3 to 2498.5
  2529.5 to 2577 2/3
  2602 1/3 to 2717
  2769 to 2881 2/3
  2907 2/3 to 2954.5
  2987.5 to 3033 2/3
  3060 1/3 to 3173
  3227 to 3410.5
  3445.5 to 3629
  3685 to 3866.5
  3903.5 to 4085
  4143 to 4322.5
  4361.5 to 4541
  4601 to 4997
  5059 to 5453
  5517 to 5909
  5975 to 6365
  6433 to 6821
  6891 to 7277
  7349 to 7733
  7807 to 8189
  8265 to 8645
  8723 to 9101
  9181 or more

Shortest cycle: 479

The hoist repeats this every 479. Basket n enters at 0, and n-1 a cycle before.
  Start  End  Basket  Hoist
  0      20   n       move 1 (S0 to S1)
  20     39           empty (S1 to S20)
  39     59   n-19    move 21 (S20 to S21)
  59     61           empty (S21 to S19)
  61     81   n-18    move 20 (S19 to S20)
  81     83           empty (S20 to S18)
  83     103  n-17    move 19 (S18 to S19)
  103    105          empty (S19 to S17)
  105    125  n-16    move 18 (S17 to S18)
  125    127          empty (S18 to S16)
  127    147  n-15    move 17 (S16 to S17)
  147    149          empty (S17 to S15)
  149    169  n-14    move 16 (S15 to S16)
  169    171          empty (S16 to S14)
  171    191  n-13    move 15 (S14 to S15)
  191    193          empty (S15 to S13)
  193    213  n-12    move 14 (S13 to S14)
  213    215          empty (S14 to S12)
  215    235  n-11    move 13 (S12 to S13)
  235    237          empty (S13 to S11)
  237    257  n-10    move 12 (S11 to S12)
  257    259          empty (S12 to S10)
  259    279  n-9     move 11 (S10 to S11)
  279    281          empty (S11 to S9)
  281    301  n-8     move 10 (S9 to S10)
  301    303          empty (S10 to S8)
  303    323  n-7     move 9 (S8 to S9)
  323    325          empty (S9 to S7)
  325    345  n-6     move 8 (S7 to S8)
  345    347          empty (S8 to S6)
  347    367  n-5     move 7 (S6 to S7)
  367    369          empty (S7 to S5)
  369    389  n-4     move 6 (S5 to S6)
  389    391          empty (S6 to S4)
  391    411  n-3     move 5 (S4 to S5)
  411    413          empty (S5 to S3)
  413    433  n-2     move 4 (S3 to S4)
  433    435          empty (S4 to S2)
  435    455  n-1     move 3 (S2 to S3)
  455    457          empty (S3 to S1)
  457    477  n       move 2 (S1 to S2)
  477    479          empty (S2 to S0)
