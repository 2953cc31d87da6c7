Chosen soaks:
  Soak  Tank  Least  Most  Chosen
  1     S1    280    350   280
  2     S2    280    350   280
  3     S3    280    350   280
  4     S4    280    350   280
  5     S5    280    350   280
  6     S6    280    350   280
  7     S7    280    350   300
  8     S8    280    350   280
  9     S9    280    350   280
  10    S10   280    350   280
  11    S11   280    350   280
  12    S12   280    350   280
  13    S13   280    350   280
  14    S14   280    350   300
  15    S15   280    350   280
  16    S16   280    350   280
  17    S17   280    350   280
  18    S18   280    350   280
  19    S19   280    350   280
  20    S20   280    350   280

Permitted intervals with these soaks:
  exactly 420
  exactly 480
  523 7/11 to 525
  535 to 535 5/9
  exactly 540
  576 to 580
  exactly 640
  645 to 645 5/7
  exactly 660
  673 1/3 to 675
  694 2/7 to 700
  713 1/3 to 715
  exactly 720
  737 1/7 to 740
  770 to 774 2/7
  exactly 780
  792 to 800
  822 6/7 to 825
  840 to 844
  852 to 853 1/3
  exactly 860
  865 5/7 to 880
  940 to 953 1/3
  960 to 964
  972 to 975
  990 to 1000
  1020 to 1024
  1032 to 1050
  1070 to 1084
  1092 to 1100
  1120 to 1130
  1140 to 1144
  1152 to 1180
  1240 to 1280
  1290 to 1300
  1320 to 1350
  1380 to 1406 2/3
  1420 to 1430
  1440 to 1480
  1540 to 1606 2/3
  1620 to 1650
  1680 to 1706 2/3
  1720 to 1780
  1840 to 1906 2/3
  1920 to 1950
  1980 to 2006 2/3
  2020 to 2100
  2140 to 2260
  2280 to 2400
  2460 to 2560
  2580 to 2700
  2760 to 2860
  2880 to 3000
  3060 to 3300
  3360 to 3600
  3660 to 3900
  3960 to 4220
  4260 to 4520
  4560 to 4820
  4860 to 5120
  5160 to 5420
  5460 to 5720
  5760 to 6020
  6060 or more

Shortest cycle: 420

The hoist repeats this every 420. Basket n enters at 0, and n-1 a cycle before.
  Start  End  Basket  Hoist
  0      20   n       move 1 (S0 to S1)
  20     20           empty (S1 to S7)
  20     40   n-5     move 8 (S7 to S8)
  40     40           empty (S8 to S14)
  40     60   n-10    move 15 (S14 to S15)
  60     60           empty (S15 to S3)
  60     80   n-2     move 4 (S3 to S4)
  80     80           empty (S4 to S10)
  80     100  n-7     move 11 (S10 to S11)
  100    100          empty (S11 to S17)
  100    120  n-12    move 18 (S17 to S18)
  120    120          empty (S18 to S6)
  120    140  n-4     move 7 (S6 to S7)
  140    140          empty (S7 to S13)
  140    160  n-9     move 14 (S13 to S14)
  160    160          empty (S14 to S20)
  160    180  n-14    move 21 (S20 to S21)
  180    180          empty (S21 to S2)
  180    200  n-1     move 3 (S2 to S3)
  200    200          empty (S3 to S9)
  200    220  n-6     move 10 (S9 to S10)
  220    220          empty (S10 to S16)
  220    240  n-11    move 17 (S16 to S17)
  240    240          empty (S17 to S5)
  240    260  n-3     move 6 (S5 to S6)
  260    260          empty (S6 to S12)
  260    280  n-8     move 13 (S12 to S13)
  280    280          empty (S13 to S19)
  280    300  n-13    move 20 (S19 to S20)
  300    300          empty (S20 to S1)
  300    320  n       move 2 (S1 to S2)
  320    320          empty (S2 to S8)
  320    340  n-5     move 9 (S8 to S9)
  340    340          empty (S9 to S15)
  340    360  n-10    move 16 (S15 to S16)
  360    360          empty (S16 to S4)
  360    380  n-2     move 5 (S4 to S5)
  380    380          empty (S5 to S11)
  380    400  n-7     move 12 (S11 to S12)
  400    400          empty (S12 to S18)
  400    420  n-12    move 19 (S18 to S19)
  420    420          empty (S19 to S0)
