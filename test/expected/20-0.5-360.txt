Chosen soaks:
  Soak  Tank  Least  Most  Chosen
  1     S1    360    450   408.5
  2     S2    360    450   408.5
  3     S3    360    450   408.5
  4     S4    360    450   408.5
  5     S5    360    450   408.5
  6     S6    360    450   408.5
  7     S7    360    450   408.5
  8     S8    360    450   408.5
  9     S9    360    450   408.5
  10    S10   360    450   408.5
  11    S11   360    450   408.5
  12    S12   360    450   408.5
  13    S13   360    450   408.5
  14    S14   360    450   408.5
  15    S15   360    450   408.5
  16    S16   360    450   408.5
  17    S17   360    450   408.5
  18    S18   360    450   408.5
  19    S19   360    450   408.5
  20    S20   360    450   408.5

Permitted intervals with these soaks:
  exactly 449.5
  529 15/26 to 530.125
  562 15/26 to 564 1/6
  578 5/6 to 579 13/28
  604.7 to 604 17/24
  615 11/14 to 616 1/18
  628 15/26 to 632.25
  653.75 to 656 25/26
  669 11/18 to 669 11/14
  690.5 to 693.0625
  703 19/22 to 706 5/6
  721 5/6 to 725.65
  742 19/22 to 744.125
  755.875 to 758 13/18
  764 17/18 to 766.5
  776.3 to 776 9/22
  789 11/12 to 792 1/14
  799 9/14 to 800.0625
  817.15 to 836.5
  878.5 to 901 7/18
  914.1875 to 914 5/14
  922 3/14 to 924 1/12
  932 11/12 to 937.7
  947.9 to 948 17/18
  955 11/18 to 958.125
  970.375 to 975.5
  983.5 to 992 1/6
  1007 5/6 to 1014.0625
  1021.4375 to 1023.3
  1033.7 to 1036 9/14
  1044 11/14 to 1060.25
  1082.75 to 1097 11/14
  1106 1/14 to 1108.9
  1119.5 to 1134 5/6
  1150 5/6 to 1158 13/14
  1167 5/14 to 1172.125
  1184.875 to 1194.5
  1205.3 to 1209 5/12
  1218 11/12 to 1220 1/14
  1228 9/14 to 1264.5
  1307.5 to 1352 1/12
  1361 11/12 to 1365.7
  1376.9 to 1386.125
  1399.375 to 1420 1/6
  1436 5/6 to 1451.3
  1462.7 to 1488.25
  1511.75 to 1536.9
  1548.5 to 1562 5/6
  1579 5/6 to 1600.125
  1613.875 to 1622.5
  1634.3 to 1692.5
  1736.5 to 1814.125
  1828.375 to 1848 1/6
  1865 5/6 to 1916.25
  1940.75 to 1990 5/6
  2008 5/6 to 2028.125
  2042.875 to 2120.5
  2165.5 to 2276 1/6
  2294 5/6 to 2344.25
  2369.75 to 2418 5/6
  2437 5/6 to 2548.5
  2594.5 to 2704 1/6
  2723 5/6 to 2772.25
  2798.75 to 2846 5/6
  2866 5/6 to 2976.5
  3023.5 to 3200.25
  3227.75 to 3404.5
  3452.5 to 3628.25
  3656.75 to 3832.5
  3881.5 to 4056.25
  4085.75 to 4260.5
  4310.5 to 4688.5
  4739.5 to 5116.5
  5168.5 to 5544.5
  5597.5 to 5972.5
  6026.5 to 6400.5
  6455.5 to 6828.5
  6884.5 to 7256.5
  7313.5 to 7684.5
  7742.5 to 8112.5
  8171.5 to 8540.5
  8600.5 or more

Shortest cycle: 449.5

The hoist repeats this every 449.5. Basket n enters at 0, and n-1 a cycle before.
  Start  End    Basket  Hoist
  0      20     n       move 1 (S0 to S1)
  20     29.5           empty (S1 to S20)
  29.5   49.5   n-19    move 21 (S20 to S21)
  49.5   50.5           empty (S21 to S19)
  50.5   70.5   n-18    move 20 (S19 to S20)
  70.5   71.5           empty (S20 to S18)
  71.5   91.5   n-17    move 19 (S18 to S19)
  91.5   92.5           empty (S19 to S17)
  92.5   112.5  n-16    move 18 (S17 to S18)
  112.5  113.5          empty (S18 to S16)
  113.5  133.5  n-15    move 17 (S16 to S17)
  133.5  134.5          empty (S17 to S15)
  134.5  154.5  n-14    move 16 (S15 to S16)
  154.5  155.5          empty (S16 to S14)
  155.5  175.5  n-13    move 15 (S14 to S15)
  175.5  176.5          empty (S15 to S13)
  176.5  196.5  n-12    move 14 (S13 to S14)
  196.5  197.5          empty (S14 to S12)
  197.5  217.5  n-11    move 13 (S12 to S13)
  217.5  218.5          empty (S13 to S11)
  218.5  238.5  n-10    move 12 (S11 to S12)
  238.5  239.5          empty (S12 to S10)
  239.5  259.5  n-9     move 11 (S10 to S11)
  259.5  260.5          empty (S11 to S9)
  260.5  280.5  n-8     move 10 (S9 to S10)
  280.5  281.5          empty (S10 to S8)
  281.5  301.5  n-7     move 9 (S8 to S9)
  301.5  302.5          empty (S9 to S7)
  302.5  322.5  n-6     move 8 (S7 to S8)
  322.5  323.5          empty (S8 to S6)
  323.5  343.5  n-5     move 7 (S6 to S7)
  343.5  344.5          empty (S7 to S5)
  344.5  364.5  n-4     move 6 (S5 to S6)
  364.5  365.5          empty (S6 to S4)
  365.5  385.5  n-3     move 5 (S4 to S5)
  385.5  386.5          empty (S5 to S3)
  386.5  406.5  n-2     move 4 (S3 to S4)
  406.5  407.5          empty (S4 to S2)
  407.5  427.5  n-1     move 3 (S2 to S3)
  427.5  428.5          empty (S3 to S1)
  428.5  448.5  n       move 2 (S1 to S2)
  448.5  449.5          empty (S2 to S0)
