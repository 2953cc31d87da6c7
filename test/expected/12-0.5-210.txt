Chosen soaks:
  Soak  Tank  Least  Most   Chosen
  1     S1    210    262.5  256.5
  2     S2    210    262.5  256.5
  3     S3    210    262.5  256.5
  4     S4    210    262.5  256.5
  5     S5    210    262.5  256.5
  6     S6    210    262.5  256.5
  7     S7    210    262.5  256.5
  8     S8    210    262.5  256.5
  9     S9    210    262.5  256.5
  10    S10   210    262.5  256.5
  11    S11   210    262.5  256.5
  12    S12   210    262.5  256.5
  13    S13   210    262.5  256.5
  14    S14   210    262.5  256.5
  15    S15   210    262.5  256.5
  16    S16   210    262.5  256.5
  17    S17   210    262.5  256.5
  18    S18   210    262.5  256.5
  19    S19   210    262.5  256.5
  20    S20   210    262.5  256.5

Permitted intervals with these soaks:
  exactly 281.5
  332 1/26 to 332.125
  352 19/26 to 353.5
  362 5/6 to 362 25/28
  394 3/26 to 396.25
  409.75 to 411 11/26
  432.9 to 434.0625
  441 7/22 to 442 5/6
  452.5 to 454.45
  465 17/22 to 466.125
  473.875 to 475 1/6
  479 11/18 to 480.1
  495.25 to 496 1/14
  512.35 to 524.5
  550.5 to 564.5
  578 3/14 to 578.75
  584 11/12 to 587.3
  599 1/6 to 600.125
  608.375 to 610 13/14
  616 9/14 to 621.5
  631 5/6 to 635.0625
  640.4375 to 640.9
  648.1 to 649 3/14
  655 1/14 to 664.25
  678.75 to 687.5
  693.5 to 694.5
  701.9 to 710 5/6
  721.5 to 725 11/14
  731 13/14 to 734.125
  742.875 to 748.1
  755.7 to 757 5/12
  770 5/14 to 792.5
  819.5 to 846.75
  853 11/12 to 855.3
  863.3 to 868.125
  877.375 to 889.5
  900 5/6 to 908.9
  917.1 to 932.25
  947.75 to 962.5
  970.9 to 978 5/6
  990.5 to 1002.125
  1011.875 to 1016.1
  1024.7 to 1060.5
  1088.5 to 1136.125
  1146.375 to 1157.5
  1169 5/6 to 1200.25
  1216.75 to 1246 5/6
  1259.5 to 1270.125
  1280.875 to 1328.5
  1357.5 to 1425.5
  1438 5/6 to 1468.25
  1485.75 to 1514 5/6
  1528.5 to 1596.5
  1626.5 to 1693.5
  1707 5/6 to 1736.25
  1754.75 to 1782 5/6
  1797.5 to 1864.5
  1895.5 to 2004.25
  2023.75 to 2132.5
  2164.5 to 2272.25
  2292.75 to 2400.5
  2433.5 to 2540.25
  2561.75 to 2668.5
  2702.5 to 2936.5
  2971.5 to 3204.5
  3240.5 to 3472.5
  3509.5 to 3740.5
  3778.5 to 4008.5
  4047.5 to 4276.5
  4316.5 to 4544.5
  4585.5 to 4812.5
  4854.5 to 5080.5
  5123.5 to 5348.5
  5392.5 or more

Shortest cycle: 281.5

The hoist repeats this every 281.5. Basket n enters at 0, and n-1 a cycle before.
  Start  End    Basket  Hoist
  0      12     n       move 1 (S0 to S1)
  12     21.5           empty (S1 to S20)
  21.5   33.5   n-19    move 21 (S20 to S21)
  33.5   34.5           empty (S21 to S19)
  34.5   46.5   n-18    move 20 (S19 to S20)
  46.5   47.5           empty (S20 to S18)
  47.5   59.5   n-17    move 19 (S18 to S19)
  59.5   60.5           empty (S19 to S17)
  60.5   72.5   n-16    move 18 (S17 to S18)
  72.5   73.5           empty (S18 to S16)
  73.5   85.5   n-15    move 17 (S16 to S17)
  85.5   86.5           empty (S17 to S15)
  86.5   98.5   n-14    move 16 (S15 to S16)
  98.5   99.5           empty (S16 to S14)
  99.5   111.5  n-13    move 15 (S14 to S15)
  111.5  112.5          empty (S15 to S13)
  112.5  124.5  n-12    move 14 (S13 to S14)
  124.5  125.5          empty (S14 to S12)
  125.5  137.5  n-11    move 13 (S12 to S13)
  137.5  138.5          empty (S13 to S11)
  138.5  150.5  n-10    move 12 (S11 to S12)
  150.5  151.5          empty (S12 to S10)
  151.5  163.5  n-9     move 11 (S10 to S11)
  163.5  164.5          empty (S11 to S9)
  164.5  176.5  n-8     move 10 (S9 to S10)
  176.5  177.5          empty (S10 to S8)
  177.5  189.5  n-7     move 9 (S8 to S9)
  189.5  190.5          empty (S9 to S7)
  190.5  202.5  n-6     move 8 (S7 to S8)
  202.5  203.5          empty (S8 to S6)
  203.5  215.5  n-5     move 7 (S6 to S7)
  215.5  216.5          empty (S7 to S5)
  216.5  228.5  n-4     move 6 (S5 to S6)
  228.5  229.5          empty (S6 to S4)
  229.5  241.5  n-3     move 5 (S4 to S5)
  241.5  242.5          empty (S5 to S3)
  242.5  254.5  n-2     move 4 (S3 to S4)
  254.5  255.5          empty (S4 to S2)
  255.5  267.5  n-1     move 3 (S2 to S3)
  267.5  268.5          empty (S3 to S1)
  268.5  280.5  n       move 2 (S1 to S2)
  280.5  281.5          empty (S2 to S0)
