Shortest cycle: 281.5
Cycle to set: 282

Chosen soaks:
  Soak  Tank  Least  Most   Chosen
  1     S1    210    262.5  256.5
  2     S2    210    262.5  257
  3     S3    210    262.5  257
  4     S4    210    262.5  257
  5     S5    210    262.5  257
  6     S6    210    262.5  257
  7     S7    210    262.5  257
  8     S8    210    262.5  257
  9     S9    210    262.5  257
  10    S10   210    262.5  257
  11    S11   210    262.5  257
  12    S12   210    262.5  257
  13    S13   210    262.5  257
  14    S14   210    262.5  257
  15    S15   210    262.5  257
  16    S16   210    262.5  257
  17    S17   210    262.5  257
  18    S18   210    262.5  257
  19    S19   210    262.5  257
  20    S20   210    262.5  257

The hoist repeats this every 282. Basket n enters at 0, and n-1 a cycle before.
  Start  End    Basket  Hoist
  0      12     n       move 1 (S0 to S1)
  12     21.5           empty (S1 to S20)
  21.5   33.5   n-19    move 21 (S20 to S21)
  33.5   34.5           empty (S21 to S19)
  34.5   46.5   n-18    move 20 (S19 to S20)
  46.5   47.5           empty (S20 to S18)
  47.5   59.5   n-17    move 19 (S18 to S19)
  59.5   60.5           empty (S19 to S17)
  60.5   72.5   n-16    move 18 (S17 to S18)
  72.5   73.5           empty (S18 to S16)
  73.5   85.5   n-15    move 17 (S16 to S17)
  85.5   86.5           empty (S17 to S15)
  86.5   98.5   n-14    move 16 (S15 to S16)
  98.5   99.5           empty (S16 to S14)
  99.5   111.5  n-13    move 15 (S14 to S15)
  111.5  112.5          empty (S15 to S13)
  112.5  124.5  n-12    move 14 (S13 to S14)
  124.5  125.5          empty (S14 to S12)
  125.5  137.5  n-11    move 13 (S12 to S13)
  137.5  138.5          empty (S13 to S11)
  138.5  150.5  n-10    move 12 (S11 to S12)
  150.5  151.5          empty (S12 to S10)
  151.5  163.5  n-9     move 11 (S10 to S11)
  163.5  164.5          empty (S11 to S9)
  164.5  176.5  n-8     move 10 (S9 to S10)
  176.5  177.5          empty (S10 to S8)
  177.5  189.5  n-7     move 9 (S8 to S9)
  189.5  190.5          empty (S9 to S7)
  190.5  202.5  n-6     move 8 (S7 to S8)
  202.5  203.5          empty (S8 to S6)
  203.5  215.5  n-5     move 7 (S6 to S7)
  215.5  216.5          empty (S7 to S5)
  216.5  228.5  n-4     move 6 (S5 to S6)
  228.5  229.5          empty (S6 to S4)
  229.5  241.5  n-3     move 5 (S4 to S5)
  241.5  242.5          empty (S5 to S3)
  242.5  254.5  n-2     move 4 (S3 to S4)
  254.5  255.5          empty (S4 to S2)
  255.5  267.5  n-1     move 3 (S2 to S3)
  267.5  268.5          empty (S3 to S1)
  268.5  280.5  n       move 2 (S1 to S2)
  280.5  281.5          empty (S2 to S0)
  281.5  282            wait at S0
