An interval of 480 is permitted.

Chosen soaks:
  Soak  Tank  Least  Most  Chosen
  1     S1    360    450   360
  2     S2    360    450   437
  3     S3    360    450   439
  4     S4    360    450   370.5
  5     S5    360    450   439
  6     S6    360    450   439
  7     S7    360    450   370.5
  8     S8    360    450   368.5
  9     S9    360    450   360
  10    S10   360    450   368.5
  11    S11   360    450   439
  12    S12   360    450   439
  13    S13   360    450   370.5
  14    S14   360    450   439
  15    S15   360    450   439
  16    S16   360    450   411.5
  17    S17   360    450   439
  18    S18   360    450   439
  19    S19   360    450   381.5
  20    S20   360    450   439

The hoist repeats this every 480. Basket n enters at 0, and n-1 a cycle before.
  Start  End    Basket  Hoist
  0      20     n       move 1 (S0 to S1)
  20     23.5           empty (S1 to S8)
  23.5   43.5   n-7     move 9 (S8 to S9)
  43.5   48             empty (S9 to S18)
  48     68     n-16    move 19 (S18 to S19)
  68     69             empty (S19 to S17)
  69     89     n-15    move 18 (S17 to S18)
  89     90             empty (S18 to S16)
  90     110    n-14    move 17 (S16 to S17)
  110    115            empty (S17 to S7)
  115    135    n-6     move 8 (S7 to S8)
  135    138.5          empty (S8 to S15)
  138.5  158.5  n-13    move 16 (S15 to S16)
  158.5  159.5          empty (S16 to S14)
  159.5  179.5  n-12    move 15 (S14 to S15)
  179.5  180.5          empty (S15 to S13)
  180.5  200.5  n-11    move 14 (S13 to S14)
  200.5  204.5          empty (S14 to S6)
  204.5  224.5  n-5     move 7 (S6 to S7)
  224.5  225.5          empty (S7 to S5)
  225.5  245.5  n-4     move 6 (S5 to S6)
  245.5  246.5          empty (S6 to S4)
  246.5  266.5  n-3     move 5 (S4 to S5)
  266.5  270            empty (S5 to S12)
  270    290    n-10    move 13 (S12 to S13)
  290    291            empty (S13 to S11)
  291    311    n-9     move 12 (S11 to S12)
  311    312            empty (S12 to S10)
  312    332    n-8     move 11 (S10 to S11)
  332    336            empty (S11 to S3)
  336    356    n-2     move 4 (S3 to S4)
  356    357            empty (S4 to S2)
  357    377    n-1     move 3 (S2 to S3)
  377    378            empty (S3 to S1)
  378    380            wait at S1
  380    400    n       move 2 (S1 to S2)
  400    403.5          empty (S2 to S9)
  403.5  423.5  n-7     move 10 (S9 to S10)
  423.5  428.5          empty (S10 to S20)
  428.5  448.5  n-17    move 21 (S20 to S21)
  448.5  449.5          empty (S21 to S19)
  449.5  469.5  n-16    move 20 (S19 to S20)
  469.5  479.5          empty (S20 to S0)
  479.5  480            wait at S0
