Shortest cycle: 449.5
Cycle to set: 480

Chosen soaks:
  Soak  Tank  Least  Most   Chosen
  1     S1    350    437.5  437
  2     S2    350    437.5  437.5
  3     S3    350    437.5  437.5
  4     S4    350    437.5  437.5
  5     S5    350    437.5  437.5
  6     S6    350    437.5  437.5
  7     S7    350    437.5  437.5
  8     S8    350    437.5  437.5
  9     S9    350    437.5  437.5
  10    S10   350    437.5  437.5
  11    S11   350    437.5  437.5
  12    S12   350    437.5  437.5
  13    S13   350    437.5  437.5
  14    S14   350    437.5  437.5
  15    S15   350    437.5  437.5
  16    S16   350    437.5  437.5
  17    S17   350    437.5  437.5
  18    S18   350    437.5  437.5
  19    S19   350    437.5  437.5
  20    S20   350    437.5  437.5

The hoist repeats this every 480. Basket n enters at 0, and n-1 a cycle before.
  Start  End    Basket  Hoist
  0      20     n       move 1 (S0 to S1)
  20     29.5           empty (S1 to S20)
  29.5   49.5   n-19    move 21 (S20 to S21)
  49.5   50.5           empty (S21 to S19)
  50.5   52             wait at S19
  52     72     n-18    move 20 (S19 to S20)
  72     73             empty (S20 to S18)
  73     74.5           wait at S18
  74.5   94.5   n-17    move 19 (S18 to S19)
  94.5   95.5           empty (S19 to S17)
  95.5   97             wait at S17
  97     117    n-16    move 18 (S17 to S18)
  117    118            empty (S18 to S16)
  118    119.5          wait at S16
  119.5  139.5  n-15    move 17 (S16 to S17)
  139.5  140.5          empty (S17 to S15)
  140.5  142            wait at S15
  142    162    n-14    move 16 (S15 to S16)
  162    163            empty (S16 to S14)
  163    164.5          wait at S14
  164.5  184.5  n-13    move 15 (S14 to S15)
  184.5  185.5          empty (S15 to S13)
  185.5  187            wait at S13
  187    207    n-12    move 14 (S13 to S14)
  207    208            empty (S14 to S12)
  208    209.5          wait at S12
  209.5  229.5  n-11    move 13 (S12 to S13)
  229.5  230.5          empty (S13 to S11)
  230.5  232            wait at S11
  232    252    n-10    move 12 (S11 to S12)
  252    253            empty (S12 to S10)
  253    254.5          wait at S10
  254.5  274.5  n-9     move 11 (S10 to S11)
  274.5  275.5          empty (S11 to S9)
  275.5  277            wait at S9
  277    297    n-8     move 10 (S9 to S10)
  297    298            empty (S10 to S8)
  298    299.5          wait at S8
  299.5  319.5  n-7     move 9 (S8 to S9)
  319.5  320.5          empty (S9 to S7)
  320.5  322            wait at S7
  322    342    n-6     move 8 (S7 to S8)
  342    343            empty (S8 to S6)
  343    344.5          wait at S6
  344.5  364.5  n-5     move 7 (S6 to S7)
  364.5  365.5          empty (S7 to S5)
  365.5  367            wait at S5
  367    387    n-4     move 6 (S5 to S6)
  387    388            empty (S6 to S4)
  388    389.5          wait at S4
  389.5  409.5  n-3     move 5 (S4 to S5)
  409.5  410.5          empty (S5 to S3)
  410.5  412            wait at S3
  412    432    n-2     move 4 (S3 to S4)
  432    433            empty (S4 to S2)
  433    434.5          wait at S2
  434.5  454.5  n-1     move 3 (S2 to S3)
  454.5  455.5          empty (S3 to S1)
  455.5  457            wait at S1
  457    477    n       move 2 (S1 to S2)
  477    478            empty (S2 to S0)
  478    480            wait at S0
