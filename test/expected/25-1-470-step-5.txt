Shortest cycle: 584
Cycle to set: 585

Chosen soaks:
  Soak  Tank  Least  Most   Chosen
  1     S1    470    587.5  532
  2     S2    470    587.5  533
  3     S3    470    587.5  533
  4     S4    470    587.5  533
  5     S5    470    587.5  533
  6     S6    470    587.5  533
  7     S7    470    587.5  533
  8     S8    470    587.5  533
  9     S9    470    587.5  533
  10    S10   470    587.5  533
  11    S11   470    587.5  533
  12    S12   470    587.5  533
  13    S13   470    587.5  533
  14    S14   470    587.5  533
  15    S15   470    587.5  533
  16    S16   470    587.5  533
  17    S17   470    587.5  533
  18    S18   470    587.5  533
  19    S19   470    587.5  533
  20    S20   470    587.5  533

The hoist repeats this every 585. Basket n enters at 0, and n-1 a cycle before.
  Start  End  Basket  Hoist
  0      25   n       move 1 (S0 to S1)
  25     44           empty (S1 to S20)
  44     69   n-19    move 21 (S20 to S21)
  69     71           empty (S21 to S19)
  71     96   n-18    move 20 (S19 to S20)
  96     98           empty (S20 to S18)
  98     123  n-17    move 19 (S18 to S19)
  123    125          empty (S19 to S17)
  125    150  n-16    move 18 (S17 to S18)
  150    152          empty (S18 to S16)
  152    177  n-15    move 17 (S16 to S17)
  177    179          empty (S17 to S15)
  179    204  n-14    move 16 (S15 to S16)
  204    206          empty (S16 to S14)
  206    231  n-13    move 15 (S14 to S15)
  231    233          empty (S15 to S13)
  233    258  n-12    move 14 (S13 to S14)
  258    260          empty (S14 to S12)
  260    285  n-11    move 13 (S12 to S13)
  285    287          empty (S13 to S11)
  287    312  n-10    move 12 (S11 to S12)
  312    314          empty (S12 to S10)
  314    339  n-9     move 11 (S10 to S11)
  339    341          empty (S11 to S9)
  341    366  n-8     move 10 (S9 to S10)
  366    368          empty (S10 to S8)
  368    393  n-7     move 9 (S8 to S9)
  393    395          empty (S9 to S7)
  395    420  n-6     move 8 (S7 to S8)
  420    422          empty (S8 to S6)
  422    447  n-5     move 7 (S6 to S7)
  447    449          empty (S7 to S5)
  449    474  n-4     move 6 (S5 to S6)
  474    476          empty (S6 to S4)
  476    501  n-3     move 5 (S4 to S5)
  501    503          empty (S5 to S3)
  503    528  n-2     move 4 (S3 to S4)
  528    530          empty (S4 to S2)
  530    555  n-1     move 3 (S2 to S3)
  555    557          empty (S3 to S1)
  557    582  n       move 2 (S1 to S2)
  582    584          empty (S2 to S0)
  584    585          wait at S0
