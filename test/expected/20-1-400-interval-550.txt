An interval of 550 is forbidden.
No choice of soaks permits it. With every soak at its least:
Baskets 1 and 14 enter 13 cycles apart, at 0 and 7150.
  Basket 1: move 18 (S17 to S18) from 7140 to 7160
  Basket 14: move 1 (S0 to S1) from 7150 to 7170
The hoist would have to carry both at once.
