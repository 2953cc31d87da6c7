# Baskets visit Rinse twice, and leave where they entered. Times are in seconds.

load   Dock
move   3
soak   Clean 50
move   3
soak   Rinse 30
move   3
soak   Etch 80
move   3
soak   Neutral 40
move   4
soak   Rinse 25
move   5
soak   Seal 55
move   7
unload Dock

empty    Dock  Clean  Rinse  Etch  Neutral  Seal
Dock     0     1      2      3     4        5
Clean    1     0      1      2     3        4
Rinse    2     1      0      1     2        3
Etch     3     2      1      0     1        2
Neutral  4     3      2      1     0        1
Seal     5     4      3      2     1        0
