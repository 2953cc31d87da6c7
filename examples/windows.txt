# The line of rinse.txt, with two soaks that may run longer. Times are in seconds.

load   In
move   6
soak   Degrease 30 to 40
move   6
soak   Etch 20
move   6
soak   Rinse 45 to 60
move   6
unload Out

# Empty travel, from the row's station to the column's.
empty     In  Degrease  Etch  Rinse  Out
In        0   2         4     6      8
Degrease  2   0         2     4      6
Etch      4   2         0     2      4
Rinse     6   4         2     0      2
Out       8   6         4     2      0
