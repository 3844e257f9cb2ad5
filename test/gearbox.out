Circulate 8 pallets, of the 40 available.

Product  Pallets  Target/h  Output/h   Yield  Lead time  With no queues
housing        4     10.00     10.69   97.7%   21.9 min         8.9 min
shaft          4     12.00     12.92  100.0%   18.6 min         8.5 min

Station   Load at targets  Use with this mix  Pallets here
load                32.1%              34.4%          0.51
mill                89.7%              96.1%          4.18
lathe               63.2%              68.0%          1.28
gauge               50.1%              53.7%          1.06
bench               14.0%              14.9%          0.17
conveyor                -                  -          0.80

Visits per part  housing  shaft
load               1.000  1.000
mill               1.136  1.053
lathe                  -  1.053
gauge              1.136  1.053
bench              0.136      -
conveyor           1.000  1.000

The bottleneck is mill (89.7% load).
If mill runs more than 42.1% faster, it moves to lathe (63.2% load).
