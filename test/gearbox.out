Circulate 7 pallets, of the 40 available.

Product  Pallets  Target/h  Output/h   Yield  Lead time  With no queues
housing        3     10.00     10.70   97.7%   16.4 min         8.9 min
shaft          4     12.00     12.04  100.0%   19.9 min         8.5 min

Station   Load at targets  Use with this mix  Pallets here
load                32.1%              33.3%          0.48
mill                89.7%              93.9%          3.47
lathe               63.2%              63.4%          1.13
gauge               50.1%              52.2%          0.98
bench               14.0%              14.9%          0.17
conveyor                -                  -          0.77

Visits per part  housing  shaft
load               1.000  1.000
mill               1.136  1.053
lathe                  -  1.053
gauge              1.136  1.053
bench              0.136      -
conveyor           1.000  1.000

The bottleneck is mill (89.7% load).
If mill runs more than 42.1% faster, it moves to lathe (63.2% load).

Caution: short and long steps share load, mill and gauge.
Outputs and lead times may be off by 10% or more, so leave a margin in the targets.
