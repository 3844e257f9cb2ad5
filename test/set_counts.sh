#!/bin/sh
# Large set counts leave few pallets to choose, so the built program, $PROGRAM, has to be quick.
set -eu

{
  echo 'pallets 60'
  for station in load mill drill wash gauge; do echo "station $station"; done
  printf 'product housing 10/h\nload 1m\nmill 3m\ngauge 1m\n'
  for product in a b c d e f g; do
    printf 'product %s 3/h\nload 1m\ndrill 2m\nwash 2m\n' "$product"
  done
} > eight

cat > expected <<'END'
Circulate 45 pallets, of the 60 available.

Product  Pallets  Target/h  Output/h   Yield  Lead time  With no queues
housing       38     10.00     20.00  100.0%  114.0 min         5.0 min
a              1      3.00      3.56  100.0%   16.9 min         5.0 min
b              1      3.00      3.56  100.0%   16.9 min         5.0 min
c              1      3.00      3.56  100.0%   16.9 min         5.0 min
d              1      3.00      3.56  100.0%   16.9 min         5.0 min
e              1      3.00      3.56  100.0%   16.9 min         5.0 min
f              1      3.00      3.56  100.0%   16.9 min         5.0 min
g              1      3.00      3.56  100.0%   16.9 min         5.0 min

Station  Load at targets  Use with this mix  Pallets here
load               51.7%              74.8%          2.62
mill               50.0%             100.0%         36.29
drill              70.0%              83.0%          2.79
wash               70.0%              83.0%          2.79
gauge              16.7%              33.3%          0.50

Visits per part  housing      a      b      c      d      e      f      g
load               1.000  1.000  1.000  1.000  1.000  1.000  1.000  1.000
mill               1.000      -      -      -      -      -      -      -
drill                  -  1.000  1.000  1.000  1.000  1.000  1.000  1.000
wash                   -  1.000  1.000  1.000  1.000  1.000  1.000  1.000
gauge              1.000      -      -      -      -      -      -      -

The bottleneck is a tie between drill and wash (70.0% load).
If each of those runs more than 35.5% faster, it moves to load (51.7% load).
END
timeout 5 "$PROGRAM" eight --pallets housing=38 > out
diff expected out

# Whichever products have the large counts, and however many do, the rest need a pallet or two each.
# The plan has to come as quickly, and be the one that naming them all gives.
for large in a=60 d=60 g=60 'a=20 g=20' 'c=30 d=9' 'b=8 d=8 f=8'; do
  for machines in 1 2; do
    {
      printf 'pallets 200\nstation load x%s\ndelay rack\n' "$machines"
      for product in a b c d e f g; do
        printf 'product %s 6/h\nload 2s\nrack 5m\n' "$product"
      done
      printf 'product last 6/h\nload 2s\nrack 15m\n'
    } > line

    timeout 20 "$PROGRAM" line $(printf -- '--pallets %s ' $large) > out \
      || { echo "no plan in time for $large, with x$machines"; exit 1; }
    grep -qE '^last +2 ' out
    "$PROGRAM" line $(awk 'NR >= 4 && NR <= 11 { print "--pallets", $1 "=" $2 }' out) | diff - out
  done
done
