#!/bin/sh
# Runs the built program, $PROGRAM, on large factories whose answers can be worked out by hand.
set -eu

# With n pallets, 12 equal machines are busy for n / (n + 11) of the time. Each of four products
# needs 22.5% of that time, which 25 / 111 reaches and 24 / 107 doesn't. That's 4.6 million mixes.
{
  echo "pallets 500"
  for machine in $(seq 12); do echo "station m$machine"; done
  for product in a b c d; do
    echo "product $product 13.5/h"
    for machine in $(seq 12); do echo "m$machine 1m"; done
  done
} > wide
"$PROGRAM" wide > out
grep -q '^Circulate 100 pallets' out
test "$(grep -cE '^[abcd] +25 +13\.50 +13\.51 ' out)" = 4

# Each of 1,000 steps of 3.564 s is repeated for 1% of parts, which makes exactly an hour.
{
  printf 'pallets 5\nstation mill\nproduct long 1/h\n'
  for step in $(seq 999); do echo "s$step at mill 3.564s -> 1% s$step, s$((step + 1))"; done
  echo "s1000 at mill 3.564s -> 1% s1000, done"
} > long
code=0
"$PROGRAM" long 2> err || code=$?
test "$code" = 1
grep -qF 'would load mill to 100.0% of capacity' err

"$PROGRAM" long --speed-up mill=0.0000001% > out
grep -q '^Circulate 1 pallet,' out

# Three like products make what one would. For one product on this line, exact fractions give
# 59.739 parts an hour with 59 pallets, and 59.771 with 60.
{
  printf 'pallets 200\nstation mill x20\nstation wash x8\nstation load x2\nstation gauge\n'
  echo 'delay conveyor'
  for product in a b c; do
    printf 'product %s 19.92/h\nload 90s\nmill 20m\nwash 7m\nconveyor 5m\ngauge 45s\n' "$product"
  done
} > side_by_side
timeout 20 "$PROGRAM" side_by_side > out
grep -q '^Circulate 60 pallets' out
test "$(grep -cE '^[abc] +20 +19\.92 +19\.92 ' out)" = 3

# No product is tried with more than its set count, or this refusal would take days. With 20 pallets
# each, the products get 20 / 91 of the time, which is 97.7% of the 22.5% that they need.
sed 's/^pallets 500/pallets 3000/' wide > spare
code=0
timeout 60 "$PROGRAM" spare --pallets a=20 --pallets b=20 --pallets d=20 2> err || code=$?
test "$code" = 1
grep -qF '20 for c (97.7% of target)' err
