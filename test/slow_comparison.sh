#!/bin/sh
# A nearly full line would take hours to search, but the faster one takes a moment.
set -eu

{
  printf 'pallets 1000\nstation saw\nstation drill\n'
  for product in a b c d e; do printf 'product %s 11.99/h\nsaw 1m\ndrill 1m\n' "$product"; done
} > nearly_full

timeout 60 "$PROGRAM" nearly_full --speed-up saw=50% --speed-up drill=50% > out 2> err &
search=$!
until [ -s err ] || ! kill -0 "$search"; do sleep 0.2; done
kill "$search"
wait "$search" || true

# By the first note of progress, the plan is out, and the note doesn't contradict it.
cat out err
grep -q '^Circulate 5 pallets' out
grep -q "meets the targets at today's speeds" err

# With a machine down, the refusal is instant too, and mustn't wait for today's line.
sed 's/station saw/station saw x2/; s/saw 1m/saw 2m/' nearly_full > two_saws
timeout 60 "$PROGRAM" two_saws --machines saw=1 > down_out 2> down_err &
search=$!
until grep -qs 'still searching' down_err || ! kill -0 "$search"; do sleep 0.2; done
kill "$search"
wait "$search" || true

cat down_out down_err
head -n 1 down_err | grep -q 'would load saw to 199.8% of capacity'
grep -q "meets the targets with today's machines" down_err

# Nor must the refusal of a set count, even after speed-ups alone.
timeout 60 "$PROGRAM" nearly_full --speed-up saw=50% --pallets a=1001 > set_out 2> set_err &
search=$!
until grep -qs 'still searching' set_err || ! kill -0 "$search"; do sleep 0.2; done
kill "$search"
wait "$search" || true

cat set_out set_err
head -n 1 set_err | grep -q 'more than the 1,000 pallets available'
grep -q "meets the targets at today's speeds" set_err
