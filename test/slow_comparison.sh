#!/bin/sh
# A nearly full line would take hours to search, but the faster one takes a moment.
set -eu

# Runs the program until its first note of progress, and leaves what it printed in out and err.
run_until_progress() {
  : > err  # The last run's note mustn't end the wait.
  timeout 60 "$PROGRAM" "$@" > out 2> err &
  search=$!
  until grep -q 'still searching' err || ! kill -0 "$search"; do sleep 0.2; done
  kill "$search"
  wait "$search" || true
  cat out err
}

{
  printf 'pallets 1000\nstation saw\nstation drill\n'
  for product in a b c d e; do printf 'product %s 11.99/h\nsaw 1m\ndrill 1m\n' "$product"; done
} > nearly_full

# By the first note of progress, the plan is out, and the note doesn't contradict it.
run_until_progress nearly_full --speed-up saw=50% --speed-up drill=50%
grep -q '^Circulate 5 pallets' out
head -n 1 err | grep -q "meets the targets at today's speeds"

# With a machine down, the refusal is instant too, and mustn't wait for today's line.
sed 's/station saw/station saw x2/; s/saw 1m/saw 2m/' nearly_full > two_saws
run_until_progress two_saws --machines saw=1
head -n 1 err | grep -q 'would load saw to 199.8% of capacity'
grep -q "meets the targets with today's machines" err

# Nor must the refusal of a set count, even after speed-ups alone.
run_until_progress nearly_full --speed-up saw=50% --pallets a=1001
head -n 1 err | grep -q 'more than the 1,000 pallets available'
grep -q "meets the targets at today's speeds" err
