#!/bin/sh
# Runs 100,000 made-up children at 200 schools through the built program, $PROGRAM, with --aim. They
# have nine background columns, and 8% of their outcomes are blank, in a way that upsets the balance.
set -eu

# The rounds turn on the very numbers drawn, so they mustn't depend on which awk this is.
awk 'function draw() { seed = seed * 48271 % 2147483647; return seed / 2147483647 }
BEGIN {
  seed = 1
  print "id,school,joined,a,b,c,d,e,f,g,h,i,outcome"
  for (id = 0; id < 100000; id++) {
    prior = 40 * (draw() + draw())
    joined = draw() < 0.6 - prior / 200
    printf "c%d,s%d,%d,%.2f", id, id % 200, joined, prior
    for (column = 0; column < 4; column++) printf ",%.2f", last = 50 * draw()
    for (column = 0; column < 4; column++) printf ",k%d", (column + 2) * draw()
    is_blank = joined ? last > 46 : last < 4
    printf ",%s\n", is_blank ? "" : sprintf("%.1f", prior + 4 * joined + 10 * draw())
  }
}' > study.csv

# A run takes about 3 seconds alone and should take under 10. The limit allows for a busy machine.
run() {
  code=0
  timeout 30 "$PROGRAM" study.csv -n a -n b -n c -n d -n e -c f -c g -c h -c i --aim \
    --max-gap "$1" > report || code=$?
  [ "$code" = "$2" ] || { echo "--max-gap $1: exit code $code"; exit 1; }
}

# This takes every round, down to the fewest pairs allowed.
run 0 1
grep -q '^ *30  paired$' report || { cat report; exit 1; }

run 0.01 0
grep -q 'more to restore balance' report &&
  awk '$1 == "Difference:" { difference = $2 } END { exit !(difference > 3.8 && difference < 4.2) }' report ||
  { cat report; exit 1; }
