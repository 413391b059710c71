#!/bin/sh
# Runs 100,000 made-up children through the built program, $PROGRAM, first at 100 schools and then
# all at one, and checks the pairs file against the input.
set -eu

for schools in 100 1; do
  # The club adds 4 points, and children with low prior scores are likelier to join it.
  awk -v schools="$schools" 'BEGIN {
    srand(1)
    print "id,school,joined,prior,lunch,outcome"
    for (id = 0; id < 100000; id++) {
      prior = int(40 * (rand() + rand()))
      joined = rand() < 0.5 - prior / 200
      lunch = rand() < 0.4 ? "free" : "paid"
      printf "c%d,s%d,%d,%d,%s,%.1f\n", id, id % schools, joined, prior, lunch,
        prior + 4 * joined + 10 * rand()
    }
  }' > study.csv

  "$PROGRAM" study.csv -n prior -c lunch --pairs pairs.csv > report
  awk '$1 == "Difference:" { difference = $2 } END { exit !(difference > 3.8 && difference < 4.2) }' report ||
    { cat report; exit 1; }

  awk -F, '
    function wrong(why) { print why ": " $0; failed = 1; exit }
    FNR == 1 { next }
    FILENAME == "study.csv" { school[$1] = $2; joined[$1] = $3; participants += $3; next }
    { listed++ }
    seen[$2]++ || ($4 != "" && seen[$4]++) { wrong("a child appears twice") }
    !joined[$2] || ($4 != "" && joined[$4]) { wrong("a child is on the wrong side") }
    $4 != "" && school[$2] != school[$4] { wrong("a pair crosses schools") }
    END {
      if (!failed && listed != participants) { print "a participant is missing"; failed = 1 }
      exit failed
    }
  ' study.csv pairs.csv
done
