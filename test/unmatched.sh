#!/bin/sh
# Runs 100,000 made-up children in 50 areas, the most allowed, through the built program, $PROGRAM,
# with --unmatched, and checks the outcome's row against the pairs file.
set -eu

awk 'BEGIN {
  srand(1)
  print "id,school,joined,area,outcome"
  for (id = 0; id < 100000; id++) {
    printf "c%d,s%d,%d,%d,%d\n", id, id % 1000, rand() < 0.4, id % 50, id % 50 + 10 * rand()
  }
}' > study.csv

# A run takes a second or two.
timeout 40 "$PROGRAM" study.csv -c area --unmatched --pairs pairs.csv > report
timeout 40 "$PROGRAM" study.csv -c area --pairs usual.csv > usual
cmp pairs.csv usual.csv
sed '/^Paired and unmatched participants$/,/^$/d' report | cmp - usual

awk -F, '
  function is_near(shown, average) { return shown - average < 0.0051 && average - shown < 0.0051 }
  FNR == 1 { next }
  FILENAME == "study.csv" { outcome[$1] = $5; next }
  FILENAME == "pairs.csv" { is_paired = $6 == "paired"; total[is_paired] += outcome[$2]; count[is_paired]++ }
  FILENAME == "report" && split($0, cells, " ") == 4 && cells[1] == "outcome" {
    agrees = is_near(cells[2], total[1] / count[1]) && is_near(cells[3], total[0] / count[0])
  }
  END { exit !agrees }
' study.csv pairs.csv report || { tail -20 report; exit 1; }
