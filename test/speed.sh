#!/bin/sh
# Runs large studies of awkward shapes through the built program, $PROGRAM. Each takes a second or
# two, and would take minutes if the time grew with the square of its size.
set -eu

# Makes 150,000 children, who are spread evenly over this many schools and kinds of background.
# A fourth argument is the exit code to expect, in place of 0.
expect_quick() {
  schools=$1
  kinds=$2
  awk -v schools="$schools" -v kinds="$kinds" 'BEGIN {
    srand(1)
    print "id,school,joined,kind,outcome"
    for (id = 0; id < 150000; id++) {
      printf "c%d,s%d,%d,%d,%d\n", id, id % schools, rand() < 0.4, id % kinds, 10 * rand()
    }
  }' > study.csv

  code=0
  timeout 40 "$PROGRAM" study.csv "$3" kind > report 2> err || code=$?
  [ "$code" = "${4:-0}" ] ||
    { echo "$schools schools, $kinds kinds, $3: exit code $code: $(cat err)"; exit 1; }
}

for kinds in 1 2 5 50; do
  expect_quick 1 "$kinds" --category
  expect_quick 1 "$kinds" --number
done

# With this many kinds, each is at just one school, as a classroom is. That's too many for a
# category.
for kinds in 1000 10000 30000; do
  expect_quick 1000 "$kinds" --category 2
  expect_quick 1000 "$kinds" --number
done

# Each participant is midway between two others, so the scores say nothing and everyone is close.
awk 'BEGIN {
  srand(1)
  print "id,school,joined,score,outcome"
  for (id = 0; id < 50000; id++) {
    score = int(1e7 * rand())
    apart = int(1000 * rand())
    printf "a%d,s,1,%d,1\nb%d,s,0,%d,1\nc%d,s,0,%d,1\n", id, score, id, score + apart, id, score - apart
  }
}' > study.csv

timeout 40 "$PROGRAM" study.csv -n score > report || { echo "equal averages: exit code $?"; exit 1; }
grep -q '^ *50,000  paired$' report || { cat report; exit 1; }
