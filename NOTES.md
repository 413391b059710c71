# Notes

## Rules that must always hold
1. No child appears in two pairs.
2. A pair is one participant and one close nonparticipant from the same school.
3. Every participant is either paired or counted as unmatched, and never both. Nobody with a blank
   background number is in a pair.
4. Outcomes never influence who is paired with whom, even through the order of the rows, and not even
   a blank outcome changes the pairs file. No outcome's value decides which pairs the estimate uses.
5. An estimate uses only pairs that are listed as `paired`. Unless the listed pairs, and those that it
   would use, are each enough and balanced on every background measure, nothing about the outcomes'
   values is shown, even with `--unmatched`.
6. The matching is tightened until it's balanced or too few pairs remain, and no further.
7. An estimate is never shown without how much hidden bias could explain it away.
8. `--pairs` never destroys anything but an earlier list of pairs.
9. `--unmatched` adds one section, and changes nothing else in the report, nor the pairs file or the
   exit code. Each participant is in just one of the two groups that it compares, the one that their
   status in the pairs file gives, and no nonparticipant is in either.
10. No report rests on a category column of more than 50 values.
11. The order of the options never changes the first round's pairs.
12. No file is refused for the heading of a column that isn't used, even if a stray quote there has
    swallowed rows.

## Other rules
Reading the file:
- Spaces around a cell or a heading are dropped. Apart from `joined`, case matters, so "Oak" and "oak"
  are two schools. So does how an accent is encoded, and the ids 007 and 7 are two children.
- A column can have only one use.
- A number is from -1,000,000,000 to 1,000,000,000. `NA` isn't a blank.
- One bad cell, blank id or school, or repeated id refuses the whole file, and no row is skipped.
- A cell's line break is an LF or a CR LF, even at either end of the cell. A CR alone isn't one.
- The message for a number column that's too small names it, and says to rescale it. If several
  category columns have too many values, the message names the first that was given.

Pairing:
- The regression pulls its weights slightly toward 0, so that it always has an answer. The school
  isn't in it.
- Children with a blank number count in the likelihoods and their standard deviation, the totals, the
  table's "all" columns and "is blank" rows, and the plain comparison.
- Equally close pairs go by the hash of the participant's id, and then of the nonparticipant's, so
  renaming children can change pairs. The pair that's made first is dropped last. Distances that
  round to the same 11 digits or so are equal, and children just 0.2 standard deviations apart are
  close.
- A participant with a blank background number has the status `blank_number`. That reason wins over
  the others, and the report lists it first. A participant whose school's nonparticipants all have
  blanks "had no close nonparticipant left".

Balance and tightening:
- The standard deviation in the test of balance is the paired children's own, so that a stray value in
  an unpaired child can't hide a gap. Variances divide by the group's size, and not by one less.
- A number's averages are of the cells that aren't blank. With no pairs, nothing is balanced.
- Equal numbers share the average of their ranks.
- No share of the participants has to be paired, so the report says how many the estimate speaks for.
- `--aim` compares gaps and leans exactly. The first of equal gaps is the first in Backgrounds.

The report:
- The "widest gap" in a table of rounds is of all the measures, so it needn't be the one aimed at. The
  gaps that the report prints are never of ranks.
- The second table of rounds, and the wording about restoring balance, appear only if tightening
  again drops a pair. It drops none unless more than `--min-pairs` pairs have both outcomes.
- The section that `--unmatched` adds comes before any second table of rounds. Its figures are written
  as in Backgrounds, and the larger in size of a row's two averages decides how many places both get.
  The outcome has no "is blank" row.
- An estimate that's called rough may still be called beyond chance.
- Gammas are rounded down. Averages and differences have two places, or more if they're small.

The pairs file:
- It's written even if the estimate is withheld, and then has the last round's pairs. A cell that a
  spreadsheet would run as a formula gets a `'`.
- Its likelihoods are the regression's, even if the backgrounds say nothing about joining. The pull
  can then set them slightly apart if a number has blanks.
- An earlier list's first line has to be exactly the header, so a list that was saved again with CR LF
  or a byte-order mark isn't replaced. Nor is one that can't be read.
- `--pairs` is checked after the analysis, just before it's written. A refusal exits with 2, names
  `--pairs` on standard error, prints no report and changes no file.
- `/dev/stdout` and `/dev/stderr` are written as streams even if they go to a file. So are their
  names in `/dev/fd` and `/proc/self/fd`, and a link straight to one of those. Any other name for the
  report's file is refused.
