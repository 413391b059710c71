# Notes

## Open questions about the spec
- Should a heading that may have swallowed rows be refused? A stray quote that opens an unused
  column's heading, and another further down that column, lose the children between. Rule 16 forbids
  refusing that file, so only the cells below the headings are checked.

## Rules that must always hold
1. No child appears in two pairs.
2. A pair is one participant and one close nonparticipant from the same school.
3. Every participant is either paired or counted as unmatched, and never both.
4. Outcomes never influence who is paired with whom, even through the order of the rows.
5. If any background measure is out of balance, or too few pairs remain, nothing about the
   outcomes' values is shown, even with `--unmatched`.
6. The matching is tightened until it's balanced or too few pairs remain, and no further.
7. A difference is never shown without how much hidden bias could explain it away.
8. Nobody with a blank background number is in a pair, and every such participant is counted as
   unmatched.
9. `--pairs` never destroys anything but an earlier list of pairs.
10. No outcome's value decides which pairs the estimate uses, and not even a blank outcome changes
    the pairs file.
11. An estimate uses only pairs listed as `paired`, and those that it uses are enough, and balanced
    among themselves.
12. Each participant is in just one of the two groups that `--unmatched` compares, the one that their
    status in the pairs file gives, and no nonparticipant is in either.
13. `--unmatched` adds its section, and changes nothing else in the report, nor the pairs file or the
    exit code.
14. No report rests on a category column of more than 50 values.
15. The order of the options never changes the first round's pairs.
16. No file is refused for the heading of a column that isn't used.

## Other rules
- "Balanced" means that for every background measure, the paired groups' averages are at most 0.1
  standard deviations apart by default, and neither group's variance in a number is over twice the
  other's. The standard deviation is the paired children's own, so that a stray value in an unpaired
  child can't hide a gap. A number's ranks have to meet the same standard, so that stray values in
  paired children can't either.
- "Too few" is under 30 pairs, unless the user chooses another number. No share of the participants
  has to be paired, so the report says how many the estimate speaks for.
- A child with a blank outcome is paired as usual, or outcomes would choose the pairs. The pair is
  then left out of the estimate, and the pairs that are left have to be enough, and balanced, too.
  With `--aim` they're tightened again, which only chooses pairs for the estimate.
- With `--aim`, each round drops a hundredth of the first round's pairs: those that lean most on the
  first failed test of the unbalanced measure with the widest gap. Gaps and leans are compared
  exactly. Equal gaps go to the first measure in Backgrounds, and equal leans to the farthest pair.
- The "widest gap" in a table of rounds is of all the measures, so it needn't be the one aimed at.
- The second table of rounds, and the wording about restoring balance, appear only if tightening
  again drops a pair. It drops none unless more than `--min-pairs` pairs have both outcomes.
- The section that `--unmatched` adds comes right after Backgrounds, before any second table of
  rounds. Its figures are written as in Backgrounds, and the larger in size of a row's two averages
  decides how many places both get. The outcome has no "is blank" row.
- The outcome's gap in that section is between participants, and isn't an effect. So the hidden bias
  of rule 7 is of the estimate alone.
- The test is approximate. If fewer than 30 pairs have outcomes that differ, the report warns that
  it's rough, but may still say that it's beyond chance.
- Spaces around a cell are dropped. Apart from `joined`, case matters, so "Oak" and "oak" are two
  schools. So does how an accent is encoded, and the ids 007 and 7 are two children.
- A number is from -1,000,000,000 to 1,000,000,000, and is rounded to six places. `NA` isn't a blank.
- A `--number` column is refused, with exit code 2, if it has a cell that isn't 0 and all its numbers
  round to 0. The message names it and says to rescale it. A column of true zeros, a tiny value among
  ordinary ones and tiny outcomes are accepted.
- If several category columns have too many values, the message names the first that was given.
- A cell's line break is an LF or a CR LF, even at either end of the cell. A CR alone isn't one.
- One bad cell, blank id or school, or repeated id refuses the whole file, and no row is skipped.
- A column can have only one use. Headings that differ only by the spaces around them are the same.
- A participant with a blank background number has the status `blank_number`. That reason wins over
  the others, and the report lists it first. A participant whose school's nonparticipants all have
  blanks "had no close nonparticipant left".
- Children with a blank number still count in the likelihoods and their standard deviation, the
  totals, the table's "all" columns and "is blank" rows, and the plain comparison.
- A number's averages are of the cells that aren't blank. With no pairs, nothing is balanced.
- Equal numbers share the average of their ranks. The gaps that the report prints are never of ranks.
- Variances divide by the group's size, and not by one less.
- Equally close pairs go by the hash of the participant's id, and then of the nonparticipant's, so
  renaming children can change pairs. The pair that's made first is dropped last. Distances that
  round to the same 11 digits or so are equal, and children just 0.2 standard deviations apart are
  close.
- The regression pulls its weights slightly toward 0, so that it always has an answer. The school
  isn't in it.
- The backgrounds say nothing about joining only if the averages are exactly equal. The pairs file
  still has the regression's likelihoods, which its pull can set slightly apart if a number has
  blanks.
- Gammas are rounded down. Averages and differences have two places, or more if they're small.
- `--pairs` is written even if the estimate is withheld, and then has the last round's pairs. A cell
  that a spreadsheet would run as a formula gets a `'`.
- A file counts as a list of pairs by its first line alone, whatever follows. That has to be exactly
  the header, so a list that was saved again with CR LF or a byte-order mark isn't replaced. Nor is
  one that can't be read.
- `--pairs` is checked after the analysis, just before it's written. A refusal exits with 2, names
  `--pairs` on standard error, prints no report and changes no file.
- `/dev/stdout` and `/dev/stderr` are written as streams even if they go to a file. So are their
  names in `/dev/fd` and `/proc/self/fd`, and a link straight to one of those. Any other name for the
  report's file is refused.
