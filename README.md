# pairup

Children who join a homework club differ from those who don't, so a plain comparison misleads.
`pairup` pairs each participant with a similar nonparticipant at the same school. It shows the
difference in outcomes only if the two groups are balanced, and says how much hidden bias could
explain that difference away. Give it made-up or anonymous rows.

    stet build
    tmp/main examples/club.csv -n prior_score -n absences -c grade -c lunch

The example is made up, with a true effect of +4. Its [report](examples/club.txt) ends:

    Outcome
      Participants average 61.18, and their matches 56.00.
      Difference: +5.18 (95% interval +3.72 to +6.63)
      This speaks for 146 of the 178 participants.
      A plain comparison of all the children would have said -3.50.

    Hidden bias
      Something unmeasured may give one child of a pair gamma times the other's odds of joining.
      The difference could be chance with a gamma of 2.58 or more.
      A gamma of 4.28 could account for all of it.

A gamma near 1 means a fragile result. To see an estimate withheld, and to get the pairs:

    tmp/main examples/club.csv -n prior_score -c lunch --max-gap 0 --min-pairs 140 --pairs tmp/pairs.csv

## Input
A UTF-8 CSV file with a header and a row for each child, or `-` for standard input.

| Option | Column | Cells |
|-|-|-|
| `--id` | `id` by default | different for each child |
| `--school` | `school` by default | any text |
| `--joined` | `joined` by default | yes or no, y or n, true or false, 1 or 0 |
| `--outcome` | `outcome` by default | a number, or blank |
| `-n`, `--number` | a background column, repeatable | a number, or blank |
| `-c`, `--category` | a background column, repeatable | any text, or blank |

Name at least one background column, and only ones that were measured before the club began. Leave a
missing number blank. A code such as 999 is read as a number and spoils the matching, which the
report may then mark with `RANKS DIFFER`.

Numbers are read to six decimal places. A `--number` column is refused if it isn't all 0 but all
rounds to 0, so rescale a column that small.

A child with a blank in any `--number` column is never paired, so a number column with many blanks
costs pairs. A blank `--category` cell is a category of its own, and what it hides is still hidden
bias.

| Option | Meaning |
|-|-|
| `--max-gap SD` | How far apart balanced averages may be: 0 to 0.25 standard deviations, 0.1 by default |
| `--min-pairs N` | The fewest pairs to draw a conclusion from: at least 6, and 30 by default |
| `--pairs FILE` | Writes each participant, with their match or why they have none. It has no outcomes |

`--pairs` replaces a file only if it's empty or begins with the header of a list of pairs, and never
the input or the file that the report is going to. It can also name a pipe, a device or `/dev/stdout`.

The command exits with 0 if the estimate is shown, 1 if it's withheld, 2 for a bad option or input,
and 3 if output couldn't be written.

## Method
1. **Likelihood.** A logistic regression on the backgrounds gives each child's log odds of joining.
2. **Pairs.** Two children may pair if they're at one school, neither has a blank background number,
   and their log odds are within 0.2 standard deviations. The closest pairs, in log odds and
   backgrounds together, are made first.
3. **Balance.** The measures are each number, each category, and whether a number is blank. One is
   balanced if the groups' averages differ by at most `--max-gap` × √(the mean of their variances).
   For a number, neither variance may be over twice the other, and its ranks among the paired
   children have to pass both tests too.
4. **Tightening.** Until every measure is balanced, each round drops the farthest twentieth of the
   first round's pairs. The last try has exactly `--min-pairs`.
5. **Effect.** The average difference within pairs. Its interval and gammas come from Rosenbaum's
   bound on the permutational t-test, two-sided at 5%, with a normal approximation. The report calls
   them rough if fewer than 30 pairs have outcomes that differ.

The interval allows for chance only, and not for the small gaps that balance permits. With many
thousands of pairs those matter more than chance does, so lower `--max-gap`. Nor does it allow for
what a blank category hides.

A million children at 1,000 schools take about 10 seconds and 500 MB. With several number columns,
time can grow up to the square of a school's size: 100,000 children at one school take about 10
seconds with four.

## What's proved
These hold of what the analysis returns, on every run that finishes. The numbers are the rules in
NOTES.md.
- **One pair each (1).** No id is in two pairs, and no id is in the roster twice.
- **Close pairs (2).** Each pair is a participant and a nonparticipant at one school, whose log odds
  are within 0.2 once they're standardized over all the children, in floats. That those log odds are
  the regression's best fit is only tested.
- **Everyone is counted (3).** Every participant's id is in a pair or listed as unmatched, just once,
  and the two counts add up. The reason that's listed is only tested.
- **Outcomes choose no pair (4).** The outcome's column has no other use, and for the same children
  in the same order, the matching is the same whatever their outcomes are.
- **Balance (5).** There's an estimate exactly when there are enough pairs and every measure is
  balanced, both with and without the pairs that lack an outcome. The verdict follows step 3's
  formula on the paired children's own cells, as read to six places, and on their ranks, with no
  more rounding. No column or category lacks a measure.
- **Nothing leaks (5).** Whatever the reason for withholding, the report's text is the same for any
  values of the outcomes. It can depend on which of them are blank.
- **The estimate is of those pairs.** The averages, difference, interval and gammas are worked out
  from just the pairs that have both outcomes and were found balanced, and the difference is the
  average within them. The other formulas, and the plain comparison, are only tested.
- **Close shares.** Among those pairs, the groups' shares in any category differ by at most half of
  `--max-gap`: 5 points at 0.1.
- **Tightening (6).** Each round drops a twentieth of the first round's pairs, rounded up, but leaves
  `--min-pairs`. It stops at the first round that's balanced or has no pair to spare, and keeps that
  round's pairs. That the ones it drops are the farthest is only tested.
- **Hidden bias (7).** A report with an estimate ends with that estimate's section on hidden bias.
  What the section says is only tested.
- **Blank numbers (8).** Nobody with a blank background number is on either side of a pair, and
  every such participant is listed as unmatched.

The command is proved to pass that same analysis and roster to the code that writes the report and
the pairs file. It's also proved to write only to a path that has passed the check on `--pairs`, and
to print no report if that check fails (9). Which files the check refuses is only tested, and it
can't see a change that another program makes in the instant before the write. The proofs assume the
claims of Stet's own libraries.

## What's only tested
Many of these tests draw small studies, with up to four background columns, blank cells and blank
outcomes, and compare the command's output with a plain reading that shares none of its code.
- That a run finishes, without a panic, and that large studies of several shapes are quick.
- Reading the options and the file: that every row becomes one child with that row's cells, and that
  the order of the rows makes no difference. Refusing a number column that's too small to read.
- The likelihoods, against known odds and the equations of the best fit.
- That the closest pairs are made first and none is missed, against a plain search.
- That whatever stray values there are, neither group behind an estimate tends to start higher.
- That scores which are blank at random don't give an effect to a club that does nothing.
- The interval, gammas and plain comparison, against their definitions and studies with a known
  effect. The warning that they're rough, against an exact test on yes-or-no outcomes.
- What `--pairs` may replace, with drawn contents, and with real links, pipes and redirections.
- The exit code, and the text of the report and the pairs file. That includes the reason for
  withholding, each unmatched participant's reason, and that the two agree on the count for each.
