# pairup

`pairup` is a command that estimates what an after-school club does for the children who join it.
Those children differ from the ones who don't join, so a plain comparison misleads. `pairup` pairs
each participant with a similar nonparticipant at the same school. It shows the difference in their
outcomes only if the two groups are balanced, and says how much hidden bias could explain that
difference away. Give it made-up or anonymous rows.

## Run it
The input is a CSV file with a row for each child. [The example](examples/club.csv) begins like this:

    id,school,joined,prior_score,absences,grade,lunch,outcome
    c001,Alder,no,66,0,5,paid,62
    c002,Alder,no,82,3,4,free,76

From this folder, build the command and run it. Name each background column with `-n` if it holds
numbers, or with `-c` if it holds categories.

    stet build
    tmp/main examples/club.csv -n prior_score -n absences -c grade -c lunch

The example is made up, with a true effect of +4. Its [report](examples/club.txt) shows how many
participants were paired and how alike the two groups are, and then it ends with the estimate:

    Outcome
      Participants average 61.18, and their matches 55.99.
      Difference: +5.19 (95% interval +3.73 to +6.65)
      This speaks for 146 of the 178 participants.
      A plain comparison of all the children would have said -3.50.

    Hidden bias
      Something unmeasured may give one child of a pair gamma times the other's odds of joining.
      The difference could be chance with a gamma of 2.59 or more.
      A gamma of 4.29 could account for all of it.

A gamma near 1 means that the result is fragile. Before you rely on an estimate, read
[What can mislead you](#what-can-mislead-you).

If the groups can't be balanced, or too few pairs remain, the report withholds the estimate and says
why. This run asks for more than the example can give, and also writes the pairs to a file:

    tmp/main examples/club.csv -n prior_score -c lunch --max-gap 0 --min-pairs 140 --pairs tmp/pairs.csv

The command exits with 0 if the estimate is shown, 1 if it's withheld, 2 for a bad option or input,
and 3 if output couldn't be written.

## The input
Give a UTF-8 CSV file with a header, or `-` for standard input. These options name its columns, and
you have to name at least one background column.

| Option | Column | Cells |
|-|-|-|
| `--id` | `id` by default | different for each child |
| `--school` | `school` by default | any text |
| `--joined` | `joined` by default | yes or no, y or n, true or false, 1 or 0 |
| `--outcome` | `outcome` by default | a number, or blank |
| `-n`, `--number` | a background column, repeatable | a number, or blank |
| `-c`, `--category` | a background column, repeatable | any text, or blank, with at most 50 different values |

Other columns are ignored, whatever their headings. A column that's used has to be the only one with
its heading.

Numbers are read to six decimal places. A child with a blank in any `--number` column is never paired,
so a number column with many blanks costs pairs. A blank `--category` cell is a category of its own.

Besides a file with a bad cell, the command refuses these:
- A `--number` column is refused if it isn't all 0 but all rounds to 0. Rescale a column that small.
- A `--category` column is refused if it has more than 50 different values among all the children,
  counting blank as one. Group the values, or give the column as `--school` and pair within each.
  Number columns and schools have no such limit.
- A cell in any column is refused if it has a line break and at least as many commas as there are
  between the headings. Two stray quotes, such as ditto marks, would make such a cell of all the rows
  between them. The message gives the line on which that row begins. Other quoted cells may have
  commas and line breaks.

## Options
| Option | Meaning |
|-|-|
| `--max-gap SD` | How far apart balanced averages may be: 0 to 0.25 standard deviations, 0.1 by default |
| `--min-pairs N` | The fewest pairs to draw a conclusion from: at least 6, and 30 by default |
| `--aim` | Tightens by dropping the pairs that cause the imbalance, and again after leaving out blank outcomes |
| `--unmatched` | Adds a section that compares the unmatched participants with the paired |
| `--pairs FILE` | Writes each participant, with their match or why they have none. It has no outcomes |

`--pairs` replaces a file only if it's empty or begins with the header of a list of pairs, and never
the input or the file that the report is going to. It can also name a pipe, a device or `/dev/stdout`.

## What can mislead you
The estimate can be wrong even though the report calls every measure balanced:
- **Only the columns that you name are balanced.** Name only ones that were measured before the club
  began. Anything that you leave out is hidden bias, and so is whatever a blank category hides.
- **Balance covers each column alone, and not columns in combination.** The groups can have the same
  scores and the same share of free lunches, and still differ in how many children have both a low
  score and a free lunch. If a combination matters, add it as a column of its own.
- **Blank outcomes can bias the estimate,** even though the report says that the rest "are still
  balanced". That's only about their backgrounds. If participants who did badly are likelier to have a
  blank outcome, the club looks better than it is.
- **A rare category is only loosely balanced, above all with `--aim`.** With 40 or 50 areas that
  affected both joining and the outcome, 9 to 18 studies in 100 gave an effect to a club that did
  nothing, where about 5 should.
- **The interval allows for chance only,** and not for the small gaps that balance permits. With many
  thousands of pairs those matter more than chance does, so lower `--max-gap`.

The file may not be read as you meant it:
- **A code for "missing", such as 999, is read as a number** and spoils the matching. The report may
  mark that column with `RANKS DIFFER`, but often won't. Leave a missing number blank.
- **A difference beyond the sixth decimal place is lost,** in a background or in the outcome. Rescale
  a column whose numbers are that close together.
- **A stray quote that opens an unused column's heading can still swallow rows,** down to the next
  quote in that column. Such a file isn't refused, so check the number of children in the report.

A true figure can be misread:
- **The estimate speaks only for the paired participants.** `--unmatched` shows how the rest differ.
- **The outcome's gap under `--unmatched` isn't an effect of the club,** since both groups joined it.
- **Choose whether to use `--aim` before you see an estimate.** The two ways keep different pairs. If
  you run both and report the one that you like better, the outcomes have chosen the pairs after all,
  and the interval and gammas overstate the evidence.

A run can cost you privacy, data or time:
- **With one or two unmatched participants, `--unmatched` can give away those children's own cells,**
  outcomes included, and the pairs file gives their ids.
- **`--pairs` replaces any file that begins with its header, even if a saved report follows.**
  Running with `--pairs /dev/stdout > both` makes such a file.
- **A very large school can be slow, even with one number column,** since the time can grow with the
  square of a school's size. One school of 100,000 children takes about 10 seconds with four number
  columns, and one of 250,000 takes about 15 seconds with one.

## Who went unmatched
The estimate speaks only for paired participants. `--unmatched` adds a section, after Backgrounds,
that shows how the others differ from them:

    tmp/main examples/club.csv -n prior_score -n absences -c grade -c lunch --unmatched

    Paired and unmatched participants
                         paired  unmatched  gap in SD
      prior_score         58.91      41.84      1.740
      absences             3.94       3.97     -0.006
      absences is blank    0.0%       9.4%     -0.455
      grade = 4           32.9%      34.4%     -0.032
      grade = 5           33.6%      37.5%     -0.082
      grade = 6           33.6%      28.1%      0.118
      lunch = free        47.3%      87.5%     -0.950
      lunch = paid        52.7%      12.5%      0.950
      outcome             61.18      43.25      1.695

Here the unmatched began 17 points lower, and far more of them have free lunches. So the estimate
says little about what the club does for the children who start furthest behind.

- The groups are those that the Participants section counts. "Unmatched" covers every reason. A
  participant whose pair is left out of the estimate is still "paired", so the paired average here
  can differ from the one under Outcome.
- An average is of the group's cells that aren't blank.
- The gap is paired less unmatched, over √(the mean of these two groups' variances), so it's positive
  if the paired are higher. It's `Infinity` or `-Infinity` if they differ and neither varies. It has
  no verdict and plays no part in balance, and with few children in a group it may well be chance.
- A figure that can't be given is `-`, and so is a gap that needs it. If the estimate is withheld, so
  is the outcome's row, which is then all `-`.

## Aiming the tightening
Tightening drops the farthest pairs, which often aren't the ones that cause a gap, so a club of
ordinary size may get no estimate. `--aim` drops the pairs that do cause it. This made-up study is
withheld as it stands:

    tmp/main examples/small_club.csv -n prior -c lunch --min-pairs 6

With `--aim` added, it's balanced after losing 2 of its 13 pairs:

    Aimed tightening, until no gap is over 0.10 standard deviations (SD), with at least 6 pairs
      round  pairs  out of balance  widest gap
          1     13               2       0.154  lunch = free
          2     12               1       0.072  prior
          3     11               0       0.048  prior
    ...
      Difference: +4.55 (95% interval -0.21 to +9.30)
      This speaks for 11 of the 19 participants.

## Method
1. **Likelihood.** A logistic regression on the backgrounds gives each child's log odds of joining.
2. **Pairs.** Two children may pair if they're at one school, neither has a blank background number,
   and their log odds are within 0.2 standard deviations. The closest pairs, in log odds and
   backgrounds together, are made first. Equally close pairs go by a hash of the ids, so neither the
   order of the options nor the units change the first round's pairs. If the participants and the
   others have just the same average of every measure, the backgrounds say nothing about joining. Then
   everyone is close in likelihood, and the closest backgrounds pair first.
3. **Balance.** The measures are each number, each category, and whether a number is blank. One is
   balanced if the paired groups' averages differ by at most `--max-gap` × √(the mean of their
   variances). For a number, neither variance may be over twice the other, and its ranks among the
   paired children have to pass both tests too.
4. **Tightening.** Until every measure is balanced, each round drops the farthest twentieth of the
   first round's pairs. The last try has exactly `--min-pairs`.
5. **Effect.** The estimate is the average difference within pairs. Its interval and gammas come from
   Rosenbaum's bound on the permutational t-test, two-sided at 5%, with a normal approximation. The
   report calls them rough if fewer than 30 pairs have outcomes that differ.

With `--aim`, each round of step 4 does this instead:
1. Take the unbalanced measure with the widest gap between averages, or the first of equals.
2. Take the first test that it fails: averages, spreads, the ranks' averages, the ranks' spreads.
3. Score each paired child by their value or rank, or for spreads by its squared distance from their
   own group's average. A pair's lean is the score of its child in the group with the higher total,
   less the other child's.
4. Drop the pairs with the greatest lean, and among equals the farthest: a hundredth of the first
   round's pairs, rounded up, but leaving `--min-pairs`.

A child with a blank outcome is paired as usual, and the pair is then left out of the estimate. The
pairs that are left have to be enough, and balanced, too. `--aim` tightens them again by the same
steps, and shows those rounds in a second table. That only chooses pairs for the estimate, so they're
all still `paired` in the pairs file.

A million children at 1,000 schools take about 10 seconds and 500 MB. `--aim` can take a hundred
rounds, twice over, and 100,000 children at 200 schools, with nine columns, then take about 5 seconds.

## What's proved
The compiler proves that these rules hold on every run that finishes, with or without `--aim`. The
numbers are those of the rules in [NOTES.md](NOTES.md).

They're about the children and options as they were read, and about the results before they're
written out. **Reading the file and the options is only tested. So are the exit code and the text of
the report and the pairs file,** except where a rule below speaks of the report.

These rules are about who is paired:
- **One pair each (1).** No two children have the same id, and no child is in two pairs.
- **Close pairs (2).** Each pair is a participant and a nonparticipant at one school, whose log odds
  of joining are within 0.2 standard deviations, with a billionth of one allowed for rounding. Their
  log odds are exempt only if the two groups' averages are exactly equal on every measure. That the
  log odds are right, that the closest pairs are made first and that no pair is missed are only
  tested.
- **Everyone is counted (3).** Every participant is either in a pair or listed as unmatched, just
  once, and the two counts add up. The reason that's listed is only tested.
- **Blank numbers (3).** Nobody with a blank background number is in a pair, and every such
  participant is listed as unmatched.
- **Outcomes choose no pair (4).** The outcome's column has no other use. For the same children
  in the same order, the pairs are the same whatever the outcomes are, and whichever are blank. That
  the order makes no difference, as when a file is sorted by outcome, is only tested.
- **Tightening (6).** Each round drops a twentieth of the first round's pairs, or with `--aim` a
  hundredth, rounded up, but leaves `--min-pairs`. It stops at the first round that's balanced or has
  no pair to spare, and keeps that round's pairs. The same goes for tightening again. That the ones
  it drops are the farthest, or lean most, is only tested.

These are about the estimate:
- **Which pairs it uses (4, 5).** It uses the pairs that have both outcomes, each once, or with
  `--aim`, what's left when those are tightened again. So a blank outcome can change which are used,
  but an outcome's value can't.
- **Only if balanced (5).** There's an estimate exactly when the pairs are enough and balanced,
  and so are the ones that it would use. Balance is step 3 of the method, for every background column
  and category. It's worked out exactly, from the paired children's cells as read to six places.
- **Few values (10).** No report or estimate rests on a category column of more than 50 values. That
  a file with no such column isn't refused for one is only tested.
- **Close shares.** In the pairs that it uses, the two groups' shares in any category differ by at
  most half of `--max-gap`: 5 percentage points at 0.1.
- **The difference.** It's the average difference within those pairs. The two averages, the interval
  and the gammas come from just those pairs too, but their formulas are only tested. So is the plain
  comparison.

These are about the report and the pairs file, which are both made from those same results:
- **A withheld report hides the outcomes (5).** Its text is the same whatever their values are, with
  or without `--unmatched`. It can depend on which of them are blank.
- **Hidden bias (7).** A report with an estimate ends with that estimate's section on hidden bias.
  What the section says is only tested.
- **Paired and unmatched (9).** Each participant is in just one of the two groups that `--unmatched`
  compares, once, and no nonparticipant is in either. They're the paired and the unmatched of rule 3.
  Each average is of that group's cells that aren't blank. The gaps are only tested.
- **One more section (9).** Given the same results, the report with `--unmatched` is the report
  without it, with that section put in after Backgrounds. That the flag doesn't change the results or
  the pairs file is only tested.
- **`--pairs` is checked first (8).** No file is written unless it has passed a check, and no report
  is printed if the check fails. That the check refuses the right files, and so keeps your data safe,
  is only tested. It can't see a change that another program makes just before the write.

The proofs assume the claims of Stet's own libraries.

## What's only tested
Many of the tests draw small studies, with up to four background columns, blank cells and blank
outcomes, and compare the command's output with a plain reading that shares none of its code. They
check these things, which aren't proved:
- A run finishes without a panic, and large studies of several shapes are quick.
- The options and the file are read rightly. Every row becomes one child with that row's cells, and the
  order of the rows makes no difference. A number column that's too small to read is refused. Two
  stray quotes, in any cells below the header, never lose a child. No file is refused for the heading
  of a column that isn't used (12).
- The likelihoods agree with known odds, and with the equations of the best fit.
- The closest pairs are made first and none is missed, as in a plain search, and equally close ones go
  by the hash. Neither the order of the options (11) nor the units change them.
- `--aim` drops the same pairs as a plain reading in whole numbers does, in both tightenings. It
  rescues small studies, and with no rare category it doesn't give an effect to a club that does
  nothing.
- Whatever stray values there are, neither group behind an estimate tends to start higher.
- Scores that are blank at random don't give an effect to a club that does nothing.
- The interval, gammas and plain comparison agree with their definitions, and with studies whose effect
  is known. The warning that they're rough agrees with an exact test on yes-or-no outcomes.
- Each row that `--unmatched` prints agrees with the statuses in the pairs file, and the flag changes
  nothing else.
- `--pairs` replaces only what it may. That's tried with drawn contents, and with real links, pipes and
  redirections.
- The exit code is right, and so is the text of the report and the pairs file. That includes the reason
  for withholding, each unmatched participant's reason, and the count for each reason in both.

## Working on it
`stet prove` checks the claims, and `stet test --scripts` runs the tests. A run goes from `src/main.stet`
through `study`, which reads the file, to `analysis`, which calls `matching`, and then to `report`.
Each module's tests are beside it. The tests of the whole command are in `src/command/`, with a file
for each feature, and the studies and reports that they use are in `test/cases/`.
