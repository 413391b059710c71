# Reviews

## 2027-01-07, at a2405cf
Two bugs, both minor. Neither was seen to break rules 1 to 13, or to show an unbalanced estimate.

### Bugs
**1. Equally close children aren't chosen by their ids, so the order of the options can decide
whether there's an estimate.**

    head -200 examples/club.csv | tmp/main - -n prior_score -c lunch -c grade
    head -200 examples/club.csv | tmp/main - -n prior_score -c grade -c lunch

- Right: the same pairs and verdict from both. The children and columns are the same, and NOTES.md
  says that ties between equally close children go by a hash of the id.
- Seen: the first shows +5.03 and exits with 0. The second is withheld and exits with 1. In the first
  round c104, who scored 61, gets c016 (58) in one and c058 (64) in the other. All three have the
  same school, grade and lunch. On the whole file, the two give +5.21 and +5.31.
- The smallest case has a participant with a `prior` of 48 and others with 47 and 49 at one school,
  and another with 80 elsewhere. The match was the 49 under all of 40 sets of ids. With every score
  divided by 10, it's the 4.7, whichever of the two ids it has.
- It's common with whole-number scores. In 300 drawn studies of 120 children, multiplying the score
  by 10 changed the pairs file in 202, the exit code in 5, and whether the difference was beyond
  chance in 8. Each answer is about as good as the other, but one study shouldn't have two.

**2. If the groups' averages are exactly equal, children with one likelihood are called not close.**

    printf '%s\n' id,school,joined,prior,outcome a,Oak,yes,45,1 b,Oak,yes,57,1 \
      c,Oak,no,46,1 d,Oak,no,48,1 e,Oak,no,50,1 f,Oak,no,60,1 |
      tmp/main - -n prior --pairs /dev/stdout

- Right: a with c, and b with f. Both groups average 51, so `prior` says nothing about joining, all
  six have the same log odds, and step 2 of the method lets any of them pair.
- Seen: b is `no_close_match`, with a's likelihood of 0.3499, though d, e and f are free. With every
  score multiplied by 10, b gets f.
- Such studies are rare, unless they're made up that way. Of 200 with 32 participants, 64 others and
  equal averages, 66 had a `no_close_match`, and 25 were withheld for too few pairs.

### Gaps for the owner to decide
The first three are each of 100 drawn studies of 600 children, where the club does nothing. All were
called balanced. About 5 should show an effect beyond chance.
- **Should a likely code for "missing" be refused, or warned of?** With 999 for a tenth of the prior
  scores, 54 showed an effect, and none was marked `RANKS DIFFER`. README.md warns of such codes.
- **Should the report warn of a blank category?** With the prior score given as five bands, 14 showed
  an effect, and with 15% of the bands blank at random, 68 did. Only README.md warns of the blanks.
- **Should anything warn that blank outcomes can bias the estimate?** When half of the participants
  who fell over 3 points short of their expected outcome had a blank for it, 35 showed an effect. The
  report says "The rest are still balanced", and README.md has no warning.
- **Should `--unmatched` hide a very small group?** With one unmatched participant, the column is that
  child's own cells, outcome included, and the pairs file gives their id.
- **Is the first line enough to call a file a list of pairs?** After `--pairs /dev/stdout > both`, a
  run with `--pairs both` destroys the saved report. `--pairs out | tee out` also leaves only the
  pairs in `out`. Neither warns.
- **Is six places enough?** A background of 0.0000006 for the others and 0.0000014 for the
  participants is called balanced, and an effect is shown. Outcomes of 0.0000001 and 0.0000004 give
  "Difference: 0.00 (95% interval 0.00 to 0.00)".

### What was tried, and held
- 3,000 drawn studies of up to 250 children, with and without `--aim`, against a separate reading of
  README.md in Python: the likelihoods, pairs, tightening, verdicts, Backgrounds, `--unmatched`, the
  interval and the gammas. They had blanks, ties, stray values, constant columns and shuffled rows.
  The pairs differed in 72, all of which had equally close children (bug 1). Nothing else differed.
- 6,000 runs on 200 to 10,000 children, where the club does nothing. About 5% of the estimates
  were beyond chance, with `--aim` and with outcomes that were blank at random too.
- Files that were empty, doubled, cut short, in UTF-16, or had a byte-order mark, CR LF, repeated
  headings, formulas, control characters or numbers at the limits. Each was read rightly or refused,
  except that a file cut inside its last cell can't be told from a whole one.
- `--pairs` on the input, links, descriptors, pipes and folders, and a full or closed output.
- Speed: a million children at 1,000 schools took 7 s and 460 MB. 100,000 at one school took 12 s
  with four numbers, and 26 s with one number and a column of 4,000 categories.
