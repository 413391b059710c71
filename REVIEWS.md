# Reviews

Bugs 1, 2 and 5 below have been fixed. The studies of bugs 3 and 4 are now refused, and so is the file
with ditto marks. The other gaps are still for the owner to decide.

## 2027-01-07, at a2405cf
Two bugs, both minor. Neither was seen to break rules 1 to 13, or to show an unbalanced estimate.

### Bugs
**1. Equally close children aren't chosen by their ids, so the order of the options can decide
whether there's an estimate.**

    head -200 examples/club.csv | tmp/main - -n prior_score -c lunch -c grade
    head -200 examples/club.csv | tmp/main - -n prior_score -c grade -c lunch

- Right: the same pairs and verdict from both. The children and columns are the same, and NOTES.md
  says that ties between equally close children go by a hash of the id.
- Seen: the first shows +5.03 and exits with 0. The second is withheld and exits with 1. In the first
  round c104, who scored 61, gets c016 (58) in one and c058 (64) in the other. All three have the
  same school, grade and lunch. On the whole file, the two give +5.21 and +5.31.
- The smallest case has a participant with a `prior` of 48 and others with 47 and 49 at one school,
  and another with 80 elsewhere. The match was the 49 under all of 40 sets of ids. With every score
  divided by 10, it's the 4.7, whichever of the two ids it has.
- It's common with whole-number scores. In 300 drawn studies of 120 children, multiplying the score
  by 10 changed the pairs file in 202, the exit code in 5, and whether the difference was beyond
  chance in 8. Each answer is about as good as the other, but one study shouldn't have two.

**2. If the groups' averages are exactly equal, children with one likelihood are called not close.**

    printf '%s\n' id,school,joined,prior,outcome a,Oak,yes,45,1 b,Oak,yes,57,1 \
      c,Oak,no,46,1 d,Oak,no,48,1 e,Oak,no,50,1 f,Oak,no,60,1 |
      tmp/main - -n prior --pairs /dev/stdout

- Right: a with c, and b with f. Both groups average 51, so `prior` says nothing about joining, all
  six have the same log odds, and step 2 of the method lets any of them pair.
- Seen: b is `no_close_match`, with a's likelihood of 0.3499, though d, e and f are free. With every
  score multiplied by 10, b gets f.
- Such studies are rare, unless they're made up that way. Of 200 with 32 participants, 64 others and
  equal averages, 66 had a `no_close_match`, and 25 were withheld for too few pairs.

### Gaps for the owner to decide
The first three are each of 100 drawn studies of 600 children, where the club does nothing. All were
called balanced. About 5 should show an effect beyond chance.
- **Should a likely code for "missing" be refused, or warned of?** With 999 for a tenth of the prior
  scores, 54 showed an effect, and none was marked `RANKS DIFFER`. README.md warns of such codes.
- **Should the report warn of a blank category?** With the prior score given as five bands, 14 showed
  an effect, and with 15% of the bands blank at random, 68 did. Only README.md warns of the blanks.
- **Should anything warn that blank outcomes can bias the estimate?** When half of the participants
  who fell over 3 points short of their expected outcome had a blank for it, 35 showed an effect. The
  report says "The rest are still balanced", and README.md has no warning.
- **Should `--unmatched` hide a very small group?** With one unmatched participant, the column is that
  child's own cells, outcome included, and the pairs file gives their id.
- **Is the first line enough to call a file a list of pairs?** After `--pairs /dev/stdout > both`, a
  run with `--pairs both` destroys the saved report. `--pairs out | tee out` also leaves only the
  pairs in `out`. Neither warns.
- **Is six places enough?** A background of 0.0000006 for the others and 0.0000014 for the
  participants is called balanced, and an effect is shown. Outcomes of 0.0000001 and 0.0000004 give
  "Difference: 0.00 (95% interval 0.00 to 0.00)".

### What was tried, and held
- 3,000 drawn studies of up to 250 children, with and without `--aim`, against a separate reading of
  README.md in Python: the likelihoods, pairs, tightening, verdicts, Backgrounds, `--unmatched`, the
  interval and the gammas. They had blanks, ties, stray values, constant columns and shuffled rows.
  The pairs differed in 72, all of which had equally close children (bug 1). Nothing else differed.
- 6,000 runs on 200 to 10,000 children, where the club does nothing. About 5% of the estimates
  were beyond chance, with `--aim` and with outcomes that were blank at random too.
- Files that were empty, doubled, cut short, in UTF-16, or had a byte-order mark, CR LF, repeated
  headings, formulas, control characters or numbers at the limits. Each was read rightly or refused,
  except that a file cut inside its last cell can't be told from a whole one.
- `--pairs` on the input, links, descriptors, pipes and folders, and a full or closed output.
- Speed: a million children at 1,000 schools took 7 s and 460 MB. 100,000 at one school took 12 s
  with four numbers, and 26 s with one number and a column of 4,000 categories.

## 2027-01-07, a second look, at cf3dd28
Three more bugs, of which the first can mislead a funder. None was seen to break rules 1 to 13. The
code hasn't changed since the review above, so its bugs and questions still stand.

### Bugs
**3. With a category of many values, `--aim` gives an effect to a club that does nothing.**

Here a child's area and prior score affect both joining and the outcome, and both are named.

    cat > tmp/area.py <<'END'
    import math, random, sys
    r = random.Random(int(sys.argv[1])); q = [r.gauss(0, 10) for _ in range(300)]
    print("id,school,joined,prior,area,outcome")
    for i in range(3000):
        a, x = r.randrange(300), r.gauss(0, 10)
        joined = r.random() < 1 / (1 + math.exp(0.8 + q[a] / 10 + x / 20))
        outcome = round(50 + q[a] + x / 2 + r.gauss(0, 5))
        print(i, i % 10, int(joined), round(50 + x), a, outcome, sep=",")
    END
    python3 tmp/area.py 3 | tmp/main - -n prior -c area --aim

- Right: an effect beyond chance for about 5 seeds in 100, or else no estimate, or a warning.
  README.md says that `--aim` "doesn't give an effect to a club that does nothing". It warns of the
  gaps that balance permits only "with many thousands of pairs", and these have about 700.
- Seen: all 300 areas are `balanced`, and the difference is -1.45 (-2.22 to -0.68), up to a gamma of
  1.18. Of seeds 1 to 100, **89 show an effect with `--aim`, and 7 without**. Gammas reach 1.49.
- Like studies with 120 areas gave 48 with `--aim` and 8 without. With 600 children they were fine.
- Some need no `--aim`: 35 in 100 if each of the 300 is within one school, as a class is, and 92 with
  9,000 children in 1,500 areas.
- Nothing suggests that the program strays from README.md's method, so a cure may need the owner.

**4. Two categories of many values take over a minute together, and a second each.**

    python3 -c 'import random; r = random.Random(1).randrange
    print("id,school,joined,prior,family,postcode,outcome")
    for i in range(100000):
        print(i, i % 200, int(r(10) < 3), r(100), r(60000), r(20000), r(100), sep=",")' > tmp/many.csv
    time tmp/main tmp/many.csv -n prior -c family -c postcode

- Right: a few seconds. README.md gives about 5 for as many children and schools with nine columns.
- Seen: 72 s, and 1 s with either `-c` alone. 30,000 children in the same proportions took 10 s.
- It's rare. With 2,000 postcodes, 4,000 families, or one postcode for each family, it took 3 s or less.

**5. A file is refused if two columns that aren't used have the same heading.**

    sed '1s/$/,note,note/; 2,$s/$/,,/' examples/club.csv | tmp/main - -n prior_score

- Right: the same report as without them. NOTES.md says that "columns that aren't named are ignored".
- Seen: "line 1: two columns have the same name", which doesn't say which, and exit code 2. Two blank
  headings are accepted. It's minor, since nothing wrong is shown.

### Gaps for the owner to decide
- **Should balance cover columns in combination, or README.md warn that it doesn't?** Say that low
  scorers with free lunches are sent to the club, that high scorers with paid lunches choose it, and
  that the score counts half as much toward the outcome for the first group. Of 100 such studies of 600
  children, where the club does nothing, all were called balanced and 30 showed an effect, with gammas
  up to 1.82. With score × lunch added as a number column, 9 did.
- **Should a cell that holds what look like whole rows be warned of?** Add a `note` column to
  examples/club.csv, with a ditto mark (`"`) on lines 11 and 201. That's valid CSV for one long note,
  so 190 children vanish, and +5.18 becomes +4.61. The only sign is "120 of 410 children".
- **Should README.md say that one number column can be slow too?** It says that time can grow with the
  square of a school's size with several. With one score to four places, and half of the children
  joining, one school of 125,000 took 4 s, of 250,000 took 19 s, and of 500,000 took 67 s.

### What was tried, and held
- Studies of 600 and 3,000 children where the club does nothing, 100 of each kind, with and without
  `--aim`: up to 15 numbers, correlated ones, U-shaped joining, joining that differs by school, 50
  categories, and skewed or yes-or-no outcomes. At most 11 in 100 showed an effect.
- 12,000 small studies of extreme, constant and barely differing numbers. None panicked or printed
  `NaN` or `-0.00`, and no interval contradicted its gamma. Differences agreed with exact sums over the
  pairs file (not checked after a second tightening). Negating the outcomes changed no pair or gamma.
- Stray quotes and CRs, ragged and blank rows, a whole study inside a cell, 22 ways to write a number,
  25 odd options, line numbers in errors, and standard input that was closed or partly read.
- `--pairs` with 80 runs at once, a write that fails partway, a private file, a dangling link, and
  ids that differ only by a `'`.
- Speed with 200 number columns, 200 category columns, a different category for each child, and a
  column that gives away who joined. Each took under 4 s, for 20,000 or 100,000 children.
