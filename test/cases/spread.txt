Aimed tightening, until no gap is over 0.25 standard deviations (SD), with at least 6 pairs
  round  pairs  out of balance  widest gap
      1     11               1       0.259  prior
      2     10               1       0.221  prior
      3      9               1       0.074  prior
      4      8               1       0.039  prior
      5      7               0       0.147  prior

Participants: 13 of 28 children
  7  paired
  6  unmatched
       2 had no close nonparticipant left
       4 lost their pair in tightening

Backgrounds
                   all     all     gap  paired  paired     gap
                joined  others   in SD  joined  others   in SD
  prior          17.46   16.61   0.059   13.80   14.66  -0.147  balanced
  lunch = free   53.8%   66.7%  -0.264   57.1%   57.1%   0.000  balanced
  lunch = paid   46.2%   33.3%   0.264   42.9%   42.9%   0.000  balanced

Outcome
  Participants average 22.71, and their matches 21.86.
  Difference: +0.86 (95% interval -7.67 to +9.39)
  This speaks for 7 of the 13 participants.
  With fewer than 30 pairs whose outcomes differ, the interval and the hidden bias are only rough.
  A plain comparison of all the children would have said +2.46.

Hidden bias
  Something unmeasured may give one child of a pair gamma times the other's odds of joining.
  The difference could be chance even with no hidden bias.
  A gamma of 1.27 could account for all of it.
