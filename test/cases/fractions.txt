Tightening, until no gap is over 0.25 standard deviations (SD), with at least 6 pairs
  round  pairs  out of balance  widest gap
      1      6               0       0.043  prior

Participants: 8 of 28 children
  6  paired
  2  unmatched
       2 had a blank background number

Backgrounds
                     all     all     gap  paired  paired     gap
                  joined  others   in SD  joined  others   in SD
  prior            0.053   0.060  -0.841   0.053   0.053  -0.043  balanced
  prior is blank   25.0%    0.0%   0.816    0.0%    0.0%   0.000  balanced

Paired and unmatched participants
                  paired  unmatched  gap in SD
  prior            0.053          -          -
  prior is blank    0.0%     100.0%  -Infinity
  outcome          0.055          -          -

Outcome
  Participants average 0.0552, and their matches 0.0512.
  Difference: +0.0040 (95% interval -0.0032 to +0.0112)
  This speaks for 6 of the 8 participants.
  With fewer than 30 pairs whose outcomes differ, the interval and the hidden bias are only rough.
  A plain comparison of all the children would have said -0.0019.

Hidden bias
  Something unmeasured may give one child of a pair gamma times the other's odds of joining.
  The difference could be chance even with no hidden bias.
  A gamma of 5.80 could account for all of it.
