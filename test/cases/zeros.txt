Tightening, until no gap is over 0.10 standard deviations (SD), with at least 6 pairs
  round  pairs  out of balance  widest gap
      1      6               0

Participants: 6 of 13 children
  6  paired
  0  unmatched

Backgrounds
            all     all     gap  paired  paired    gap
         joined  others   in SD  joined  others  in SD
  z        0.25    0.64  -0.368    0.25    0.25  0.000  balanced
  moves    0.00    0.00   0.000    0.00    0.00  0.000  balanced

Outcome
  Participants average 57.50, and their matches 55.50.
  Difference: +2.00 (95% interval -0.18 to +4.18)
  This speaks for 6 of the 6 participants.
  With fewer than 30 pairs whose outcomes differ, the interval and the hidden bias are only rough.
  A plain comparison of all the children would have said -1.79.

Hidden bias
  Something unmeasured may give one child of a pair gamma times the other's odds of joining.
  The difference could be chance even with no hidden bias.
  A gamma of 13.00 could account for all of it.
