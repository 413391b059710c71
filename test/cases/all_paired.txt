Tightening, until no gap is over 0.25 standard deviations (SD), with at least 6 pairs
  round  pairs  out of balance  widest gap
      1      6               0       0.009  prior

Participants: 6 of 26 children
  6  paired
  0  unmatched

Backgrounds
                   all     all     gap  paired  paired    gap
                joined  others   in SD  joined  others  in SD
  prior          54.43   56.26  -0.215   54.43   54.35  0.009  balanced
  lunch = free   33.3%   50.0%  -0.343   33.3%   33.3%  0.000  balanced
  lunch = paid   66.7%   50.0%   0.343   66.7%   66.7%  0.000  balanced

Paired and unmatched participants
                paired  unmatched  gap in SD
  prior          54.43          -          -
  lunch = free   33.3%          -          -
  lunch = paid   66.7%          -          -
  outcome        57.83          -          -

Outcome
  Participants average 57.83, and their matches 56.00.
  Difference: +1.83 (95% interval -5.85 to +9.51)
  This speaks for 6 of the 6 participants.
  With fewer than 30 pairs whose outcomes differ, the interval and the hidden bias are only rough.
  A plain comparison of all the children would have said +1.48.

Hidden bias
  Something unmeasured may give one child of a pair gamma times the other's odds of joining.
  The difference could be chance even with no hidden bias.
  A gamma of 2.10 could account for all of it.
