Tightening, until no gap is over 0.10 standard deviations (SD), with at least 6 pairs
  round  pairs  out of balance  widest gap
      1     13               3       0.279  prior
      2     12               1       0.073  prior
      3     11               1       0.035  prior
      4     10               0       0.007  prior

Participants: 22 of 44 children
  10  paired
  12  unmatched
        9 had no close nonparticipant left
        3 lost their pair in tightening

Backgrounds
                   all     all     gap  paired  paired     gap
                joined  others   in SD  joined  others   in SD
  prior          53.54   60.38  -0.586   56.24   56.29  -0.007  balanced
  lunch = free   54.5%   77.3%  -0.494   80.0%   80.0%   0.000  balanced
  lunch = paid   45.5%   22.7%   0.494   20.0%   20.0%   0.000  balanced

Outcome
  Participants average 51.70, and their matches 56.70.
  Difference: -5.00 (95% interval -9.07 to -0.93)
  This speaks for 10 of the 22 participants.
  With fewer than 30 pairs whose outcomes differ, the interval and the hidden bias are only rough.
  A plain comparison of all the children would have said -11.14.

Hidden bias
  Something unmeasured may give one child of a pair gamma times the other's odds of joining.
  The difference could be chance with a gamma of 1.18 or more.
  A gamma of 6.55 could account for all of it.
