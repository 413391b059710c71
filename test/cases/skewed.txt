Aimed tightening, until no gap is over 0.25 standard deviations (SD), with at least 6 pairs
  round  pairs  out of balance  widest gap
      1      9               1       0.229  lunch = free
      2      8               1       0.098  prior
      3      7               3       0.673  prior
      4      6               0       0.125  prior

Participants: 12 of 26 children
  6  paired
  6  unmatched
       3 had no close nonparticipant left
       3 lost their pair in tightening

Backgrounds
                   all     all     gap  paired  paired     gap
                joined  others   in SD  joined  others   in SD
  prior           6.97   16.59  -0.719    6.15    6.38  -0.125  balanced
  lunch = free   41.7%   35.7%   0.122   33.3%   33.3%   0.000  balanced
  lunch = paid   58.3%   64.3%  -0.122   66.7%   66.7%   0.000  balanced

Outcome
  Participants average 17.83, and their matches 13.00.
  Difference: +4.83 (95% interval -2.49 to +12.16)
  This speaks for 6 of the 12 participants.
  With fewer than 30 pairs whose outcomes differ, the interval and the hidden bias are only rough.
  A plain comparison of all the children would have said -3.54.

Hidden bias
  Something unmeasured may give one child of a pair gamma times the other's odds of joining.
  The difference could be chance even with no hidden bias.
  A gamma of 8.25 could account for all of it.
