Aimed tightening, until no gap is over 0.10 standard deviations (SD), with at least 6 pairs
  round  pairs  out of balance  widest gap
      1     13               2       0.154  lunch = free
      2     12               1       0.072  prior
      3     11               0       0.048  prior

Participants: 19 of 48 children
  11  paired
   8  unmatched
        6 had no close nonparticipant left
        2 lost their pair in tightening

Backgrounds
                   all     all     gap  paired  paired     gap
                joined  others   in SD  joined  others   in SD
  prior          57.07   59.79  -0.299   57.63   57.85  -0.048  balanced
  lunch = free   47.4%   48.3%  -0.018   54.5%   54.5%   0.000  balanced
  lunch = paid   52.6%   51.7%   0.018   45.5%   45.5%   0.000  balanced

Outcome
  Participants average 61.27, and their matches 56.73.
  Difference: +4.55 (95% interval -0.21 to +9.30)
  This speaks for 11 of the 19 participants.
  With fewer than 30 pairs whose outcomes differ, the interval and the hidden bias are only rough.
  A plain comparison of all the children would have said +3.52.

Hidden bias
  Something unmeasured may give one child of a pair gamma times the other's odds of joining.
  The difference could be chance even with no hidden bias.
  A gamma of 5.16 could account for all of it.
