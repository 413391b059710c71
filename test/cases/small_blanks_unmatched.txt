Aimed tightening, until no gap is over 0.10 standard deviations (SD), with at least 6 pairs
  round  pairs  out of balance  widest gap
      1     13               2       0.154  lunch = free
      2     12               1       0.072  prior
      3     11               0       0.048  prior

Participants: 19 of 48 children
  11  paired
   8  unmatched
        6 had no close nonparticipant left
        2 lost their pair in tightening

Backgrounds
                   all     all     gap  paired  paired     gap
                joined  others   in SD  joined  others   in SD
  prior          57.07   59.79  -0.299   57.63   57.85  -0.048  balanced
  lunch = free   47.4%   48.3%  -0.018   54.5%   54.5%   0.000  balanced
  lunch = paid   52.6%   51.7%   0.018   45.5%   45.5%   0.000  balanced

Paired and unmatched participants
                paired  unmatched  gap in SD
  prior          57.63      56.30      0.154
  lunch = free   54.5%      37.5%      0.347
  lunch = paid   45.5%      62.5%     -0.347
  outcome        61.30      59.25      0.293

Aimed tightening again, among the pairs that have both outcomes
  round  pairs  out of balance  widest gap
      1      9               1       0.082  prior
      2      8               2       0.254  lunch = free
      3      7               1       0.054  prior
      4      6               0       0.026  prior

Outcome
  Participants average 60.33, and their matches 57.83.
  Difference: +2.50 (95% interval -7.88 to +12.88)
  This speaks for 6 of the 19 participants.
  It leaves out 2 pairs with a blank outcome, and 3 more to restore balance.
  With fewer than 30 pairs whose outcomes differ, the interval and the hidden bias are only rough.
  A plain comparison of all the children would have said +3.39.

Hidden bias
  Something unmeasured may give one child of a pair gamma times the other's odds of joining.
  The difference could be chance even with no hidden bias.
  A gamma of 2.25 could account for all of it.
