Tightening, until no gap is over 0.10 standard deviations (SD), with at least 6 pairs
  round  pairs  out of balance  widest gap
      1      8               1       0.036  prior
      2      7               3       0.302  lunch = free
      3      6               0       0.022  prior

Participants: 12 of 32 children
  6  paired
  6  unmatched
       4 had no close nonparticipant left
       2 lost their pair in tightening

Backgrounds
                   all     all     gap  paired  paired    gap
                joined  others   in SD  joined  others  in SD
  prior          51.63   59.37  -0.892   49.97   49.83  0.022  balanced
  lunch = free   75.0%   40.0%   0.757   66.7%   66.7%  0.000  balanced
  lunch = paid   25.0%   60.0%  -0.757   33.3%   33.3%  0.000  balanced

Paired and unmatched participants
                paired  unmatched  gap in SD
  prior          49.97      53.30     -0.591
  lunch = free   66.7%      83.3%     -0.392
  lunch = paid   33.3%      16.7%      0.392
  outcome        54.83      54.50      0.065

Outcome
  Participants average 54.83, and their matches 49.50.
  Difference: +5.33 (95% interval -1.45 to +12.12)
  This speaks for 6 of the 12 participants.
  With fewer than 30 pairs whose outcomes differ, the interval and the hidden bias are only rough.
  A plain comparison of all the children would have said -2.68.

Hidden bias
  Something unmeasured may give one child of a pair gamma times the other's odds of joining.
  The difference could be chance even with no hidden bias.
  No pair goes the other way, so only a bias that decided who joined could cause all of it.
