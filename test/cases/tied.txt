Aimed tightening, until no gap is over 0.25 standard deviations (SD), with at least 6 pairs
  round  pairs  out of balance  widest gap
      1      7               4       0.302  sex = F
      2      6               0       0.020  prior

Participants: 13 of 30 children
  6  paired
  7  unmatched
       6 had no close nonparticipant left
       1 lost their pair in tightening

Backgrounds
                   all     all     gap  paired  paired     gap
                joined  others   in SD  joined  others   in SD
  prior          64.05   61.01   0.361   62.08   62.27  -0.020  balanced
  sex = F        46.2%   52.9%  -0.136   33.3%   33.3%   0.000  balanced
  sex = M        53.8%   47.1%   0.136   66.7%   66.7%   0.000  balanced
  lunch = free   46.2%   52.9%  -0.136   33.3%   33.3%   0.000  balanced
  lunch = paid   53.8%   47.1%   0.136   66.7%   66.7%   0.000  balanced

Outcome
  Participants average 61.67, and their matches 59.33.
  Difference: +2.33 (95% interval -8.85 to +13.51)
  This speaks for 6 of the 13 participants.
  With fewer than 30 pairs whose outcomes differ, the interval and the hidden bias are only rough.
  A plain comparison of all the children would have said +5.81.

Hidden bias
  Something unmeasured may give one child of a pair gamma times the other's odds of joining.
  The difference could be chance even with no hidden bias.
  A gamma of 1.87 could account for all of it.
