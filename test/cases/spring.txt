Tightening, until no gap is over 0.25 standard deviations (SD), with at least 6 pairs
  round  pairs  out of balance  widest gap
      1      8               3       0.254  lunch = free
      2      7               0       0.012  prior

Participants: 15 of 37 children
  7  paired
  8  unmatched
       1 had a blank background number
       1 had no nonparticipant at their school
       5 had no close nonparticipant left
       1 lost their pair in tightening

Backgrounds
                     all     all     gap  paired  paired     gap
                  joined  others   in SD  joined  others   in SD
  prior            48.28   58.13  -1.132   49.54   49.60  -0.012  balanced
  prior is blank    6.7%    0.0%   0.378    0.0%    0.0%   0.000  balanced
  lunch = free     60.0%   27.3%   0.699   57.1%   57.1%   0.000  balanced
  lunch = paid     40.0%   72.7%  -0.699   42.9%   42.9%   0.000  balanced

Paired and unmatched participants
                  paired  unmatched  gap in SD
  prior            49.54      47.01      0.329
  prior is blank    0.0%      12.5%     -0.535
  lunch = free     57.1%      62.5%     -0.109
  lunch = paid     42.9%      37.5%      0.109
  spring           57.33      53.43      0.566

Outcome
  Participants average 57.33, and their matches 51.50.
  Difference: +5.83 (95% interval +2.27 to +9.40)
  This speaks for 6 of the 15 participants.
  It leaves out 1 pair with a blank outcome. The rest are still balanced.
  With fewer than 30 pairs whose outcomes differ, the interval and the hidden bias are only rough.
  A plain comparison of all the children would have said -1.59.

Hidden bias
  Something unmeasured may give one child of a pair gamma times the other's odds of joining.
  The difference could be chance with a gamma of 1.29 or more.
  No pair goes the other way, so only a bias that decided who joined could cause all of it.
