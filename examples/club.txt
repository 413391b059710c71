Tightening, until no gap is over 0.10 standard deviations (SD), with at least 30 pairs
  round  pairs  out of balance  widest gap
      1    146               0       0.043  grade = 6

Participants: 178 of 600 children
  146  paired
   32  unmatched
         3 had a blank background number
         29 had no close nonparticipant left

Backgrounds
                        all     all     gap  paired  paired     gap
                     joined  others   in SD  joined  others   in SD
  prior_score         55.84   64.95  -0.740   58.91   59.40  -0.042  balanced
  absences             3.94    4.94  -0.188    3.94    3.82   0.024  balanced
  absences is blank    1.7%    3.3%  -0.105    0.0%    0.0%   0.000  balanced
  grade = 4           33.1%   34.8%  -0.036   32.9%   32.2%   0.015  balanced
  grade = 5           34.3%   31.3%   0.064   33.6%   32.2%   0.029  balanced
  grade = 6           32.6%   33.9%  -0.028   33.6%   35.6%  -0.043  balanced
  lunch = free        54.5%   36.5%   0.368   47.3%   49.3%  -0.041  balanced
  lunch = paid        45.5%   63.5%  -0.368   52.7%   50.7%   0.041  balanced

Outcome
  Participants average 61.18, and their matches 55.99.
  Difference: +5.19 (95% interval +3.73 to +6.65)
  This speaks for 146 of the 178 participants.
  A plain comparison of all the children would have said -3.50.

Hidden bias
  Something unmeasured may give one child of a pair gamma times the other's odds of joining.
  The difference could be chance with a gamma of 2.59 or more.
  A gamma of 4.29 could account for all of it.
