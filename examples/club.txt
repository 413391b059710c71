Tightening, until no gap is over 0.10 standard deviations (SD), with at least 30 pairs
  round  pairs  out of balance  widest gap
      1    149               0       0.054  lunch = free

Participants: 178 of 600 children
  149  paired
   29  unmatched
         29 had no close nonparticipant left

Backgrounds
                        all     all     gap  paired  paired     gap
                     joined  others   in SD  joined  others   in SD
  prior_score         55.84   64.95  -0.740   58.87   59.46  -0.051  balanced
  absences             3.94    4.94  -0.188    3.94    3.88   0.012  balanced
  absences is blank    1.7%    3.3%  -0.105    2.0%    1.3%   0.052  balanced
  grade = 4           33.1%   34.8%  -0.036   33.6%   32.2%   0.029  balanced
  grade = 5           34.3%   31.3%   0.064   33.6%   32.9%   0.014  balanced
  grade = 6           32.6%   33.9%  -0.028   32.9%   34.9%  -0.043  balanced
  lunch = free        54.5%   36.5%   0.368   47.7%   50.3%  -0.054  balanced
  lunch = paid        45.5%   63.5%  -0.368   52.3%   49.7%   0.054  balanced

Outcome
  Participants average 61.08, and their matches 56.15.
  Difference: +4.93 (95% interval +3.46 to +6.40)
  This speaks for 149 of the 178 participants.
  A plain comparison of all the children would have said -3.50.

Hidden bias
  Something unmeasured may give one child of a pair gamma times the other's odds of joining.
  The difference could be chance with a gamma of 2.37 or more.
  A gamma of 3.85 could account for all of it.
