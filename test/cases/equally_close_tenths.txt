school,participant,likelihood,match,match_likelihood,status
Oak,c01,0.3886,c06,0.3978,paired
Oak,c04,0.4414,,,no_close_match
Oak,c07,0.4447,c21,0.4542,paired
Oak,c10,0.3298,c18,0.3298,paired
Oak,c13,0.3705,,,no_close_match
Oak,c16,0.2758,c05,0.2682,paired
Oak,c19,0.4319,c20,0.4225,paired
Oak,c22,0.4988,c02,0.4796,paired
Oak,c25,0.2581,c36,0.2656,paired
Oak,c28,0.2230,c03,0.2230,paired
Oak,c31,0.4414,c17,0.4604,paired
Oak,c34,0.2731,c24,0.2809,paired
Tightening, until no gap is over 0.10 standard deviations (SD), with at least 6 pairs
  round  pairs  out of balance  widest gap
      1     10               0       0.046  prior

Participants: 12 of 36 children
  10  paired
   2  unmatched
        2 had no close nonparticipant left

Backgrounds
                   all     all     gap  paired  paired     gap
                joined  others   in SD  joined  others   in SD
  prior           4.97    4.77   0.339    5.00    5.02  -0.046  balanced
  sex = F        58.3%   37.5%   0.426   50.0%   50.0%   0.000  balanced
  sex = M        41.7%   62.5%  -0.426   50.0%   50.0%   0.000  balanced
  lunch = free   33.3%   33.3%   0.000   30.0%   30.0%   0.000  balanced
  lunch = paid   66.7%   66.7%   0.000   70.0%   70.0%   0.000  balanced

Outcome
  Participants average 53.60, and their matches 50.30.
  Difference: +3.30 (95% interval -0.39 to +6.99)
  This speaks for 10 of the 12 participants.
  With fewer than 30 pairs whose outcomes differ, the interval and the hidden bias are only rough.
  A plain comparison of all the children would have said +5.42.

Hidden bias
  Something unmeasured may give one child of a pair gamma times the other's odds of joining.
  The difference could be chance even with no hidden bias.
  A gamma of 5.71 could account for all of it.
