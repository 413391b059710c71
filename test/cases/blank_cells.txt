school,participant,likelihood,match,match_likelihood,status
Ash,p6,0.8500,,,no_close_match
Elm,p4,0.9674,,,blank_number
Elm,p5,0.4813,,,alone_at_school
Oak,p1,0.5888,n1,0.5888,paired
Oak,p2,0.5240,n2,0.5240,paired
Oak,p3,0.3649,,,blank_number
Tightening, until no gap is over 0.10 standard deviations (SD), with at least 30 pairs
  round  pairs  out of balance  widest gap
      1      2               0

Participants: 6 of 11 children
  2  paired
  4  unmatched
       2 had a blank background number
       1 had no nonparticipant at their school
       1 had no close nonparticipant left

Backgrounds
                        all     all     gap  paired  paired    gap
                     joined  others   in SD  joined  others  in SD
  prior               50.00   53.00  -0.303   45.00   45.00  0.000  balanced
  prior is blank      16.7%    0.0%   0.632    0.0%    0.0%  0.000  balanced
  absences             3.00    2.33   0.378    3.50    3.50  0.000  balanced
  absences is blank   16.7%   40.0%  -0.536    0.0%    0.0%  0.000  balanced
  iep is blank        83.3%   80.0%   0.086   50.0%   50.0%  0.000  balanced
  iep = Y             16.7%   20.0%  -0.086   50.0%   50.0%  0.000  balanced

The effect estimate is withheld
  There are too few pairs: 2, and 30 are needed.
