Tightening, until no gap is over 0.10 standard deviations (SD), with at least 6 pairs
  round  pairs  out of balance  widest gap
      1      6               0

Participants: 7 of 14 children
  6  paired
  1  unmatched
       1 had no nonparticipant at their school

Backgrounds
                   all     all     gap  paired  paired    gap
                joined  others   in SD  joined  others  in SD
  prior          50.43   57.00  -0.581   53.33   53.33  0.000  balanced
  lunch = free   57.1%   42.9%   0.289   50.0%   50.0%  0.000  balanced
  lunch = paid   42.9%   57.1%  -0.289   50.0%   50.0%  0.000  balanced

Paired and unmatched participants
                paired  unmatched  gap in SD
  prior          53.33      33.00      3.376
  lunch = free   50.0%     100.0%     -1.414
  lunch = paid   50.0%       0.0%      1.414
  outcome            -          -          -

The effect estimate is withheld
  Too few pairs have both outcomes: 5, and 6 are needed.
