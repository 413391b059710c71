Tightening, until no gap is over 0.10 standard deviations (SD), with at least 7 pairs
  round  pairs  out of balance  widest gap
      1      6               0

Participants: 7 of 15 children
  6  paired
  1  unmatched
       1 had a blank background number

Backgrounds
                     all     all     gap  paired  paired    gap
                  joined  others   in SD  joined  others  in SD
  prior            52.50   56.43  -0.368   52.50   52.50  0.000  balanced
  prior is blank   14.3%   12.5%   0.052    0.0%    0.0%  0.000  balanced

The effect estimate is withheld
  There are too few pairs: 6, and 7 are needed.
