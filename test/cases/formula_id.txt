school,participant,likelihood,match,match_likelihood,status
"Oak","'=1+1","0.5673","n1","0.5673","paired"
Oak,p2,0.3618,n2,0.3618,paired
Tightening, until no gap is over 0.10 standard deviations (SD), with at least 30 pairs
  round  pairs  out of balance  widest gap
      1      2               0

Participants: 2 of 5 children
  2  paired
  0  unmatched

Backgrounds
            all     all     gap  paired  paired    gap
         joined  others   in SD  joined  others  in SD
  prior   49.00   57.67  -0.726   49.00   49.00  0.000  balanced

The effect estimate is withheld
  There are too few pairs: 2, and 30 are needed.
