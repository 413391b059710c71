school,participant,likelihood,match,match_likelihood,status
Oak,a,0.3499,c,0.3499,paired
Oak,b,0.3499,f,0.3499,paired
Tightening, until no gap is over 0.10 standard deviations (SD), with at least 30 pairs
  round  pairs  out of balance  widest gap
      1      2               1       0.307  prior

Participants: 2 of 6 children
  2  paired
  0  unmatched

Backgrounds
            all     all    gap  paired  paired     gap
         joined  others  in SD  joined  others   in SD
  prior   51.00   51.00  0.000   51.00   53.00  -0.307  AVERAGES DIFFER

The effect estimate is withheld
  There are too few pairs: 2, and 30 are needed.
