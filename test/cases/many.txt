Aimed tightening, until no gap is over 0.00 standard deviations (SD), with at least 96 pairs
  round  pairs  out of balance  widest gap
      1    103               1       0.019  prior
      2    101               1       0.017  prior
      3     99               1       0.015  prior
      4     97               1       0.014  prior
      5     96               1       0.013  prior

Participants: 103 of 206 children
  96  paired
   7  unmatched
        7 lost their pair in tightening

Backgrounds
            all     all    gap  paired  paired    gap
         joined  others  in SD  joined  others  in SD
  prior   61.80   61.59  0.019   61.91   61.76  0.013  AVERAGES DIFFER

The effect estimate is withheld
  Tighter matching would leave too few pairs, and these are still out of balance:
    prior
