Tightening, until no gap is over 0.10 standard deviations (SD), with at least 6 pairs
  round  pairs  out of balance  widest gap
      1      6               1

Participants: 6 of 12 children
  6  paired
  0  unmatched

Backgrounds
            all     all    gap  paired  paired    gap
         joined  others  in SD  joined  others  in SD
  prior   50.17   50.17  0.000   50.17   50.17  0.000  SPREADS DIFFER

The effect estimate is withheld
  Tighter matching would leave too few pairs, and these are still out of balance:
    prior
