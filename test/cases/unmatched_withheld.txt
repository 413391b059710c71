Tightening, until no gap is over 0.10 standard deviations (SD), with at least 30 pairs
  round  pairs  out of balance  widest gap
      1      6               0

Participants: 7 of 14 children
  6  paired
  1  unmatched
       1 had no nonparticipant at their school

Backgrounds
            all     all     gap  paired  paired    gap
         joined  others   in SD  joined  others  in SD
  prior   49.29   56.43  -0.604   52.50   52.50  0.000  balanced

Paired and unmatched participants
           paired  unmatched  gap in SD
  prior     52.50      30.00      3.726
  outcome       -          -          -

The effect estimate is withheld
  There are too few pairs: 6, and 30 are needed.
