Tightening, until no gap is over 0.10 standard deviations (SD), with at least 30 pairs
  round  pairs  out of balance  widest gap
      1      2               1       0.059  prior

Participants: 4 of 7 children
  2  paired
  2  unmatched
       1 had no nonparticipant at their school
       1 had no close nonparticipant left

Backgrounds
            all     all     gap  paired  paired     gap
         joined  others   in SD  joined  others   in SD
  prior   42.85   57.57  -1.504   51.00   51.35  -0.059  RANKS DIFFER

Paired and unmatched participants
           paired  unmatched  gap in SD
  prior     51.00      34.70      3.270
  outcome       -          -          -

The effect estimate is withheld
  There are too few pairs: 2, and 30 are needed.
