Tightening, until no gap is over 0.10 standard deviations (SD), with at least 30 pairs
  round  pairs  out of balance  widest gap
      1      0               3

Participants: 3 of 3 children
  0  paired
  3  unmatched
       3 had no nonparticipant at their school

Backgrounds
                   all     all    gap  paired  paired    gap
                joined  others  in SD  joined  others  in SD
  prior          45.67       -      -       -       -      -  NO VALUES
  lunch = free   66.7%       -      -       -       -      -  NO VALUES
  lunch = paid   33.3%       -      -       -       -      -  NO VALUES

The effect estimate is withheld
  There are too few pairs: 0, and 30 are needed.
