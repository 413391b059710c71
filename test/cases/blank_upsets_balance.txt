Tightening, until no gap is over 0.10 standard deviations (SD), with at least 6 pairs
  round  pairs  out of balance  widest gap
      1      8               0

Participants: 8 of 16 children
  8  paired
  0  unmatched

Backgrounds
                   all     all    gap  paired  paired    gap
                joined  others  in SD  joined  others  in SD
  prior          53.50   53.50  0.000   53.50   53.50  0.000  balanced
  lunch = free   50.0%   50.0%  0.000   50.0%   50.0%  0.000  balanced
  lunch = paid   50.0%   50.0%  0.000   50.0%   50.0%  0.000  balanced

The effect estimate is withheld
  Only 7 pairs have both outcomes, and among them these are out of balance:
    lunch = free
    lunch = paid
