Tightening, until no gap is over 0.10 standard deviations (SD), with at least 6 pairs
  round  pairs  out of balance  widest gap
      1     13               2       0.154  lunch = free
      2     12               2       0.338  lunch = free
      3     11               2       0.183  lunch = free
      4     10               2       0.408  lunch = free
      5      9               3       0.224  lunch = free
      6      8               1       0.094  prior
      7      7               1       0.050  prior
      8      6               1       0.004  prior

Participants: 19 of 48 children
   6  paired
  13  unmatched
        6 had no close nonparticipant left
        7 lost their pair in tightening

Backgrounds
                   all     all     gap  paired  paired    gap
                joined  others   in SD  joined  others  in SD
  prior          57.07   59.79  -0.299   59.65   59.63  0.004  RANKS DIFFER
  lunch = free   47.4%   48.3%  -0.018   66.7%   66.7%  0.000  balanced
  lunch = paid   52.6%   51.7%   0.018   33.3%   33.3%  0.000  balanced

The effect estimate is withheld
  Tighter matching would leave too few pairs, and these are still out of balance:
    prior
