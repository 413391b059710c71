Aimed tightening, until no gap is over 0.10 standard deviations (SD), with at least 8 pairs
  round  pairs  out of balance  widest gap
      1     13               2       0.154  lunch = free
      2     12               1       0.072  prior
      3     11               0       0.048  prior

Participants: 19 of 48 children
  11  paired
   8  unmatched
        6 had no close nonparticipant left
        2 lost their pair in tightening

Backgrounds
                   all     all     gap  paired  paired     gap
                joined  others   in SD  joined  others   in SD
  prior          57.07   59.79  -0.299   57.63   57.85  -0.048  balanced
  lunch = free   47.4%   48.3%  -0.018   54.5%   54.5%   0.000  balanced
  lunch = paid   52.6%   51.7%   0.018   45.5%   45.5%   0.000  balanced

Aimed tightening again, among the pairs that have both outcomes
  round  pairs  out of balance  widest gap
      1      9               1       0.082  prior
      2      8               2       0.254  lunch = free

The effect estimate is withheld
  Too few pairs with both outcomes are left to tighten, and these are still out of balance:
    lunch = free
    lunch = paid
