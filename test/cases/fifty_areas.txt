Aimed tightening, until no gap is over 0.10 standard deviations (SD), with at least 30 pairs
  round  pairs  out of balance  widest gap
      1     50               0

Participants: 50 of 100 children
  50  paired
   0  unmatched

Backgrounds
                    all     all    gap  paired  paired    gap
                 joined  others  in SD  joined  others  in SD
  area is blank    2.0%    2.0%  0.000    2.0%    2.0%  0.000  balanced
  area = A01       2.0%    2.0%  0.000    2.0%    2.0%  0.000  balanced
  area = A02       2.0%    2.0%  0.000    2.0%    2.0%  0.000  balanced
  area = A03       2.0%    2.0%  0.000    2.0%    2.0%  0.000  balanced
  area = A04       2.0%    2.0%  0.000    2.0%    2.0%  0.000  balanced
  area = A05       2.0%    2.0%  0.000    2.0%    2.0%  0.000  balanced
  area = A06       2.0%    2.0%  0.000    2.0%    2.0%  0.000  balanced
  area = A07       2.0%    2.0%  0.000    2.0%    2.0%  0.000  balanced
  area = A08       2.0%    2.0%  0.000    2.0%    2.0%  0.000  balanced
  area = A09       2.0%    2.0%  0.000    2.0%    2.0%  0.000  balanced
  area = A10       2.0%    2.0%  0.000    2.0%    2.0%  0.000  balanced
  area = A11       2.0%    2.0%  0.000    2.0%    2.0%  0.000  balanced
  area = A12       2.0%    2.0%  0.000    2.0%    2.0%  0.000  balanced
  area = A13       2.0%    2.0%  0.000    2.0%    2.0%  0.000  balanced
  area = A14       2.0%    2.0%  0.000    2.0%    2.0%  0.000  balanced
  area = A15       2.0%    2.0%  0.000    2.0%    2.0%  0.000  balanced
  area = A16       2.0%    2.0%  0.000    2.0%    2.0%  0.000  balanced
  area = A17       2.0%    2.0%  0.000    2.0%    2.0%  0.000  balanced
  area = A18       2.0%    2.0%  0.000    2.0%    2.0%  0.000  balanced
  area = A19       2.0%    2.0%  0.000    2.0%    2.0%  0.000  balanced
  area = A20       2.0%    2.0%  0.000    2.0%    2.0%  0.000  balanced
  area = A21       2.0%    2.0%  0.000    2.0%    2.0%  0.000  balanced
  area = A22       2.0%    2.0%  0.000    2.0%    2.0%  0.000  balanced
  area = A23       2.0%    2.0%  0.000    2.0%    2.0%  0.000  balanced
  area = A24       2.0%    2.0%  0.000    2.0%    2.0%  0.000  balanced
  area = A25       2.0%    2.0%  0.000    2.0%    2.0%  0.000  balanced
  area = A26       2.0%    2.0%  0.000    2.0%    2.0%  0.000  balanced
  area = A27       2.0%    2.0%  0.000    2.0%    2.0%  0.000  balanced
  area = A28       2.0%    2.0%  0.000    2.0%    2.0%  0.000  balanced
  area = A29       2.0%    2.0%  0.000    2.0%    2.0%  0.000  balanced
  area = A30       2.0%    2.0%  0.000    2.0%    2.0%  0.000  balanced
  area = A31       2.0%    2.0%  0.000    2.0%    2.0%  0.000  balanced
  area = A32       2.0%    2.0%  0.000    2.0%    2.0%  0.000  balanced
  area = A33       2.0%    2.0%  0.000    2.0%    2.0%  0.000  balanced
  area = A34       2.0%    2.0%  0.000    2.0%    2.0%  0.000  balanced
  area = A35       2.0%    2.0%  0.000    2.0%    2.0%  0.000  balanced
  area = A36       2.0%    2.0%  0.000    2.0%    2.0%  0.000  balanced
  area = A37       2.0%    2.0%  0.000    2.0%    2.0%  0.000  balanced
  area = A38       2.0%    2.0%  0.000    2.0%    2.0%  0.000  balanced
  area = A39       2.0%    2.0%  0.000    2.0%    2.0%  0.000  balanced
  area = A40       2.0%    2.0%  0.000    2.0%    2.0%  0.000  balanced
  area = A41       2.0%    2.0%  0.000    2.0%    2.0%  0.000  balanced
  area = A42       2.0%    2.0%  0.000    2.0%    2.0%  0.000  balanced
  area = A43       2.0%    2.0%  0.000    2.0%    2.0%  0.000  balanced
  area = A44       2.0%    2.0%  0.000    2.0%    2.0%  0.000  balanced
  area = A45       2.0%    2.0%  0.000    2.0%    2.0%  0.000  balanced
  area = A46       2.0%    2.0%  0.000    2.0%    2.0%  0.000  balanced
  area = A47       2.0%    2.0%  0.000    2.0%    2.0%  0.000  balanced
  area = A48       2.0%    2.0%  0.000    2.0%    2.0%  0.000  balanced
  area = A49       2.0%    2.0%  0.000    2.0%    2.0%  0.000  balanced

Outcome
  Participants average 55.48, and their matches 53.52.
  Difference: +1.96 (95% interval +0.96 to +2.96)
  This speaks for 50 of the 50 participants.
  A plain comparison of all the children would have said +1.96.

Hidden bias
  Something unmeasured may give one child of a pair gamma times the other's odds of joining.
  The difference could be chance with a gamma of 1.83 or more.
  A gamma of 4.50 could account for all of it.
