id,school,joined,prior,outcome
=1+1,Oak,yes,40,46
n1,Oak,no,40,44
p2,Oak,yes,58,60
n2,Oak,no,58,57
n3,Oak,no,75,77
