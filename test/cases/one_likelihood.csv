id,school,joined,prior,outcome
a,Oak,yes,45,1
b,Oak,yes,57,1
c,Oak,no,46,1
d,Oak,no,48,1
e,Oak,no,50,1
f,Oak,no,60,1
