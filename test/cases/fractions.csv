id,school,joined,prior,outcome
p1,Oak,yes,,
p2,Oak,yes,,
p3,Oak,yes,0.0671,0.072
p4,Oak,yes,0.0559,0.057
p5,Oak,yes,0.0513,0.057
p6,Oak,yes,0.0409,0.043
p7,Oak,yes,0.0470,0.049
p8,Oak,yes,0.0557,0.053
n1,Oak,no,0.0564,0.058
n2,Oak,no,0.0585,0.054
n3,Oak,no,0.0639,0.056
n4,Oak,no,0.0618,0.059
n5,Oak,no,0.0459,0.043
n6,Oak,no,0.0578,0.057
n7,Oak,no,0.0718,0.068
n8,Oak,no,0.0513,0.049
n9,Oak,no,0.0731,0.072
n10,Oak,no,0.0439,0.047
n11,Oak,no,0.0523,0.056
n12,Oak,no,0.0609,0.062
n13,Oak,no,0.0659,0.060
n14,Oak,no,0.0638,0.060
n15,Oak,no,0.0636,0.057
n16,Oak,no,0.0565,0.050
n17,Oak,no,0.0709,0.065
n18,Oak,no,0.0613,0.061
n19,Oak,no,0.0522,0.047
n20,Oak,no,0.0617,0.061
