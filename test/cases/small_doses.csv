id,school,joined,dose,outcome
p1,Oak,yes,0.0000004,71
n1,Oak,no,0.0000001,62
p2,Oak,yes,0.0000004,72
n2,Oak,no,0.0000001,64
p3,Oak,yes,0.0000004,73
n3,Oak,no,0.0000001,66
p4,Oak,yes,0.0000004,74
n4,Oak,no,0.0000001,68
p5,Oak,yes,0.0000004,75
n5,Oak,no,0.0000001,70
p6,Oak,yes,0.0000004,76
n6,Oak,no,0.0000001,72
