id,school,joined,z,moves,outcome
p1,Oak,yes,-1,0,46
n1,Oak,no,-1,0.0,44
p2,Oak,yes,-0.5,0,52
n2,Oak,no,-0.5,0.0,49
p3,Oak,yes,1.2e-17,0,54
n3,Oak,no,1.2e-17,0.0,53
p4,Oak,yes,0.5,0,62
n4,Oak,no,0.5,0.0,58
p5,Oak,yes,1,0,61
n5,Oak,no,1,0.0,62
p6,Oak,yes,1.5,0,70
n6,Oak,no,1.5,0.0,67
n7,Oak,no,3,0,82
