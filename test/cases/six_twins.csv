id,school,joined,prior,outcome
p1,Oak,yes,40,46
p2,Oak,yes,45,52
p3,Oak,yes,50,54
p4,Oak,yes,55,62
p5,Oak,yes,60,61
p6,Oak,yes,65,70
n1,Oak,no,40,44
n2,Oak,no,45,49
n3,Oak,no,50,53
n4,Oak,no,55,58
n5,Oak,no,60,62
n6,Oak,no,65,67
n7,Oak,no,80,82
