id,school,joined,prior,lunch,sex,outcome
p1,Oak,yes,66.6,free,F,65
p2,Oak,yes,55.1,free,M,62
p3,Oak,yes,64.3,free,F,63
p4,Oak,yes,65.4,paid,M,61
p5,Oak,yes,52.6,free,M,62
p6,Oak,yes,62.1,free,F,58
p7,Oak,yes,46.8,paid,M,45
p8,Oak,yes,68.5,free,M,72
p9,Oak,yes,75.5,paid,F,69
p10,Oak,yes,70.6,paid,F,69
p11,Oak,yes,69.7,paid,M,71
p12,Oak,yes,65.1,paid,F,71
p13,Oak,yes,70.3,paid,M,70
n1,Oak,no,54.0,free,F,50
n2,Oak,no,56.7,free,F,56
n3,Oak,no,59.5,free,M,62
n4,Oak,no,75.5,free,F,69
n5,Oak,no,73.1,free,M,67
n6,Oak,no,54.0,paid,M,56
n7,Oak,no,59.4,free,F,54
n8,Oak,no,59.7,paid,M,62
n9,Oak,no,47.8,paid,M,53
n10,Oak,no,65.9,free,M,61
n11,Oak,no,85.1,paid,F,74
n12,Oak,no,56.8,paid,F,55
n13,Oak,no,60.3,paid,M,53
n14,Oak,no,62.9,paid,F,58
n15,Oak,no,53.7,free,F,53
n16,Oak,no,57.7,paid,M,58
n17,Oak,no,55.1,free,F,56
