id,school,joined,prior,lunch,outcome
p1,Oak,yes,53.7,paid,54
p2,Oak,yes,58.5,free,65
p3,Oak,yes,61.1,paid,61
p4,Oak,yes,39.3,paid,42
p5,Oak,yes,68.1,paid,74
p6,Oak,yes,45.9,free,51
n1,Oak,no,41.8,paid,49
n2,Oak,no,58.1,paid,57
n3,Oak,no,57.0,paid,54
n4,Oak,no,47.6,paid,49
n5,Oak,no,55.1,paid,57
n6,Oak,no,57.3,free,55
n7,Oak,no,46.4,free,46
n8,Oak,no,59.0,paid,60
n9,Oak,no,63.7,paid,60
n10,Oak,no,50.8,free,54
n11,Oak,no,64.2,free,62
n12,Oak,no,67.7,free,61
n13,Oak,no,64.5,free,67
n14,Oak,no,62.0,free,54
n15,Oak,no,65.7,paid,68
n16,Oak,no,55.7,free,56
n17,Oak,no,54.1,free,55
n18,Oak,no,46.7,free,51
n19,Oak,no,48.0,paid,51
n20,Oak,no,59.8,paid,61
