id,school,joined,prior,lunch,outcome
p1,Oak,yes,57.6,free,62
p2,Oak,yes,40.1,paid,48
p3,Oak,yes,49.7,free,54
p4,Oak,yes,52.7,free,58
p5,Oak,yes,47.1,free,49
p6,Oak,yes,45.3,free,55
p7,Oak,yes,57.8,free,52
p8,Oak,yes,57.0,paid,57
p9,Oak,yes,61.5,free,60
p10,Oak,yes,49.1,free,53
p11,Oak,yes,53.0,paid,62
p12,Oak,yes,48.7,free,46
n1,Oak,no,53.9,free,54
n2,Oak,no,58.3,paid,62
n3,Oak,no,73.2,paid,69
n4,Oak,no,71.8,free,66
n5,Oak,no,58.7,paid,56
n6,Oak,no,57.0,paid,55
n7,Oak,no,42.5,paid,40
n8,Oak,no,64.4,free,61
n9,Oak,no,53.3,free,53
n10,Oak,no,67.0,free,64
n11,Oak,no,77.3,paid,70
n12,Oak,no,45.5,free,41
n13,Oak,no,41.9,paid,47
n14,Oak,no,70.2,paid,63
n15,Oak,no,75.5,paid,71
n16,Oak,no,49.6,paid,48
n17,Oak,no,60.6,paid,63
n18,Oak,no,45.7,free,49
n19,Oak,no,55.6,free,52
n20,Oak,no,65.4,paid,63
