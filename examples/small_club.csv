id,school,joined,prior,lunch,outcome
p1,Oak,yes,60.1,free,59
p2,Oak,yes,47.4,paid,52
p3,Oak,yes,60.6,free,65
p4,Oak,yes,61.3,free,61
p5,Oak,yes,64.7,free,65
p6,Oak,yes,41.9,paid,50
p7,Oak,yes,58.9,free,62
p8,Oak,yes,81.5,paid,79
p9,Oak,yes,52.3,free,58
p10,Oak,yes,61.1,paid,62
p11,Oak,yes,60.4,free,64
p12,Oak,yes,50.0,paid,54
p13,Oak,yes,54.1,free,56
p14,Oak,yes,61.2,paid,69
p15,Oak,yes,54.2,paid,62
p16,Oak,yes,49.4,paid,56
p17,Oak,yes,53.4,paid,61
p18,Oak,yes,60.9,free,63
p19,Oak,yes,50.9,paid,50
n1,Oak,no,72.8,free,67
n2,Oak,no,66.3,paid,59
n3,Oak,no,67.7,free,69
n4,Oak,no,70.7,paid,70
n5,Oak,no,76.1,paid,71
n6,Oak,no,47.8,free,44
n7,Oak,no,62.6,paid,58
n8,Oak,no,65.4,free,64
n9,Oak,no,58.0,paid,53
n10,Oak,no,38.2,paid,40
n11,Oak,no,61.2,free,54
n12,Oak,no,58.6,paid,51
n13,Oak,no,57.6,paid,56
n14,Oak,no,65.6,paid,53
n15,Oak,no,66.2,paid,59
n16,Oak,no,51.1,paid,60
n17,Oak,no,76.1,free,73
n18,Oak,no,37.9,paid,38
n19,Oak,no,55.9,paid,60
n20,Oak,no,57.6,free,57
n21,Oak,no,67.2,free,57
n22,Oak,no,64.1,free,63
n23,Oak,no,44.2,paid,44
n24,Oak,no,62.1,free,59
n25,Oak,no,47.7,free,47
n26,Oak,no,61.5,paid,54
n27,Oak,no,66.4,free,62
n28,Oak,no,57.8,free,54
n29,Oak,no,49.5,free,54
