id,school,joined,prior,lunch,spring
p1,Oak,yes,,paid,46
p2,Elm,yes,41.4,free,
p3,Oak,yes,40.5,free,
p4,Oak,yes,57.2,paid,63
p5,Oak,yes,46.7,free,54
p6,Oak,yes,42.8,free,51
p7,Oak,yes,48.4,paid,54
p8,Oak,yes,30.5,free,38
p9,Oak,yes,52.3,free,60
p10,Oak,yes,60.4,free,65
p11,Oak,yes,53.5,paid,57
p12,Oak,yes,49.0,paid,52
p13,Oak,yes,52.6,paid,60
p14,Oak,yes,57.3,free,64
p15,Oak,yes,43.3,free,54
n1,Oak,no,62.2,paid,55
n2,Oak,no,53.2,free,53
n3,Oak,no,69.7,free,66
n4,Oak,no,76.0,paid,71
n5,Oak,no,44.9,paid,45
n6,Oak,no,52.5,paid,54
n7,Oak,no,65.8,paid,59
n8,Oak,no,54.7,free,57
n9,Oak,no,47.8,free,44
n10,Oak,no,61.6,paid,61
n11,Oak,no,48.6,paid,51
n12,Oak,no,63.9,paid,62
n13,Oak,no,64.1,paid,63
n14,Oak,no,62.2,paid,60
n15,Oak,no,63.9,paid,63
n16,Oak,no,64.7,paid,63
n17,Oak,no,60.9,paid,59
n18,Oak,no,70.7,free,65
n19,Oak,no,49.6,paid,50
n20,Oak,no,40.8,free,45
n21,Oak,no,40.6,paid,45
n22,Oak,no,60.5,paid,59
