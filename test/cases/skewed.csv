id,school,joined,prior,lunch,outcome
p1,Oak,yes,1.7,free,15
p2,Oak,yes,5.2,paid,15
p3,Oak,yes,1.3,paid,20
p4,Oak,yes,19.3,free,37
p5,Oak,yes,8.1,paid,17
p6,Oak,yes,2.0,paid,14
p7,Oak,yes,19.9,free,29
p8,Oak,yes,8.0,free,26
p9,Oak,yes,6.8,free,19
p10,Oak,yes,2.5,paid,15
p11,Oak,yes,5.4,paid,14
p12,Oak,yes,3.4,paid,16
n1,Oak,no,3.1,paid,14
n2,Oak,no,20.6,paid,26
n3,Oak,no,9.7,free,13
n4,Oak,no,10.2,paid,24
n5,Oak,no,7.9,paid,13
n6,Oak,no,5.9,free,9
n7,Oak,no,75.1,free,74
n8,Oak,no,29.2,paid,37
n9,Oak,no,7.7,paid,14
n10,Oak,no,5.5,paid,10
n11,Oak,no,6.2,paid,19
n12,Oak,no,26.2,free,30
n13,Oak,no,11.6,paid,23
n14,Oak,no,13.4,free,20
