id,school,joined,prior,lunch,outcome
p1,Oak,yes,37.7,paid,36
p2,Oak,yes,14.9,paid,20
p3,Oak,yes,8.9,free,23
p4,Oak,yes,7.5,free,25
p5,Oak,yes,12.1,free,22
p6,Oak,yes,7.9,free,16
p7,Oak,yes,13.8,free,27
p8,Oak,yes,48.1,free,58
p9,Oak,yes,12.5,paid,19
p10,Oak,yes,11.4,paid,13
p11,Oak,yes,16.6,free,26
p12,Oak,yes,10.5,paid,21
p13,Oak,yes,25.1,paid,31
n1,Oak,no,12.2,free,15
n2,Oak,no,6.9,free,19
n3,Oak,no,4.6,paid,18
n4,Oak,no,70.8,free,68
n5,Oak,no,27.4,paid,38
n6,Oak,no,23.2,paid,22
n7,Oak,no,18.2,paid,31
n8,Oak,no,18.5,paid,29
n9,Oak,no,5.6,free,10
n10,Oak,no,3.9,free,14
n11,Oak,no,4.5,free,15
n12,Oak,no,4.6,free,6
n13,Oak,no,18.0,free,27
n14,Oak,no,26.0,free,24
n15,Oak,no,4.8,free,16
