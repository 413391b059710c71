id,school,joined,prior,lunch,outcome
p1,s1,yes,41,free,46
n1,s1,no,41,free,44
p2,s2,yes,46,paid,52
n2,s2,no,46,paid,49
p3,s3,yes,50,free,54
n3,s3,no,50,free,53
p4,s4,yes,57,paid,62
n4,s4,no,57,paid,58
p5,s5,yes,60,free,61
n5,s5,no,60,free,62
p6,s6,yes,66,paid,70
n6,s6,no,66,paid,67
p7,s7,yes,52,free,57
n7,s7,no,52,paid,55
p8,s8,yes,56,paid,
n8,s8,no,56,free,56
