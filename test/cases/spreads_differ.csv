id,school,joined,prior,outcome
p1,s1,yes,30,33
n1,s1,no,46,46
p2,s2,yes,39,42
n2,s2,no,48,48
p3,s3,yes,47,50
n3,s3,no,49,49
p4,s4,yes,54,57
n4,s4,no,51,51
p5,s5,yes,62,65
n5,s5,no,52,52
p6,s6,yes,69,72
n6,s6,no,55,55
