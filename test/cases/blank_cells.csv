id,school,joined,prior,absences,iep,outcome
p1,Oak,yes,40,2,,46
p2,Oak,yes,50,5,Y,52
p3,Oak,yes,55,,,54
p4,Elm,yes,,3,,62
p5,Elm,yes,60,1,,61
p6,Ash,yes,45,4,,70
n1,Oak,no,40,2,,44
n2,Oak,no,50,5,Y,49
n3,Oak,no,55,,,53
n4,Ash,no,45,,,58
n5,Oak,no,75,0,,77
