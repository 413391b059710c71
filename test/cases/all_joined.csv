id,school,joined,prior,lunch,outcome
p1,Oak,yes,41,free,46
p2,Oak,yes,46,paid,52
p3,Elm,yes,50,free,54
