id,school,note,joined,prior,outcome,note
a,Oak,,yes,45,52,
b,Oak,"Left early,
then came back",yes,57,63,
c,Oak,,no,45.5,47,"one, two, three, four, five, six, seven"
d,Oak,new,no,57.2,58,
e,Oak,,no,70,69,
f,Oak,,yes,31,40,
g,Elm,,yes,38.4,43,
