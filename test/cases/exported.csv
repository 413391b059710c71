Mark,Pupil,Site, In club ,lunch,prior
39,c1,"Oak, East",Yes, paid,42.8
59,c2,Elm,TRUE, free,59.8
67,c3,Elm,NO, free,62.8
68,c4,"Oak, East",False, free,69.2
62,c5,Elm,False,free,61.0
54,c6,Elm,NO,free,48.8
40,c7,Elm,0,paid,40.3
88,c8,Elm,False,free,88.0
46,c9,"Oak, East",Yes, free,55.6
39,c10,"Oak, East",Y,paid,39.3
55,c11,"Oak, East",0,free,55.2
25,c12,"Oak, East",Y, paid,27.5
48,c13,"Oak, East",Yes, free,56.4
65,c14,"Oak, East",TRUE, free,71.4
62,c15,"Oak, East",Yes, paid,66.2
45,c16,Elm,1, free,48.8
61,c17,Elm,1,free,62.8
57,c18,"Oak, East",n, free,57.0
56,c19,Elm,Y, paid,60.4
51,c20,"Oak, East",1, free,59.8
60,c21,Elm,Y,paid,64.5
51,c22,"Oak, East",Yes, paid,57.7
55,c23,"Oak, East",False,free,52.3
44,c24,Elm,0,free,53.4
56,c25,"Oak, East",TRUE,paid,65.0
82,c26,Elm,n, free,79.9
57,c27,"Oak, East",Y, paid,54.2
75,c28,"Oak, East",n,free,79.8
60,c29,"Oak, East",False, free,50.8
53,c30,Elm,1,free,53.7
45,c31,"Oak, East",Y, free,46.2
70,c32,"Oak, East",n,free,76.7
46,c33,"Oak, East",False, paid,45.7
51,c34,Elm,0,free,51.8
59,c35,"Oak, East",NO,paid,57.5
64,c36,Elm,n, free,68.2
51,c37,Elm,NO,free,45.9
57,c38,Elm,NO, paid,57.3
49,c39,"Oak, East",TRUE,free,53.9
75,c40,Elm,NO, paid,75.6
35,c41,"Oak, East",Yes, free,37.2
50,c42,"Oak, East",TRUE,free,53.4
36,c43,"Oak, East",Y,paid,41.2
53,c44,Elm,False, free,51.2
