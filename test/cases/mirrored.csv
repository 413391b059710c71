id,school,joined,outcome,c0,c1,c2
k946_0,s0,0,1,v0,v1,v5
k946_1,s1,0,1,v5,v0,v0
k946_2,s1,0,1,v1,v0,v0
k946_3,s0,1,1,v4,v1,v3
k946_4,s1,0,1,v5,v1,v2
k946_5,s1,1,1,v0,v4,v5
k946_6,s1,0,1,v0,v5,v0
k946_7,s0,0,1,v3,v1,v3
k946_8,s0,1,1,v4,v5,v0
k946_9,s1,1,1,v5,v5,v5
k946_10,s1,1,1,v3,v3,v0
k946_11,s0,1,1,v3,v1,v2
k946_12,s1,0,1,v0,v1,v2
k946_13,s0,0,1,v3,v3,v4
k946_14,s0,1,1,v2,v4,v1
k946_15,s1,0,1,v2,v1,v0
k946_16,s1,0,1,v5,v4,v2
k946_17,s1,1,1,v4,v0,v0
k946_18,s0,0,1,v4,v1,v0
k946_19,s1,1,1,v1,v4,v5
k946_20,s0,0,1,v2,v4,v2
k946_21,s0,0,1,v0,v5,v4
k946_22,s1,0,1,v4,v4,v3
k946_23,s0,1,1,v1,v1,v3
k946_24,s1,0,1,v2,v4,v2
k946_25,s0,0,1,v1,v1,v5
k946_26,s1,0,1,v5,v0,v0
k946_27,s1,0,1,v0,v0,v0
k946_28,s1,1,1,v4,v1,v3
k946_29,s0,0,1,v5,v1,v2
k946_30,s1,1,1,v1,v4,v5
k946_31,s0,0,1,v1,v5,v0
k946_32,s1,0,1,v3,v1,v3
k946_33,s0,1,1,v4,v5,v0
k946_34,s1,1,1,v5,v5,v5
k946_35,s0,1,1,v3,v3,v0
k946_36,s1,1,1,v3,v1,v2
k946_37,s0,0,1,v1,v1,v2
k946_38,s0,0,1,v3,v3,v4
k946_39,s0,1,1,v2,v4,v1
k946_40,s0,0,1,v2,v1,v0
k946_41,s1,0,1,v5,v4,v2
k946_42,s1,1,1,v4,v0,v0
k946_43,s0,0,1,v4,v1,v0
k946_44,s1,1,1,v0,v4,v5
k946_45,s1,0,1,v2,v4,v2
k946_46,s0,0,1,v1,v5,v4
k946_47,s0,0,1,v4,v4,v3
k946_48,s1,1,1,v0,v1,v3
k946_49,s0,0,1,v2,v4,v2
