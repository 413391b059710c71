id,school,joined,prior,lunch,sex,outcome
c01,Oak,yes,4.9,free,F,49
c02,Oak,no,5.3,paid,F,54
c03,Oak,no,4.1,paid,M,37
c04,Oak,yes,4.9,paid,F,53
c05,Oak,no,5.3,free,M,54
c06,Oak,no,5.0,free,F,53
c07,Oak,yes,5.5,free,F,55
c08,Oak,no,3.6,paid,F,35
c09,Oak,no,3.7,paid,M,41
c10,Oak,yes,5.5,paid,M,57
c11,Oak,no,4.4,paid,M,40
c12,Oak,no,6.1,paid,F,62
c13,Oak,yes,4.7,free,F,51
c14,Oak,no,4.2,free,M,46
c15,Oak,no,5.5,free,M,52
c16,Oak,yes,5.4,free,M,61
c17,Oak,no,5.1,paid,F,51
c18,Oak,no,5.5,paid,M,57
c19,Oak,yes,4.8,paid,F,56
c20,Oak,no,4.7,paid,F,45
c21,Oak,no,5.6,free,F,58
c22,Oak,yes,5.5,paid,F,59
c23,Oak,no,4.5,paid,F,47
c24,Oak,no,4.9,paid,M,48
c25,Oak,yes,4.6,paid,M,50
c26,Oak,no,4.0,paid,M,38
c27,Oak,no,5.7,free,M,57
c28,Oak,yes,4.1,paid,M,46
c29,Oak,no,4.2,paid,M,38
c30,Oak,no,4.5,paid,M,45
c31,Oak,yes,4.9,paid,F,54
c32,Oak,no,4.3,paid,M,47
c33,Oak,no,5.8,free,F,62
c34,Oak,yes,4.8,paid,M,49
c35,Oak,no,3.8,free,M,37
c36,Oak,no,4.7,paid,M,46
