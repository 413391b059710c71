id,school,joined,prior,lunch,sex,outcome
c01,Oak,yes,49,free,F,49
c02,Oak,no,53,paid,F,54
c03,Oak,no,41,paid,M,37
c04,Oak,yes,49,paid,F,53
c05,Oak,no,53,free,M,54
c06,Oak,no,50,free,F,53
c07,Oak,yes,55,free,F,55
c08,Oak,no,36,paid,F,35
c09,Oak,no,37,paid,M,41
c10,Oak,yes,55,paid,M,57
c11,Oak,no,44,paid,M,40
c12,Oak,no,61,paid,F,62
c13,Oak,yes,47,free,F,51
c14,Oak,no,42,free,M,46
c15,Oak,no,55,free,M,52
c16,Oak,yes,54,free,M,61
c17,Oak,no,51,paid,F,51
c18,Oak,no,55,paid,M,57
c19,Oak,yes,48,paid,F,56
c20,Oak,no,47,paid,F,45
c21,Oak,no,56,free,F,58
c22,Oak,yes,55,paid,F,59
c23,Oak,no,45,paid,F,47
c24,Oak,no,49,paid,M,48
c25,Oak,yes,46,paid,M,50
c26,Oak,no,40,paid,M,38
c27,Oak,no,57,free,M,57
c28,Oak,yes,41,paid,M,46
c29,Oak,no,42,paid,M,38
c30,Oak,no,45,paid,M,45
c31,Oak,yes,49,paid,F,54
c32,Oak,no,43,paid,M,47
c33,Oak,no,58,free,F,62
c34,Oak,yes,48,paid,M,49
c35,Oak,no,38,free,M,37
c36,Oak,no,47,paid,M,46
