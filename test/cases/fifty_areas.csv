id,school,joined,area,outcome
c1,Oak,yes,,61
c2,Oak,no,  ,60
c3,Oak,yes,A01,71
c4,Oak,no,A01,61
c5,Oak,yes,A02,71
c6,Oak,no,A02,65
c7,Oak,yes,A03,58
c8,Oak,no,A03,58
c9,Oak,yes,A04,46
c10,Oak,no,A04,46
c11,Oak,yes,A05,68
c12,Oak,no,A05,69
c13,Oak,yes,A06,56
c14,Oak,no,A06,56
c15,Oak,yes,A07,41
c16,Oak,no,A07,42
c17,Oak,yes,A08,48
c18,Oak,no,A08,50
c19,Oak,yes,A09,44
c20,Oak,no,A09,43
c21,Oak,yes,A10,64
c22,Oak,no, A10 ,57
c23,Oak,yes,A11,42
c24,Oak,no,A11,40
c25,Oak,yes,A12,47
c26,Oak,no,A12,44
c27,Oak,yes,A13,67
c28,Oak,no,A13,67
c29,Oak,yes,A14,51
c30,Oak,no,A14,54
c31,Oak,yes,A15,69
c32,Oak,no,A15,66
c33,Oak,yes,A16,63
c34,Oak,no,A16,64
c35,Oak,yes,A17,47
c36,Oak,no,A17,50
c37,Oak,yes,A18,53
c38,Oak,no,A18,51
c39,Oak,yes,A19,47
c40,Oak,no,A19,49
c41,Oak,yes,A20,47
c42,Oak,no, A20 ,50
c43,Oak,yes,A21,44
c44,Oak,no,A21,43
c45,Oak,yes,A22,68
c46,Oak,no,A22,69
c47,Oak,yes,A23,65
c48,Oak,no,A23,60
c49,Oak,yes,A24,60
c50,Oak,no,A24,53
c51,Oak,yes,A25,43
c52,Oak,no,A25,37
c53,Oak,yes,A26,66
c54,Oak,no,A26,65
c55,Oak,yes,A27,46
c56,Oak,no,A27,42
c57,Oak,yes,A28,55
c58,Oak,no,A28,47
c59,Oak,yes,A29,52
c60,Oak,no,A29,52
c61,Oak,yes,A30,60
c62,Oak,no, A30 ,56
c63,Oak,yes,A31,65
c64,Oak,no,A31,67
c65,Oak,yes,A32,57
c66,Oak,no,A32,52
c67,Oak,yes,A33,74
c68,Oak,no,A33,68
c69,Oak,yes,A34,69
c70,Oak,no,A34,61
c71,Oak,yes,A35,61
c72,Oak,no,A35,58
c73,Oak,yes,A36,45
c74,Oak,no,A36,38
c75,Oak,yes,A37,49
c76,Oak,no,A37,50
c77,Oak,yes,A38,62
c78,Oak,no,A38,57
c79,Oak,yes,A39,52
c80,Oak,no,A39,54
c81,Oak,yes,A40,44
c82,Oak,no, A40 ,43
c83,Oak,yes,A41,49
c84,Oak,no,A41,46
c85,Oak,yes,A42,60
c86,Oak,no,A42,60
c87,Oak,yes,A43,55
c88,Oak,no,A43,51
c89,Oak,yes,A44,48
c90,Oak,no,A44,44
c91,Oak,yes,A45,42
c92,Oak,no,A45,42
c93,Oak,yes,A46,68
c94,Oak,no,A46,69
c95,Oak,yes,A47,64
c96,Oak,no,A47,58
c97,Oak,yes,A48,39
c98,Oak,no,A48,44
c99,Oak,yes,A49,51
c100,Oak,no,A49,48
