id,school,joined,prior_score,absences,grade,lunch,outcome
c001,Alder,no,66,0,5,paid,62
c002,Alder,no,82,3,4,free,76
c003,Alder,no,73,0,6,paid,73
c004,Birch,no,84,2,5,paid,78
c005,Birch,no,63,2,4,free,65
c006,Cedar,yes,47,2,6,free,43
c007,Cedar,no,79,9,4,paid,73
c008,Birch,no,49,0,4,paid,50
c009,Cedar,yes,42,6,5,free,42
c010,Alder,no,53,2,4,paid,52
c011,Cedar,no,59,2,4,paid,62
c012,Cedar,no,30,5,5,free,30
c013,Cedar,no,86,6,6,paid,82
c014,Cedar,yes,73,2,6,free,70
c015,Birch,no,64,3,6,paid,63
c016,Alder,no,58,0,6,paid,56
c017,Birch,yes,64,12,5,free,60
c018,Alder,yes,62,2,4,free,57
c019,Alder,no,59,,5,paid,53
c020,Birch,no,63,1,6,free,55
c021,Cedar,no,73,2,4,paid,71
c022,Cedar,no,45,15,6,paid,49
c023,Alder,no,83,6,6,paid,78
c024,Birch,yes,61,0,4,free,64
c025,Cedar,no,54,4,4,free,50
c026,Cedar,no,76,6,6,paid,62
c027,Birch,yes,37,5,5,free,34
c028,Birch,yes,81,2,5,paid,82
c029,Birch,no,59,2,5,paid,57
c030,Cedar,no,74,3,6,free,63
c031,Alder,no,67,1,5,free,68
c032,Birch,no,67,17,6,free,61
c033,Cedar,no,60,1,4,paid,66
c034,Cedar,yes,69,3,6,paid,71
c035,Birch,no,77,,4,paid,71
c036,Cedar,yes,41,9,4,free,49
c037,Birch,yes,43,1,4,free,49
c038,Cedar,yes,62,2,4,paid,71
c039,Alder,no,70,5,5,free,62
c040,Alder,no,96,0,4,paid,87
c041,Cedar,yes,54,0,4,paid,61
c042,Alder,no,82,0,6,paid,83
c043,Birch,no,72,6,6,paid,69
c044,Birch,yes,43,0,4,free,40
c045,Alder,no,73,0,4,free,60
c046,Birch,yes,69,6,5,paid,68
c047,Alder,yes,64,12,5,free,62
c048,Cedar,no,65,14,4,free,56
c049,Cedar,no,84,5,6,paid,74
c050,Cedar,no,56,1,4,free,46
c051,Birch,no,42,2,5,paid,41
c052,Birch,no,52,5,4,free,44
c053,Cedar,yes,59,3,5,free,72
c054,Birch,no,46,6,5,free,42
c055,Alder,yes,46,1,5,free,48
c056,Cedar,no,62,0,4,paid,71
c057,Birch,yes,62,2,6,free,50
c058,Alder,no,64,7,6,paid,52
c059,Alder,yes,34,7,4,free,42
c060,Cedar,no,53,7,4,free,50
c061,Birch,no,62,12,4,paid,71
c062,Cedar,no,85,1,5,paid,88
c063,Birch,yes,57,14,4,free,57
c064,Birch,yes,60,1,6,paid,60
c065,Birch,no,97,1,5,paid,94
c066,Cedar,no,52,10,5,free,58
c067,Alder,no,41,5,6,paid,42
c068,Alder,no,80,0,5,paid,77
c069,Cedar,no,44,2,6,free,44
c070,Birch,yes,48,2,5,free,53
c071,Cedar,no,58,0,4,paid,55
c072,Cedar,no,72,17,5,paid,60
c073,Cedar,no,84,2,6,paid,80
c074,Alder,yes,37,1,6,paid,36
c075,Cedar,no,69,20,5,free,59
c076,Cedar,no,62,1,4,free,53
c077,Cedar,no,78,3,6,free,67
c078,Birch,no,61,2,6,paid,61
c079,Alder,no,79,11,6,paid,73
c080,Birch,yes,67,8,5,paid,72
c081,Cedar,no,50,0,5,paid,54
c082,Cedar,no,53,4,4,free,48
c083,Cedar,yes,65,7,6,free,79
c084,Cedar,no,90,1,5,paid,80
c085,Alder,no,51,10,4,paid,45
c086,Cedar,no,65,3,5,free,49
c087,Cedar,no,58,1,5,free,54
c088,Alder,yes,61,8,6,free,57
c089,Cedar,no,57,7,4,paid,53
c090,Alder,yes,48,1,4,free,50
c091,Cedar,yes,70,1,6,paid,82
c092,Alder,no,67,2,5,free,50
c093,Alder,yes,75,0,4,free,66
c094,Cedar,no,57,0,6,paid,57
c095,Alder,no,59,10,4,paid,55
c096,Birch,no,64,7,6,paid,52
c097,Birch,yes,59,0,6,paid,60
c098,Cedar,no,61,1,5,paid,61
c099,Cedar,no,55,5,6,paid,47
c100,Alder,yes,81,7,4,paid,90
c101,Cedar,yes,41,0,6,paid,61
c102,Birch,yes,75,5,5,paid,71
c103,Alder,yes,63,1,6,free,61
c104,Alder,yes,61,1,6,paid,70
c105,Cedar,no,80,0,6,paid,76
c106,Cedar,no,74,3,5,paid,64
c107,Birch,no,74,3,4,paid,74
c108,Cedar,no,57,,6,free,60
c109,Alder,no,69,2,4,free,60
c110,Birch,no,94,6,4,paid,80
c111,Alder,yes,37,1,4,free,41
c112,Birch,no,68,1,6,paid,61
c113,Alder,yes,60,0,4,free,64
c114,Cedar,no,78,4,6,paid,60
c115,Cedar,no,50,6,4,paid,42
c116,Birch,yes,44,7,5,free,54
c117,Birch,no,75,4,6,paid,68
c118,Birch,yes,82,1,4,paid,63
c119,Birch,no,53,8,6,paid,52
c120,Birch,yes,78,6,6,free,72
c121,Cedar,no,63,30,5,free,43
c122,Cedar,no,58,1,6,paid,55
c123,Alder,no,73,6,4,free,66
c124,Cedar,no,53,10,4,paid,41
c125,Birch,no,77,1,4,paid,66
c126,Alder,no,64,11,6,free,60
c127,Birch,yes,40,7,5,free,41
c128,Alder,yes,33,5,4,paid,39
c129,Alder,no,69,3,4,free,63
c130,Alder,yes,30,4,6,free,20
c131,Cedar,no,77,2,6,paid,79
c132,Cedar,no,39,11,4,free,38
c133,Birch,yes,43,4,5,free,48
c134,Alder,yes,46,1,5,free,42
c135,Cedar,no,35,4,4,free,36
c136,Birch,yes,61,2,6,free,52
c137,Birch,no,65,4,5,free,58
c138,Alder,no,46,14,4,free,45
c139,Alder,yes,63,1,5,paid,72
c140,Birch,no,69,8,6,free,71
c141,Alder,no,59,5,4,paid,56
c142,Birch,no,74,1,6,free,63
c143,Cedar,no,72,4,6,free,72
c144,Alder,no,75,0,6,paid,62
c145,Birch,yes,58,0,5,free,54
c146,Alder,no,70,5,4,paid,67
c147,Cedar,no,66,3,6,free,63
c148,Cedar,no,85,19,4,free,74
c149,Cedar,no,84,1,4,paid,91
c150,Cedar,no,41,1,4,paid,51
c151,Alder,no,72,9,5,paid,69
c152,Birch,no,65,4,6,paid,66
c153,Cedar,yes,40,4,6,free,40
c154,Cedar,no,74,6,4,free,72
c155,Birch,no,58,9,5,free,56
c156,Alder,no,49,,4,free,36
c157,Cedar,no,59,0,4,free,43
c158,Birch,yes,52,,4,free,58
c159,Cedar,no,74,3,6,paid,62
c160,Birch,no,36,1,5,paid,33
c161,Cedar,no,50,1,4,free,47
c162,Cedar,yes,38,8,4,free,24
c163,Birch,no,65,7,6,free,53
c164,Birch,no,71,4,5,paid,66
c165,Alder,no,90,1,4,paid,86
c166,Alder,no,77,9,5,free,66
c167,Cedar,yes,64,2,6,paid,64
c168,Birch,no,72,0,4,paid,75
c169,Birch,yes,54,1,4,paid,49
c170,Alder,no,77,4,6,paid,73
c171,Cedar,no,82,24,4,free,70
c172,Alder,yes,45,1,5,free,45
c173,Birch,no,74,1,6,free,70
c174,Cedar,yes,49,5,4,free,55
c175,Cedar,no,79,6,4,paid,77
c176,Birch,no,68,3,5,paid,69
c177,Cedar,no,47,4,4,paid,46
c178,Alder,no,59,7,4,free,57
c179,Alder,yes,60,5,4,free,64
c180,Birch,no,74,5,6,free,71
c181,Cedar,yes,42,0,4,free,49
c182,Alder,no,52,3,4,paid,57
c183,Alder,no,70,5,5,paid,69
c184,Alder,no,69,2,6,free,69
c185,Birch,no,65,0,5,free,53
c186,Alder,no,61,0,6,free,53
c187,Birch,no,65,2,4,paid,68
c188,Alder,no,45,0,6,paid,55
c189,Cedar,no,66,2,5,free,72
c190,Alder,no,52,2,5,paid,40
c191,Birch,yes,42,10,4,free,43
c192,Alder,no,50,6,5,paid,55
c193,Cedar,no,78,0,4,paid,67
c194,Cedar,no,54,6,6,free,54
c195,Alder,no,63,5,4,free,58
c196,Birch,yes,23,10,5,free,26
c197,Cedar,no,58,9,5,paid,52
c198,Birch,no,53,9,6,free,58
c199,Birch,no,43,2,5,free,35
c200,Cedar,no,79,0,5,paid,79
c201,Cedar,no,57,13,4,free,53
c202,Cedar,yes,39,9,5,paid,41
c203,Alder,no,45,2,5,paid,52
c204,Cedar,no,55,1,5,free,44
c205,Birch,no,62,0,5,paid,60
c206,Cedar,yes,64,1,5,paid,72
c207,Alder,no,74,10,6,paid,70
c208,Birch,no,100,2,4,paid,98
c209,Cedar,yes,55,0,4,paid,55
c210,Cedar,no,63,6,5,paid,55
c211,Cedar,yes,70,0,5,paid,87
c212,Cedar,yes,63,4,4,free,76
c213,Alder,yes,66,1,6,paid,75
c214,Alder,no,57,2,5,paid,69
c215,Alder,no,50,7,6,paid,44
c216,Cedar,no,59,12,6,paid,46
c217,Cedar,no,49,9,5,paid,43
c218,Birch,no,50,6,6,paid,49
c219,Alder,no,78,8,4,paid,74
c220,Birch,yes,59,1,5,paid,55
c221,Alder,yes,56,2,5,free,55
c222,Alder,yes,65,27,6,free,58
c223,Birch,no,58,13,6,paid,52
c224,Cedar,no,59,1,6,paid,56
c225,Alder,no,58,0,4,paid,60
c226,Birch,no,46,,6,free,38
c227,Cedar,no,58,0,5,paid,61
c228,Cedar,no,70,4,6,paid,67
c229,Birch,no,61,0,6,paid,59
c230,Birch,no,66,3,6,paid,62
c231,Alder,no,66,,6,paid,64
c232,Alder,yes,50,0,4,free,50
c233,Birch,yes,51,1,4,free,52
c234,Cedar,no,75,0,6,paid,75
c235,Alder,no,72,0,5,free,78
c236,Birch,yes,69,2,6,free,69
c237,Alder,yes,71,5,4,paid,74
c238,Cedar,no,58,3,4,free,60
c239,Alder,yes,47,15,6,free,52
c240,Alder,no,66,8,4,paid,73
c241,Alder,no,56,1,5,paid,57
c242,Birch,yes,48,4,5,free,63
c243,Cedar,yes,42,1,6,free,43
c244,Alder,no,65,1,5,paid,69
c245,Birch,no,52,0,4,free,55
c246,Alder,no,69,12,6,paid,63
c247,Cedar,yes,51,2,6,paid,66
c248,Alder,yes,74,3,4,paid,75
c249,Birch,no,51,,5,free,53
c250,Alder,no,67,1,4,paid,72
c251,Cedar,no,77,7,5,paid,68
c252,Cedar,yes,54,2,4,paid,59
c253,Alder,no,62,2,4,free,61
c254,Alder,no,68,4,4,paid,63
c255,Cedar,no,48,0,5,paid,35
c256,Alder,yes,54,2,6,paid,57
c257,Cedar,no,61,6,4,paid,65
c258,Alder,no,77,2,4,free,69
c259,Birch,no,65,2,4,paid,69
c260,Alder,no,45,1,6,free,46
c261,Birch,no,60,1,5,paid,55
c262,Cedar,yes,55,7,6,paid,63
c263,Alder,no,73,3,5,free,69
c264,Alder,no,63,3,6,paid,61
c265,Cedar,no,83,6,5,paid,82
c266,Cedar,yes,77,2,4,free,81
c267,Alder,yes,36,0,5,paid,36
c268,Cedar,yes,52,26,5,free,41
c269,Alder,no,71,5,5,free,76
c270,Birch,no,58,3,5,paid,56
c271,Birch,no,56,1,5,paid,46
c272,Cedar,no,70,4,5,free,61
c273,Cedar,yes,54,3,5,free,55
c274,Alder,no,80,2,5,paid,73
c275,Alder,no,61,0,4,paid,72
c276,Cedar,no,68,13,4,free,56
c277,Birch,no,51,0,6,paid,54
c278,Cedar,no,58,0,4,paid,60
c279,Alder,yes,61,4,5,paid,60
c280,Birch,no,76,1,6,paid,71
c281,Birch,no,47,1,4,paid,56
c282,Birch,no,68,31,5,free,58
c283,Cedar,yes,47,9,5,free,44
c284,Cedar,yes,72,7,4,paid,80
c285,Cedar,no,51,1,5,paid,66
c286,Birch,no,91,14,5,free,68
c287,Cedar,no,82,13,5,paid,76
c288,Alder,yes,65,,5,free,59
c289,Birch,no,54,4,6,free,53
c290,Birch,yes,46,6,6,free,50
c291,Alder,yes,68,19,4,free,68
c292,Alder,no,75,5,6,paid,64
c293,Birch,no,68,3,4,paid,75
c294,Cedar,no,73,4,5,paid,71
c295,Alder,yes,73,1,4,free,72
c296,Alder,no,62,2,4,paid,65
c297,Alder,no,59,10,6,paid,61
c298,Cedar,yes,44,16,5,free,47
c299,Cedar,no,67,1,4,paid,70
c300,Cedar,yes,71,6,6,paid,75
c301,Birch,no,77,4,5,paid,66
c302,Alder,no,84,1,4,paid,89
c303,Alder,no,86,6,5,paid,90
c304,Birch,no,45,15,6,paid,44
c305,Cedar,no,81,4,5,paid,86
c306,Birch,no,72,10,5,free,64
c307,Cedar,yes,63,1,4,paid,65
c308,Alder,yes,32,0,5,free,43
c309,Cedar,yes,48,0,6,free,45
c310,Birch,no,77,0,6,paid,72
c311,Birch,no,51,21,5,free,40
c312,Birch,yes,54,5,4,paid,55
c313,Alder,no,68,1,5,paid,63
c314,Birch,yes,53,3,4,free,54
c315,Birch,no,88,3,5,paid,95
c316,Birch,no,48,4,4,free,38
c317,Cedar,yes,46,5,5,free,42
c318,Birch,no,62,0,4,paid,58
c319,Cedar,yes,62,0,4,free,60
c320,Cedar,yes,50,1,4,paid,59
c321,Alder,no,81,1,5,paid,78
c322,Alder,no,60,6,5,free,53
c323,Birch,no,69,1,4,paid,70
c324,Birch,no,66,8,6,paid,66
c325,Cedar,no,80,2,5,paid,74
c326,Alder,no,61,0,5,paid,54
c327,Alder,yes,55,2,6,free,55
c328,Alder,no,54,4,6,free,50
c329,Cedar,no,53,5,6,paid,51
c330,Birch,no,56,6,4,free,60
c331,Birch,no,63,9,4,free,54
c332,Birch,no,67,4,4,paid,64
c333,Alder,no,64,21,4,free,47
c334,Cedar,yes,42,1,4,paid,50
c335,Cedar,yes,48,0,6,free,40
c336,Alder,no,70,2,6,free,65
c337,Birch,no,73,8,4,paid,76
c338,Alder,no,62,19,6,paid,50
c339,Alder,no,65,1,4,paid,72
c340,Birch,yes,68,14,6,free,70
c341,Cedar,no,68,9,6,free,63
c342,Cedar,yes,44,2,4,paid,50
c343,Alder,no,62,0,4,paid,53
c344,Alder,yes,55,2,5,free,62
c345,Birch,yes,72,11,5,free,62
c346,Birch,no,79,0,4,paid,82
c347,Cedar,yes,89,2,6,paid,78
c348,Birch,yes,34,1,4,free,36
c349,Cedar,yes,52,0,5,free,54
c350,Birch,no,50,1,4,paid,50
c351,Alder,yes,66,0,5,paid,69
c352,Alder,no,63,,4,paid,51
c353,Cedar,no,58,0,4,paid,62
c354,Birch,no,80,0,6,paid,78
c355,Alder,yes,56,11,5,free,54
c356,Alder,no,38,11,4,paid,43
c357,Alder,no,52,0,5,paid,42
c358,Cedar,no,66,11,5,free,53
c359,Birch,yes,54,3,4,paid,56
c360,Cedar,no,76,3,4,paid,77
c361,Alder,yes,68,2,6,paid,55
c362,Alder,no,43,11,4,free,33
c363,Birch,no,63,1,6,paid,55
c364,Alder,no,58,0,5,paid,64
c365,Birch,no,72,12,6,free,49
c366,Alder,yes,39,0,4,paid,40
c367,Alder,yes,52,0,5,paid,50
c368,Birch,no,69,2,4,paid,66
c369,Alder,no,70,,6,free,65
c370,Birch,no,77,21,5,free,62
c371,Cedar,no,50,3,6,free,52
c372,Cedar,no,72,7,6,paid,75
c373,Cedar,no,80,2,5,free,74
c374,Birch,no,62,3,6,paid,66
c375,Alder,no,82,1,5,paid,82
c376,Birch,no,72,0,4,paid,76
c377,Alder,yes,63,0,5,paid,59
c378,Cedar,no,57,1,5,paid,63
c379,Birch,no,63,4,5,free,68
c380,Cedar,no,64,0,5,paid,68
c381,Cedar,no,54,0,6,paid,68
c382,Cedar,no,68,5,6,free,62
c383,Birch,no,60,,5,free,47
c384,Alder,no,60,3,6,free,59
c385,Birch,no,69,3,4,paid,65
c386,Birch,no,69,0,4,paid,69
c387,Cedar,no,57,4,6,paid,46
c388,Birch,yes,83,0,6,paid,88
c389,Cedar,no,50,16,4,free,52
c390,Cedar,yes,34,7,5,free,35
c391,Alder,no,55,4,4,paid,43
c392,Cedar,no,91,5,6,paid,87
c393,Alder,no,92,6,6,paid,88
c394,Cedar,yes,43,5,6,free,42
c395,Birch,yes,43,1,5,paid,42
c396,Cedar,no,58,4,6,paid,52
c397,Birch,no,57,8,4,free,41
c398,Birch,no,60,0,6,free,58
c399,Birch,yes,45,0,4,paid,53
c400,Cedar,yes,58,3,5,free,58
c401,Birch,no,48,0,6,paid,42
c402,Alder,no,42,9,6,free,31
c403,Alder,no,66,0,6,paid,62
c404,Alder,no,74,1,6,paid,72
c405,Birch,no,67,2,6,free,54
c406,Cedar,no,52,0,5,paid,61
c407,Alder,no,60,15,4,free,47
c408,Alder,no,66,0,6,free,56
c409,Birch,no,69,4,4,free,65
c410,Cedar,yes,46,36,6,free,49
c411,Alder,yes,68,0,5,paid,67
c412,Cedar,no,67,1,6,paid,63
c413,Cedar,no,74,2,6,paid,73
c414,Alder,no,63,0,6,paid,75
c415,Alder,no,72,5,6,free,65
c416,Cedar,no,64,3,5,paid,70
c417,Birch,yes,49,1,4,free,52
c418,Alder,no,61,4,5,free,45
c419,Alder,no,59,14,6,free,47
c420,Birch,yes,61,5,5,paid,60
c421,Cedar,no,71,0,6,paid,67
c422,Birch,yes,56,2,6,free,61
c423,Alder,no,63,0,5,free,53
c424,Cedar,yes,58,8,4,paid,61
c425,Birch,no,60,9,6,free,53
c426,Alder,no,50,,4,free,38
c427,Alder,no,90,8,5,paid,84
c428,Alder,yes,50,0,5,paid,58
c429,Cedar,no,73,17,4,paid,70
c430,Cedar,no,52,4,5,paid,48
c431,Cedar,no,74,10,5,free,64
c432,Birch,no,69,1,5,paid,78
c433,Birch,no,61,1,4,paid,56
c434,Cedar,no,72,0,6,free,70
c435,Birch,no,70,0,6,free,73
c436,Cedar,yes,92,4,6,paid,93
c437,Cedar,no,66,5,5,paid,61
c438,Alder,yes,46,11,6,free,47
c439,Birch,yes,65,1,6,paid,73
c440,Birch,no,62,,4,paid,69
c441,Alder,no,59,6,4,free,49
c442,Birch,no,60,0,4,free,59
c443,Birch,yes,51,1,4,paid,64
c444,Birch,yes,74,0,4,paid,82
c445,Birch,no,62,2,4,free,57
c446,Birch,no,75,2,5,paid,60
c447,Alder,no,71,0,6,paid,65
c448,Birch,no,63,8,4,paid,57
c449,Alder,yes,58,0,6,paid,62
c450,Cedar,no,66,3,5,paid,62
c451,Cedar,yes,60,1,6,free,65
c452,Alder,yes,53,0,6,free,62
c453,Alder,no,67,5,4,free,70
c454,Birch,yes,73,1,6,free,75
c455,Cedar,no,80,13,6,paid,72
c456,Birch,no,72,2,6,paid,77
c457,Alder,no,59,8,6,paid,55
c458,Cedar,no,51,25,4,paid,51
c459,Birch,yes,48,2,5,paid,55
c460,Cedar,yes,63,3,5,paid,71
c461,Cedar,no,53,10,5,free,51
c462,Cedar,no,61,0,4,paid,67
c463,Birch,no,71,,4,free,68
c464,Birch,no,49,0,6,paid,59
c465,Alder,no,82,13,6,paid,74
c466,Birch,no,64,11,4,free,54
c467,Cedar,no,65,7,5,free,62
c468,Alder,no,68,0,4,paid,73
c469,Birch,no,61,7,6,paid,65
c470,Alder,no,75,0,4,free,67
c471,Cedar,yes,60,5,6,paid,64
c472,Alder,yes,50,3,6,free,42
c473,Alder,no,58,3,5,paid,60
c474,Alder,no,72,4,5,paid,63
c475,Alder,no,72,0,4,paid,67
c476,Birch,no,86,2,5,paid,84
c477,Alder,no,69,5,5,paid,63
c478,Birch,no,74,8,4,free,72
c479,Birch,no,71,3,4,free,50
c480,Birch,no,37,1,6,free,29
c481,Alder,yes,50,1,4,paid,48
c482,Alder,no,69,1,4,free,64
c483,Alder,no,42,7,5,free,41
c484,Birch,yes,50,0,5,paid,66
c485,Alder,no,66,18,4,paid,56
c486,Alder,no,72,12,4,paid,56
c487,Birch,no,61,13,5,free,57
c488,Cedar,yes,53,3,6,free,62
c489,Alder,no,79,6,5,free,77
c490,Birch,no,75,2,5,free,73
c491,Cedar,no,88,1,6,paid,90
c492,Birch,yes,62,6,6,free,66
c493,Cedar,yes,73,0,6,paid,83
c494,Alder,no,61,3,4,paid,52
c495,Alder,no,79,5,4,paid,72
c496,Cedar,no,61,5,5,paid,61
c497,Cedar,no,69,7,6,free,64
c498,Alder,no,94,3,4,paid,87
c499,Alder,yes,71,1,6,paid,76
c500,Birch,yes,70,11,5,free,61
c501,Birch,no,56,1,5,paid,48
c502,Cedar,yes,54,,4,paid,52
c503,Birch,no,95,0,5,paid,84
c504,Cedar,no,63,2,4,paid,59
c505,Birch,no,59,1,5,paid,56
c506,Cedar,yes,71,1,5,free,63
c507,Birch,no,77,3,6,paid,66
c508,Cedar,no,66,5,4,paid,67
c509,Birch,yes,44,9,6,paid,46
c510,Alder,yes,47,4,5,paid,48
c511,Cedar,no,83,1,6,paid,80
c512,Birch,yes,35,10,6,free,40
c513,Birch,no,72,6,5,free,63
c514,Alder,no,73,0,6,paid,68
c515,Alder,no,60,0,5,paid,61
c516,Alder,no,59,31,4,free,46
c517,Cedar,yes,56,8,4,free,57
c518,Cedar,yes,40,1,5,paid,53
c519,Birch,no,75,3,5,paid,73
c520,Birch,yes,53,9,4,paid,65
c521,Birch,yes,62,0,5,free,59
c522,Cedar,yes,47,8,6,free,47
c523,Alder,no,58,2,5,free,53
c524,Alder,yes,50,0,4,paid,56
c525,Birch,yes,76,2,4,paid,81
c526,Alder,yes,53,7,4,paid,63
c527,Cedar,no,67,11,6,paid,61
c528,Birch,no,70,3,4,paid,78
c529,Cedar,no,51,2,5,paid,61
c530,Alder,no,54,0,4,free,59
c531,Alder,no,45,3,6,free,43
c532,Cedar,no,60,2,6,paid,54
c533,Birch,no,70,9,5,paid,69
c534,Birch,no,60,5,6,paid,54
c535,Birch,no,40,12,6,free,29
c536,Cedar,no,86,4,4,paid,87
c537,Birch,no,73,6,6,free,66
c538,Cedar,no,56,2,5,paid,60
c539,Alder,no,77,9,6,paid,73
c540,Cedar,no,41,0,6,paid,48
c541,Cedar,no,62,,4,free,61
c542,Alder,no,62,20,6,free,62
c543,Alder,yes,74,1,6,free,66
c544,Birch,no,87,3,6,paid,82
c545,Alder,no,63,2,4,free,69
c546,Cedar,no,63,5,5,paid,65
c547,Alder,no,40,0,5,paid,52
c548,Alder,no,75,16,6,free,63
c549,Alder,yes,54,7,5,free,43
c550,Alder,no,68,2,6,paid,66
c551,Birch,yes,51,4,5,paid,50
c552,Cedar,no,67,8,5,free,55
c553,Alder,no,60,16,5,paid,51
c554,Birch,no,47,18,6,paid,53
c555,Birch,no,66,12,5,free,50
c556,Cedar,no,72,7,4,paid,64
c557,Alder,no,66,8,5,free,64
c558,Alder,no,68,11,6,free,54
c559,Cedar,no,76,10,4,paid,71
c560,Alder,no,66,0,5,paid,57
c561,Birch,no,52,0,4,paid,50
c562,Alder,no,55,3,6,paid,50
c563,Alder,yes,61,2,5,paid,75
c564,Alder,no,74,8,6,free,67
c565,Alder,no,64,0,6,paid,56
c566,Alder,yes,57,1,6,paid,57
c567,Alder,yes,68,3,4,free,69
c568,Cedar,yes,49,0,5,free,59
c569,Birch,no,51,0,4,paid,50
c570,Cedar,no,61,0,4,paid,55
c571,Alder,no,48,2,5,free,38
c572,Birch,no,54,15,6,paid,51
c573,Alder,no,65,1,6,paid,76
c574,Cedar,no,61,0,6,paid,64
c575,Alder,no,67,4,6,paid,74
c576,Birch,no,62,0,6,paid,66
c577,Birch,no,48,2,5,paid,56
c578,Alder,no,80,8,4,paid,81
c579,Birch,yes,37,7,4,paid,40
c580,Cedar,no,62,0,4,paid,63
c581,Birch,no,65,3,5,free,55
c582,Alder,no,75,19,6,paid,67
c583,Birch,no,70,3,5,free,63
c584,Alder,no,85,10,4,paid,85
c585,Birch,no,69,2,4,paid,70
c586,Cedar,no,61,11,6,paid,55
c587,Cedar,yes,53,0,4,paid,60
c588,Alder,no,47,21,4,paid,39
c589,Birch,no,55,3,5,paid,55
c590,Cedar,no,40,13,4,free,32
c591,Birch,no,73,17,4,free,59
c592,Alder,yes,51,4,5,free,59
c593,Birch,no,75,1,5,paid,65
c594,Cedar,yes,52,7,5,paid,58
c595,Birch,yes,85,0,6,paid,88
c596,Birch,yes,45,0,6,free,52
c597,Cedar,no,69,12,5,free,63
c598,Alder,no,70,0,4,free,70
c599,Cedar,no,66,11,5,paid,64
c600,Birch,no,65,2,4,paid,64
