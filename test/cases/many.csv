id,school,joined,prior,outcome
p1,s1,yes,51.56,49
n1,s1,no,51.28,51
p2,s2,yes,49.18,53
n2,s2,no,48.81,46
p3,s3,yes,78.30,75
n3,s3,no,78.90,80
p4,s4,yes,60.13,53
n4,s4,no,60.17,49
p5,s5,yes,78.15,82
n5,s5,no,77.55,77
p6,s6,yes,53.82,50
n6,s6,no,53.28,50
p7,s7,yes,66.14,65
n7,s7,no,65.81,68
p8,s8,yes,40.73,40
n8,s8,no,40.66,39
p9,s9,yes,49.55,48
n9,s9,no,49.03,51
p10,s10,yes,57.66,58
n10,s10,no,57.45,56
p11,s11,yes,46.78,49
n11,s11,no,45.99,44
p12,s12,yes,73.31,65
n12,s12,no,73.46,70
p13,s13,yes,62.47,61
n13,s13,no,61.88,61
p14,s14,yes,44.74,41
n14,s14,no,45.09,41
p15,s15,yes,63.61,65
n15,s15,no,63.59,65
p16,s16,yes,75.11,76
n16,s16,no,74.15,74
p17,s17,yes,40.42,44
n17,s17,no,40.88,51
p18,s18,yes,70.29,72
n18,s18,no,69.41,71
p19,s19,yes,72.73,78
n19,s19,no,72.79,75
p20,s20,yes,62.95,61
n20,s20,no,62.29,63
p21,s21,yes,51.48,53
n21,s21,no,50.64,51
p22,s22,yes,52.00,51
n22,s22,no,52.33,54
p23,s23,yes,60.71,55
n23,s23,no,60.62,62
p24,s24,yes,68.19,71
n24,s24,no,68.64,68
p25,s25,yes,54.16,58
n25,s25,no,54.68,52
p26,s26,yes,77.09,79
n26,s26,no,76.95,76
p27,s27,yes,68.05,70
n27,s27,no,67.55,74
p28,s28,yes,73.03,70
n28,s28,no,72.30,65
p29,s29,yes,54.88,53
n29,s29,no,54.02,54
p30,s30,yes,77.94,76
n30,s30,no,77.74,79
p31,s31,yes,59.72,56
n31,s31,no,59.31,52
p32,s32,yes,75.93,72
n32,s32,no,75.83,76
p33,s33,yes,54.44,50
n33,s33,no,54.62,58
p34,s34,yes,46.99,46
n34,s34,no,46.28,46
p35,s35,yes,71.38,77
n35,s35,no,70.37,73
p36,s36,yes,62.72,62
n36,s36,no,62.29,65
p37,s37,yes,79.67,74
n37,s37,no,79.04,80
p38,s38,yes,68.64,62
n38,s38,no,67.58,75
p39,s39,yes,65.40,67
n39,s39,no,65.95,64
p40,s40,yes,53.40,50
n40,s40,no,52.70,55
p41,s41,yes,65.98,71
n41,s41,no,66.65,69
p42,s42,yes,68.14,67
n42,s42,no,68.61,71
p43,s43,yes,66.42,60
n43,s43,no,66.10,68
p44,s44,yes,66.89,63
n44,s44,no,67.59,66
p45,s45,yes,57.03,61
n45,s45,no,56.47,53
p46,s46,yes,71.77,71
n46,s46,no,71.62,71
p47,s47,yes,58.16,64
n47,s47,no,58.24,61
p48,s48,yes,58.41,54
n48,s48,no,58.28,57
p49,s49,yes,62.45,62
n49,s49,no,62.99,63
p50,s50,yes,41.37,38
n50,s50,no,41.59,42
p51,s51,yes,58.98,66
n51,s51,no,59.12,61
p52,s52,yes,79.81,81
n52,s52,no,79.90,78
p53,s53,yes,79.10,78
n53,s53,no,79.44,78
p54,s54,yes,70.38,71
n54,s54,no,69.71,70
p55,s55,yes,78.88,77
n55,s55,no,78.89,76
p56,s56,yes,48.61,55
n56,s56,no,48.74,49
p57,s57,yes,73.10,71
n57,s57,no,73.69,69
p58,s58,yes,48.87,53
n58,s58,no,47.80,52
p59,s59,yes,75.48,74
n59,s59,no,75.78,82
p60,s60,yes,47.88,54
n60,s60,no,47.46,52
p61,s61,yes,56.19,56
n61,s61,no,56.24,56
p62,s62,yes,78.25,71
n62,s62,no,77.43,79
p63,s63,yes,74.71,74
n63,s63,no,75.28,81
p64,s64,yes,73.15,71
n64,s64,no,73.47,70
p65,s65,yes,75.71,80
n65,s65,no,75.71,82
p66,s66,yes,42.65,49
n66,s66,no,41.73,43
p67,s67,yes,63.67,62
n67,s67,no,62.87,66
p68,s68,yes,64.00,65
n68,s68,no,63.24,63
p69,s69,yes,71.13,76
n69,s69,no,70.68,69
p70,s70,yes,59.97,58
n70,s70,no,60.25,52
p71,s71,yes,66.56,59
n71,s71,no,66.22,69
p72,s72,yes,47.85,49
n72,s72,no,47.30,52
p73,s73,yes,39.92,42
n73,s73,no,40.36,43
p74,s74,yes,54.47,56
n74,s74,no,53.82,48
p75,s75,yes,54.87,55
n75,s75,no,53.85,53
p76,s76,yes,52.03,58
n76,s76,no,51.04,61
p77,s77,yes,51.90,44
n77,s77,no,51.85,61
p78,s78,yes,45.88,45
n78,s78,no,45.31,50
p79,s79,yes,50.78,54
n79,s79,no,49.81,48
p80,s80,yes,75.63,74
n80,s80,no,75.10,75
p81,s81,yes,56.57,58
n81,s81,no,56.51,54
p82,s82,yes,44.24,51
n82,s82,no,44.45,50
p83,s83,yes,59.92,56
n83,s83,no,59.41,66
p84,s84,yes,73.30,71
n84,s84,no,73.27,77
p85,s85,yes,68.25,67
n85,s85,no,68.65,69
p86,s86,yes,54.16,53
n86,s86,no,53.72,45
p87,s87,yes,78.35,81
n87,s87,no,77.67,82
p88,s88,yes,73.94,80
n88,s88,no,73.01,72
p89,s89,yes,42.92,44
n89,s89,no,42.69,40
p90,s90,yes,48.39,49
n90,s90,no,49.05,49
p91,s91,yes,56.21,53
n91,s91,no,56.13,55
p92,s92,yes,78.57,73
n92,s92,no,77.68,78
p93,s93,yes,67.45,68
n93,s93,no,67.82,69
p94,s94,yes,48.91,52
n94,s94,no,49.01,49
p95,s95,yes,71.21,73
n95,s95,no,71.83,74
p96,s96,yes,45.01,52
n96,s96,no,44.71,48
p97,s97,yes,69.36,74
n97,s97,no,68.75,70
p98,s98,yes,70.30,69
n98,s98,no,70.81,69
p99,s99,yes,57.04,57
n99,s99,no,56.30,62
p100,s100,yes,79.57,81
n100,s100,no,78.82,73
p101,s101,yes,44.66,46
n101,s101,no,44.28,48
p102,s102,yes,62.18,63
n102,s102,no,62.38,61
p103,s103,yes,64.39,67
n103,s103,no,64.42,64
