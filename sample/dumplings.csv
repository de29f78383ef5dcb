title,      How She Folded Them
subtitle,   A made-up log. He measured the last dumpling his wife left in the freezer.
theirs,     hers
yours,      his

date,       height (mm), lean (°), thumbprint (mm), gap (mm), spill (g), note
example,    32,          3,        14,              0,        0,
margin,     1.5,         2,        1,               0.5,      0.5,
card,       ,            it stood up the way hers did, , the seam closed, the filling stayed in,
2026-01-11, 21,          24,       9,               9,        12,        Found her rolling pin behind the rice.
2026-01-25, 23,          19,       21,              8,        9,         Soup. Ate it anyway.
2026-02-08, 22,          21,       11,              5,        6,         Less water in the dough.
2026-02-22, 26,          14,       16,              4,        3,         Called her sister about the cabbage.
2026-03-08, 27,          12,       12,              2,        0,         Salt it and squeeze it first.
2026-03-22, 29,          9,        17,              1.5,      0,
2026-04-05, 28,          10,       21,              1,        0,         Made too many. Took some next door.
2026-06-07, 29,          7,        19,              0.5,      0,         Her birthday.
2026-06-21, 30,          6,        19,              0,        0,
2026-07-12, 31,          4,        19.5,            0,        0,         Folded them with the radio on.
2026-08-02, 33,          4,        19,              0,        0,         Tried pressing more lightly.
2026-08-23, 32,          2,        18.5,            0,        0,
2026-09-13, 31.5,        3,        19,              0,        0,         My thumb is just wider than hers was.
2026-10-04, 32,          3,        19,              0,        0,         Put one in the freezer next to hers.
