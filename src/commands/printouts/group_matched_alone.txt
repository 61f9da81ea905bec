Figures by cause
26  revision
14  revision and new base year
 6  small revision, mostly rounding
24  revision hidden by rounding
 6  new base year
 6  withdrawn
13  added
14  unchanged

Difference = revision + base year + rounding
Period   Measure                 Category  Earlier  Later  Difference  Revision  Base year  Rounding  Cause
2024-Q1  index                                98.5   91.0     -7.5000   -0.1236    -7.4696    0.0932  revision and new base year
2024-Q1  group index             Fuel         96.9                                                    withdrawn
2024-Q2  index                                99.6   91.9     -7.7000   -0.1249    -7.5509   -0.0242  revision and new base year
2024-Q2  group index             Fuel         99.8                                                    withdrawn
2024-Q3  index                                99.9   92.4     -7.5000    0.1219    -7.5883   -0.0336  revision and new base year
2024-Q3  quarterly rate                        0.2    0.5      0.3000    0.2484     0.0000    0.0516  revision
2024-Q3  quarterly contribution  Rent          0.4    0.5      0.1000    0.0505     0.0000    0.0495  revision
2024-Q3  quarterly contribution  Coal         -0.2    0.0      0.2000    0.1978     0.0000    0.0022  revision
2024-Q3  group index             Fuel         97.8   79.4    -18.4000    0.0000   -18.4495    0.0495  new base year
2024-Q3  group quarterly rate    Fuel         -1.9                                                    withdrawn
2024-Q4  index                               102.0   94.4     -7.6000    0.1266    -7.7494    0.0228  revision and new base year
2024-Q4  group index             Fuel        105.6   85.7    -19.9000    0.0000   -19.9109    0.0109  new base year
2025-Q1  index                               102.9   95.2     -7.7000    0.1285    -7.8225   -0.0060  revision and new base year
2025-Q1  annual rate                           4.5    4.7      0.2000    0.2617     0.0000   -0.0617  revision
2025-Q1  annual contribution     Coal          1.2    1.4      0.2000    0.2064     0.0000   -0.0064  revision
2025-Q1  group index             Fuel        108.5   88.0    -20.5000    0.0000   -20.4589   -0.0411  new base year
2025-Q1  group annual rate       Fuel         12.0                                                    withdrawn
2025-Q2  index                               103.3   95.6     -7.7000    0.1285    -7.8487    0.0202  revision and new base year
2025-Q2  annual rate                           3.7    3.9      0.2000    0.2593     0.0000   -0.0593  revision
2025-Q2  annual contribution     Coal          0.8    1.0      0.2000    0.2036     0.0000   -0.0036  revision
2025-Q2  group index             Fuel        107.5   87.2    -20.3000    0.0000   -20.2762   -0.0238  new base year
2025-Q2  group annual rate       Fuel          7.8                                                    withdrawn
2025-Q3  index                               104.4   96.6     -7.8000    0.1316    -7.9358    0.0042  revision and new base year
2025-Q3  group index             Fuel        113.3   91.9    -21.4000    0.0000   -21.3722   -0.0278  new base year
2025-Q4  index                               105.4   98.0     -7.4000    0.6163    -8.0483    0.0320  revision and new base year
2025-Q4  quarterly rate                        1.0    1.4      0.4000    0.4623     0.0000   -0.0623  revision
2025-Q4  quarterly contribution  Rent          1.0    0.8     -0.2000   -0.1057     0.0000   -0.0943  revision
2025-Q4  quarterly contribution  Coal          0.0    0.6      0.6000    0.5680     0.0000    0.0320  revision
2025-Q4  annual rate                           3.4    3.9      0.5000    0.4754     0.0000    0.0246  revision
2025-Q4  annual contribution     Rent          2.6    2.5     -0.1000   -0.1089     0.0000    0.0089  revision
2025-Q4  annual contribution     Coal          0.8    1.4      0.6000    0.5843     0.0000    0.0157  revision
2026-Q1  index                               105.8   98.3     -7.5000    0.5837    -8.0754   -0.0083  revision and new base year
2026-Q1  quarterly rate                        0.4    0.3     -0.1000   -0.0329     0.0000   -0.0671  small revision, mostly rounding
2026-Q1  quarterly contribution  Coal         -0.1   -0.2     -0.1000   -0.0241     0.0000   -0.0759  small revision, mostly rounding
2026-Q1  annual rate                           2.8    3.2      0.4000    0.4381     0.0000   -0.0381  revision
2026-Q1  annual contribution     Rent          2.5    2.4     -0.1000   -0.1142     0.0000    0.0142  revision
2026-Q1  annual contribution     Coal          0.3    0.8      0.5000    0.5523     0.0000   -0.0523  revision
2026-Q2  index                               107.1   99.6     -7.5000    0.6405    -8.1803    0.0398  revision and new base year
2026-Q2  quarterly contribution  Rent          0.9    0.8     -0.1000   -0.0137     0.0000   -0.0863  small revision, mostly rounding
2026-Q2  quarterly contribution  Coal          0.4    0.5      0.1000    0.0602     0.0000    0.0398  revision
2026-Q2  annual rate                           3.7    4.2      0.5000    0.4905     0.0000    0.0095  revision
2026-Q2  annual contribution     Rent          2.9    2.8     -0.1000   -0.1240     0.0000    0.0240  revision
2026-Q2  annual contribution     Coal          0.8    1.4      0.6000    0.6145     0.0000   -0.0145  revision
2026-Q3  index                               108.2  100.6     -7.6000    0.6719    -8.2618   -0.0101  revision and new base year
2026-Q3  annual rate                           3.6    4.1      0.5000    0.5122     0.0000   -0.0122  revision
2026-Q3  annual contribution     Rent          3.1    3.0     -0.1000   -0.1314     0.0000    0.0314  revision
2026-Q3  annual contribution     Coal          0.5    1.1      0.6000    0.6436     0.0000   -0.0436  revision
2026-Q4  index                               109.1  101.5     -7.6000    0.7190    -8.3340    0.0150  revision and new base year
2026-Q4  quarterly rate                        0.8    0.9      0.1000    0.0381     0.0000    0.0619  small revision, mostly rounding
2026-Q4  quarterly contribution  Coal          0.3    0.4      0.1000    0.0468     0.0000    0.0532  small revision, mostly rounding
2026-Q4  annual contribution     Rent          2.7    2.6     -0.1000   -0.0438     0.0000   -0.0562  small revision, mostly rounding
2026-Q4  annual contribution     Coal          0.8    0.9      0.1000    0.1205     0.0000   -0.0205  revision
2024     index                               100.0   92.4     -7.6000    0.0000    -7.5895   -0.0105  new base year
2024     group index             Fuel        100.0                                                    withdrawn
2025     index                               104.0   96.4     -7.6000    0.2512    -7.9138    0.0626  revision and new base year
2025     annual rate                           4.0    4.3      0.3000    0.2512     0.0000    0.0488  revision
2026     index                               107.6  100.0     -7.6000    0.6538    -8.2129   -0.0409  revision and new base year
2026     annual rate                           3.4    3.8      0.4000    0.3779     0.0000    0.0221  revision

The base years differ, so revisions are measured with the levels matched in 2024.
