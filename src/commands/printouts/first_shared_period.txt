Figures by cause
 2  revision
 4  revision and new base year
 1  new base year
22  withdrawn
22  added
 4  unchanged

Difference = revision + base year + rounding
Period   Measure                 Category  Earlier  Later  Difference  Revision  Base year  Rounding  Cause
2023-Q1  index                               100.0                                                    withdrawn
2023-Q2  index                               100.0                                                    withdrawn
2023-Q2  quarterly rate                        0.0                                                    withdrawn
2023-Q2  quarterly contribution  Food          0.0                                                    withdrawn
2023-Q3  index                               100.0                                                    withdrawn
2023-Q3  quarterly rate                        0.0                                                    withdrawn
2023-Q3  quarterly contribution  Food          0.0                                                    withdrawn
2023-Q4  index                               100.0                                                    withdrawn
2023-Q4  quarterly rate                        0.0                                                    withdrawn
2023-Q4  quarterly contribution  Food          0.0                                                    withdrawn
2024-Q1  index                               100.0  110.0     10.0000    0.0000    10.0000    0.0000  new base year
2024-Q1  quarterly rate                        0.0                                                    withdrawn
2024-Q1  quarterly contribution  Food          0.0                                                    withdrawn
2024-Q1  annual rate                           0.0                                                    withdrawn
2024-Q1  annual contribution     Food          0.0                                                    withdrawn
2024-Q2  index                               100.0  100.0      0.0000   -9.0909     9.0909    0.0000  revision and new base year
2024-Q2  quarterly rate                        0.0   -9.1     -9.1000   -9.0909     0.0000   -0.0091  revision
2024-Q2  quarterly contribution  Food          0.0   -9.1     -9.1000   -9.0909     0.0000   -0.0091  revision
2024-Q2  annual rate                           0.0                                                    withdrawn
2024-Q2  annual contribution     Food          0.0                                                    withdrawn
2024-Q3  index                               100.0  100.0      0.0000   -9.0909     9.0909    0.0000  revision and new base year
2024-Q3  annual rate                           0.0                                                    withdrawn
2024-Q3  annual contribution     Food          0.0                                                    withdrawn
2024-Q4  index                               100.0  100.0      0.0000   -9.0909     9.0909    0.0000  revision and new base year
2024-Q4  annual rate                           0.0                                                    withdrawn
2024-Q4  annual contribution     Food          0.0                                                    withdrawn
2023     index                               100.0                                                    withdrawn
2024     index                               100.0  102.5      2.5000   -6.8182     9.3182    0.0000  revision and new base year
2024     annual rate                           0.0                                                    withdrawn

The base years differ, so revisions are measured with the levels matched in 2024-Q1.
