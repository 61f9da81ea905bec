Consumer price index, 2024 = 100

Index and rates of change (%)
Period   Index   Quarterly rate   Annual rate
2024-Q1   97.6
2024-Q2   99.9              2.4
2024-Q3  101.8              1.9
2024-Q4  100.8             -1.0
2025-Q1  101.5              0.7           4.0
2025-Q2  102.8*             1.3           3.0*
2025-Q3  105.1*             2.2           3.3*
2025-Q4  103.7             -1.3           2.9

Annual averages
Period  Index   Annual rate
2024    100.0
2025    103.3           3.3*

Housing: Index and rates of change (%)
Period   Index   Quarterly rate   Annual rate
2024-Q1   98.7
2024-Q2   99.6              0.9
2024-Q3  100.1              0.5
2024-Q4  101.6              1.5
2025-Q1  102.3              0.7           3.6
2025-Q2  103.7*             1.3*          4.1
2025-Q3  104.4              0.7           4.3
2025-Q4  105.0*             0.6           3.4*

Housing: Annual averages
Period  Index   Annual rate
2024    100.0
2025    103.9           3.9

Travel: Index and rates of change (%)
Period   Index   Quarterly rate   Annual rate
2024-Q1   88.1
2024-Q2  102.2             16.0
2024-Q3  115.4             12.9
2024-Q4   94.3            -18.3
2025-Q3                    15.4
2025-Q4                   -17.3

Travel: Annual averages
Period  Index   Annual rate
2024    100.0

Education: Index and rates of change (%)
Period   Index   Quarterly rate   Annual rate
2025-Q3                     1.0
2025-Q4                     3.1

Contributions to the quarterly rate (percentage points)
Period   Housing   Travel   Education   Headline
2024-Q2      0.8      1.6         0.0        2.4
2024-Q3      0.4      1.5         0.0        1.9
2024-Q4      1.3     -2.3         0.0       -1.0
2025-Q1      0.7      0.0         0.0        0.7
2025-Q2      1.3      0.0         0.0        1.3
2025-Q3      0.6      1.5         0.1*       2.2
2025-Q4      0.5     -2.0         0.2       -1.3

Housing: Contributions to the headline quarterly rate (percentage points)
Period   Rent   Total
2024-Q2   0.8     0.8
2024-Q3   0.4     0.4
2024-Q4   1.3     1.3
2025-Q1   0.7     0.7
2025-Q2   1.3     1.3
2025-Q3   0.6     0.6
2025-Q4   0.5     0.5

Travel: Contributions to the headline quarterly rate (percentage points)
Period   Flights   Total
2024-Q2      1.6     1.6
2024-Q3      1.5     1.5
2024-Q4     -2.3    -2.3
2025-Q1      0.0     0.0
2025-Q2      0.0     0.0
2025-Q3      1.5     1.5
2025-Q4     -2.0    -2.0

Education: Contributions to the headline quarterly rate (percentage points)
Period   Courses   Total
2024-Q2      0.0     0.0
2024-Q3      0.0     0.0
2024-Q4      0.0     0.0
2025-Q1      0.0     0.0
2025-Q2      0.0     0.0
2025-Q3      0.1*    0.1*
2025-Q4      0.2     0.2

Contributions to the annual rate (percentage points)
Period   Housing   Travel   Education   Headline
2025-Q1      3.3      0.7         0.0        4.0
2025-Q2      3.9*    -0.9         0.0        3.0*
2025-Q3      4.0     -0.7         0.0        3.3*
2025-Q4      3.2     -0.5         0.2        2.9

Housing: Contributions to the headline annual rate (percentage points)
Period   Rent   Total
2025-Q1   3.3     3.3
2025-Q2   3.9*    3.9*
2025-Q3   4.0     4.0
2025-Q4   3.2     3.2

Travel: Contributions to the headline annual rate (percentage points)
Period   Flights   Total
2025-Q1      0.7     0.7
2025-Q2     -0.9    -0.9
2025-Q3     -0.7    -0.7
2025-Q4     -0.5    -0.5

Education: Contributions to the headline annual rate (percentage points)
Period   Courses   Total
2025-Q1      0.0     0.0
2025-Q2      0.0     0.0
2025-Q3      0.0     0.0
2025-Q4      0.2     0.2

* Notes. Every figure is worked out before any rounding.
2025-Q2 index: The figure 102.8 stands for 102.8466. The published annual rate, 3.0 on 99.9, gives 102.9.
2025-Q2 annual rate: The figure 3.0 stands for 2.9628. The published index, 99.9 to 102.8, gives 2.9. The published quarterly rates compound to 2.9.
2025-Q2 annual contribution, Rent: The figure 3.9 stands for 3.8418. It's moved from 3.8, so that the contributions add up.
2025-Q2 group index, Housing: The figure 103.7 stands for 103.6717. The published quarterly rate, 1.3 on 102.3, gives 103.6.
2025-Q2 group quarterly rate, Housing: The figure 1.3 stands for 1.3269. The published index, 102.3 to 103.7, gives 1.4.
2025-Q2 group annual contribution, Housing: The figure 3.9 stands for 3.8418. It's moved from 3.8, so that the contributions add up.
2025-Q3 index: The figure 105.1 stands for 105.1070. The published annual rate, 3.3 on 101.8, gives 105.2.
2025-Q3 quarterly contribution, Courses: The figure 0.1 stands for 0.0490. It's moved from 0.0, so that the contributions add up.
2025-Q3 annual rate: The figure 3.3 stands for 3.2591. The published index, 101.8 to 105.1, gives 3.2. The published quarterly rates compound to 3.2.
2025-Q3 group quarterly contribution, Education: The figure 0.1 stands for 0.0490. It's moved from 0.0, so that the contributions add up.
2025-Q4 group index, Housing: The figure 105.0 stands for 105.0293. The published annual rate, 3.4 on 101.6, gives 105.1.
2025-Q4 group annual rate, Housing: The figure 3.4 stands for 3.4022. The published index, 101.6 to 105.0, gives 3.3. The published quarterly rates compound to 3.3.
2025 annual rate: The figure 3.3 stands for 3.2963. The published quarterly levels, totaled for each year, give 3.2.
