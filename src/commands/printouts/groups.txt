Consumer price index, 2024 = 100

Index and rates of change (%)
Period   Index   Quarterly rate   Annual rate
2024-Q1   98.5
2024-Q2   98.8              0.3
2024-Q3  100.5*             1.8*
2024-Q4  102.1              1.6
2025-Q1  104.2*             2.0*          5.8

Annual averages
Period  Index   Annual rate
2024    100.0

Housing: Index and rates of change (%)
Period   Index   Quarterly rate   Annual rate
2024-Q1   99.1
2024-Q2   98.7             -0.4
2024-Q3   99.6              0.9
2024-Q4  102.5              2.9
2025-Q1  103.8*             1.2*          4.7

Housing: Annual averages
Period  Index   Annual rate
2024    100.0

Food: Index and rates of change (%)
Period   Index   Quarterly rate   Annual rate
2024-Q1   96.7
2024-Q2   98.9              2.3
2024-Q3  103.2              4.3
2024-Q4  101.1*            -2.1*
2025-Q1  105.1              4.0           8.7*

Food: Annual averages
Period  Index   Annual rate
2024    100.0

Contributions to the quarterly rate (percentage points)
Period   Housing   Food   Headline
2024-Q2     -0.3    0.6        0.3
2024-Q3      0.7    1.1        1.8*
2024-Q4      2.1   -0.5        1.6
2025-Q1      0.9    1.1        2.0*

Housing: Contributions to the headline quarterly rate (percentage points)
Period   Rent   Power   Total
2024-Q2   0.4*   -0.7    -0.3
2024-Q3   0.3     0.4     0.7
2024-Q4   0.7*    1.4     2.1
2025-Q1   0.4     0.5     0.9

Food: Contributions to the headline quarterly rate (percentage points)
Period   Bread   Fruit   Total
2024-Q2    0.3     0.3     0.6
2024-Q3    0.4     0.7     1.1
2024-Q4   -0.1    -0.4    -0.5
2025-Q1    0.6     0.5     1.1

Contributions to the annual rate (percentage points)
Period   Housing   Food   Headline
2025-Q1      3.5    2.3*       5.8

Housing: Contributions to the headline annual rate (percentage points)
Period   Rent   Power   Total
2025-Q1   1.9     1.6     3.5

Food: Contributions to the headline annual rate (percentage points)
Period   Bread   Fruit   Total
2025-Q1    1.3*    1.0     2.3*

* Notes. Every figure is worked out before any rounding.
2024-Q2 quarterly contribution, Rent: The figure 0.4 stands for 0.4550. It's moved from 0.5, so that the contributions add up.
2024-Q3 index: The figure 100.5 stands for 100.5476. The published quarterly rate, 1.8 on 98.8, gives 100.6.
2024-Q3 quarterly rate: The figure 1.8 stands for 1.7731. The published index, 98.8 to 100.5, gives 1.7.
2024-Q4 quarterly contribution, Rent: The figure 0.7 stands for 0.7642. It's moved from 0.8, so that the contributions add up.
2024-Q4 group index, Food: The figure 101.1 stands for 101.0982. The published quarterly rate, -2.1 on 103.2, gives 101.0.
2024-Q4 group quarterly rate, Food: The figure -2.1 stands for -2.0682. The published index, 103.2 to 101.1, gives -2.0.
2025-Q1 index: The figure 104.2 stands for 104.1781. The published quarterly rate, 2.0 on 102.1, gives 104.1.
2025-Q1 quarterly rate: The figure 2.0 stands for 1.9875. The published index, 102.1 to 104.2, gives 2.1.
2025-Q1 annual contribution, Bread: The figure 1.3 stands for 1.2392. It's moved from 1.2, so that the contributions add up.
2025-Q1 group index, Housing: The figure 103.8 stands for 103.7878. The published quarterly rate, 1.2 on 102.5, gives 103.7.
2025-Q1 group quarterly rate, Housing: The figure 1.2 stands for 1.2499. The published index, 102.5 to 103.8, gives 1.3.
2025-Q1 group annual rate, Food: The figure 8.7 stands for 8.6887. The published quarterly rates compound to 8.6.
2025-Q1 group annual contribution, Food: The figure 2.3 stands for 2.2465. It's moved from 2.2, so that the contributions add up.
