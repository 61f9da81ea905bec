Consumer price index, 2024 = 100

Index and rates of change (%)
Period   Index   Quarterly rate   Annual rate
2024-Q1   98.5
2024-Q2   98.8              0.3
2024-Q3  100.5*             1.8*
2024-Q4  102.1              1.6
2025-Q1  104.2*             2.0*          5.8

Annual averages
Period  Index   Annual rate
2024    100.0

All but energy: Index and rates of change (%)
Period   Index   Quarterly rate   Annual rate
2024-Q1   98.1
2024-Q2   99.4              1.3
2024-Q3  101.1*             1.8*
2024-Q4  101.4              0.3
2025-Q1  103.3*             1.8*          5.3

All but energy: Annual averages
Period  Index   Annual rate
2024    100.0

Fruit: Index and rates of change (%)
Period   Index   Quarterly rate   Annual rate
2024-Q1   96.1
2024-Q2   98.5              2.5
2024-Q3  104.7              6.3
2024-Q4  100.7             -3.8
2025-Q1  104.6*             3.8*          8.8

Fruit: Annual averages
Period  Index   Annual rate
2024    100.0

Contributions to the quarterly rate (percentage points)
Period   Bread   Rent   Fruit   Power   Headline
2024-Q2    0.3    0.4*    0.3    -0.7        0.3
2024-Q3    0.4    0.3     0.7     0.4        1.8*
2024-Q4   -0.1    0.8    -0.5*    1.4        1.6
2025-Q1    0.6    0.4     0.5     0.5        2.0*

Contributions to the annual rate (percentage points)
Period   Bread   Rent   Fruit   Power   Headline
2025-Q1    1.3*   1.9     1.0     1.6        5.8

* Notes. Every figure is worked out before any rounding.
2024-Q2 quarterly contribution, Rent: The figure 0.4 stands for 0.4550. It's moved from 0.5, so that the contributions add up.
2024-Q3 index: The figure 100.5 stands for 100.5476. The published quarterly rate, 1.8 on 98.8, gives 100.6.
2024-Q3 quarterly rate: The figure 1.8 stands for 1.7731. The published index, 98.8 to 100.5, gives 1.7.
2024-Q3 group index, All but energy: The figure 101.1 stands for 101.1265. The published quarterly rate, 1.8 on 99.4, gives 101.2.
2024-Q3 group quarterly rate, All but energy: The figure 1.8 stands for 1.7525. The published index, 99.4 to 101.1, gives 1.7.
2024-Q4 quarterly contribution, Fruit: The figure -0.5 stands for -0.4427. It's moved from -0.4, so that the contributions add up.
2025-Q1 index: The figure 104.2 stands for 104.1781. The published quarterly rate, 2.0 on 102.1, gives 104.1.
2025-Q1 quarterly rate: The figure 2.0 stands for 1.9875. The published index, 102.1 to 104.2, gives 2.1.
2025-Q1 annual contribution, Bread: The figure 1.3 stands for 1.2392. It's moved from 1.2, so that the contributions add up.
2025-Q1 group index, All but energy: The figure 103.3 stands for 103.2560. The published quarterly rate, 1.8 on 101.4, gives 103.2.
2025-Q1 group quarterly rate, All but energy: The figure 1.8 stands for 1.8132. The published index, 101.4 to 103.3, gives 1.9.
2025-Q1 group index, Fruit: The figure 104.6 stands for 104.5822. The published quarterly rate, 3.8 on 100.7, gives 104.5.
2025-Q1 group quarterly rate, Fruit: The figure 3.8 stands for 3.8216. The published index, 100.7 to 104.6, gives 3.9.
