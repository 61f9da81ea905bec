Consumer price index, 2024 = 100

Index and rates of change (%)
Period   Index   Quarterly rate   Annual rate
2024-Q1   99.6
2024-Q2  100.0*             0.3*
2024-Q3  100.2              0.2
2024-Q4  100.2*             0.1*
2025-Q1  102.0              1.8           2.4

Annual averages
Period  Index   Annual rate
2024    100.0

Contributions to the quarterly rate (percentage points)
Period   Food   Rent   Headline
2024-Q2   0.2    0.1*       0.3*
2024-Q3   0.2    0.0*       0.2
2024-Q4   0.0    0.1*       0.1*
2025-Q1   1.3    0.5*       1.8

Contributions to the annual rate (percentage points)
Period   Food   Rent   Headline
2025-Q1   1.7    0.7        2.4

* Notes. Every figure is worked out before any rounding.
2024-Q2 index: The figure 100.0 stands for 99.9600. The published quarterly rate, 0.3 on 99.6, gives 99.9.
2024-Q2 quarterly rate: The figure 0.3 stands for 0.3212. The published index, 99.6 to 100.0, gives 0.4.
2024-Q2 quarterly contribution, Rent: The figure 0.1 stands for 0.1505. It's moved from 0.2, so that the contributions add up.
2024-Q3 quarterly contribution, Rent: The figure 0.0 stands for 0.0500. It's moved from 0.1, so that the contributions add up.
2024-Q4 index: The figure 100.2 stands for 100.2400. The published quarterly rate, 0.1 on 100.2, gives 100.3.
2024-Q4 quarterly rate: The figure 0.1 stands for 0.0799. The published index, 100.2 to 100.2, gives 0.0.
2024-Q4 quarterly contribution, Rent: The figure 0.1 stands for 0.0499. It's moved from 0.0, so that the contributions add up.
2025-Q1 quarterly contribution, Rent: The figure 0.5 stands for 0.4290. It's moved from 0.4, so that the contributions add up.
