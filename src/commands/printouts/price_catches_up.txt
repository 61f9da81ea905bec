Consumer price index, 2024 = 100

Index and rates of change (%)
Period   Index   Quarterly rate   Annual rate
2024-Q1  117.2
2024-Q2   82.8*           -29.3*
2024-Q3   82.8              0.0
2024-Q4  117.2*            41.4*

Annual averages
Period  Index   Annual rate
2024    100.0

Contributions to the quarterly rate (percentage points)
Period   Drinks   Headline
2024-Q2   -29.3      -29.3*
2024-Q3     0.0        0.0
2024-Q4    41.4       41.4*

* Notes. Every figure is worked out before any rounding.
2024-Q2 index: The figure 82.8 stands for 82.8427. The published quarterly rate, -29.3 on 117.2, gives 82.9.
2024-Q2 quarterly rate: The figure -29.3 stands for -29.2893. The published index, 117.2 to 82.8, gives -29.4.
2024-Q4 index: The figure 117.2 stands for 117.1573. The published quarterly rate, 41.4 on 82.8, gives 117.1.
2024-Q4 quarterly rate: The figure 41.4 stands for 41.4214. The published index, 82.8 to 117.2, gives 41.5.
