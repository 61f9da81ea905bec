Consumer price index, 2024 = 100

Index and rates of change (%)
Period   Index   Quarterly rate   Annual rate
2024-Q1   95.1
2024-Q2   98.8              3.9
2024-Q3  101.6              2.8
2024-Q4  104.4              2.8
2025-Q1  107.4*             2.8*         12.9
2025-Q2  112.2              4.5          13.6*

Annual averages
Period  Index   Annual rate
2024    100.0

Contributions to the quarterly rate (percentage points)
Period   Food   Drinks   Headline
2024-Q2   2.6      1.3        3.9
2024-Q3   2.8      0.0        2.8
2024-Q4   2.8      0.0        2.8
2025-Q1   1.8      1.0        2.8*
2025-Q2   2.9      1.6        4.5

Contributions to the annual rate (percentage points)
Period   Food   Drinks   Headline
2025-Q1  10.5      2.4       12.9
2025-Q2  10.7      2.9*      13.6*

* Notes. Every figure is worked out before any rounding.
2025-Q1 index: The figure 107.4 stands for 107.4004. The published quarterly rate, 2.8 on 104.4, gives 107.3.
2025-Q1 quarterly rate: The figure 2.8 stands for 2.8354. The published index, 104.4 to 107.4, gives 2.9.
2025-Q2 annual rate: The figure 13.6 stands for 13.5860. The published quarterly rates compound to 13.5.
2025-Q2 annual contribution, Drinks: The figure 2.9 stands for 2.8436. It's moved from 2.8, so that the contributions add up.
