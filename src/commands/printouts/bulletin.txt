Consumer price index, 2023 = 100

Index and rates of change (%)
Period   Index   Quarterly rate   Annual rate
2025-Q1  108.1*             1.5           4.3*

Contributions to the quarterly rate (percentage points)
Period   Food   Rent   Headline
2025-Q1   0.7    0.8        1.5

Contributions to the annual rate (percentage points)
Period   Food   Rent   Headline
2025-Q1   2.7    1.6        4.3*

* Notes. Every figure is worked out before any rounding.
2025-Q1 index: The figure 108.1 stands for 108.1097. The published annual rate, 4.3 on 103.7, gives 108.2.
2025-Q1 annual rate: The figure 4.3 stands for 4.2836. The published index, 103.7 to 108.1, gives 4.2. The published quarterly rates compound to 4.4.
