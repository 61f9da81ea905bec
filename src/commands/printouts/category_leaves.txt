Consumer price index, 2024 = 100

Index and rates of change (%)
Period   Index   Quarterly rate   Annual rate
2024-Q1   95.3
2024-Q2   97.3              2.1
2024-Q3  102.9              5.8
2024-Q4  104.5              1.6
2025-Q1  107.0*             2.4          12.2*

Annual averages
Period  Index   Annual rate
2024    100.0

Contributions to the quarterly rate (percentage points)
Period   Drinks   Post   Housing   Headline
2024-Q2     2.1    0.0       0.0        2.1
2024-Q3     2.8    3.0       0.0        5.8
2024-Q4     1.6    0.0       0.0        1.6
2025-Q1     1.9    0.0       0.5        2.4

Contributions to the annual rate (percentage points)
Period   Drinks   Post   Housing   Headline
2025-Q1     8.7    3.0       0.5       12.2*

* Notes. Every figure is worked out before any rounding.
2025-Q1 index: The figure 107.0 stands for 106.9903. The published annual rate, 12.2 on 95.3, gives 106.9.
2025-Q1 annual rate: The figure 12.2 stands for 12.2349. The published index, 95.3 to 107.0, gives 12.3. The published quarterly rates compound to 12.4.
