Consumer price index, 2023 = 100

Index and rates of change (%)
Period   Index   Quarterly rate   Annual rate
2024-Q4  106.4*             1.3*          5.1*
2025-Q1  108.3*             1.8           4.8*

Annual averages
Period  Index   Annual rate
2024    104.6           4.6

Home: Index and rates of change (%)
Period   Index   Quarterly rate   Annual rate
2024-Q4  106.6*             1.3           5.1*
2025-Q1  108.5*             1.8           4.8*

Home: Annual averages
Period  Index   Annual rate
2024    104.8           4.8

Core: Index and rates of change (%)
Period   Index   Quarterly rate   Annual rate
2024-Q4  104.1              0.6           3.6*
2025-Q1  105.6              1.4           2.8*

Core: Annual averages
Period  Index   Annual rate
2024    103.3           3.3

Contributions to the quarterly rate (percentage points)
Period   Home   Leisure   Headline
2024-Q4   1.3       0.0        1.3*
2025-Q1   1.8       0.0        1.8

Home: Contributions to the headline quarterly rate (percentage points)
Period   Food   Rent   Total
2024-Q4   1.0    0.3     1.3
2025-Q1   1.0    0.8     1.8

Leisure: Contributions to the headline quarterly rate (percentage points)
Period   Video   Total
2024-Q4    0.0     0.0
2025-Q1    0.0     0.0

Contributions to the annual rate (percentage points)
Period   Home   Leisure   Headline
2024-Q4   5.1       0.0        5.1*
2025-Q1   4.8       0.0        4.8*

Home: Contributions to the headline annual rate (percentage points)
Period   Food   Rent   Total
2024-Q4   3.1    2.0     5.1
2025-Q1   3.2    1.6     4.8

Leisure: Contributions to the headline annual rate (percentage points)
Period   Video   Total
2024-Q4    0.0     0.0
2025-Q1    0.0     0.0

* Notes. Every figure is worked out before any rounding.
2024-Q4 index: The figure 106.4 stands for 106.4427. The published quarterly rate, 1.3 on 105.1, gives 106.5. The published annual rate, 5.1 on 101.3, gives 106.5.
2024-Q4 quarterly rate: The figure 1.3 stands for 1.3208. The published index, 105.1 to 106.4, gives 1.2.
2024-Q4 annual rate: The figure 5.1 stands for 5.0926. The published index, 101.3 to 106.4, gives 5.0.
2024-Q4 group index, Home: The figure 106.6 stands for 106.6323. The published annual rate, 5.1 on 101.5, gives 106.7.
2024-Q4 group annual rate, Home: The figure 5.1 stands for 5.0926. The published index, 101.5 to 106.6, gives 5.0.
2024-Q4 group annual rate, Core: The figure 3.6 stands for 3.5714. The published quarterly rates compound to 3.5.
2025-Q1 index: The figure 108.3 stands for 108.3279. The published annual rate, 4.8 on 103.4, gives 108.4.
2025-Q1 annual rate: The figure 4.8 stands for 4.7759. The published index, 103.4 to 108.3, gives 4.7.
2025-Q1 group index, Home: The figure 108.5 stands for 108.5208. The published annual rate, 4.8 on 103.6, gives 108.6.
2025-Q1 group annual rate, Home: The figure 4.8 stands for 4.7759. The published index, 103.6 to 108.5, gives 4.7.
2025-Q1 group annual rate, Core: The figure 2.8 stands for 2.7711. The published quarterly rates compound to 2.7.
