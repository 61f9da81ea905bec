Consumer price index, 2024 = 100

Index and rates of change (%)
Period   Index   Quarterly rate   Annual rate
2024-Q1  100.2
2024-Q2  101.9              1.7
2024-Q3   97.1             -4.7
2024-Q4  100.8              3.8
2025-Q1  104.9              4.1           4.7
2025-Q2  111.3              6.1           9.2*

Annual averages
Period  Index   Annual rate
2024    100.0

Contributions to the quarterly rate (percentage points)
Period   Food   Housing   Headline
2024-Q2   1.1       0.6        1.7
2024-Q3  -5.0       0.3       -4.7
2024-Q4   2.7       1.1        3.8
2025-Q1   3.6       0.5        4.1
2025-Q2   5.3       0.8        6.1

Contributions to the annual rate (percentage points)
Period   Food   Housing   Headline
2025-Q1   2.2       2.5        4.7
2025-Q2   6.5*      2.7        9.2*

* Notes. Every figure is worked out before any rounding.
2025-Q2 annual rate: The figure 9.2 stands for 9.2433. The published quarterly rates compound to 9.3.
2025-Q2 annual contribution, Food: The figure 6.5 stands for 6.5670. It's moved from 6.6, so that the contributions add up.
