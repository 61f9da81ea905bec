Consumer price index, 2023 = 100

Index and rates of change (%)
Period   Index   Quarterly rate   Annual rate
2025-Q3  105.8              1.1           3.8*

Contributions to the quarterly rate (percentage points)
Period   Food   Headline
2025-Q3   1.1        1.1

Contributions to the annual rate (percentage points)
Period   Food   Headline
2025-Q3   3.8        3.8*

* Notes. Every figure is worked out before any rounding.
2025-Q3 annual rate: The figure 3.8 stands for 3.8015. The published quarterly rates compound to 3.9.
