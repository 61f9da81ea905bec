Consumer price index, 2023 = 100

Index and rates of change (%)
Period   Index   Quarterly rate   Annual rate
2024-Q3  103.5*             1.1*          3.0*

Contributions to the quarterly rate (percentage points)
Period   Food   Headline
2024-Q3   1.1        1.1*

Contributions to the annual rate (percentage points)
Period   Food   Headline
2024-Q3   3.0        3.0*

* Notes. Every figure is worked out before any rounding.
2024-Q3 index: The figure 103.5 stands for 103.4556. The published quarterly rate, 1.1 on 102.3, gives 103.4. The published annual rate, 3.0 on 100.4, gives 103.4.
2024-Q3 quarterly rate: The figure 1.1 stands for 1.0898. The published index, 102.3 to 103.5, gives 1.2.
2024-Q3 annual rate: The figure 3.0 stands for 3.0242. The published index, 100.4 to 103.5, gives 3.1.
