Consumer price index, 2023 = 100

Index and rates of change (%)
Period   Index   Quarterly rate   Annual rate
2024-Q3  101.9*             1.7*          1.9

Contributions to the quarterly rate (percentage points)
Period   Food   Headline
2024-Q3   1.7        1.7*

Contributions to the annual rate (percentage points)
Period   Food   Headline
2024-Q3   1.9        1.9

* Notes. Every figure is worked out before any rounding.
2024-Q3 index: The figure 101.9 stands for 101.9373. The published quarterly rate, 1.7 on 100.3?, gives 102.0.
2024-Q3 quarterly rate: The figure 1.7 stands for 1.6831. The published index, 100.3? to 101.9, gives 1.6.
