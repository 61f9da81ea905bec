Consumer price index, 2024 = 100

Index and rates of change (%)
Period   Index   Quarterly rate   Annual rate
2024-Q1   95.1
2024-Q2   98.8              3.9
2024-Q3  101.6              2.8
2024-Q4  104.4              2.8

Annual averages
Period  Index   Annual rate
2024    100.0

Contributions to the quarterly rate (percentage points)
Period   Food   Headline
2024-Q2   3.9        3.9
2024-Q3   2.8        2.8
2024-Q4   2.8        2.8
