Consumer price index, 2024 = 100

Index and rates of change (%)
Period   Index   Quarterly rate   Annual rate
2024-Q3  132.9              0.0
2024-Q4  132.9              0.0

Annual averages
Period  Index   Annual rate
2024    100.0

Contributions to the quarterly rate (percentage points)
Period   Food   Headline
2024-Q3   0.0        0.0
2024-Q4   0.0        0.0
