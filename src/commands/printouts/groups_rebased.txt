Figures by cause
30  new base year
80  unchanged

Difference = revision + base year + rounding
Period   Measure      Category  Earlier  Later  Difference  Revision  Base year  Rounding  Cause
2024-Q1  index                     98.3   92.9     -5.4000    0.0000    -5.3278   -0.0722  new base year
2024-Q1  group index  Food         97.2   87.2    -10.0000    0.0000    -9.9948   -0.0052  new base year
2024-Q1  group index  Housing      98.7   95.6     -3.1000    0.0000    -3.0984   -0.0016  new base year
2024-Q2  index                     99.5   94.1     -5.4000    0.0000    -5.3947   -0.0053  new base year
2024-Q2  group index  Food         99.3   89.1    -10.2000    0.0000   -10.2090    0.0090  new base year
2024-Q2  group index  Housing      99.6   96.5     -3.1000    0.0000    -3.1255    0.0255  new base year
2024-Q3  index                    100.7   95.2     -5.5000    0.0000    -5.4590   -0.0410  new base year
2024-Q3  group index  Food        102.1   91.6    -10.5000    0.0000   -10.4945   -0.0055  new base year
2024-Q3  group index  Housing     100.1   97.0     -3.1000    0.0000    -3.1410    0.0410  new base year
2024-Q4  index                    101.5   96.0     -5.5000    0.0000    -5.5036    0.0036  new base year
2024-Q4  group index  Food        101.4   91.0    -10.4000    0.0000   -10.4232    0.0232  new base year
2024-Q4  group index  Housing     101.6   98.4     -3.2000    0.0000    -3.1875   -0.0125  new base year
2025-Q1  index                    103.3   97.7     -5.6000    0.0000    -5.6000    0.0000  new base year
2025-Q1  group index  Food        105.6   94.7    -10.9000    0.0000   -10.8515   -0.0485  new base year
2025-Q1  group index  Housing     102.3   99.1     -3.2000    0.0000    -3.2107    0.0107  new base year
2025-Q2  index                    105.1   99.4     -5.7000    0.0000    -5.6986   -0.0014  new base year
2025-Q2  group index  Food        110.4   99.1    -11.3000    0.0000   -11.3512    0.0512  new base year
2025-Q2  group index  Housing     102.8   99.6     -3.2000    0.0000    -3.2262    0.0262  new base year
2025-Q3  index                    106.4  100.6     -5.8000    0.0000    -5.7676   -0.0324  new base year
2025-Q3  group index  Food        113.2  101.6    -11.6000    0.0000   -11.6368    0.0368  new base year
2025-Q3  group index  Housing     103.4  100.2     -3.2000    0.0000    -3.2456    0.0456  new base year
2025-Q4  index                    108.1  102.3     -5.8000    0.0000    -5.8620    0.0620  new base year
2025-Q4  group index  Food        116.7  104.7    -12.0000    0.0000   -11.9938   -0.0062  new base year
2025-Q4  group index  Housing     104.4  101.1     -3.3000    0.0000    -3.2765   -0.0235  new base year
2024     index                    100.0   94.6     -5.4000    0.0000    -5.4213    0.0213  new base year
2024     group index  Food        100.0   89.7    -10.3000    0.0000   -10.2804   -0.0196  new base year
2024     group index  Housing     100.0   96.9     -3.1000    0.0000    -3.1381    0.0381  new base year
2025     index                    105.7  100.0     -5.7000    0.0000    -5.7320    0.0320  new base year
2025     group index  Food        111.5  100.0    -11.5000    0.0000   -11.4583   -0.0417  new base year
2025     group index  Housing     103.2  100.0     -3.2000    0.0000    -3.2397    0.0397  new base year

The base years differ, so revisions are measured with the levels matched in 2024.
