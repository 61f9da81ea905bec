Consumer price index, 2024 = 100

Index and rates of change (%)
Period   Index   Monthly rate   Annual rate
2024-12    102           0.34*
2025-01    103           1.01*         5.59*
2025-02    104*          0.46*         5.97*

Annual averages
Period  Index   Annual rate
2024      100

Contributions to the monthly rate (percentage points)
Period   Food   Rent   Headline
2024-12  0.19   0.15*      0.34*
2025-01  0.66   0.35       1.01*
2025-02  0.25*  0.21       0.46*

Contributions to the annual rate (percentage points)
Period   Food   Rent   Headline
2025-01  3.73   1.86       5.59*
2025-02  3.89   2.08       5.97*

* Notes. Every figure is worked out before any rounding.
2024-12 monthly rate: The figure 0.34 stands for 0.33728. The published index, 102 to 102, gives 0.00.
2024-12 monthly contribution, Rent: The figure 0.15 stands for 0.14380. It's moved from 0.14, so that the contributions add up.
2025-01 monthly rate: The figure 1.01 stands for 1.00984. The published index, 102 to 103, gives 0.98.
2025-01 annual rate: The figure 5.59 stands for 5.58947. The published index, 98 to 103, gives 5.10. The published monthly rates compound to 5.60.
2025-02 index: The figure 104 stands for 103.872. The published monthly rate, 0.46 on 103, gives 103.
2025-02 monthly rate: The figure 0.46 stands for 0.46144. The published index, 103 to 104, gives 0.97.
2025-02 monthly contribution, Food: The figure 0.25 stands for 0.25524. It's moved from 0.26, so that the contributions add up.
2025-02 annual rate: The figure 5.97 stands for 5.97087. The published index, 98 to 104, gives 6.12. The published monthly rates compound to 5.98.
