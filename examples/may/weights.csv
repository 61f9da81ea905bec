from,category,weight
2023-Q1,Food,310
2023-Q1,Housing,450
2023-Q1,Transport,240
2024-Q1,Food,325
2024-Q1,Housing,455
2024-Q1,Transport,220
2025-Q1,Food,318
2025-Q1,Housing,470
2025-Q1,Transport,212
