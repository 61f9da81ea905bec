from,category,weight
2024-Q1,Food,30
2024-Q1,Housing,70
