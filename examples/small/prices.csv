period,category,item,price
2024-Q1,Food,bread,2.00
2024-Q1,Housing,rent,800
2024-Q2,Food,bread,2.04
2024-Q2,Housing,rent,807
2024-Q3,Food,bread,2.07
2024-Q3,Housing,rent,811
2024-Q4,Food,bread,2.11
2024-Q4,Housing,rent,823
2025-Q1,Food,bread,2.16
2025-Q1,Housing,rent,829
