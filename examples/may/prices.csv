period,category,item,price
2023-Q1,Food,bread,1.39
2023-Q1,Food,milk,1.15
2023-Q1,Housing,rent,820
2023-Q1,Housing,electricity,0.285
2023-Q1,Transport,petrol,1.479
2023-Q1,Transport,bus fare,2.00
2023-Q2,Food,bread,1.42
2023-Q2,Food,milk,1.19
2023-Q2,Housing,rent,825
2023-Q2,Housing,electricity,0.285
2023-Q2,Transport,petrol,1.452
2023-Q2,Transport,bus fare,2.00
2023-Q3,Food,bread,1.45
2023-Q3,Food,milk,1.19
2023-Q3,Housing,rent,835
2023-Q3,Housing,electricity,0.279
2023-Q3,Transport,petrol,1.508
2023-Q3,Transport,bus fare,2.00
2023-Q4,Food,bread,1.45
2023-Q4,Food,milk,1.22
2023-Q4,Housing,rent,842
2023-Q4,Housing,electricity,0.291
2023-Q4,Transport,petrol,1.531
2023-Q4,Transport,bus fare,2.00
2024-Q1,Food,bread,1.49
2024-Q1,Food,milk,1.20
2024-Q1,Housing,rent,850
2024-Q1,Housing,electricity,0.296
2024-Q1,Transport,petrol,1.467
2024-Q1,Transport,bus fare,2.10
2024-Q2,Food,bread,1.52
2024-Q2,Food,milk,1.20
2024-Q2,Housing,rent,861
2024-Q2,Housing,electricity,0.288
2024-Q2,Transport,petrol,1.493
2024-Q2,Transport,bus fare,2.10
2024-Q3,Food,bread,1.52
2024-Q3,Food,milk,1.25
2024-Q3,Housing,rent,870
2024-Q3,Housing,electricity,0.288
2024-Q3,Transport,petrol,1.449
2024-Q3,Transport,bus fare,2.10
2024-Q4,Food,bread,1.55
2024-Q4,Food,milk,1.25
2024-Q4,Housing,rent,878
2024-Q4,Housing,electricity,0.301
2024-Q4,Transport,petrol,1.421
2024-Q4,Transport,bus fare,2.10
2025-Q1,Food,bread,1.59
2025-Q1,Food,milk,1.27
2025-Q1,Housing,rent,890
2025-Q1,Housing,electricity,0.305
2025-Q1,Transport,petrol,1.438
2025-Q1,Transport,bus fare,2.20
