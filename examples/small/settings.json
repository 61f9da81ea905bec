{ "base_year": 2024 }
