{ "base_year": 2023 }
