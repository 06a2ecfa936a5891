{
  "year_starts_in": 3,
  "allowances": [
    {"year": 2020, "percent": 1.8},
    {"year": 2021, "percent": 0.7},
    {"year": 2022, "percent": 2.3},
    {"year": 2023, "percent": 3.6},
    {"year": 2024, "percent": 1.7},
    {"year": 2025, "percent": 1.4},
    {"year": 2026, "percent": 1.6}
  ],
  "bank_years": 5,
  "max_increase": 7,
  "max_surcharge": 5,
  "repair_days": 60,
  "vacancy": {"increase": {"percent": 10}, "keeps_bank": false, "keeps_surcharges": false}
}
