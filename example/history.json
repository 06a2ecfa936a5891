{
  "tenancies": [
    {"tenant": "Ana", "from": "2019-06", "through": "2024-08", "rent": 1500},
    {"tenant": "Ben", "from": "2024-10", "rent": 1695}
  ],
  "notices": [
    {"served": "2022-04-15", "effective": "2022-06", "rent": 1545},
    {"served": "2023-04-20", "effective": "2023-06", "rent": 1600},
    {"served": "2024-04-22", "effective": "2024-06", "rent": 1700}
  ],
  "improvements": [{"work": "new roof", "from": "2021-01", "total": 1000, "monthly": 90}],
  "violations": [{"fault": "no heat", "cited": "2023-02-10", "repaired": "2023-09-12"}],
  "charges": [{"from": "2022-03", "through": "2022-05", "amount": 1575}]
}
