// The command on notices that are lawful, void, replaced or lapsed.
import json
import server/scenarios { CommandResult }
import ./command { rules_json, run_on }

test "JSON tells a replaced notice from a lapsed one" with scenarios {
  rules = rules_json([4, 3], `"months_between_increases": 1`)
  history = `
    {
      "tenancies": [{"tenant": "Ana", "from": "2020-11", "rent": 1000}],
      "notices": [
        {"served": "2020-12-02", "effective": "2021-01", "rent": 1040},
        {"served": "2020-11-01", "effective": "2021-01", "rent": 1020},
        {"served": "2020-10-20", "effective": "2021-01", "rent": 1010}
      ]
    }
    `
  output = json.parse(run_on(rules, history, "--as-of 2021-01-15 --json").stdout)
  expect output.at("rulings").items().map(ruling => ruling.at("verdict").json())
    == [`{"void":"no_tenant"}`, `{"void":"replaced"}`, `{"lawful":[{"year":2021,"percent":4.00}]}`]
  expect output.at("next").at("notice").json()
    == `{"month":"2022-01","serve_by":"2021-12-02","base":1040.00,"limit":{"exactly":1071.20}}`
}

test "a notice that's served after its tenant's last month lapses" with scenarios {
  history = `
    {
      "tenancies": [
        {"tenant": "Ana", "from": "2020-06", "through": "2021-04", "rent": 1000},
        {"tenant": "Ben", "from": "2021-09", "rent": 1000}
      ],
      "notices": [
        {"served": "2022-01-10", "effective": "2020-09", "rent": 1500},
        {"served": "2021-05-01", "effective": "2021-03", "rent": 900},
        {"served": "2021-04-30", "effective": "2021-04", "rent": 1100}
      ]
    }
    `
  expected = """
    From     Through  Tenant        Base  Surcharge    Lawful   Charged    Over  Banked
    2020-06  2020-12  Ana       1,000.00       0.00  1,000.00  1,000.00    0.00   0.00%
    2021-01  2021-03  Ana       1,000.00       0.00  1,000.00  1,000.00    0.00   2.00%
    2021-04  2021-04  Ana       1,000.00       0.00  1,000.00  1,100.00  100.00   2.00%
    2021-05  2021-08  (vacant)  1,000.00       0.00      0.00      0.00    0.00   2.00%
    2021-09  2021-12  Ben       1,000.00       0.00  1,000.00  1,000.00    0.00   2.00%
    2022-01  2022-03  Ben       1,000.00       0.00  1,000.00  1,000.00    0.00   4.00%

    Month    By          Base     Asked  Ruling
    2020-09  notice  1,000.00  1,500.00  void: not served on that month's tenant
    2021-03  notice  1,000.00    900.00  void: not served on that month's tenant
    2021-04  notice  1,000.00  1,100.00  void: too little notice
    2021-09  lease   1,000.00  1,000.00  lawful

    Year  Allowed   Used   Lost  Banked
    2021    2.00%  0.00%  0.00%   2.00%
    2022    2.00%  0.00%  0.00%   2.00%

    Owed to  Moved in  Amount
    Ana      2020-06   100.00
    Total overcharge: 100.00

    Next increase: 2022-09, with notice served by 2022-08-02.
    The base rent may rise by up to 40.00, to 1,040.00.

    """
  expect run_on(rules_json([2, 2, 2, 2]), history, "--as-of 2022-03-15")
    == CommandResult { stdout: expected }
}

test "a notice uses what hasn't expired, in rent years that begin in October" with scenarios {
  rules = rules_json(
    [1, 3, 2.5, 2],
    `"year_starts_in": 10, "bank_years": 1, "max_increase": 4, "notice_days": 60`,
  )
  history = `
    {
      "tenancies": [{"tenant": "Ana", "from": "2021-06", "rent": 1000}],
      "notices": [
        {"served": "2023-08-15", "effective": "2023-11", "rent": 1040},
        {"served": "2024-02-01", "effective": "2024-05", "rent": 1050}
      ]
    }
    `
  expected = """
    From     Through  Tenant      Base  Surcharge    Lawful   Charged   Over  Banked
    2021-06  2021-09  Ana     1,000.00       0.00  1,000.00  1,000.00   0.00   0.00%
    2021-10  2022-09  Ana     1,000.00       0.00  1,000.00  1,000.00   0.00   1.00%
    2022-10  2023-09  Ana     1,000.00       0.00  1,000.00  1,000.00   0.00   4.00%
    2023-10  2023-10  Ana     1,000.00       0.00  1,000.00  1,000.00   0.00   5.50%
    2023-11  2024-04  Ana     1,040.00       0.00  1,040.00  1,040.00   0.00   1.50%
    2024-05  2024-06  Ana     1,040.00       0.00  1,040.00  1,050.00  10.00   1.50%

    Month    By          Base     Asked  Ruling
    2023-11  notice  1,000.00  1,040.00  lawful: uses 3.00% from 2022, 1.00% from 2023
    2024-05  notice  1,040.00  1,050.00  void: too soon after the last increase or move-in

    Year  Allowed   Used   Lost  Banked
    2021    1.00%  0.00%  1.00%   0.00%
    2022    3.00%  3.00%  0.00%   0.00%
    2023    2.50%  1.00%  0.00%   1.50%

    Owed to  Moved in  Amount
    Ana      2021-06    20.00
    Total overcharge: 20.00

    Next increase: 2024-11, with notice served by 2024-09-02.
    The base rent may rise by up to 36.40, to 1,076.40.

    """
  expect run_on(rules, history, "--as-of 2024-06-15") == CommandResult { stdout: expected }
}

test "a cap of 0 voids a rise of one cent, and leaves no next increase" with scenarios {
  rules = rules_json([2], `"max_increase": 0`)
  history = `
    {
      "tenancies": [{"tenant": "Ana", "from": "2020-06", "rent": 1000}],
      "notices": [{"served": "2021-04-01", "effective": "2021-06", "rent": 1000.01}]
    }
    `
  expected = """
    From     Through  Tenant      Base  Surcharge    Lawful   Charged  Over  Banked
    2020-06  2020-12  Ana     1,000.00       0.00  1,000.00  1,000.00  0.00   0.00%
    2021-01  2021-05  Ana     1,000.00       0.00  1,000.00  1,000.00  0.00   2.00%
    2021-06  2021-07  Ana     1,000.00       0.00  1,000.00  1,000.01  0.01   2.00%

    Month    By          Base     Asked  Ruling
    2021-06  notice  1,000.00  1,000.01  void: the most allowed was 1,000.00

    Year  Allowed   Used   Lost  Banked
    2021    2.00%  0.00%  0.00%   2.00%

    Owed to  Moved in  Amount
    Ana      2020-06     0.02
    Total overcharge: 0.02

    Next increase: none.

    """
  expect run_on(rules, history, "--as-of 2021-07-15") == CommandResult { stdout: expected }
}
