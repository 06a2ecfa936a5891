// The command on notices that are replaced, or that lapse.
import json
import server/scenarios { CommandResult }
import ./command { rules_json, run_on }

test "JSON tells a replaced notice from a lapsed one" with scenarios {
  rules = rules_json([4, 3], `"months_between_increases": 1`)
  history = `
    {
      "tenancies": [{"tenant": "Ana", "from": "2020-11", "rent": 1000}],
      "notices": [
        {"served": "2020-12-02", "effective": "2021-01", "rent": 1040},
        {"served": "2020-11-01", "effective": "2021-01", "rent": 1020},
        {"served": "2020-10-20", "effective": "2021-01", "rent": 1010}
      ]
    }
    `
  output = json.parse(run_on(rules, history, "--as-of 2021-01-15 --json").stdout)
  expect output.at("rulings").items().map(ruling => ruling.at("verdict").json())
    == [`{"void":"no_tenant"}`, `{"void":"replaced"}`, `{"lawful":[{"year":2021,"percent":4.00}]}`]
  expect output.at("next").at("notice").json()
    == `{"month":"2022-01","serve_by":"2021-12-02","base":1040.00,"limit":{"exactly":1071.20}}`
}

test "a notice that's served after its tenant's last month lapses" with scenarios {
  history = `
    {
      "tenancies": [
        {"tenant": "Ana", "from": "2020-06", "through": "2021-04", "rent": 1000},
        {"tenant": "Ben", "from": "2021-09", "rent": 1000}
      ],
      "notices": [
        {"served": "2022-01-10", "effective": "2020-09", "rent": 1500},
        {"served": "2021-05-01", "effective": "2021-03", "rent": 900},
        {"served": "2021-04-30", "effective": "2021-04", "rent": 1100}
      ]
    }
    `
  expected = """
    From     Through  Tenant        Base  Surcharge    Lawful   Charged    Over  Banked
    2020-06  2020-12  Ana       1,000.00       0.00  1,000.00  1,000.00    0.00   0.00%
    2021-01  2021-03  Ana       1,000.00       0.00  1,000.00  1,000.00    0.00   2.00%
    2021-04  2021-04  Ana       1,000.00       0.00  1,000.00  1,100.00  100.00   2.00%
    2021-05  2021-08  (vacant)  1,000.00       0.00      0.00      0.00    0.00   2.00%
    2021-09  2021-12  Ben       1,000.00       0.00  1,000.00  1,000.00    0.00   2.00%
    2022-01  2022-03  Ben       1,000.00       0.00  1,000.00  1,000.00    0.00   4.00%

    Month    By          Base     Asked  Ruling
    2020-09  notice  1,000.00  1,500.00  void: not served on that month's tenant
    2021-03  notice  1,000.00    900.00  void: not served on that month's tenant
    2021-04  notice  1,000.00  1,100.00  void: too little notice
    2021-09  lease   1,000.00  1,000.00  lawful

    Year  Allowed   Used   Lost  Banked
    2021    2.00%  0.00%  0.00%   2.00%
    2022    2.00%  0.00%  0.00%   2.00%

    Owed to  Moved in  Amount
    Ana      2020-06   100.00
    Total overcharge: 100.00

    Next increase: 2022-09, with notice served by 2022-08-02.
    The base rent may rise by up to 40.00, to 1,040.00.

    """
  expect run_on(rules_json([2, 2, 2, 2]), history, "--as-of 2022-03-15")
    == CommandResult { stdout: expected }
}
