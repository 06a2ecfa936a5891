// The command on surcharges for improvements.
import server/scenarios { CommandResult }
import ./command { rules_json, run_on }

test "the oldest surcharge goes first under the cap, and a vacancy ends the other" with scenarios {
  more = `
    "max_surcharge": 5,
    "vacancy": {"increase": {"percent": 0}, "keeps_bank": true, "keeps_surcharges": false}
    `
  rules = rules_json([2, 2], more)
  history = `
    {
      "tenancies": [
        {"tenant": "Ana", "from": "2020-06", "through": "2021-06", "rent": 1000},
        {"tenant": "Ben", "from": "2021-08", "rent": 1000}
      ],
      "improvements": [
        {"work": "roof", "from": "2021-02", "total": 600, "monthly": 30},
        {"work": "boiler", "from": "2021-01", "total": 100, "monthly": 40}
      ]
    }
    `
  expected = """
    From     Through  Tenant        Base  Surcharge    Lawful   Charged  Over  Banked
    2020-06  2020-12  Ana       1,000.00       0.00  1,000.00  1,000.00  0.00   0.00%
    2021-01  2021-01  Ana       1,000.00      40.00  1,040.00  1,040.00  0.00   2.00%
    2021-02  2021-03  Ana       1,000.00      50.00  1,050.00  1,050.00  0.00   2.00%
    2021-04  2021-06  Ana       1,000.00      30.00  1,030.00  1,030.00  0.00   2.00%
    2021-07  2021-07  (vacant)  1,000.00       0.00      0.00      0.00  0.00   2.00%
    2021-08  2021-09  Ben       1,000.00       0.00  1,000.00  1,000.00  0.00   2.00%

    Month    By         Base     Asked  Ruling
    2021-08  lease  1,000.00  1,000.00  lawful

    Year  Allowed   Used   Lost  Banked
    2021    2.00%  0.00%  0.00%   2.00%

    Improvement  From     Approved  Collected  Status
    boiler       2021-01    100.00     100.00  recovered
    roof         2021-02    600.00     130.00  ended by a vacancy

    Total overcharge: 0.00

    Next increase: 2022-08, with notice served by 2022-07-02.
    The base rent may rise by up to 40.00, to 1,040.00.

    """
  expect run_on(rules, history, "--as-of 2021-09-15") == CommandResult { stdout: expected }
}

test "JSON shows a surcharge that a vacancy ended, and a next increase by lease" with scenarios {
  rules = rules_json(
    [],
    `"vacancy": {"increase": {"percent": 5}, "keeps_bank": true, "keeps_surcharges": false}`,
  )
  history = `
    {
      "tenancies": [
        {"tenant": "Ana", "from": "2021-01", "through": "2021-01", "rent": 1000},
        {"tenant": "Ben", "from": "2021-02", "through": "2021-02", "rent": 1050}
      ],
      "improvements": [{"work": "roof", "from": "2021-01", "total": 600, "monthly": 30}]
    }
    `
  expected = `{"months":[{"month":"2021-01","tenant":"Ana","is_frozen":false,"base":1000.00,`
    + `"surcharge":30.00,"lawful":1030.00,"charged":1030.00,"overcharge":0.00,"banked":0.00},`
    + `{"month":"2021-02","tenant":"Ben","is_frozen":false,"base":1050.00,"surcharge":0.00,`
    + `"lawful":1050.00,"charged":1050.00,"overcharge":0.00,"banked":0.00}],`
    + `"rulings":[{"month":"2021-02","demand":"lease","base":1000.00,"asked":1050.00,`
    + `"verdict":{"lawful":[]}}],`
    + `"bank":[],"surcharges":[{"improvement":{"work":"roof","from":"2021-01","total":600.00,`
    + `"monthly":30.00},"collected":30.00,"latest":0.00,"is_written_off":true}],`
    + `"refunds":[],"overcharge":0.00,`
    + `"next":{"lease":{"month":"2021-03","base":1050.00,"limit":{"exactly":1102.50}}}}`
    + "\n"
  expect run_on(rules, history, "--as-of 2021-02-15 --json") == CommandResult { stdout: expected }
}
