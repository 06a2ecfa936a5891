// The command on faults that reduce the rent.
import server/scenarios { CommandResult }
import ./command { rules_json, run_on }

test "a reduction has its own column, and the rent goes back up after the repair" with scenarios {
  rules = rules_json([2, 3], `"repair_days": 30`)
  history = `
    {
      "tenancies": [{"tenant": "Ana", "from": "2020-06", "rent": 1000}],
      "notices": [{"served": "2021-06-25", "effective": "2021-08", "rent": 1020}],
      "violations": [
        {"fault": "no heat", "cited": "2021-02-10", "repaired": "2021-06-20", "reduction": 100}
      ]
    }
    `
  expected = """
    From     Through  Tenant      Base  Surcharge  Reduction    Lawful   Charged    Over  Banked
    2020-06  2020-12  Ana     1,000.00       0.00       0.00  1,000.00  1,000.00    0.00   0.00%
    2021-01  2021-03  Ana     1,000.00       0.00       0.00  1,000.00  1,000.00    0.00   2.00%
    2021-04  2021-06  Ana     1,000.00       0.00     100.00    900.00  1,000.00  100.00   2.00%  frozen
    2021-07  2021-07  Ana     1,000.00       0.00       0.00  1,000.00  1,000.00    0.00   2.00%
    2021-08  2021-09  Ana     1,020.00       0.00       0.00  1,020.00  1,020.00    0.00   0.00%

    Month    By          Base     Asked  Ruling
    2021-08  notice  1,000.00  1,020.00  lawful: uses 2.00% from 2021

    Year  Allowed   Used   Lost  Banked
    2021    2.00%  2.00%  0.00%   0.00%

    Owed to  Moved in  Amount
    Ana      2020-06   300.00
    Total overcharge: 300.00

    Next increase: 2022-08, with notice served by 2022-07-02.
    The base rent may rise by up to 30.60, to 1,050.60.

    """
  expect run_on(rules, history, "--as-of 2021-09-15") == CommandResult { stdout: expected }
}

test "there's no Reduction column if no month has one" with scenarios {
  rules = rules_json([2, 3], `"repair_days": 30`)
  history = `
    {
      "tenancies": [{"tenant": "Ana", "from": "2020-06", "rent": 1000}],
      "violations": [
        {"fault": "leak", "cited": "2021-02-10", "repaired": "2021-03-25", "reduction": 100},
        {"fault": "broken lock", "cited": "2021-05-10", "repaired": "2021-07-20", "reduction": 0}
      ]
    }
    `
  expected = """
    From     Through  Tenant      Base  Surcharge    Lawful   Charged  Over  Banked
    2020-06  2020-12  Ana     1,000.00       0.00  1,000.00  1,000.00  0.00   0.00%
    2021-01  2021-06  Ana     1,000.00       0.00  1,000.00  1,000.00  0.00   2.00%
    2021-07  2021-07  Ana     1,000.00       0.00  1,000.00  1,000.00  0.00   2.00%  frozen
    2021-08  2021-09  Ana     1,000.00       0.00  1,000.00  1,000.00  0.00   2.00%

    Year  Allowed   Used   Lost  Banked
    2021    2.00%  0.00%  0.00%   2.00%

    Total overcharge: 0.00

    Next increase: 2021-11, with notice served by 2021-10-02.
    The base rent may rise by up to 20.00, to 1,020.00.

    """
  expect run_on(rules, history, "--as-of 2021-09-15") == CommandResult { stdout: expected }
}

test "in JSON, only a month that has a reduction shows one" with scenarios {
  history = `
    {
      "tenancies": [{"tenant": "Ana", "from": "2021-01", "rent": 1000}],
      "violations": [
        {"fault": "no heat", "cited": "2020-12-10", "repaired": "2021-02-03", "reduction": 75.25}
      ]
    }
    `
  expected = `{"months":[`
    + `{"month":"2021-01","tenant":"Ana","is_frozen":true,"base":1000.00,"surcharge":0.00,`
    + `"reduction":75.25,"lawful":924.75,"charged":1000.00,"overcharge":75.25,"banked":0.00},`
    + `{"month":"2021-02","tenant":"Ana","is_frozen":true,"base":1000.00,"surcharge":0.00,`
    + `"reduction":75.25,"lawful":924.75,"charged":1000.00,"overcharge":75.25,"banked":0.00},`
    + `{"month":"2021-03","tenant":"Ana","is_frozen":false,"base":1000.00,"surcharge":0.00,`
    + `"lawful":1000.00,"charged":1000.00,"overcharge":0.00,"banked":0.00}],`
    + `"rulings":[],"bank":[],"surcharges":[],`
    + `"refunds":[{"tenant":"Ana","from":"2021-01","amount":150.50}],"overcharge":150.50,`
    + `"next":{"notice":{"month":"2022-01","serve_by":"2021-12-02","base":1000.00,`
    + `"limit":{"exactly":1030.00}}}}`
    + "\n"
  expect run_on(rules_json([2, 3]), history, "--as-of 2021-03-15 --json")
    == CommandResult { stdout: expected }
}

test "a reduction leaves the surcharge and its cap alone, and a listed charge may allow for it"
    with scenarios {
  rules = rules_json([2, 3], `"max_surcharge": 5`)
  history = `
    {
      "tenancies": [{"tenant": "Ana", "from": "2020-06", "rent": 1000}],
      "improvements": [{"work": "boiler", "from": "2021-01", "total": 600, "monthly": 60}],
      "violations": [
        {"fault": "leak", "cited": "2021-03-01", "repaired": "2021-07-01", "reduction": 200}
      ],
      "charges": [
        {"from": "2021-04", "through": "2021-04", "amount": 950},
        {"from": "2021-05", "through": "2021-06", "amount": 850}
      ]
    }
    `
  expected = """
    From     Through  Tenant      Base  Surcharge  Reduction    Lawful   Charged    Over  Banked
    2020-06  2020-12  Ana     1,000.00       0.00       0.00  1,000.00  1,000.00    0.00   0.00%
    2021-01  2021-02  Ana     1,000.00      50.00       0.00  1,050.00  1,050.00    0.00   2.00%
    2021-03  2021-03  Ana     1,000.00      50.00     200.00    850.00  1,050.00  200.00   2.00%  frozen
    2021-04  2021-04  Ana     1,000.00      50.00     200.00    850.00    950.00  100.00   2.00%  frozen
    2021-05  2021-06  Ana     1,000.00      50.00     200.00    850.00    850.00    0.00   2.00%  frozen
    2021-07  2021-08  Ana     1,000.00      50.00       0.00  1,050.00  1,050.00    0.00   2.00%

    Year  Allowed   Used   Lost  Banked
    2021    2.00%  0.00%  0.00%   2.00%

    Improvement  From     Approved  Collected  Status
    boiler       2021-01    600.00     400.00  200.00 to go

    Owed to  Moved in  Amount
    Ana      2020-06   300.00
    Total overcharge: 300.00

    Next increase: 2021-10, with notice served by 2021-09-01.
    The base rent may rise by up to 20.00, to 1,020.00.

    """
  expect run_on(rules, history, "--as-of 2021-08-10") == CommandResult { stdout: expected }
}

test "several reductions add up, to at most the base rent" with scenarios {
  history = `
    {
      "tenancies": [{"tenant": "Ana", "from": "2020-06", "rent": 1000}],
      "improvements": [{"work": "windows", "from": "2021-01", "total": 500, "monthly": 25}],
      "notices": [{"served": "2021-04-20", "effective": "2021-06", "rent": 1020}],
      "violations": [
        {"fault": "no heat", "cited": "2021-01-15", "reduction": 150.5},
        {"fault": "no lift", "cited": "2021-03-15", "reduction": 49.5},
        {"fault": "unfit to live in", "cited": "2021-06-15", "reduction": 900}
      ]
    }
    `
  expected = """
    From     Through  Tenant      Base  Surcharge  Reduction    Lawful   Charged      Over  Banked
    2020-06  2020-12  Ana     1,000.00       0.00       0.00  1,000.00  1,000.00      0.00   0.00%
    2021-01  2021-01  Ana     1,000.00      25.00       0.00  1,025.00  1,025.00      0.00   2.00%
    2021-02  2021-03  Ana     1,000.00      25.00     150.50    874.50  1,025.00    150.50   2.00%  frozen
    2021-04  2021-05  Ana     1,000.00      25.00     200.00    825.00  1,025.00    200.00   2.00%  frozen
    2021-06  2021-06  Ana     1,000.00      25.00     200.00    825.00  1,045.00    220.00   2.00%  frozen
    2021-07  2021-08  Ana     1,000.00      25.00   1,000.00     25.00  1,045.00  1,020.00   2.00%  frozen

    Month    By          Base     Asked  Ruling
    2021-06  notice  1,000.00  1,020.00  void: the rent was frozen for an unrepaired fault

    Year  Allowed   Used   Lost  Banked
    2021    2.00%  0.00%  0.00%   2.00%

    Improvement  From     Approved  Collected  Status
    windows      2021-01    500.00     200.00  300.00 to go

    Owed to  Moved in    Amount
    Ana      2020-06   2,961.00
    Total overcharge: 2,961.00

    Next increase: none until the faults are repaired.

    """
  expect run_on(rules_json([2, 3]), history, "--as-of 2021-08-31")
    == CommandResult { stdout: expected }
}

test "a reduction ends with its own repair, while another fault still freezes the rent"
    with scenarios {
  history = `
    {
      "tenancies": [{"tenant": "Ana", "from": "2020-06", "rent": 1000}],
      "notices": [{"served": "2021-12-01", "effective": "2022-06", "rent": 1020}],
      "improvements": [{"work": "roof", "from": "2021-09", "total": 600, "monthly": 50}],
      "violations": [
        {"fault": "no heat", "cited": "2021-01-10", "repaired": "2021-02-10", "reduction": 300},
        {"fault": "leak", "cited": "2021-01-10"}
      ]
    }
    `
  expected = """
    From     Through  Tenant      Base  Surcharge  Reduction    Lawful   Charged    Over  Banked
    2020-06  2020-12  Ana     1,000.00       0.00       0.00  1,000.00  1,000.00    0.00   0.00%
    2021-01  2021-01  Ana     1,000.00       0.00       0.00  1,000.00  1,000.00    0.00   2.00%
    2021-02  2021-02  Ana     1,000.00       0.00     300.00    700.00  1,000.00  300.00   2.00%  frozen
    2021-03  2021-12  Ana     1,000.00       0.00       0.00  1,000.00  1,000.00    0.00   2.00%  frozen
    2022-01  2022-05  Ana     1,000.00       0.00       0.00  1,000.00  1,000.00    0.00   4.00%  frozen
    2022-06  2022-12  Ana     1,000.00       0.00       0.00  1,000.00  1,020.00   20.00   4.00%  frozen
    2023-01  2023-01  Ana     1,000.00       0.00       0.00  1,000.00  1,020.00   20.00   6.00%  frozen

    Month    By          Base     Asked  Ruling
    2022-06  notice  1,000.00  1,020.00  void: the rent was frozen for an unrepaired fault

    Year  Allowed   Used   Lost  Banked
    2021    2.00%  0.00%  0.00%   2.00%
    2022    2.00%  0.00%  0.00%   2.00%
    2023    2.00%  0.00%  0.00%   2.00%

    Improvement  From     Approved  Collected  Status
    roof         2021-09    600.00       0.00  600.00 to go

    Owed to  Moved in  Amount
    Ana      2020-06   460.00
    Total overcharge: 460.00

    Next increase: none until the faults are repaired.

    """
  expect run_on(rules_json([2, 2, 2, 2]), history, "--as-of 2023-01-15")
    == CommandResult { stdout: expected }
}

test "a repaired fault's reduction doesn't come back for a later tenant" with scenarios {
  history = `
    {
      "tenancies": [
        {"tenant": "Ana", "from": "2020-06", "through": "2021-03", "rent": 1000},
        {"tenant": "Ben", "from": "2023-06", "rent": 1000}
      ],
      "violations": [
        {"fault": "no heat", "cited": "2021-02-10", "repaired": "2021-04-10", "reduction": 300},
        {"fault": "leak", "cited": "2023-05-20", "repaired": "2024-05-20"}
      ]
    }
    `
  expected = """
    From     Through  Tenant        Base  Surcharge  Reduction    Lawful   Charged    Over  Banked
    2020-06  2020-12  Ana       1,000.00       0.00       0.00  1,000.00  1,000.00    0.00   0.00%
    2021-01  2021-02  Ana       1,000.00       0.00       0.00  1,000.00  1,000.00    0.00   2.00%
    2021-03  2021-03  Ana       1,000.00       0.00     300.00    700.00  1,000.00  300.00   2.00%  frozen
    2021-04  2021-04  (vacant)  1,000.00       0.00       0.00      0.00      0.00    0.00   2.00%  frozen
    2021-05  2021-12  (vacant)  1,000.00       0.00       0.00      0.00      0.00    0.00   2.00%
    2022-01  2022-12  (vacant)  1,000.00       0.00       0.00      0.00      0.00    0.00   4.00%
    2023-01  2023-05  (vacant)  1,000.00       0.00       0.00      0.00      0.00    0.00   6.00%
    2023-06  2023-12  Ben       1,000.00       0.00       0.00  1,000.00  1,000.00    0.00   6.00%  frozen
    2024-01  2024-05  Ben       1,000.00       0.00       0.00  1,000.00  1,000.00    0.00   8.00%  frozen
    2024-06  2024-07  Ben       1,000.00       0.00       0.00  1,000.00  1,000.00    0.00   8.00%

    Month    By         Base     Asked  Ruling
    2023-06  lease  1,000.00  1,000.00  lawful

    Year  Allowed   Used   Lost  Banked
    2021    2.00%  0.00%  0.00%   2.00%
    2022    2.00%  0.00%  0.00%   2.00%
    2023    2.00%  0.00%  0.00%   2.00%
    2024    2.00%  0.00%  0.00%   2.00%

    Owed to  Moved in  Amount
    Ana      2020-06   300.00
    Total overcharge: 300.00

    Next increase: 2024-09, with notice served by 2024-08-02.
    The base rent may rise by up to 80.00, to 1,080.00.

    """
  expect run_on(rules_json([2, 2, 2, 2]), history, "--as-of 2024-07-15")
    == CommandResult { stdout: expected }
}

test "each tenant can claim the reduction of their own months" with scenarios {
  rules = rules_json([2, 3], `"claims": {"look_back_months": 48, "interest": 12}`)
  history = `
    {
      "tenancies": [
        {"tenant": "Ana", "from": "2020-06", "rent": 1000, "through": "2021-03"},
        {"tenant": "Ben", "from": "2021-05", "rent": 1000}
      ],
      "violations": [
        {"fault": "mold", "cited": "2021-01-20", "repaired": "2021-05-12", "reduction": 100}
      ]
    }
    `
  expected = """
    From     Through  Tenant        Base  Surcharge  Reduction    Lawful   Charged    Over  Banked
    2020-06  2020-12  Ana       1,000.00       0.00       0.00  1,000.00  1,000.00    0.00   0.00%
    2021-01  2021-01  Ana       1,000.00       0.00       0.00  1,000.00  1,000.00    0.00   2.00%
    2021-02  2021-03  Ana       1,000.00       0.00     100.00    900.00  1,000.00  100.00   2.00%  frozen
    2021-04  2021-04  (vacant)  1,000.00       0.00       0.00      0.00      0.00    0.00   2.00%  frozen
    2021-05  2021-05  Ben       1,000.00       0.00     100.00    900.00  1,000.00  100.00   2.00%  frozen
    2021-06  2021-07  Ben       1,000.00       0.00       0.00  1,000.00  1,000.00    0.00   2.00%

    Month    By         Base     Asked  Ruling
    2021-05  lease  1,000.00  1,000.00  lawful

    Year  Allowed   Used   Lost  Banked
    2021    2.00%  0.00%  0.00%   2.00%

    Owed to  Moved in    Over  Interest  Penalty  Expired  Repaid  Credit    Owed  File by
    Ana      2020-06   200.00      9.00     0.00     0.00    0.00    0.00  209.00  2025-02-28
    Ben      2021-05   100.00      2.00     0.00     0.00    0.00    0.00  102.00  2025-05-31
    Total overcharge: 300.00
    Total owed: 311.00

    Next increase: 2022-05, with notice served by 2022-04-01.
    The base rent may rise by up to 50.00, to 1,050.00.

    """
  expect run_on(rules, history, "--as-of 2021-07-15") == CommandResult { stdout: expected }
}
