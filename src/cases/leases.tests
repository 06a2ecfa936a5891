// The command on new leases, and on renewals that are entered as leases.
import server/scenarios { CommandResult }
import ./command { refusal, rules_json, run_on }

const market = `"vacancy": {"increase": "market", "keeps_bank": false, "keeps_surcharges": false}`

fn ana_twice(first_through: Str) -> Text {
  `{"tenancies": [{"tenant": "Ana", "from": "2021-01", "rent": 2000},`
    + `{"tenant": "Ana", "from": "2020-01", "through": "`
    + first_through
    + `", "rent": 1000}]}`
}

test "a renewal is refused under any vacancy rule" with scenarios {
  rules = each(rules_json([4, 3], market), rules_json([2, 3]))
  expect run_on(rules, ana_twice(first_through: "2020-12"), "--as-of 2021-03-15")
    == refusal(1, "the tenancy from 2021-01 is a renewal, so enter it as a notice")
}

test "a tenant who comes back after a vacant month has a new lease" with scenarios {
  history = ana_twice(first_through: "2020-11")
  expect run_on(rules_json([4, 3], market), history, "--as-of 2021-03-15").stdout == """
    From     Through  Tenant        Base  Surcharge    Lawful   Charged  Over  Banked
    2020-01  2020-11  Ana       1,000.00       0.00  1,000.00  1,000.00  0.00   0.00%
    2020-12  2020-12  (vacant)  1,000.00       0.00      0.00      0.00  0.00   0.00%
    2021-01  2021-03  Ana       2,000.00       0.00  2,000.00  2,000.00  0.00   0.00%

    Month    By         Base     Asked  Ruling
    2021-01  lease  1,000.00  2,000.00  lawful

    Year  Allowed   Used   Lost  Banked
    2021    4.00%  0.00%  4.00%   0.00%

    Total overcharge: 0.00

    Next increase: 2022-01, with notice served by 2021-12-02.
    The base rent may rise by up to 60.00, to 2,060.00.

    """
}

test "a lease adds a kept bank to the vacancy increase, but only once the wait is over"
    with scenarios {
  rules = rules_json(
    [2, 3, 1],
    `"vacancy": {"increase": {"percent": 10}, "keeps_bank": true, "keeps_surcharges": true}`,
  )
  history = `
    {
      "tenancies": [
        {"tenant": "Ana", "from": "2020-06", "through": "2022-02", "rent": 1000},
        {"tenant": "Ben", "from": "2022-03", "through": "2022-08", "rent": 1130},
        {"tenant": "Cy", "from": "2022-09", "rent": 1250}
      ]
    }
    `
  expected = """
    From     Through  Tenant      Base  Surcharge    Lawful   Charged    Over  Banked
    2020-06  2020-12  Ana     1,000.00       0.00  1,000.00  1,000.00    0.00   0.00%
    2021-01  2021-12  Ana     1,000.00       0.00  1,000.00  1,000.00    0.00   2.00%
    2022-01  2022-02  Ana     1,000.00       0.00  1,000.00  1,000.00    0.00   5.00%
    2022-03  2022-08  Ben     1,130.00       0.00  1,130.00  1,130.00    0.00   2.00%
    2022-09  2022-12  Cy      1,130.00       0.00  1,130.00  1,250.00  120.00   2.00%

    Month    By         Base     Asked  Ruling
    2022-03  lease  1,000.00  1,130.00  lawful: uses 2.00% from 2021, 1.00% from 2022
    2022-09  lease  1,130.00  1,250.00  void: the most allowed was 1,243.00

    Year  Allowed   Used   Lost  Banked
    2021    2.00%  2.00%  0.00%   0.00%
    2022    3.00%  1.00%  0.00%   2.00%

    Owed to  Moved in  Amount
    Cy       2022-09   480.00
    Total overcharge: 480.00

    Next increase: 2023-09, with notice served by 2023-08-02.
    The base rent may rise by up to 33.90, to 1,163.90.

    """
  expect run_on(rules, history, "--as-of 2022-12-15") == CommandResult { stdout: expected }
}

test "a three-day fault voids a market lease's increase for good" with scenarios {
  rules = rules_json(
    [2],
    `"vacancy": {"increase": "market", "keeps_bank": false, "keeps_surcharges": false}`,
  )
  history = `
    {
      "tenancies": [
        {"tenant": "Ana", "from": "2020-06", "through": "2021-08", "rent": 1000},
        {"tenant": "Ben", "from": "2021-09", "through": "2021-11", "rent": 1500}
      ],
      "violations": [{"fault": "leak", "cited": "2021-08-30", "repaired": "2021-09-02"}]
    }
    `
  expected = """
    From     Through  Tenant      Base  Surcharge    Lawful   Charged    Over  Banked
    2020-06  2020-12  Ana     1,000.00       0.00  1,000.00  1,000.00    0.00   0.00%
    2021-01  2021-08  Ana     1,000.00       0.00  1,000.00  1,000.00    0.00   2.00%
    2021-09  2021-09  Ben     1,000.00       0.00  1,000.00  1,500.00  500.00   0.00%  frozen
    2021-10  2021-11  Ben     1,000.00       0.00  1,000.00  1,500.00  500.00   0.00%

    Month    By         Base     Asked  Ruling
    2021-09  lease  1,000.00  1,500.00  void: the rent was frozen for an unrepaired fault

    Year  Allowed   Used   Lost  Banked
    2021    2.00%  0.00%  2.00%   0.00%

    Owed to  Moved in    Amount
    Ben      2021-09   1,500.00
    Total overcharge: 1,500.00

    Next increase: 2021-12, with a new lease.
    The base rent may rise to the market rent.

    """
  expect run_on(rules, history, "--as-of 2021-11-15") == CommandResult { stdout: expected }
}
