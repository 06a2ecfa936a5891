// The command on rent years whose allowances aren't known yet.
import server/scenarios { CommandResult }
import ./command { refusal, rules_json, run_on }

test "the advised notice is ruled on before its year's allowance is known" with scenarios {
  history = `
    {
      "tenancies": [{"tenant": "Ana", "from": "2020-06", "rent": 1000}],
      "notices": [{"served": "2021-11-15", "effective": "2022-01", "rent": 1020}]
    }
    `
  expected = """
    From     Through  Tenant      Base  Surcharge    Lawful   Charged  Over  Banked
    2020-06  2020-12  Ana     1,000.00       0.00  1,000.00  1,000.00  0.00   0.00%
    2021-01  2021-11  Ana     1,000.00       0.00  1,000.00  1,000.00  0.00   2.00%

    Month    By          Base     Asked  Ruling
    2022-01  notice  1,000.00  1,020.00  lawful: uses 2.00% from 2021

    Year  Allowed   Used   Lost  Banked
    2021    2.00%  0.00%  0.00%   2.00%

    Total overcharge: 0.00

    Next increase: 2023-01, with notice served by 2022-12-02.
    The base rent may rise by up to 0.00, to 1,020.00,
    and perhaps by more once the allowance for 2022 is known.

    """
  expect run_on(rules_json([2]), history, "--as-of 2021-11-15")
    == CommandResult { stdout: expected }
}

test "a cent more than the advised notice has to wait for its year's allowance" with scenarios {
  history = `
    {
      "tenancies": [{"tenant": "Ana", "from": "2020-06", "rent": 1000}],
      "notices": [{"served": "2021-11-15", "effective": "2022-01", "rent": 1020.01}]
    }
    `
  expect run_on(rules_json([2]), history, "--as-of 2021-11-15")
    == refusal(1, "the rules give no allowance for 2022 (write 0 if there was none)")
}

test "an allowance that a new lease will have lost isn't the one awaited" with scenarios {
  rules = rules_json(
    [2],
    `"vacancy": {"increase": {"percent": 10}, "keeps_bank": false, "keeps_surcharges": true}`,
  )
  history = `
    {
      "tenancies": [
        {"tenant": "Ana", "from": "2020-06", "through": "2021-12", "rent": 1000},
        {"tenant": "Ben", "from": "2022-02", "rent": 1100}
      ]
    }
    `
  expected = """
    From     Through  Tenant      Base  Surcharge    Lawful   Charged  Over  Banked
    2020-06  2020-12  Ana     1,000.00       0.00  1,000.00  1,000.00  0.00   0.00%
    2021-01  2021-11  Ana     1,000.00       0.00  1,000.00  1,000.00  0.00   2.00%

    Month    By         Base     Asked  Ruling
    2022-02  lease  1,000.00  1,100.00  lawful

    Year  Allowed   Used   Lost  Banked
    2021    2.00%  0.00%  0.00%   2.00%

    Total overcharge: 0.00

    Next increase: 2023-02, with notice served by 2023-01-02.
    The base rent may rise by up to 0.00, to 1,100.00,
    and perhaps by more once the allowance for 2023 is known.

    """
  expect run_on(rules, history, "--as-of 2021-11-15") == CommandResult { stdout: expected }
}

test "the advised notice loses the report if it spends what a later lease counted on"
    with scenarios {
  rules = rules_json([0, 2, 2], `"months_between_increases": 24`, from: 2020)
  history = `
    {
      "tenancies": [
        {"tenant": "Ana", "from": "2019-01", "through": "2022-12", "rent": 1000},
        {"tenant": "Ben", "from": "2023-01", "rent": 1040}
      ],
      "notices": [{"served": "2021-04-01", "effective": "2021-06", "rent": 1020}]
    }
    `
  expect run_on(rules, history, "--as-of 2021-04-15")
    == refusal(1, "the rules give no allowance for 2023 (write 0 if there was none)")
}

test "the advised notice loses the report if the rules skip its year" with scenarios {
  rules = `{"allowances": [{"year": 2021, "percent": 2}, {"year": 2023, "percent": 2}]}`
  tenancies = `"tenancies": [{"tenant": "Ana", "from": "2020-06", "rent": 1000}]`
  expect run_on(rules, "\{{tenancies}}", "--as-of 2021-11-15").stdout.contains(
    "Next increase: 2022-01, with notice served by 2021-12-02.\n"
      + "The base rent may rise by up to 20.00, to 1,020.00,\n"
  )

  notices = `"notices": [{"served": "2021-11-15", "effective": "2022-01", "rent": 1020}]`
  expect run_on(rules, "\{{tenancies}, {notices}}", "--as-of 2021-11-15")
    == refusal(1, "the rules give no allowance for 2022 (write 0 if there was none)")
}
