// The command line, and the shape of its output. cases/ has the command's tests on each subject.
import server/scenarios { CommandResult, run_command }
import ./cases/command { refusal, rules_json, run_on }

const ann_and_her_boiler = `
  {
    "tenancies": [{"tenant": "Ann", "from": "2020-12", "rent": 1000}],
    "notices": [
      {"served": "2021-10-01", "effective": "2021-12", "rent": 1100},
      {"served": "2022-01-01", "effective": "2022-03", "rent": 1040}
    ],
    "improvements": [{"work": "boiler", "from": "2022-03", "total": 600, "monthly": 25}]
  }
  `

test "the report shows each part of the ledger" with scenarios {
  expected = """
    From     Through  Tenant      Base  Surcharge    Lawful   Charged    Over  Banked
    2020-12  2020-12  Ann     1,000.00       0.00  1,000.00  1,000.00    0.00   0.00%
    2021-01  2021-11  Ann     1,000.00       0.00  1,000.00  1,000.00    0.00   2.00%
    2021-12  2021-12  Ann     1,000.00       0.00  1,000.00  1,100.00  100.00   2.00%
    2022-01  2022-02  Ann     1,000.00       0.00  1,000.00  1,100.00  100.00   5.00%
    2022-03  2022-06  Ann     1,040.00      25.00  1,065.00  1,065.00    0.00   1.00%

    Month    By          Base     Asked  Ruling
    2021-12  notice  1,000.00  1,100.00  void: the most allowed was 1,020.00
    2022-03  notice  1,000.00  1,040.00  lawful: uses 2.00% from 2021, 2.00% from 2022

    Year  Allowed   Used   Lost  Banked
    2021    2.00%  2.00%  0.00%   0.00%
    2022    3.00%  2.00%  0.00%   1.00%

    Improvement  From     Approved  Collected  Status
    boiler       2022-03    600.00     100.00  500.00 to go

    Owed to  Moved in  Amount
    Ann      2020-12   300.00
    Total overcharge: 300.00

    Next increase: 2023-03, with notice served by 2023-01-30.
    The base rent may rise by up to 10.40, to 1,050.40,
    and perhaps by more once the allowance for 2023 is known.

    """
  expect run_on(rules_json([2, 3]), ann_and_her_boiler, "--as-of 2022-06-15")
    == CommandResult { stdout: expected }
}

test "JSON has every month" with scenarios {
  output =
    json.parse(run_on(rules_json([2, 3]), ann_and_her_boiler, "--as-of 2022-06-15 --json").stdout)
  expect output.at("months").items().count() == 19
  expect output.at("months").item(12).at("overcharge").json() == "100.00"
  expect output.at("rulings").item(0).at("verdict").json() == `{"void":{"over_limit":1020.00}}`
}

test "JSON has no `owed` unless there are claims, a complaint or a repayment" with scenarios {
  result = run_on(rules_json([2, 3]), ann_and_her_boiler, "--as-of 2022-06-15 --json")
  expect result.exit_code == 0 and not result.stdout.contains("owed")
}

test "the ledger runs through today, unless another day is given" with scenarios {
  rules = rules_json([2, 2, 2, 2, 2, 2, 2])
  today = time.date(Clock.now())
  result = run_on(rules, ann_and_her_boiler)
  expect result.exit_code == 0 and result == run_on(rules, ann_and_her_boiler, "--as-of {today}")
}

test "a wrong command line or a missing file exits with 2" with scenarios {
  scenarios.run(main, autostart: false, files: [("rules", rules_json([2, 3]).bytes)], () => {
    expect run_command("rules").exit_code == 2
    expect run_command("rules x") == refusal(2, `"x": no such file or folder`)
  })
}

test "a missing allowance, an empty history and a day before it begins are each named"
    with scenarios {
  rules = rules_json([2, 3])
  expect run_on(rules, ann_and_her_boiler, "--as-of 2023-01-01")
    == refusal(1, "the rules give no allowance for 2023 (write 0 if there was none)")
  expect run_on(rules, `{"tenancies": []}`) == refusal(1, "the history has no tenancy")
  expect run_on(rules, ann_and_her_boiler, "--as-of 2020-11-30")
    == refusal(1, "the history doesn't begin until 2020-12")
}

test "a misspelled field is named, along with its file" with scenarios {
  expect run_on(rules_json([2, 3]), `{"tenancies": [], "notice": []}`)
    == refusal(1, "in the history: line 1: notice isn't allowed here. Did you mean notices?")
  expect run_on(`{"allowances": [], "max_increse": 5}`, ann_and_her_boiler) == refusal(
    1,
    "in the rules: line 1: max_increse isn't allowed here. Did you mean max_increase?",
  )
}
