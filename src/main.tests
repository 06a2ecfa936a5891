// The command line, and the shape of its output.
import server/scenarios { CommandResult, run_command }
import ./cases/command { refusal, rules_json, run_on }

const ann_and_her_boiler = `
  {
    "tenancies": [{"tenant": "Ann", "from": "2020-12", "rent": 1000}],
    "notices": [
      {"served": "2021-10-01", "effective": "2021-12", "rent": 1100},
      {"served": "2022-01-01", "effective": "2022-03", "rent": 1040}
    ],
    "improvements": [{"work": "boiler", "from": "2022-03", "total": 600, "monthly": 25}]
  }
  `

test "the report shows each part of the ledger" with scenarios {
  expected = """
    From     Through  Tenant      Base  Surcharge    Lawful   Charged    Over  Banked
    2020-12  2020-12  Ann     1,000.00       0.00  1,000.00  1,000.00    0.00   0.00%
    2021-01  2021-11  Ann     1,000.00       0.00  1,000.00  1,000.00    0.00   2.00%
    2021-12  2021-12  Ann     1,000.00       0.00  1,000.00  1,100.00  100.00   2.00%
    2022-01  2022-02  Ann     1,000.00       0.00  1,000.00  1,100.00  100.00   5.00%
    2022-03  2022-06  Ann     1,040.00      25.00  1,065.00  1,065.00    0.00   1.00%

    Month    By          Base     Asked  Ruling
    2021-12  notice  1,000.00  1,100.00  void: the most allowed was 1,020.00
    2022-03  notice  1,000.00  1,040.00  lawful: uses 2.00% from 2021, 2.00% from 2022

    Year  Allowed   Used   Lost  Banked
    2021    2.00%  2.00%  0.00%   0.00%
    2022    3.00%  2.00%  0.00%   1.00%

    Improvement  From     Approved  Collected  Status
    boiler       2022-03    600.00     100.00  500.00 to go

    Owed to  Moved in  Amount
    Ann      2020-12   300.00
    Total overcharge: 300.00

    Next increase: 2023-03, with notice served by 2023-01-30.
    The base rent may rise by up to 10.40, to 1,050.40,
    and perhaps by more once the allowance for 2023 is known.

    """
  expect run_on(rules_json([2, 3]), ann_and_her_boiler, "--as-of 2022-06-15")
    == CommandResult { stdout: expected }
}

test "JSON has every month" with scenarios {
  output =
    json.parse(run_on(rules_json([2, 3]), ann_and_her_boiler, "--as-of 2022-06-15 --json").stdout)
  expect output.at("months").items().count() == 19
  expect output.at("months").item(12).at("overcharge").json() == "100.00"
  expect output.at("rulings").item(0).at("verdict").json() == `{"void":{"over_limit":1020.00}}`
}

test "JSON has no `owed` unless there are claims, a complaint or a repayment" with scenarios {
  result = run_on(rules_json([2, 3]), ann_and_her_boiler, "--as-of 2022-06-15 --json")
  expect result.exit_code == 0 and not result.stdout.contains("owed")
}

test "the ledger runs through today, unless another day is given" with scenarios {
  rules = rules_json([2, 2, 2, 2, 2, 2, 2])
  today = time.date(Clock.now())
  result = run_on(rules, ann_and_her_boiler)
  expect result.exit_code == 0 and result == run_on(rules, ann_and_her_boiler, "--as-of {today}")
}

test "a wrong command line or a missing file exits with 2" with scenarios {
  scenarios.run(main, autostart: false, files: [("rules", rules_json([2, 3]).bytes)], () => {
    expect run_command("rules").exit_code == 2
    expect run_command("rules x") == refusal(2, `"x": no such file or folder`)
  })
}

test "a missing allowance, an empty history and a day before it begins are each named"
    with scenarios {
  rules = rules_json([2, 3])
  expect run_on(rules, ann_and_her_boiler, "--as-of 2023-01-01")
    == refusal(1, "the rules give no allowance for 2023 (write 0 if there was none)")
  expect run_on(rules, `{"tenancies": []}`) == refusal(1, "the history has no tenancy")
  expect run_on(rules, ann_and_her_boiler, "--as-of 2020-11-30")
    == refusal(1, "the history doesn't begin until 2020-12")
}

test "a misspelled field is named, along with its file" with scenarios {
  expect run_on(rules_json([2, 3]), `{"tenancies": [], "notice": []}`)
    == refusal(1, "in the history: line 1: notice isn't allowed here. Did you mean notices?")
  expect run_on(`{"allowances": [], "max_increse": 5}`, ann_and_her_boiler) == refusal(
    1,
    "in the rules: line 1: max_increse isn't allowed here. Did you mean max_increase?",
  )
}

fn ana_twice(first_through: Str) -> Text {
  `{"tenancies": [{"tenant": "Ana", "from": "2021-01", "rent": 2000},`
    + `{"tenant": "Ana", "from": "2020-01", "through": "`
    + first_through
    + `", "rent": 1000}]}`
}

const market = `"vacancy": {"increase": "market", "keeps_bank": false, "keeps_surcharges": false}`

test "a renewal is refused under any vacancy rule" with scenarios {
  rules = each(rules_json([4, 3], market), rules_json([2, 3]))
  expect run_on(rules, ana_twice(first_through: "2020-12"), "--as-of 2021-03-15")
    == refusal(1, "the tenancy from 2021-01 is a renewal, so enter it as a notice")
}

test "a tenant who comes back after a vacant month has a new lease" with scenarios {
  history = ana_twice(first_through: "2020-11")
  expect run_on(rules_json([4, 3], market), history, "--as-of 2021-03-15").stdout == """
    From     Through  Tenant        Base  Surcharge    Lawful   Charged  Over  Banked
    2020-01  2020-11  Ana       1,000.00       0.00  1,000.00  1,000.00  0.00   0.00%
    2020-12  2020-12  (vacant)  1,000.00       0.00      0.00      0.00  0.00   0.00%
    2021-01  2021-03  Ana       2,000.00       0.00  2,000.00  2,000.00  0.00   0.00%

    Month    By         Base     Asked  Ruling
    2021-01  lease  1,000.00  2,000.00  lawful

    Year  Allowed   Used   Lost  Banked
    2021    4.00%  0.00%  4.00%   0.00%

    Total overcharge: 0.00

    Next increase: 2022-01, with notice served by 2021-12-02.
    The base rent may rise by up to 60.00, to 2,060.00.

    """
}

test "JSON tells a replaced notice from a lapsed one" with scenarios {
  rules = rules_json([4, 3], `"months_between_increases": 1`)
  history = `
    {
      "tenancies": [{"tenant": "Ana", "from": "2020-11", "rent": 1000}],
      "notices": [
        {"served": "2020-12-02", "effective": "2021-01", "rent": 1040},
        {"served": "2020-11-01", "effective": "2021-01", "rent": 1020},
        {"served": "2020-10-20", "effective": "2021-01", "rent": 1010}
      ]
    }
    `
  output = json.parse(run_on(rules, history, "--as-of 2021-01-15 --json").stdout)
  expect output.at("rulings").items().map(ruling => ruling.at("verdict").json())
    == [`{"void":"no_tenant"}`, `{"void":"replaced"}`, `{"lawful":[{"year":2021,"percent":4.00}]}`]
  expect output.at("next").at("notice").json()
    == `{"month":"2022-01","serve_by":"2021-12-02","base":1040.00,"limit":{"exactly":1071.20}}`
}

test "interest is shown in a wider table" with scenarios {
  rules = rules_json([2], `"claims": {"interest": 9}`, from: 2022)
  history = `
    {
      "tenancies": [{"tenant": "Ana", "from": "2021-01", "through": "2021-04", "rent": 1000}],
      "charges": [{"from": "2021-02", "through": "2021-04", "amount": 1055}]
    }
    `
  expected = """
    From     Through  Tenant        Base  Surcharge    Lawful   Charged   Over  Banked
    2021-01  2021-01  Ana       1,000.00       0.00  1,000.00  1,000.00   0.00   0.00%
    2021-02  2021-04  Ana       1,000.00       0.00  1,000.00  1,055.00  55.00   0.00%
    2021-05  2021-09  (vacant)  1,000.00       0.00      0.00      0.00   0.00   0.00%

    Owed to  Moved in    Over  Interest  Penalty  Expired  Repaid  Credit    Owed  File by
    Ana      2021-01   165.00      7.41     0.00     0.00    0.00    0.00  172.41
    Total overcharge: 165.00
    Total owed: 172.41

    Next increase: 2021-10, with a new lease.
    The base rent may rise by up to 0.00, to 1,000.00.

    """
  expect run_on(rules, history, "--as-of 2021-09-15") == CommandResult { stdout: expected }
}

test "a month that's too old has expired, and its void increase still isn't the base"
    with scenarios {
  rules =
    rules_json([2, 2, 2, 2, 2, 2], `"claims": {"look_back_months": 24, "penalty": 200}`, from: 2019)
  history = `
    {
      "tenancies": [
        {
          "tenant": "Ana",
          "from": "2018-01",
          "rent": 1000,
          "complaint": {"filed": "2024-02-11", "is_willful": true},
          "repayments": [{"paid": "2024-02-11", "amount": 500}]
        }
      ],
      "notices": [
        {"served": "2018-11-01", "effective": "2019-01", "rent": 1200},
        {"served": "2022-11-01", "effective": "2023-01", "rent": 1224}
      ]
    }
    `
  expected = """
    From     Through  Tenant      Base  Surcharge    Lawful   Charged    Over  Banked
    2018-01  2018-12  Ana     1,000.00       0.00  1,000.00  1,000.00    0.00   0.00%
    2019-01  2019-12  Ana     1,000.00       0.00  1,000.00  1,200.00  200.00   2.00%
    2020-01  2020-12  Ana     1,000.00       0.00  1,000.00  1,200.00  200.00   4.00%
    2021-01  2021-12  Ana     1,000.00       0.00  1,000.00  1,200.00  200.00   6.00%
    2022-01  2022-12  Ana     1,000.00       0.00  1,000.00  1,200.00  200.00   8.00%
    2023-01  2023-12  Ana     1,000.00       0.00  1,000.00  1,224.00  224.00  10.00%
    2024-01  2024-02  Ana     1,000.00       0.00  1,000.00  1,224.00  224.00  12.00%

    Month    By          Base     Asked  Ruling
    2019-01  notice  1,000.00  1,200.00  void: the most allowed was 1,020.00
    2023-01  notice  1,000.00  1,224.00  void: the most allowed was 1,100.00

    Year  Allowed   Used   Lost  Banked
    2019    2.00%  0.00%  0.00%   2.00%
    2020    2.00%  0.00%  0.00%   2.00%
    2021    2.00%  0.00%  0.00%   2.00%
    2022    2.00%  0.00%  0.00%   2.00%
    2023    2.00%  0.00%  0.00%   2.00%
    2024    2.00%  0.00%  0.00%   2.00%

    Owed to  Moved in       Over  Interest  Penalty   Expired  Repaid  Credit      Owed  File by
    Ana      2018-01   12,736.00      0.00     0.00  7,400.00    0.00    0.00  5,336.00  2024-02-29
    Total overcharge: 12,736.00
    Total owed: 5,336.00

    Next increase: 2024-04, with notice served by 2024-03-02.
    The base rent may rise by up to 120.00, to 1,120.00.

    """
  expect run_on(rules, history, "--as-of 2024-02-10") == CommandResult { stdout: expected }
}

// Ana is overcharged 100.00 a month, and complains. She's repaid 156.00, and then these.
fn after_willful_complaint(later_repayments: [Str]) -> Text {
  rules =
    rules_json([2], `"claims": {"look_back_months": 6, "interest": 12, "penalty": 200}`, from: 2022)
  repayments = [`{"paid": "2021-10-12", "amount": 50}`, `{"paid": "2021-10-11", "amount": 106}`]
  history = `
    {
      "tenancies": [
        {
          "tenant": "Ana",
          "from": "2021-01",
          "rent": 1000,
          "complaint": {"filed": "2021-10-12", "is_willful": true},
          "repayments": [REPAYMENTS]
        }
      ],
      "charges": [{"from": "2021-02", "through": "2021-12", "amount": 1100}]
    }
    `
  listed = (repayments + later_repayments).join(", ")
  run_on(rules, history.replace("REPAYMENTS", listed), "--as-of 2022-02-20").stdout
}

test "a willful complaint brings a penalty" with scenarios {
  expected = """
    Owed to  Moved in      Over  Interest   Penalty  Expired  Repaid  Credit      Owed  File by
    Ana      2021-01   1,100.00     48.20  1,600.00   200.00  156.00    0.00  2,392.20
    Total overcharge: 1,100.00
    Total owed: 2,392.20

    """
  expect after_willful_complaint([]).contains(expected)
}

test "repaying what's owed leaves nothing owed and no credit" with scenarios {
  expected = """
    Owed to  Moved in      Over  Interest   Penalty  Expired    Repaid  Credit  Owed  File by
    Ana      2021-01   1,100.00     48.20  1,600.00   200.00  2,548.20    0.00  0.00
    Total overcharge: 1,100.00
    Total owed: 0.00

    """
  expect after_willful_complaint([`{"paid": "2022-02-20", "amount": 2392.2}`]).contains(expected)
}

test "JSON lists each claim's unpaid months" with scenarios {
  rules = rules_json([], `"claims": {"look_back_months": 12, "interest": 9}`)
  history = `
    {
      "tenancies": [
        {
          "tenant": "Ana",
          "from": "2021-01",
          "rent": 1000,
          "repayments": [{"paid": "2021-04-20", "amount": 80}]
        }
      ],
      "charges": [{"from": "2021-01", "through": "2021-03", "amount": 1055}]
    }
    `
  expected =
    `"overcharge":165.00,"owed":{"claims":[{"tenant":"Ana","from":"2021-01","overcharge":165.00,`
      + `"interest":3.76,"penalty":0.00,"expired":0.00,"repaid":80.00,"credit":0.00,"owed":88.76,`
      + `"file_by":"2022-02-28","unpaid":[{"month":"2021-02","overcharge":32.05,"interest":0.48},`
      + `{"month":"2021-03","overcharge":55.00,"interest":1.23}]}],`
      + `"total":88.76},"next":`
  expect run_on(rules, history, "--as-of 2021-06-01 --json").stdout.contains(expected)
}

test "one tenancy's credit doesn't reduce the total owed" with scenarios {
  rules =
    rules_json([2], `"claims": {"look_back_months": 2, "interest": 12, "penalty": 200}`, from: 2022)
  history = `
    {
      "tenancies": [
        {"tenant": "Ana", "from": "2021-11", "rent": 1000, "complaint": {"filed": "2022-02-01"}},
        {
          "tenant": "Ana",
          "from": "2021-01",
          "through": "2021-09",
          "rent": 1000,
          "repayments": [{"paid": "2021-05-10", "amount": 600}]
        }
      ],
      "charges": [
        {"from": "2021-01", "through": "2021-04", "amount": 1100},
        {"from": "2021-08", "through": "2021-08", "amount": 1100},
        {"from": "2021-11", "through": "2021-12", "amount": 1100}
      ]
    }
    `
  expected = """
    Owed to  Moved in    Over  Interest  Penalty  Expired  Repaid  Credit    Owed  File by
    Ana      2021-01   500.00      3.00     0.00     0.00  600.00   97.00    0.00
    Ana      2021-11   200.00      6.00     0.00   100.00    0.00    0.00  106.00
    Total overcharge: 700.00
    Total owed: 106.00

    """
  expect run_on(rules, history, "--as-of 2022-06-30").stdout.contains(expected)
}

test "a repayment widens the table, even if the rules have no claims" with scenarios {
  rules = rules_json([])
  history = `
    {
      "tenancies": [
        {
          "tenant": "Ana",
          "from": "2021-01",
          "through": "2021-03",
          "rent": 1000,
          "repayments": [{"paid": "2021-07-01", "amount": 120}]
        },
        {"tenant": "Ben", "from": "2021-04", "rent": 1000}
      ],
      "charges": [{"from": "2021-01", "through": "2021-03", "amount": 1100}]
    }
    `
  expected = """
    Owed to  Moved in    Over  Interest  Penalty  Expired  Repaid  Credit    Owed  File by
    Ana      2021-01   300.00      0.00     0.00     0.00  120.00    0.00  180.00
    Total overcharge: 300.00
    Total owed: 180.00

    """
  expect run_on(rules, history, "--as-of 2021-07-01").stdout.contains(expected)
}

test "a repayment before its tenancy is refused" with scenarios {
  rules = rules_json([], `"claims": {}`)
  history = `
    {
      "tenancies": [
        {"tenant": "Ana", "from": "2021-01", "through": "2021-03", "rent": 1000},
        {
          "tenant": "Ben",
          "from": "2021-04",
          "rent": 1000,
          "repayments": [{"paid": "2021-03-31", "amount": 100}]
        }
      ]
    }
    `
  expect run_on(rules, history, "--as-of 2021-07-01")
    == refusal(1, "the repayment on 2021-03-31 is before its tenancy begins")
}

test "a complaint that isn't counted still brings the total owed, in text and JSON" with scenarios {
  history = `
    {"tenancies": [
      {"tenant": "Ana", "from": "2021-01", "rent": 1000, "complaint": {"filed": "2030-01-01"}}
    ]}
    `
  expect run_on(rules_json([2, 3]), history, "--as-of 2021-07-01").stdout
    .contains("\n\nTotal overcharge: 0.00\nTotal owed: 0.00\n\n")
  expect run_on(rules_json([2, 3]), history, "--as-of 2021-07-01 --json").stdout
    .contains(`"owed":{"claims":[],"total":0.00}`)
}

test "a reduction has its own column, and the rent goes back up after the repair" with scenarios {
  rules = rules_json([2, 3], `"repair_days": 30`)
  history = `
    {
      "tenancies": [{"tenant": "Ana", "from": "2020-06", "rent": 1000}],
      "notices": [{"served": "2021-06-25", "effective": "2021-08", "rent": 1020}],
      "violations": [
        {"fault": "no heat", "cited": "2021-02-10", "repaired": "2021-06-20", "reduction": 100}
      ]
    }
    `
  expected = """
    From     Through  Tenant      Base  Surcharge  Reduction    Lawful   Charged    Over  Banked
    2020-06  2020-12  Ana     1,000.00       0.00       0.00  1,000.00  1,000.00    0.00   0.00%
    2021-01  2021-03  Ana     1,000.00       0.00       0.00  1,000.00  1,000.00    0.00   2.00%
    2021-04  2021-06  Ana     1,000.00       0.00     100.00    900.00  1,000.00  100.00   2.00%  frozen
    2021-07  2021-07  Ana     1,000.00       0.00       0.00  1,000.00  1,000.00    0.00   2.00%
    2021-08  2021-09  Ana     1,020.00       0.00       0.00  1,020.00  1,020.00    0.00   0.00%

    Month    By          Base     Asked  Ruling
    2021-08  notice  1,000.00  1,020.00  lawful: uses 2.00% from 2021

    Year  Allowed   Used   Lost  Banked
    2021    2.00%  2.00%  0.00%   0.00%

    Owed to  Moved in  Amount
    Ana      2020-06   300.00
    Total overcharge: 300.00

    Next increase: 2022-08, with notice served by 2022-07-02.
    The base rent may rise by up to 30.60, to 1,050.60.

    """
  expect run_on(rules, history, "--as-of 2021-09-15") == CommandResult { stdout: expected }
}

test "a reduction leaves the surcharge and its cap alone, and a listed charge may allow for it"
    with scenarios {
  rules = rules_json([2, 3], `"max_surcharge": 5`)
  history = `
    {
      "tenancies": [{"tenant": "Ana", "from": "2020-06", "rent": 1000}],
      "improvements": [{"work": "boiler", "from": "2021-01", "total": 600, "monthly": 60}],
      "violations": [
        {"fault": "leak", "cited": "2021-03-01", "repaired": "2021-07-01", "reduction": 200}
      ],
      "charges": [
        {"from": "2021-04", "through": "2021-04", "amount": 950},
        {"from": "2021-05", "through": "2021-06", "amount": 850}
      ]
    }
    `
  expected = """
    From     Through  Tenant      Base  Surcharge  Reduction    Lawful   Charged    Over  Banked
    2020-06  2020-12  Ana     1,000.00       0.00       0.00  1,000.00  1,000.00    0.00   0.00%
    2021-01  2021-02  Ana     1,000.00      50.00       0.00  1,050.00  1,050.00    0.00   2.00%
    2021-03  2021-03  Ana     1,000.00      50.00     200.00    850.00  1,050.00  200.00   2.00%  frozen
    2021-04  2021-04  Ana     1,000.00      50.00     200.00    850.00    950.00  100.00   2.00%  frozen
    2021-05  2021-06  Ana     1,000.00      50.00     200.00    850.00    850.00    0.00   2.00%  frozen
    2021-07  2021-08  Ana     1,000.00      50.00       0.00  1,050.00  1,050.00    0.00   2.00%

    Year  Allowed   Used   Lost  Banked
    2021    2.00%  0.00%  0.00%   2.00%

    Improvement  From     Approved  Collected  Status
    boiler       2021-01    600.00     400.00  200.00 to go

    Owed to  Moved in  Amount
    Ana      2020-06   300.00
    Total overcharge: 300.00

    Next increase: 2021-10, with notice served by 2021-09-01.
    The base rent may rise by up to 20.00, to 1,020.00.

    """
  expect run_on(rules, history, "--as-of 2021-08-10") == CommandResult { stdout: expected }
}

test "several reductions add up, to at most the base rent" with scenarios {
  history = `
    {
      "tenancies": [{"tenant": "Ana", "from": "2020-06", "rent": 1000}],
      "improvements": [{"work": "windows", "from": "2021-01", "total": 500, "monthly": 25}],
      "notices": [{"served": "2021-04-20", "effective": "2021-06", "rent": 1020}],
      "violations": [
        {"fault": "no heat", "cited": "2021-01-15", "reduction": 150.5},
        {"fault": "no lift", "cited": "2021-03-15", "reduction": 49.5},
        {"fault": "unfit to live in", "cited": "2021-06-15", "reduction": 900}
      ]
    }
    `
  expected = """
    From     Through  Tenant      Base  Surcharge  Reduction    Lawful   Charged      Over  Banked
    2020-06  2020-12  Ana     1,000.00       0.00       0.00  1,000.00  1,000.00      0.00   0.00%
    2021-01  2021-01  Ana     1,000.00      25.00       0.00  1,025.00  1,025.00      0.00   2.00%
    2021-02  2021-03  Ana     1,000.00      25.00     150.50    874.50  1,025.00    150.50   2.00%  frozen
    2021-04  2021-05  Ana     1,000.00      25.00     200.00    825.00  1,025.00    200.00   2.00%  frozen
    2021-06  2021-06  Ana     1,000.00      25.00     200.00    825.00  1,045.00    220.00   2.00%  frozen
    2021-07  2021-08  Ana     1,000.00      25.00   1,000.00     25.00  1,045.00  1,020.00   2.00%  frozen

    Month    By          Base     Asked  Ruling
    2021-06  notice  1,000.00  1,020.00  void: the rent was frozen for an unrepaired fault

    Year  Allowed   Used   Lost  Banked
    2021    2.00%  0.00%  0.00%   2.00%

    Improvement  From     Approved  Collected  Status
    windows      2021-01    500.00     200.00  300.00 to go

    Owed to  Moved in    Amount
    Ana      2020-06   2,961.00
    Total overcharge: 2,961.00

    Next increase: none until the faults are repaired.

    """
  expect run_on(rules_json([2, 3]), history, "--as-of 2021-08-31")
    == CommandResult { stdout: expected }
}

test "each tenant can claim the reduction of their own months" with scenarios {
  rules = rules_json([2, 3], `"claims": {"look_back_months": 48, "interest": 12}`)
  history = `
    {
      "tenancies": [
        {"tenant": "Ana", "from": "2020-06", "rent": 1000, "through": "2021-03"},
        {"tenant": "Ben", "from": "2021-05", "rent": 1000}
      ],
      "violations": [
        {"fault": "mold", "cited": "2021-01-20", "repaired": "2021-05-12", "reduction": 100}
      ]
    }
    `
  expected = """
    From     Through  Tenant        Base  Surcharge  Reduction    Lawful   Charged    Over  Banked
    2020-06  2020-12  Ana       1,000.00       0.00       0.00  1,000.00  1,000.00    0.00   0.00%
    2021-01  2021-01  Ana       1,000.00       0.00       0.00  1,000.00  1,000.00    0.00   2.00%
    2021-02  2021-03  Ana       1,000.00       0.00     100.00    900.00  1,000.00  100.00   2.00%  frozen
    2021-04  2021-04  (vacant)  1,000.00       0.00       0.00      0.00      0.00    0.00   2.00%  frozen
    2021-05  2021-05  Ben       1,000.00       0.00     100.00    900.00  1,000.00  100.00   2.00%  frozen
    2021-06  2021-07  Ben       1,000.00       0.00       0.00  1,000.00  1,000.00    0.00   2.00%

    Month    By         Base     Asked  Ruling
    2021-05  lease  1,000.00  1,000.00  lawful

    Year  Allowed   Used   Lost  Banked
    2021    2.00%  0.00%  0.00%   2.00%

    Owed to  Moved in    Over  Interest  Penalty  Expired  Repaid  Credit    Owed  File by
    Ana      2020-06   200.00      9.00     0.00     0.00    0.00    0.00  209.00  2025-02-28
    Ben      2021-05   100.00      2.00     0.00     0.00    0.00    0.00  102.00  2025-05-31
    Total overcharge: 300.00
    Total owed: 311.00

    Next increase: 2022-05, with notice served by 2022-04-01.
    The base rent may rise by up to 50.00, to 1,050.00.

    """
  expect run_on(rules, history, "--as-of 2021-07-15") == CommandResult { stdout: expected }
}

test "in JSON, only a month that has a reduction shows one" with scenarios {
  history = `
    {
      "tenancies": [{"tenant": "Ana", "from": "2021-01", "rent": 1000}],
      "violations": [
        {"fault": "no heat", "cited": "2020-12-10", "repaired": "2021-02-03", "reduction": 75.25}
      ]
    }
    `
  expected = `{"months":[`
    + `{"month":"2021-01","tenant":"Ana","is_frozen":true,"base":1000.00,"surcharge":0.00,`
    + `"reduction":75.25,"lawful":924.75,"charged":1000.00,"overcharge":75.25,"banked":0.00},`
    + `{"month":"2021-02","tenant":"Ana","is_frozen":true,"base":1000.00,"surcharge":0.00,`
    + `"reduction":75.25,"lawful":924.75,"charged":1000.00,"overcharge":75.25,"banked":0.00},`
    + `{"month":"2021-03","tenant":"Ana","is_frozen":false,"base":1000.00,"surcharge":0.00,`
    + `"lawful":1000.00,"charged":1000.00,"overcharge":0.00,"banked":0.00}],`
    + `"rulings":[],"bank":[],"surcharges":[],`
    + `"refunds":[{"tenant":"Ana","from":"2021-01","amount":150.50}],"overcharge":150.50,`
    + `"next":{"notice":{"month":"2022-01","serve_by":"2021-12-02","base":1000.00,`
    + `"limit":{"exactly":1030.00}}}}`
    + "\n"
  expect run_on(rules_json([2, 3]), history, "--as-of 2021-03-15 --json")
    == CommandResult { stdout: expected }
}

test "there's no Reduction column if no month has one" with scenarios {
  rules = rules_json([2, 3], `"repair_days": 30`)
  history = `
    {
      "tenancies": [{"tenant": "Ana", "from": "2020-06", "rent": 1000}],
      "violations": [
        {"fault": "leak", "cited": "2021-02-10", "repaired": "2021-03-25", "reduction": 100},
        {"fault": "broken lock", "cited": "2021-05-10", "repaired": "2021-07-20", "reduction": 0}
      ]
    }
    `
  expected = """
    From     Through  Tenant      Base  Surcharge    Lawful   Charged  Over  Banked
    2020-06  2020-12  Ana     1,000.00       0.00  1,000.00  1,000.00  0.00   0.00%
    2021-01  2021-06  Ana     1,000.00       0.00  1,000.00  1,000.00  0.00   2.00%
    2021-07  2021-07  Ana     1,000.00       0.00  1,000.00  1,000.00  0.00   2.00%  frozen
    2021-08  2021-09  Ana     1,000.00       0.00  1,000.00  1,000.00  0.00   2.00%

    Year  Allowed   Used   Lost  Banked
    2021    2.00%  0.00%  0.00%   2.00%

    Total overcharge: 0.00

    Next increase: 2021-11, with notice served by 2021-10-02.
    The base rent may rise by up to 20.00, to 1,020.00.

    """
  expect run_on(rules, history, "--as-of 2021-09-15") == CommandResult { stdout: expected }
}

test "a negative reduction is refused" with scenarios {
  history = `
    {
      "tenancies": [{"tenant": "Ana", "from": "2020-06", "rent": 1000}],
      "violations": [{"fault": "leak", "cited": "2021-02-10", "reduction": -100}]
    }
    `
  expect run_on(rules_json([2, 3]), history, "--as-of 2021-09-15")
    == refusal(1, `in the history: "violations[0].reduction": must be 0 to 100000000000`)
}

test "a reduction ends with its own repair, while another fault still freezes the rent"
    with scenarios {
  history = `
    {
      "tenancies": [{"tenant": "Ana", "from": "2020-06", "rent": 1000}],
      "notices": [{"served": "2021-12-01", "effective": "2022-06", "rent": 1020}],
      "improvements": [{"work": "roof", "from": "2021-09", "total": 600, "monthly": 50}],
      "violations": [
        {"fault": "no heat", "cited": "2021-01-10", "repaired": "2021-02-10", "reduction": 300},
        {"fault": "leak", "cited": "2021-01-10"}
      ]
    }
    `
  expected = """
    From     Through  Tenant      Base  Surcharge  Reduction    Lawful   Charged    Over  Banked
    2020-06  2020-12  Ana     1,000.00       0.00       0.00  1,000.00  1,000.00    0.00   0.00%
    2021-01  2021-01  Ana     1,000.00       0.00       0.00  1,000.00  1,000.00    0.00   2.00%
    2021-02  2021-02  Ana     1,000.00       0.00     300.00    700.00  1,000.00  300.00   2.00%  frozen
    2021-03  2021-12  Ana     1,000.00       0.00       0.00  1,000.00  1,000.00    0.00   2.00%  frozen
    2022-01  2022-05  Ana     1,000.00       0.00       0.00  1,000.00  1,000.00    0.00   4.00%  frozen
    2022-06  2022-12  Ana     1,000.00       0.00       0.00  1,000.00  1,020.00   20.00   4.00%  frozen
    2023-01  2023-01  Ana     1,000.00       0.00       0.00  1,000.00  1,020.00   20.00   6.00%  frozen

    Month    By          Base     Asked  Ruling
    2022-06  notice  1,000.00  1,020.00  void: the rent was frozen for an unrepaired fault

    Year  Allowed   Used   Lost  Banked
    2021    2.00%  0.00%  0.00%   2.00%
    2022    2.00%  0.00%  0.00%   2.00%
    2023    2.00%  0.00%  0.00%   2.00%

    Improvement  From     Approved  Collected  Status
    roof         2021-09    600.00       0.00  600.00 to go

    Owed to  Moved in  Amount
    Ana      2020-06   460.00
    Total overcharge: 460.00

    Next increase: none until the faults are repaired.

    """
  expect run_on(rules_json([2, 2, 2, 2]), history, "--as-of 2023-01-15")
    == CommandResult { stdout: expected }
}

test "a repaired fault's reduction doesn't come back for a later tenant" with scenarios {
  history = `
    {
      "tenancies": [
        {"tenant": "Ana", "from": "2020-06", "through": "2021-03", "rent": 1000},
        {"tenant": "Ben", "from": "2023-06", "rent": 1000}
      ],
      "violations": [
        {"fault": "no heat", "cited": "2021-02-10", "repaired": "2021-04-10", "reduction": 300},
        {"fault": "leak", "cited": "2023-05-20", "repaired": "2024-05-20"}
      ]
    }
    `
  expected = """
    From     Through  Tenant        Base  Surcharge  Reduction    Lawful   Charged    Over  Banked
    2020-06  2020-12  Ana       1,000.00       0.00       0.00  1,000.00  1,000.00    0.00   0.00%
    2021-01  2021-02  Ana       1,000.00       0.00       0.00  1,000.00  1,000.00    0.00   2.00%
    2021-03  2021-03  Ana       1,000.00       0.00     300.00    700.00  1,000.00  300.00   2.00%  frozen
    2021-04  2021-04  (vacant)  1,000.00       0.00       0.00      0.00      0.00    0.00   2.00%  frozen
    2021-05  2021-12  (vacant)  1,000.00       0.00       0.00      0.00      0.00    0.00   2.00%
    2022-01  2022-12  (vacant)  1,000.00       0.00       0.00      0.00      0.00    0.00   4.00%
    2023-01  2023-05  (vacant)  1,000.00       0.00       0.00      0.00      0.00    0.00   6.00%
    2023-06  2023-12  Ben       1,000.00       0.00       0.00  1,000.00  1,000.00    0.00   6.00%  frozen
    2024-01  2024-05  Ben       1,000.00       0.00       0.00  1,000.00  1,000.00    0.00   8.00%  frozen
    2024-06  2024-07  Ben       1,000.00       0.00       0.00  1,000.00  1,000.00    0.00   8.00%

    Month    By         Base     Asked  Ruling
    2023-06  lease  1,000.00  1,000.00  lawful

    Year  Allowed   Used   Lost  Banked
    2021    2.00%  0.00%  0.00%   2.00%
    2022    2.00%  0.00%  0.00%   2.00%
    2023    2.00%  0.00%  0.00%   2.00%
    2024    2.00%  0.00%  0.00%   2.00%

    Owed to  Moved in  Amount
    Ana      2020-06   300.00
    Total overcharge: 300.00

    Next increase: 2024-09, with notice served by 2024-08-02.
    The base rent may rise by up to 80.00, to 1,080.00.

    """
  expect run_on(rules_json([2, 2, 2, 2]), history, "--as-of 2024-07-15")
    == CommandResult { stdout: expected }
}

test "an improvement that's listed twice is refused" with scenarios {
  history = `
    {
      "tenancies": [{"tenant": "Ana", "from": "2020-06", "rent": 1000}],
      "improvements": [
        {"work": "roof", "from": "2021-01", "total": 200, "monthly": 100},
        {"work": "roof", "from": "2021-01", "total": 200, "monthly": 100}
      ]
    }
    `
  expect run_on(rules_json([2, 2, 2, 2]), history, "--as-of 2021-07-15")
    == refusal(1, `the improvement "roof" from 2021-01 is listed twice`)
}

test "so is a fault that's listed twice, even if only one of the two is repaired" with scenarios {
  history = `
    {
      "tenancies": [{"tenant": "Ana", "from": "2020-06", "rent": 1000}],
      "violations": [
        {"fault": "leak", "cited": "2021-04-10", "reduction": 100},
        {"fault": "no heat", "cited": "2021-04-10"},
        {"fault": "leak", "cited": "2021-04-10", "repaired": "2021-06-10", "reduction": 100}
      ]
    }
    `
  expect run_on(rules_json([2, 2, 2, 2]), history, "--as-of 2021-07-15")
    == refusal(1, `the fault "leak" cited on 2021-04-10 is listed twice`)
}

test "a notice that's served after its tenant's last month lapses" with scenarios {
  history = `
    {
      "tenancies": [
        {"tenant": "Ana", "from": "2020-06", "through": "2021-04", "rent": 1000},
        {"tenant": "Ben", "from": "2021-09", "rent": 1000}
      ],
      "notices": [
        {"served": "2022-01-10", "effective": "2020-09", "rent": 1500},
        {"served": "2021-05-01", "effective": "2021-03", "rent": 900},
        {"served": "2021-04-30", "effective": "2021-04", "rent": 1100}
      ]
    }
    `
  expected = """
    From     Through  Tenant        Base  Surcharge    Lawful   Charged    Over  Banked
    2020-06  2020-12  Ana       1,000.00       0.00  1,000.00  1,000.00    0.00   0.00%
    2021-01  2021-03  Ana       1,000.00       0.00  1,000.00  1,000.00    0.00   2.00%
    2021-04  2021-04  Ana       1,000.00       0.00  1,000.00  1,100.00  100.00   2.00%
    2021-05  2021-08  (vacant)  1,000.00       0.00      0.00      0.00    0.00   2.00%
    2021-09  2021-12  Ben       1,000.00       0.00  1,000.00  1,000.00    0.00   2.00%
    2022-01  2022-03  Ben       1,000.00       0.00  1,000.00  1,000.00    0.00   4.00%

    Month    By          Base     Asked  Ruling
    2020-09  notice  1,000.00  1,500.00  void: not served on that month's tenant
    2021-03  notice  1,000.00    900.00  void: not served on that month's tenant
    2021-04  notice  1,000.00  1,100.00  void: too little notice
    2021-09  lease   1,000.00  1,000.00  lawful

    Year  Allowed   Used   Lost  Banked
    2021    2.00%  0.00%  0.00%   2.00%
    2022    2.00%  0.00%  0.00%   2.00%

    Owed to  Moved in  Amount
    Ana      2020-06   100.00
    Total overcharge: 100.00

    Next increase: 2022-09, with notice served by 2022-08-02.
    The base rent may rise by up to 40.00, to 1,040.00.

    """
  expect run_on(rules_json([2, 2, 2, 2]), history, "--as-of 2022-03-15")
    == CommandResult { stdout: expected }
}

test "the advised notice is ruled on before its year's allowance is known" with scenarios {
  history = `
    {
      "tenancies": [{"tenant": "Ana", "from": "2020-06", "rent": 1000}],
      "notices": [{"served": "2021-11-15", "effective": "2022-01", "rent": 1020}]
    }
    `
  expected = """
    From     Through  Tenant      Base  Surcharge    Lawful   Charged  Over  Banked
    2020-06  2020-12  Ana     1,000.00       0.00  1,000.00  1,000.00  0.00   0.00%
    2021-01  2021-11  Ana     1,000.00       0.00  1,000.00  1,000.00  0.00   2.00%

    Month    By          Base     Asked  Ruling
    2022-01  notice  1,000.00  1,020.00  lawful: uses 2.00% from 2021

    Year  Allowed   Used   Lost  Banked
    2021    2.00%  0.00%  0.00%   2.00%

    Total overcharge: 0.00

    Next increase: 2023-01, with notice served by 2022-12-02.
    The base rent may rise by up to 0.00, to 1,020.00,
    and perhaps by more once the allowance for 2022 is known.

    """
  expect run_on(rules_json([2]), history, "--as-of 2021-11-15")
    == CommandResult { stdout: expected }
}

test "one cent more has to wait for that allowance" with scenarios {
  history = `
    {
      "tenancies": [{"tenant": "Ana", "from": "2020-06", "rent": 1000}],
      "notices": [{"served": "2021-11-15", "effective": "2022-01", "rent": 1020.01}]
    }
    `
  expect run_on(rules_json([2]), history, "--as-of 2021-11-15")
    == refusal(1, "the rules give no allowance for 2022 (write 0 if there was none)")
}

test "an allowance that a new lease will have lost isn't the one awaited" with scenarios {
  rules = rules_json(
    [2],
    `"vacancy": {"increase": {"percent": 10}, "keeps_bank": false, "keeps_surcharges": true}`,
  )
  history = `
    {
      "tenancies": [
        {"tenant": "Ana", "from": "2020-06", "through": "2021-12", "rent": 1000},
        {"tenant": "Ben", "from": "2022-02", "rent": 1100}
      ]
    }
    `
  expected = """
    From     Through  Tenant      Base  Surcharge    Lawful   Charged  Over  Banked
    2020-06  2020-12  Ana     1,000.00       0.00  1,000.00  1,000.00  0.00   0.00%
    2021-01  2021-11  Ana     1,000.00       0.00  1,000.00  1,000.00  0.00   2.00%

    Month    By         Base     Asked  Ruling
    2022-02  lease  1,000.00  1,100.00  lawful

    Year  Allowed   Used   Lost  Banked
    2021    2.00%  0.00%  0.00%   2.00%

    Total overcharge: 0.00

    Next increase: 2023-02, with notice served by 2023-01-02.
    The base rent may rise by up to 0.00, to 1,100.00,
    and perhaps by more once the allowance for 2023 is known.

    """
  expect run_on(rules, history, "--as-of 2021-11-15") == CommandResult { stdout: expected }
}
