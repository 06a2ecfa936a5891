// The command on what a tenant can claim.
import server/scenarios { CommandResult }
import ./command { rules_json, run_on }

test "interest is shown in a wider table" with scenarios {
  rules = rules_json([2], `"claims": {"interest": 9}`, from: 2022)
  history = `
    {
      "tenancies": [{"tenant": "Ana", "from": "2021-01", "through": "2021-04", "rent": 1000}],
      "charges": [{"from": "2021-02", "through": "2021-04", "amount": 1055}]
    }
    `
  expected = """
    From     Through  Tenant        Base  Surcharge    Lawful   Charged   Over  Banked
    2021-01  2021-01  Ana       1,000.00       0.00  1,000.00  1,000.00   0.00   0.00%
    2021-02  2021-04  Ana       1,000.00       0.00  1,000.00  1,055.00  55.00   0.00%
    2021-05  2021-09  (vacant)  1,000.00       0.00      0.00      0.00   0.00   0.00%

    Owed to  Moved in    Over  Interest  Penalty  Expired  Repaid  Credit    Owed  File by
    Ana      2021-01   165.00      7.41     0.00     0.00    0.00    0.00  172.41
    Total overcharge: 165.00
    Total owed: 172.41

    Next increase: 2021-10, with a new lease.
    The base rent may rise by up to 0.00, to 1,000.00.

    """
  expect run_on(rules, history, "--as-of 2021-09-15") == CommandResult { stdout: expected }
}

test "a repayment widens the table, even if the rules have no claims" with scenarios {
  rules = rules_json([])
  history = `
    {
      "tenancies": [
        {
          "tenant": "Ana",
          "from": "2021-01",
          "through": "2021-03",
          "rent": 1000,
          "repayments": [{"paid": "2021-07-01", "amount": 120}]
        },
        {"tenant": "Ben", "from": "2021-04", "rent": 1000}
      ],
      "charges": [{"from": "2021-01", "through": "2021-03", "amount": 1100}]
    }
    `
  expected = """
    Owed to  Moved in    Over  Interest  Penalty  Expired  Repaid  Credit    Owed  File by
    Ana      2021-01   300.00      0.00     0.00     0.00  120.00    0.00  180.00
    Total overcharge: 300.00
    Total owed: 180.00

    """
  expect run_on(rules, history, "--as-of 2021-07-01").stdout.contains(expected)
}

test "a complaint that isn't counted still brings the total owed, in text and JSON" with scenarios {
  history = `
    {"tenancies": [
      {"tenant": "Ana", "from": "2021-01", "rent": 1000, "complaint": {"filed": "2030-01-01"}}
    ]}
    `
  expect run_on(rules_json([2, 3]), history, "--as-of 2021-07-01").stdout
    .contains("\n\nTotal overcharge: 0.00\nTotal owed: 0.00\n\n")
  expect run_on(rules_json([2, 3]), history, "--as-of 2021-07-01 --json").stdout
    .contains(`"owed":{"claims":[],"total":0.00}`)
}

test "a month that's too old has expired, and its void increase still isn't the base"
    with scenarios {
  rules =
    rules_json([2, 2, 2, 2, 2, 2], `"claims": {"look_back_months": 24, "penalty": 200}`, from: 2019)
  history = `
    {
      "tenancies": [
        {
          "tenant": "Ana",
          "from": "2018-01",
          "rent": 1000,
          "complaint": {"filed": "2024-02-11", "is_willful": true},
          "repayments": [{"paid": "2024-02-11", "amount": 500}]
        }
      ],
      "notices": [
        {"served": "2018-11-01", "effective": "2019-01", "rent": 1200},
        {"served": "2022-11-01", "effective": "2023-01", "rent": 1224}
      ]
    }
    `
  expected = """
    From     Through  Tenant      Base  Surcharge    Lawful   Charged    Over  Banked
    2018-01  2018-12  Ana     1,000.00       0.00  1,000.00  1,000.00    0.00   0.00%
    2019-01  2019-12  Ana     1,000.00       0.00  1,000.00  1,200.00  200.00   2.00%
    2020-01  2020-12  Ana     1,000.00       0.00  1,000.00  1,200.00  200.00   4.00%
    2021-01  2021-12  Ana     1,000.00       0.00  1,000.00  1,200.00  200.00   6.00%
    2022-01  2022-12  Ana     1,000.00       0.00  1,000.00  1,200.00  200.00   8.00%
    2023-01  2023-12  Ana     1,000.00       0.00  1,000.00  1,224.00  224.00  10.00%
    2024-01  2024-02  Ana     1,000.00       0.00  1,000.00  1,224.00  224.00  12.00%

    Month    By          Base     Asked  Ruling
    2019-01  notice  1,000.00  1,200.00  void: the most allowed was 1,020.00
    2023-01  notice  1,000.00  1,224.00  void: the most allowed was 1,100.00

    Year  Allowed   Used   Lost  Banked
    2019    2.00%  0.00%  0.00%   2.00%
    2020    2.00%  0.00%  0.00%   2.00%
    2021    2.00%  0.00%  0.00%   2.00%
    2022    2.00%  0.00%  0.00%   2.00%
    2023    2.00%  0.00%  0.00%   2.00%
    2024    2.00%  0.00%  0.00%   2.00%

    Owed to  Moved in       Over  Interest  Penalty   Expired  Repaid  Credit      Owed  File by
    Ana      2018-01   12,736.00      0.00     0.00  7,400.00    0.00    0.00  5,336.00  2024-02-29
    Total overcharge: 12,736.00
    Total owed: 5,336.00

    Next increase: 2024-04, with notice served by 2024-03-02.
    The base rent may rise by up to 120.00, to 1,120.00.

    """
  expect run_on(rules, history, "--as-of 2024-02-10") == CommandResult { stdout: expected }
}

// Ana is overcharged 100.00 a month, and complains. She's repaid 156.00, and then these.
fn after_willful_complaint(later_repayments: [Str]) -> Text {
  rules =
    rules_json([2], `"claims": {"look_back_months": 6, "interest": 12, "penalty": 200}`, from: 2022)
  repayments = [`{"paid": "2021-10-12", "amount": 50}`, `{"paid": "2021-10-11", "amount": 106}`]
  history = `
    {
      "tenancies": [
        {
          "tenant": "Ana",
          "from": "2021-01",
          "rent": 1000,
          "complaint": {"filed": "2021-10-12", "is_willful": true},
          "repayments": [REPAYMENTS]
        }
      ],
      "charges": [{"from": "2021-02", "through": "2021-12", "amount": 1100}]
    }
    `
  listed = (repayments + later_repayments).join(", ")
  run_on(rules, history.replace("REPAYMENTS", listed), "--as-of 2022-02-20").stdout
}

test "a willful complaint brings a penalty" with scenarios {
  expected = """
    Owed to  Moved in      Over  Interest   Penalty  Expired  Repaid  Credit      Owed  File by
    Ana      2021-01   1,100.00     48.20  1,600.00   200.00  156.00    0.00  2,392.20
    Total overcharge: 1,100.00
    Total owed: 2,392.20

    """
  expect after_willful_complaint([]).contains(expected)
}

test "repaying what's owed leaves nothing owed and no credit" with scenarios {
  expected = """
    Owed to  Moved in      Over  Interest   Penalty  Expired    Repaid  Credit  Owed  File by
    Ana      2021-01   1,100.00     48.20  1,600.00   200.00  2,548.20    0.00  0.00
    Total overcharge: 1,100.00
    Total owed: 0.00

    """
  expect after_willful_complaint([`{"paid": "2022-02-20", "amount": 2392.2}`]).contains(expected)
}

test "one tenancy's credit doesn't reduce the total owed" with scenarios {
  rules =
    rules_json([2], `"claims": {"look_back_months": 2, "interest": 12, "penalty": 200}`, from: 2022)
  history = `
    {
      "tenancies": [
        {"tenant": "Ana", "from": "2021-11", "rent": 1000, "complaint": {"filed": "2022-02-01"}},
        {
          "tenant": "Ana",
          "from": "2021-01",
          "through": "2021-09",
          "rent": 1000,
          "repayments": [{"paid": "2021-05-10", "amount": 600}]
        }
      ],
      "charges": [
        {"from": "2021-01", "through": "2021-04", "amount": 1100},
        {"from": "2021-08", "through": "2021-08", "amount": 1100},
        {"from": "2021-11", "through": "2021-12", "amount": 1100}
      ]
    }
    `
  expected = """
    Owed to  Moved in    Over  Interest  Penalty  Expired  Repaid  Credit    Owed  File by
    Ana      2021-01   500.00      3.00     0.00     0.00  600.00   97.00    0.00
    Ana      2021-11   200.00      6.00     0.00   100.00    0.00    0.00  106.00
    Total overcharge: 700.00
    Total owed: 106.00

    """
  expect run_on(rules, history, "--as-of 2022-06-30").stdout.contains(expected)
}

test "JSON lists each claim's unpaid months" with scenarios {
  rules = rules_json([], `"claims": {"look_back_months": 12, "interest": 9}`)
  history = `
    {
      "tenancies": [
        {
          "tenant": "Ana",
          "from": "2021-01",
          "rent": 1000,
          "repayments": [{"paid": "2021-04-20", "amount": 80}]
        }
      ],
      "charges": [{"from": "2021-01", "through": "2021-03", "amount": 1055}]
    }
    `
  expected =
    `"overcharge":165.00,"owed":{"claims":[{"tenant":"Ana","from":"2021-01","overcharge":165.00,`
      + `"interest":3.76,"penalty":0.00,"expired":0.00,"repaid":80.00,"credit":0.00,"owed":88.76,`
      + `"file_by":"2022-02-28","unpaid":[{"month":"2021-02","overcharge":32.05,"interest":0.48},`
      + `{"month":"2021-03","overcharge":55.00,"interest":1.23}]}],`
      + `"total":88.76},"next":`
  expect run_on(rules, history, "--as-of 2021-06-01 --json").stdout.contains(expected)
}
