// The command on histories that contradict themselves.
import server/scenarios
import ./command { refusal, rules_json, run_on }

test "a repayment before its tenancy is refused" with scenarios {
  rules = rules_json([], `"claims": {}`)
  history = `
    {
      "tenancies": [
        {"tenant": "Ana", "from": "2021-01", "through": "2021-03", "rent": 1000},
        {
          "tenant": "Ben",
          "from": "2021-04",
          "rent": 1000,
          "repayments": [{"paid": "2021-03-31", "amount": 100}]
        }
      ]
    }
    `
  expect run_on(rules, history, "--as-of 2021-07-01")
    == refusal(1, "the repayment on 2021-03-31 is before its tenancy begins")
}

test "a negative reduction is refused" with scenarios {
  history = `
    {
      "tenancies": [{"tenant": "Ana", "from": "2020-06", "rent": 1000}],
      "violations": [{"fault": "leak", "cited": "2021-02-10", "reduction": -100}]
    }
    `
  expect run_on(rules_json([2, 3]), history, "--as-of 2021-09-15")
    == refusal(1, `in the history: "violations[0].reduction": must be 0 to 100000000000`)
}

test "an improvement that's listed twice is refused" with scenarios {
  history = `
    {
      "tenancies": [{"tenant": "Ana", "from": "2020-06", "rent": 1000}],
      "improvements": [
        {"work": "roof", "from": "2021-01", "total": 200, "monthly": 100},
        {"work": "roof", "from": "2021-01", "total": 200, "monthly": 100}
      ]
    }
    `
  expect run_on(rules_json([2, 2, 2, 2]), history, "--as-of 2021-07-15")
    == refusal(1, `the improvement "roof" from 2021-01 is listed twice`)
}

test "a fault that's listed twice is refused, even if only one of the two is repaired"
    with scenarios {
  history = `
    {
      "tenancies": [{"tenant": "Ana", "from": "2020-06", "rent": 1000}],
      "violations": [
        {"fault": "leak", "cited": "2021-04-10", "reduction": 100},
        {"fault": "no heat", "cited": "2021-04-10"},
        {"fault": "leak", "cited": "2021-04-10", "repaired": "2021-06-10", "reduction": 100}
      ]
    }
    `
  expect run_on(rules_json([2, 2, 2, 2]), history, "--as-of 2021-07-15")
    == refusal(1, `the fault "leak" cited on 2021-04-10 is listed twice`)
}

test "overlapping charges are named before a repeated fault and a renewal" with scenarios {
  rules = rules_json([2])
  history = `
    {
      "tenancies": [
        {"tenant": "Ana", "from": "2020-06", "through": "2020-12", "rent": 1000},
        {"tenant": "Ana", "from": "2021-01", "rent": 1000}
      ],
      "violations": [
        {"fault": "leak", "cited": "2021-02-10"},
        {"fault": "leak", "cited": "2021-02-10"}
      ],
      "charges": [
        {"from": "2021-01", "through": "2021-03", "amount": 1000},
        {"from": "2021-03", "through": "2021-04", "amount": 1010}
      ]
    }
    `
  expect run_on(rules, history, "--as-of 2021-07-15") == refusal(1, "two charges cover 2021-03")
}
