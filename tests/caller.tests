// These import the library by its name, so they see only what another project would.
import banked_rent {
  Allowance, Charge, ClaimRules, Complaint, Flaw, History, Notice, Repayment, Rules, Tenancy,
  Unanswerable, Unpaid, Violation,
}
import json
import time { Date, YearMonth }

const today = Date { year: 2021, month: 6, day: 15 }

test "a caller can build its input, and take the ledger apart" {
  served = Date { year: 2021, month: 1, day: 10 }
  history = History {
    tenancies: [Tenancy { tenant: "Ann", from: YearMonth { year: 2020, month: 1 }, rent: 1000 }],
    notices: [Notice { served, effective: YearMonth { year: 2021, month: 4 }, rent: 1100 }],
  }

  rules = Rules { allowances: [Allowance { year: 2021, percent: 2 }] }
  ledger = banked_rent.replay(rules, history, today)
  expect ledger.overcharge == 300 and ledger.refunds[0].tenant == "Ann"
  expect ledger.months.last()?.lawful == 1000
  expect ledger.rulings[0].verdict == :void(:over_limit(1020))
  expect ledger.next is :notice(next) and next.limit == :exactly(1020)
}

test "a caller can read its input from JSON, and tell the failures apart" {
  rules = json.decode_strict<Rules>(`{"allowances": []}`)
  history = json.decode_strict<History>(
    `{"tenancies": [{"tenant": "Ann", "from": "2020-01", "rent": 1000}]}`
  )
  expect banked_rent.replay(rules, history, today) fails Unanswerable.no_allowance(2021)
  expect banked_rent.replay(rules, History { tenancies: [] }, today) fails Flaw.no_tenancy
}

test "a caller can ask what's owed" {
  from = YearMonth { year: 2021, month: 5 }
  complaint = Complaint { filed: today, is_willful: true }
  repayments: List<Repayment> = [Repayment { paid: today, amount: 30 }]
  history = History {
    tenancies: [Tenancy { tenant: "Ann", from, rent: 1000, complaint, repayments }],
    charges: [Charge { from, through: from, amount: 1100 }],
  }

  rules = Rules { allowances: [], claims: ClaimRules { interest: 12, penalty: 200 } }
  owed = banked_rent.replay(rules, history, today).owed else panic("the rules have claims")
  expect owed.total == 271
  expect owed.claims[0].unpaid == [Unpaid { month: from, overcharge: 71, interest: 0 }]
}

test "a caller can give a fault's reduction, and see what came off" {
  history = History {
    tenancies: [Tenancy { tenant: "Ann", from: YearMonth { year: 2021, month: 5 }, rent: 1000 }],
    violations: [Violation { fault: "no heat", cited: today.with_day(1), reduction: 100 }],
  }

  ledger = banked_rent.replay(Rules { allowances: [] }, history, today)
  expect ledger.months.map(row => (row.reduction, row.lawful)) == [(none, 1000), (100, 900)]
}
