import ./history { Charge, Repayment }
import ./samples { allowing, charge, day, month, repayment, tenancy }

// Ana's lawful rent has been 1,000.00 since January 2021.
fn ana(repayments: List<Repayment> = []) -> Tenancy {
  Tenancy { ..tenancy("Ana", "2021-01", 1000), repayments }
}

// She's overcharged 100.00 in each of these months.
fn over(from: Str, through: Str) -> Charge { charge(from, through, 1100) }

fn owed_on(today: Str, history: History) -> Owed {
  ledger.replay(allowing([0, 0, 0, 0]), history, day(today)).owed else panic("it's asked for")
}

fn claim_on(today: Str, tenant: Tenancy, charges: List<Charge>) -> Claim {
  owed_on(today, History { tenancies: [tenant], charges }).claims[0]
}

test "a repayment pays the oldest months first" {
  tenant = ana([repayment("2021-07-01", 120)])
  result = claim_on("2021-07-01", tenant, [over("2021-01", "2021-03")])
  expect (result.overcharge, result.repaid, result.credit, result.owed) == (300, 120, 0, 180)
  expect result.unpaid.map(each_one => (each_one.month, each_one.overcharge))
    == [(month("2021-02"), 80), (month("2021-03"), 100)]
}

test "one that's dated after the as-of day isn't counted" {
  tenant = ana([repayment("2021-07-02", 120)])
  result = claim_on("2021-07-01", tenant, [over("2021-01", "2021-03")])
  expect result.repaid == 0 and result.owed == 300
}

test "a credit pays its own tenancy's later overcharges, and no other's" {
  first = Tenancy { ..ana([repayment("2021-01-01", 250)]), through: month("2021-02") }
  history = History {
    tenancies: [tenancy("Ana", "2021-04", 1000), first],
    charges: [over("2021-01", "2021-02"), over("2021-04", "2021-04")],
  }

  result = owed_on("2021-07-01", history)
  expect result.claims.map(each_one => (each_one.credit, each_one.owed)) == [(50, 0), (0, 100)]
  expect result.total == 100
}

test "a tenancy has a claim only if it was overcharged or something was repaid" {
  (paid, amount, count) =
    each<(Str, Amount, Int)>(("2021-07-01", 0.01, 1), ("2021-07-01", 0, 0), ("2021-07-02", 5, 0))
  result = owed_on("2021-07-01", History { tenancies: [ana([repayment(paid, amount)])] })
  expect result.claims.size == count and result.total == 0
}

test "nothing is worked out unless it's asked for" {
  history = History { tenancies: [ana()], charges: [over("2021-01", "2021-03")] }
  expect ledger.replay(allowing([]), history, day("2021-07-01")).owed is none
}
