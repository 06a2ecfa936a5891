import ./history { Charge, Repayment }
import ./samples { allowing, charge, day, month, repayment, tenancy }

// Ana's lawful rent has been 1,000.00 since January 2021.
fn ana(repayments: List<Repayment> = []) -> Tenancy {
  Tenancy { ..tenancy("Ana", "2021-01", 1000), repayments }
}

// She's overcharged 100.00 in each of these months.
fn over(from: Str, through: Str) -> Charge { charge(from, through, 1100) }

fn owed_on(today: Str, history: History, claims: ClaimRules = ClaimRules {}) -> Owed {
  ledger.replay(Rules { ..allowing([0, 0, 0, 0]), claims }, history, day(today)).owed
    else panic("it's asked for")
}

fn claim_on(
  today: Str,
  tenant: Tenancy,
  charges: List<Charge>,
  claims: ClaimRules = ClaimRules {},
) -> Claim {
  owed_on(today, History { tenancies: [tenant], charges }, claims).claims[0]
}

test "a repayment pays the oldest months first" {
  tenant = ana([repayment("2021-07-01", 120)])
  result = claim_on("2021-07-01", tenant, [over("2021-01", "2021-03")])
  expect (result.overcharge, result.repaid, result.credit, result.owed) == (300, 120, 0, 180)
  expect result.unpaid.map(each_one => (each_one.month, each_one.overcharge))
    == [(month("2021-02"), 80), (month("2021-03"), 100)]
}

test "a repayment that's dated after the as-of day isn't counted" {
  tenant = ana([repayment("2021-07-02", 120)])
  result = claim_on("2021-07-01", tenant, [over("2021-01", "2021-03")])
  expect result.repaid == 0 and result.owed == 300
}

test "a credit pays its own tenancy's later overcharges, and no other's" {
  first = Tenancy { ..ana([repayment("2021-01-01", 250)]), through: month("2021-02") }
  history = History {
    tenancies: [tenancy("Ana", "2021-04", 1000), first],
    charges: [over("2021-01", "2021-02"), over("2021-04", "2021-04")],
  }

  result = owed_on("2021-07-01", history)
  expect result.claims.map(each_one => (each_one.credit, each_one.owed)) == [(50, 0), (0, 100)]
  expect result.total == 100
}

test "a tenancy has a claim only if it was overcharged or something was repaid" {
  (paid, amount, count) =
    each<(Str, Amount, Int)>(("2021-07-01", 0.01, 1), ("2021-07-01", 0, 0), ("2021-07-02", 5, 0))
  result = owed_on("2021-07-01", History { tenancies: [ana([repayment(paid, amount)])] })
  expect result.claims.size == count and result.total == 0
}

test "a tenancy that begins after the as-of day has no claim yet" {
  first = Tenancy { ..ana(), through: month("2021-07") }
  later = Tenancy { ..tenancy("Ben", "2021-08", 1000), repayments: [repayment("2021-08-01", 5)] }
  expect owed_on("2021-07-31", History { tenancies: [first, later] }).claims.is_empty()
}

test "no claim is worked out without claim rules, a complaint or a repayment" {
  history = History { tenancies: [ana()], charges: [over("2021-01", "2021-03")] }
  expect ledger.replay(allowing([]), history, day("2021-07-01")).owed is none
}

test "interest runs on after a move-out, and each month's is rounded down once" {
  tenant = Tenancy { ..ana(), through: month("2021-04") }
  charges: List<Charge> = [charge("2021-02", "2021-04", 1055)]
  result = claim_on("2021-09-15", tenant, charges, ClaimRules { interest: 9 })
  expect result.unpaid.map(each_one => each_one.interest) == [2.88, 2.47, 2.06]
  expect result.interest == 7.41 and result.owed == 172.41
}

test "a month's interest is paid before its overcharge, and earns none itself" {
  tenant = ana([repayment("2021-04-01", 2)])
  result = claim_on("2021-06-01", tenant, [over("2021-01", "2021-01")], ClaimRules { interest: 12 })
  expect result.unpaid == [Unpaid { month: month("2021-01"), overcharge: 100, interest: 3 }]
  expect result.interest == 5
}

test "a part of a cent isn't lost when the whole cents are paid" {
  // Each month earns 0.4125.
  tenant = ana([repayment("2021-04-10", 1.23)])
  charges: List<Charge> = [charge("2021-01", "2021-01", 1055)]
  result = claim_on("2021-05-01", tenant, charges, ClaimRules { interest: 9 })
  expect result.interest == 1.65 and result.owed == 55.42
}

const three_months = ClaimRules { look_back_months: 3, interest: 12 }

test "a month can be claimed through its last day to file, and then expires with its interest" {
  charges: List<Charge> = [over("2021-01", "2021-02")]
  before = claim_on("2021-04-30", ana(), charges, three_months)
  expect (before.expired, before.interest, before.owed) == (0, 5, 205)
  expect before.file_by == day("2021-04-30")

  after = claim_on("2021-05-01", ana(), charges, three_months)
  expect (after.expired, after.interest, after.owed) == (100, 3, 103)
  expect after.file_by == day("2021-05-31")

  expect claim_on("2021-06-01", ana(), charges, three_months).file_by is none
}

test "with a look-back of 0, only the current month can be claimed" {
  rules = ClaimRules { look_back_months: 0 }
  result = claim_on("2021-02-01", ana(), [over("2021-01", "2021-02")], rules)
  expect result.expired == 100 and result.owed == 100 and result.file_by == day("2021-02-28")
}

test "a limit that outlasts the calendar gives no day to file by" {
  rules = ClaimRules { look_back_months: each(120_000, Int.max_value()) }
  result = claim_on("2021-02-01", ana(), [over("2021-01", "2021-02")], rules)
  expect result.owed == 200 and result.file_by is none
}

test "nothing expires after a complaint, but one on the first comes after that day's expiry" {
  (filed, expired) = each<(Str, Money)>(("2021-04-30", 0), ("2021-05-01", 100))
  tenant = Tenancy { ..ana(), complaint: Complaint { filed: day(filed) } }
  result = claim_on("2024-01-01", tenant, [over("2021-01", "2021-02")], three_months)
  expect result.expired == expired and result.file_by is none
}

test "a complaint that's still to be filed stops nothing" {
  tenant = Tenancy { ..ana(), complaint: Complaint { filed: day("2021-05-02") } }
  charges: List<Charge> = [over("2021-01", "2021-02")]
  expect claim_on("2021-05-01", tenant, charges, three_months)
    == claim_on("2021-05-01", ana(), charges, three_months)
}

test "an expired month is repaid last, and the interest that was paid on it still counts" {
  tenant = ana([repayment("2021-05-10", 133), repayment("2021-03-10", 2)])
  result = claim_on("2021-05-10", tenant, [over("2021-01", "2021-02")], three_months)
  expect (result.interest, result.expired, result.credit, result.owed) == (5, 70, 0, 0)
}

fn willful(filed: Str, repayments: List<Repayment> = []) -> Tenancy {
  Tenancy { ..ana(repayments), complaint: Complaint { filed: day(filed), is_willful: true } }
}

const treble = ClaimRules { look_back_months: 3, penalty: 200 }

test "only a willful complaint that's been filed brings a penalty" {
  tenant = each(willful("2021-03-11"), Tenancy {
    ..ana(),
    complaint: Complaint { filed: day("2021-03-10") },
  })

  expect claim_on("2021-03-10", tenant, [over("2021-01", "2021-02")], treble).penalty == 0
}

test "a repayment lowers the penalty only if it comes before the day of the complaint" {
  (paid, penalty) = each<(Str, Money)>(("2021-03-09", 300), ("2021-03-10", 400))
  tenant = willful("2021-03-10", [repayment(paid, 50)])
  expect claim_on("2021-03-10", tenant, [over("2021-01", "2021-02")], treble).penalty == penalty
}

test "a credit pays a later month and then its penalty, which is on the whole overcharge" {
  // February's is paid before the complaint is filed that day, so only March has a penalty.
  tenant = willful("2021-02-01", [repayment("2021-01-15", 250)])
  result = claim_on("2021-03-01", tenant, [over("2021-02", "2021-03")], treble)
  expect (result.penalty, result.credit, result.owed) == (200, 0, 150) and result.unpaid.is_empty()
}

test "the penalty leaves out expired months, and is repaid before them" {
  tenant = willful("2021-05-01", [repayment("2021-06-01", 310)])
  result = claim_on("2021-06-01", tenant, [over("2021-01", "2021-02")], treble)
  expect (result.penalty, result.expired, result.owed) == (200, 90, 0)
}

test "the penalty is rounded down once, on the sum" {
  charges: List<Charge> = [charge("2021-01", "2021-03", 1000.01)]
  result = claim_on("2021-03-01", willful("2021-01-01"), charges, ClaimRules { penalty: 50 })
  expect result.penalty == 0.01
}

// Each of these months is overcharged by 90 billion.
fn huge_rows(count: Int) -> List<Row> {
  List.filled_by(count, at => Row {
    month: month("2021-01").plus_months(at) else panic("that's within the calendar"),
    tenant: "Ana",
    is_frozen: false,
    base: 1000,
    surcharge: 0,
    lawful: 1000,
    charged: 90_000_001_000,
    overcharge: 90_000_000_000,
    banked: 0,
  })
}

// With this penalty, each such month comes to 990 billion, so 90,909 of them fit.
const tenfold = ClaimRules { penalty: 1000 }

test "a claim may come to the limit, but not to a cent more" {
  var rows = huge_rows(90_910)
  rows[rows.size - 1].overcharge = 8_181_818_181.81
  tenant = willful("2021-01-01")
  today = day("9999-12-31")
  expect owed(tenfold, History { tenancies: [tenant] }, rows, today).total == max_claim - 0.09

  // Once that's all repaid, a credit adds to the claim's size.
  var repaid = copy tenant
  repaid.repayments = List.filled(900_000, repayment("9999-12-31", money.max_amount))
  expect owed(tenfold, History { tenancies: [repaid] }, rows, today).claims[0].credit == 0.09
  repaid.repayments.push(repayment("9999-12-31", 0.01))
  expect owed(tenfold, History { tenancies: [repaid] }, rows, today) fails :claim_too_large
}

test "claims that each fit are refused if the total owed doesn't" {
  first = Tenancy { ..willful("2021-01-01"), through: month("5999-12") }
  second = Tenancy { ..willful("6000-01-01"), tenant: "Ben", from: month("6000-01") }
  history = History { tenancies: [first, second] }
  expect owed(tenfold, history, huge_rows(90_909), day("9999-12-31")).claims.size == 2
  expect owed(tenfold, history, huge_rows(90_910), day("9999-12-31")) fails :claim_too_large
}
