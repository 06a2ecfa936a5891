import ./apartment { Verdict }
import ./history { Improvement }
import ./rents { Demand }
import ./rules { Allowance, Vacancy }
import ./samples { allowing, ann, charge, day, improvement, month, notice, tenancy, violation }

const decontrol = Vacancy { increase: :market, keeps_bank: false, keeps_surcharges: false }

fn Ledger.at(self, text: Str) -> Row {
  @months.first_where(row => row.month == month(text)) else panic("no such month")
}

fn Ledger.verdicts(self) -> List<Verdict> { @rulings.map(ruling => ruling.verdict) }

fn using(percent: money.Rate) -> Verdict { :lawful([bank.Draw { year: 2021, percent }]) }

test "every month has a row, and skipped allowances build up" {
  ledger = replay(allowing([2, 3]), ann(), day("2022-03-15"))
  expect ledger.months.size == 27
  expect ledger.months.all(row => row.lawful == 1000 and row.overcharge == 0)
  expect ["2020-12", "2021-01", "2022-01"].map(text => ledger.at(text).banked) == [0, 2, 5]
}

test "an increase on top of a void one is measured from the lawful base" {
  // The second notice is only 2% above the first.
  history = ann([notice("2021-01", 1100), notice("2022-01", 1122), notice("2023-01", 1060)])
  ledger = replay(allowing([2, 2, 2]), history, day("2023-01-01"))
  expect ledger.rulings[0].verdict == :void(:over_limit(1020))
  expect ledger.rulings[1].verdict == :void(:over_limit(1040))
  expect ledger.at("2022-12").lawful == 1000 and ledger.at("2022-12").charged == 1122
  expect ledger.at("2023-01").lawful == 1060 and ledger.at("2023-01").banked == 0
  expect ledger.overcharge == 2664  // 12 * 100 + 12 * 122
}

test "a void rent doesn't pass to the next tenant, and each is owed their own overcharge" {
  history = History {
    tenancies: [tenancy("Bo", "2021-05", 1100), tenancy("Ann", "2020-01", 1000, "2021-03")],
    notices: [notice("2021-01", 1100)],
  }

  ledger = replay(allowing([2]), history, day("2021-06-01"))
  expect ledger.at("2021-04") is Row { tenant: none, .. }
  expect ledger.at("2021-04").lawful == 0 and ledger.at("2021-04").charged == 0
  expect ledger.refunds == [
    Refund { tenant: "Ann", from: month("2020-01"), amount: 300 },
    Refund { tenant: "Bo", from: month("2021-05"), amount: 200 },
  ]
}

test "a tenant who leaves and comes back is owed each overcharge once" {
  history = History {
    tenancies: [tenancy("Ann", "2020-01", 1000, "2020-03"), tenancy("Ann", "2020-06", 1000)],
    charges: [charge("2020-02", "2020-03", 1010), charge("2020-06", "2020-06", 1005)],
  }

  expect replay(allowing([]), history, day("2020-07-01")).refunds == [
    Refund { tenant: "Ann", from: month("2020-01"), amount: 20 },
    Refund { tenant: "Ann", from: month("2020-06"), amount: 5 },
  ]
}

test "the first allowance is that of the first rent year to begin after the move-in" {
  (moved_in, granted_in) = each(
    ("2019-01", "2019-03"),
    ("2019-02", "2019-03"),
    ("2019-03", "2020-03"),
    ("2019-12", "2020-03"),
  )
  rules = Rules {
    allowances: [Allowance { year: 2019, percent: 2 }, Allowance { year: 2020, percent: 3 }],
    year_starts_in: 3,
  }

  ledger = replay(rules, History { tenancies: [tenancy("Ann", moved_in, 1000)] }, day("2020-03-01"))
  expect ledger.months.first_where(row => row.banked > 0)?.month == month(granted_in)
}

test "a notice lapses when its tenant leaves" {
  history = History {
    tenancies: [tenancy("Ann", "2020-01", 1000, "2021-01"), tenancy("Bo", "2021-03", 1000)],
    notices: [notice(each("2021-02", "2021-03", "2022-03"), 1010, served: "2020-12-01")],
  }

  ledger = replay(allowing([2, 2]), history, day("2022-06-01"))
  expect ledger.rulings.first_where(ruling => ruling.demand == Demand.notice)?.verdict
    == :void(:no_tenant)
  expect ledger.at("2022-06").charged == 1000
}

test "a notice that's served after the tenant's last day lapses, even if they've come back" {
  (served, verdict, lawful) = each<(Str, Verdict, Money)>(
    ("2020-04-30", :lawful([]), 900),
    ("2020-05-01", :void(:no_tenant), 1000),
    ("2020-06-01", :void(:no_tenant), 1000),
  )
  history = History {
    tenancies: [tenancy("Ann", "2020-01", 1000, "2020-04"), tenancy("Ann", "2020-06", 900)],
    notices: [notice("2020-03", 900, served)],
  }

  ledger = replay(allowing([]), history, day("2020-06-01"))
  expect ledger.rulings[0].verdict == verdict
  expect ledger.at("2020-04").lawful == lawful and ledger.at("2020-04").charged == lawful
}

test "a market rent that's set as a year begins doesn't get that year's allowance too" {
  rules = Rules { ..allowing([2, 3]), vacancy: decontrol }
  history = History {
    tenancies: [tenancy("Ann", "2020-01", 1000, "2020-12"), tenancy("Bo", "2021-01", 2000)],
  }

  expect replay(rules, history, day("2022-01-01")).at("2022-01").banked == 3
}

test "a notice that's still to take effect is ruled on, but changes no total" {
  ledger = replay(allowing([2]), ann([notice("2021-06", 1020)]), day("2021-04-20"))
  expect ledger.rulings[0].verdict is :lawful(_)
  expect ledger.months.last()?.lawful == 1000
  expect ledger.bank == [bank.Entry { year: 2021, granted: 2 }]
}

test "a missing allowance is never guessed" {
  expect replay(allowing([2]), ann(), day("2022-01-01")) fails Unanswerable.no_allowance(2022)
  expect replay(
    allowing([2]),
    ann([notice("2022-01", 1020.01)]),
    day("2021-11-01"),
  ) fails Unanswerable.no_allowance(2022)
  expect replay(
    Rules { ..allowing([2]), year_starts_in: 3 },
    ann(),
    day("2021-01-01"),
  ) fails Unanswerable.no_allowance(2020)
}

test "a year that's still to come needs no allowance, and what's saved pays for a rent in it" {
  effective = each("2022-01", "2025-06")
  ledger = replay(allowing([2]), ann([notice(effective, 1010)]), day("2021-11-01"))
  expect ledger.verdicts() == [using(1)]
}

test "a notice that's void for anything but its size needs no allowance that's still to come" {
  history = History {
    ..ann([
      notice("2022-01", 2000, served: "2021-10-01"),
      notice("2022-01", 1020),
      notice("2022-02", 2000),
      notice("2023-01", 2000, served: "2022-12-31"),
      notice("2023-06", 2000),
    ]),
    violations: [violation("2023-05-10")],
  }

  expect replay(allowing([2]), history, day("2021-11-15")).verdicts()
    == [:void(:replaced), using(2), :void(:too_soon), :void(:short_notice), :void(:frozen)]
}

test "a rent over its limit in a year to come names the first missing year, even over the cap" {
  rules = Rules { ..allowing([2, 0]), max_increase: each<money.Rate?>(none, 2) }
  by_lease = History {
    tenancies: [tenancy("Ann", "2020-01", 1000, "2024-12"), tenancy("Bo", "2025-01", 1020.01)],
  }

  history = each(ann([notice("2025-01", 1020.01)]), by_lease)
  expect replay(rules, history, day("2021-11-15")) fails Unanswerable.no_allowance(2023)
}

test "a rent that's over its limit before the first missing year begins is just void" {
  history = ann([notice("2021-12", 1020.01), notice("2022-01", 1020)])
  expect replay(allowing([2]), history, day("2021-11-15")).verdicts()
    == [:void(:over_limit(1020)), using(2)]
}

test "a year that the rules skip is still needed, once a notice reaches it" {
  var rules = allowing([2, 2, 2])
  rules.allowances.retain(allowance => allowance.year != 2022)
  expect replay(rules, ann([notice("2021-12", 1000)]), day("2021-11-15")) succeeds

  history = ann([notice(each("2022-01", "2024-01"), 1000)])
  expect replay(rules, history, day("2021-11-15")) fails Unanswerable.no_allowance(2022)
}

test "there's no ledger before the first tenancy" {
  expect replay(allowing([]), ann(), day("2019-12-31")) fails Unanswerable.before_start(_)
}

test "an increase in a freeze stays void after the repair, but its allowance is saved" {
  history = History {
    ..ann([notice("2021-01", 1020), notice("2022-01", 1050)]),
    violations: [violation("2020-11-10", "2021-05-20")],
  }

  ledger = replay(allowing([2, 3]), history, day("2022-01-01"))
  expect ledger.months.count(row => row.is_frozen) == 6
  expect ledger.rulings[0].verdict == :void(:frozen)
  expect ledger.at("2021-12").lawful == 1000
  expect ledger.at("2022-01").lawful == 1050
}

test "a change of tenant doesn't get around a freeze" {
  rules = Rules { ..allowing([]), vacancy: decontrol }
  history = History {
    tenancies: [tenancy("Ann", "2020-01", 1000, "2020-05"), tenancy("Bo", "2020-06", 2000)],
    violations: [violation("2020-03-01")],
  }

  expect replay(rules, history, day("2020-06-01")).at("2020-06").lawful == 1000
}

test "a reduction comes off each month that its fault freezes, whoever the tenant is" {
  history = History {
    tenancies: [tenancy("Ann", "2020-01", 1000, "2020-03"), tenancy("Bo", "2020-05", 1000)],
    violations: [violation("2020-01-20", "2020-06-01", reduction: 100)],
  }

  ledger = replay(Rules { ..allowing([]), repair_days: 30 }, history, day("2020-06-01"))
  expect ledger.months.map(row => row.reduction) == [none, none, 100, none, 100, none]
  expect ledger.months.map(row => row.lawful) == [1000, 1000, 900, 0, 900, 1000]
  expect ledger.refunds.map(refund => refund.amount) == [100, 100]
}

test "reductions add up to at most the base rent, and the whole surcharge is still due" {
  history = History {
    ..ann([notice("2020-04", 800)]),
    improvements: [improvement("2020-01", total: 600, monthly: 60)],
    violations: [violation("2020-03-01", reduction: 600), violation("2020-02-01", reduction: 500)],
  }

  ledger = replay(Rules { ..allowing([]), max_surcharge: 5 }, history, day("2020-04-01"))
  expect ledger.months.map(row => row.reduction) == [none, 500, 1000, 800]
  expect ledger.months.map(row => row.lawful) == [1050, 550, 50, 40]
}

test "a repair puts the rent back up, even while another fault freezes it" {
  (other, overcharge) = each<(money.Amount, Money)>((0, 120), (30, 180))
  history = History {
    ..ann(),
    violations: [
      violation("2020-02-01", "2020-02-20", reduction: 100),
      violation(each("2020-02-01", "2020-03-01"), "2020-04-20", fault: "leak"),
      violation("2020-03-01", "2020-04-20", reduction: other, fault: "mold"),
      violation("2020-06-01", reduction: 20),
    ],
  }

  ledger = replay(allowing([]), history, day("2020-06-01"))
  expect ledger.months.map(row => row.lawful) == [1000, 900, 1000 - other, 1000 - other, 1000, 980]
  expect ledger.months.map(row => row.reduction else 0) == [0, 100, other, other, 0, 20]
  expect ledger.overcharge == overcharge
}

test "once a reduction ends in a freeze, the surcharge and a cut still count in full" {
  history = History {
    ..ann([notice("2020-05", 900)]),
    improvements: [improvement("2020-01", total: 150, monthly: 50)],
    violations: [
      violation("2020-02-01", "2020-02-20", reduction: 100),
      violation("2020-02-01", fault: "leak"),
    ],
  }

  ledger = replay(allowing([]), history, day("2020-05-01"))
  expect ledger.months.map(row => row.lawful) == [1050, 950, 1050, 1000, 900]
  expect ledger.months.map(row => row.reduction) == [none, 100, none, none, none]
}

test "a tenant who moves in during a freeze doesn't get a repaired fault's reduction" {
  history = History {
    tenancies: [tenancy("Ann", "2020-01", 1000, "2020-01"), tenancy("Bo", "2020-03", 1000)],
    violations: [
      violation("2020-01-01", "2020-01-20", reduction: 100),
      violation(each("2020-01-01", "2020-03-01"), "2020-03-20", fault: "leak"),
    ],
  }

  expect replay(allowing([]), history, day("2020-04-01")).months.map(row => row.lawful)
    == [900, 0, 1000, 1000]
}

test "an increase is worked out on the base alone, and doesn't grow a surcharge" {
  history = History {
    ..ann([notice("2021-01", 1022), notice("2021-02", 1020)]),
    improvements: [improvement("2020-12", total: 350, monthly: 100)],
  }

  ledger = replay(allowing([2]), history, day("2021-04-01"))
  expect ledger.rulings[0].verdict == :void(:over_limit(1020))
  expect ledger.months.last_items(6).map(row => row.lawful) == [1000, 1100, 1100, 1120, 1070, 1020]
}

test "a surcharge pauses while nobody lives there, and the vacancy rules may end it" {
  history = History {
    tenancies: [tenancy("Ann", "2020-01", 1000, "2020-02"), tenancy("Bo", "2020-04", 1000)],
    improvements: [improvement("2020-01", total: 160, monthly: 100)],
  }

  var rules = Rules { ..allowing([]), max_surcharge: 5 }
  expect replay(rules, history, day("2020-06-01")).months.map(row => row.surcharge)
    == [50, 50, 0, 50, 10, 0]

  rules.vacancy = decontrol
  expect replay(rules, history, day("2020-06-01")).months.map(row => row.surcharge)
    == [50, 50, 0, 0, 0, 0]
}

test "a surcharge that's kept on is an overcharge, which a cheap month doesn't offset" {
  history = History {
    ..ann(),
    improvements: [improvement("2020-01", total: 250, monthly: 100)],
    charges: [charge("2020-01", "2020-04", 1100), charge("2020-05", "2020-05", 0)],
  }

  ledger = replay(allowing([]), history, day("2020-06-01"))
  expect ledger.months.map(row => row.overcharge) == [0, 0, 50, 100, 0, 0]
  expect ledger.overcharge == 150
}

test "of improvements that begin together, the smallest goes first however they're listed" {
  door = improvement("2020-02", total: 50, monthly: 50, work: "door")
  roof = improvement("2020-02", total: 100, monthly: 10)
  history = History {
    ..ann(),
    improvements: each<List<Improvement>>([door, roof], [roof, door]),
    charges: [charge("2020-03", "2020-12", 1010)],
  }

  ledger = replay(Rules { ..allowing([]), max_surcharge: 5 }, history, day("2020-12-15"))
  expect ledger.at("2020-03").lawful == 1010 and ledger.overcharge == 0
}

test "a corrected notice replaces the earlier one, whatever either asks for" {
  (rent, used) = each<(money.Rent, money.Rate)>((1020, 2), (1040, 4))
  history = ann([
    notice("2021-01", rent, served: each("2020-11-15", "2020-12-02")),
    notice("2021-01", each(900, 1000, 1020, 1040, 1100), served: "2020-11-01"),
  ])
  ledger = replay(allowing([4, 3]), history, day("2021-03-15"))
  expect ledger.verdicts() == [:void(:replaced), using(used)]
  expect ledger.rulings.all(ruling => ruling.base == 1000)
  expect ledger.at("2021-03").lawful == rent and ledger.at("2021-03").banked == 4 - used
  expect ledger.overcharge == 0
}

test "of two notices served on one day, the later in the list replaces the other, even if void" {
  history = ann([notice("2021-01", 1020, "2020-11-01"), notice("2021-01", 1050, "2020-11-01")])
  ledger = replay(allowing([4]), history, day("2021-03-15"))
  expect ledger.verdicts() == [:void(:replaced), :void(:over_limit(1040))]
  expect ledger.at("2021-03").lawful == 1000 and ledger.overcharge == 150
  expect ledger.next is :notice(next)
    and next.month == month("2021-05")
    and next.limit == :exactly(1040)
}

test "a notice that's a day late replaces nothing" {
  (rent, verdict, overcharge) =
    each<(money.Rent, Verdict, Money)>((1040, :void(:short_notice), 60), (1010, :lawful([]), 0))
  history = ann([notice("2021-01", 1020, "2020-11-01"), notice("2021-01", rent, "2020-12-03")])
  ledger = replay(allowing([4]), history, day("2021-03-15"))
  expect ledger.verdicts() == [using(2), verdict]
  expect ledger.at("2021-03").banked == 2 and ledger.overcharge == overcharge
}

test "a replaced notice is void for that, and not for a freeze, the wait or its size" {
  history = History {
    ..ann([notice("2020-06", 2000), notice("2020-06", 900), notice("2020-06", 1000)]),
    violations: [violation(each("2020-02-01", "2020-07-01"))],
  }

  expect replay(allowing([]), history, day("2020-06-15")).verdicts()
    == [:void(:replaced), :void(:replaced), :lawful([])]
}

test "no notice replaces a lease, and a lapsed one keeps its ruling" {
  history = History {
    tenancies: [tenancy("Ann", "2020-01", 1000, "2020-12"), tenancy("Bo", "2021-01", 1020)],
    notices: [notice("2021-01", 1030, "2020-12-31"), notice("2021-01", 1040, "2021-01-01")],
  }

  expect replay(Rules { ..allowing([4]), notice_days: 0 }, history, day("2021-01-15")).verdicts()
    == [using(2), :void(:no_tenant), :void(:too_soon)]
}
