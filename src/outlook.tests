import ./history { Notice }
import ./ledger
import ./rules { Vacancy }
import ./samples { allowing, ann, day, month, notice, tenancy, violation }

fn next(rules: Rules, history: History, today: Str) -> Outlook {
  ledger.replay(rules, history, day(today)).next
}

fn by(effective: Str, serve_by: Str, base: Rent, limit: Limit) -> Outlook {
  :notice(ByNotice { month: month(effective), serve_by: day(serve_by), base, limit })
}

test "the next increase leaves time for notice" {
  expect next(allowing([2]), ann(), "2021-01-30")
    == by("2021-03", "2021-01-30", 1000, :exactly(1020))
  expect next(allowing([2]), ann(), "2021-01-31")
    == by("2021-04", "2021-03-02", 1000, :exactly(1020))
}

test "the next increase comes a year after a lawful notice, even one still to take effect" {
  history = ann([notice("2021-03", 1010)])
  expect next(allowing([2, 3]), history, "2021-01-15")
    == by("2022-03", "2022-01-30", 1010, :exactly(1050.40))
}

test "with an empty bank, the next increase waits for an allowance" {
  expect next(allowing([0, 3]), ann(), "2021-01-15")
    == by("2022-01", "2021-12-02", 1000, :exactly(1030))
}

test "until a year's allowance is known, the limit is only a floor" {
  expect next(allowing([2]), ann(), "2021-11-15")
    == by("2022-01", "2021-12-02", 1000, :at_least(Provisional { rent: 1020, awaits: 2022 }))
}

test "a freeze puts the next increase off until the repair" {
  var history = History { ..ann(), violations: [violation("2021-01-10")] }
  expect next(allowing([2]), history, "2021-01-15") == :frozen

  history.violations[0].repaired = day("2021-05-02")
  expect next(allowing([2]), history, "2021-01-15")
    == by("2021-06", "2021-05-02", 1000, :exactly(1020))
}

test "an increase may come between one freeze and another that's still to begin" {
  rules = Rules { ..allowing([2]), repair_days: 90 }
  history = History {
    ..ann(),
    violations: [violation("2020-10-01", "2021-02-10"), violation("2021-01-10")],
  }

  expect next(rules, history, "2021-01-15") == by("2021-03", "2021-01-30", 1000, :exactly(1020))
}

test "if the tenant leaves first, the vacancy rules set the next increase" {
  var rules = allowing([2])
  rules.vacancy = Vacancy { increase: :percent(10), keeps_bank: true, keeps_surcharges: true }
  expect next(rules, ann(through: "2021-02"), "2021-01-15")
    == :lease(ByLease { month: month("2021-03"), base: 1000, limit: :exactly(1120) })

  rules.vacancy.increase = :market
  expect next(rules, ann(through: "2020-06"), "2021-01-15")
    == :lease(ByLease { month: month("2021-02"), base: 1000, limit: :market })
}

test "a lease's limit awaits an unknown allowance only if the bank is kept" {
  var rules = allowing([2])
  rules.vacancy = Vacancy { increase: :percent(10), keeps_bank: true, keeps_surcharges: true }
  limit = Limit.at_least(Provisional { rent: 1120, awaits: 2022 })
  expect next(rules, ann(through: "2021-12"), "2021-12-15")
    == :lease(ByLease { month: month("2022-01"), base: 1000, limit })

  rules.vacancy.keeps_bank = false
  expect next(rules, ann(through: "2021-12"), "2021-12-15")
    == :lease(ByLease { month: month("2022-01"), base: 1000, limit: :exactly(1100) })
}

test "the search for the next increase ends with the calendar" {
  expect next(Rules { ..allowing([2]), notice_days: Int.max_value() }, ann(), "2021-01-15")
    == :no_month
}

test "a tenant who's still to move in can't be served until then" {
  rules = Rules { ..allowing([2]), months_between_increases: 1, notice_days: 60 }
  var history = ann(through: "2021-01")
  history.tenancies.push(tenancy("Bo", "2021-04", 1000))
  expect next(rules, history, "2021-01-15") == by("2021-06", "2021-04-02", 1000, :exactly(1020))
}

test "a void notice can be put right for its own month" {
  rules = Rules { ..allowing([5, 1]), bank_years: 0 }
  history = ann([notice("2021-12", 1100, served: "2021-10-01")])
  expect next(rules, history, "2021-10-15") == by("2021-12", "2021-11-01", 1000, :exactly(1050))
}

test "a cut uses up its month, whether it's been served or is still to be" {
  served = each("2021-01-14", "2021-01-15", "2021-01-16", "2021-01-31", "2021-03-20")
  history = ann([notice("2021-03", 900, served)])
  expect next(allowing([2]), history, "2021-01-15")
    == by("2021-04", "2021-03-02", 900, :exactly(918))
}

test "the next increase comes after a served lawful notice, even one that raises nothing" {
  (rent, expected) = each<(Rent, Outlook)>(
    (1040, by("2022-07", "2022-06-01", 1040, :exactly(1071.20))),
    (1000, by("2021-08", "2021-07-02", 1000, :exactly(1040))),
    (900, by("2021-08", "2021-07-02", 900, :exactly(936))),
  )
  history = ann([notice("2021-07", rent, served: "2021-01-15")])
  expect next(allowing([4, 3, 2]), history, "2021-01-15") == expected
}

test "the next increase comes after the last of several lawful notices that have been served" {
  notices = [
    notice("2021-05", 1000, served: "2021-01-10"),
    notice("2021-07", 1000, served: "2021-01-05"),
    notice("2021-10", 1100, served: "2021-01-12"),
  ]
  history = ann(each([0, 1, 2], [2, 1, 0]).map(at => notices[at]))
  expect next(allowing([4]), history, "2021-01-15")
    == by("2021-08", "2021-07-02", 1000, :exactly(1040))
}

test "a notice still to be served in time takes its month, but doesn't block an earlier one" {
  later = notice("2021-07", 1040, served: "2021-05-01")
  (served, expected) = each(
    ("2021-01-15", by("2021-03", "2021-01-30", 1000, :exactly(1040))),
    ("2021-01-16", by("2021-04", "2021-03-02", 1000, :exactly(1040))),
    ("2021-01-30", by("2021-04", "2021-03-02", 1000, :exactly(1040))),
    ("2021-01-31", by("2021-03", "2021-01-30", 1000, :exactly(1040))),
  )
  history = ann([notice("2021-03", 1100, served), later])
  expect next(allowing([4, 3, 2]), history, "2021-01-15") == expected
}

test "a served notice that's replaced holds nothing back, even if the new one asks the same" {
  (served, expected) = each(
    ("2021-01-15", by("2022-07", "2022-06-01", 1040, :exactly(1071.20))),
    ("2021-01-16", by("2021-03", "2021-01-30", 1000, :exactly(1040))),
  )
  notices: List<Notice> = [notice("2021-07", 1040, served), notice("2021-07", 1040, "2021-01-10")]
  expect next(allowing([4, 3]), ann(notices), "2021-01-15") == expected
}

test "what a replaced or late notice asked for is still saved for the next increase" {
  notices = each<List<Notice>>(
    [notice("2021-01", 1040, "2020-11-01"), notice("2021-01", 1020, "2020-11-15")],
    [notice("2021-01", 1020, "2020-11-01"), notice("2021-01", 1040, "2020-12-03")],
  )
  expect next(allowing([4, 3, 2]), ann(notices), "2021-03-15")
    == by("2022-01", "2021-12-02", 1020, :exactly(1071))
}

test "a cut that a void notice replaced doesn't lower the next increase in its month" {
  notices: List<Notice> = [
    notice("2021-03", 900, "2021-01-05"),
    notice("2021-03", 1100, "2021-01-10"),
  ]
  expect next(allowing([4]), ann(notices), "2021-01-15")
    == by("2021-03", "2021-01-30", 1000, :exactly(1040))
}

test "a notice for a tenant who's still to move in takes its month only if it binds them" {
  rules = Rules { ..allowing([2]), months_between_increases: 1, notice_days: 60 }
  (served, expected) = each(
    ("2021-03-31", by("2021-06", "2021-04-02", 1000, :exactly(1020))),
    ("2021-04-01", by("2021-07", "2021-05-02", 1000, :exactly(1020))),
  )
  var history = ann([notice("2021-06", 1100, served)], through: "2021-01")
  history.tenancies.push(tenancy("Bo", "2021-04", 1000))
  expect next(rules, history, "2021-01-15") == expected
}

test "a later lease doesn't delay the next increase, even if a lapsed notice shares its month" {
  var history = ann(through: "2021-06")
  history.tenancies.push(tenancy("Bo", "2021-07", 1040))
  history.notices.push(notice("2021-07", 1000, served: "2021-01-10"))
  expect next(allowing([4]), history, "2021-01-15")
    == by("2021-03", "2021-01-30", 1000, :exactly(1040))
}

test "a limit that's at the cap doesn't await an allowance" {
  expect next(Rules { ..allowing([5]), max_increase: 4 }, ann(), "2021-11-15")
    == by("2022-01", "2021-12-02", 1000, :exactly(1040))
}

test "the limit of a lease that's too soon to use the bank doesn't await an allowance" {
  var rules = allowing([2])
  rules.vacancy = Vacancy { increase: :percent(10), keeps_bank: true, keeps_surcharges: true }
  history = History { tenancies: [tenancy("Ann", "2021-06", 1000, "2021-12")] }
  expect next(rules, history, "2021-12-15")
    == :lease(ByLease { month: month("2022-01"), base: 1000, limit: :exactly(1100) })
}

test "an allowance that will have expired isn't awaited" {
  rules = Rules { ..allowing([]), bank_years: 0, months_between_increases: 24 }
  expect next(rules, ann(), "2020-06-15")
    == by("2022-01", "2021-12-02", 1000, :at_least(Provisional { rent: 1000, awaits: 2022 }))
}

test "if the cap allows no increase, none is promised" {
  rules = Rules { ..allowing([2]), max_increase: 0 }
  expect next(rules, ann(), "2021-01-15") == :no_month
  expect next(rules, History { ..ann(), violations: [violation("2021-01-10")] }, "2021-01-15")
    == :no_month
  expect next(rules, ann(through: "2021-06"), "2021-01-15") is :lease(_)
}

test "an allowance that a lease will have lost isn't awaited, even one for the lease's own month" {
  var rules = Rules { ..allowing([2]), months_between_increases: 1 }
  rules.vacancy = Vacancy { increase: :percent(0), keeps_bank: false, keeps_surcharges: true }
  var history = ann(through: "2021-12")
  history.tenancies.push(tenancy("Bo", each("2022-01", "2022-06"), 1000))
  expect next(rules, history, "2021-12-15")
    == by("2023-01", "2022-12-02", 1000, :at_least(Provisional { rent: 1000, awaits: 2023 }))
}
