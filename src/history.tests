import ./samples { charge, day, improvement, month, notice, repayment, tenancy, violation }

test "tenancies may be listed in any order, with gaps between them" {
  history = History {
    tenancies: [tenancy("Bo", "2021-03", 900), tenancy("Ann", "2020-01", 800, "2021-01")],
  }

  history.check()
  expect history.first_tenancy().tenant == "Ann"
  expect history.tenancy_in(month("2021-01"))?.tenant == "Ann"
  expect history.tenancy_in(month("2021-02")) is none
  expect history.tenancy_in(month("2999-12"))?.tenant == "Bo"
}

test "a history needs a tenancy, and only one at a time" {
  expect History { tenancies: [] }.check() fails :no_tenancy

  first = tenancy("Ann", each("2020-01", "2021-03"), 800, each<Str?>(none, "2021-03", "2030-01"))
  expect History {
    tenancies: [tenancy("Bo", "2021-03", 900), first],
  }.check() fails :tenancies_overlap(YearMonth { year: 2021, month: 3 })
}

test "a tenancy that follows straight on from the same tenant's is a renewal" {
  leases = [
    tenancy("Bo", "2019-01", 900, "2019-12"),
    tenancy("Ann", "2020-01", 1000, "2020-12"),
    tenancy("Ann", "2021-01", each(900, 1000, 2000)),
  ]
  tenancies = each([0, 1, 2], [2, 1, 0], [1, 0, 2]).map(at => leases[at])
  expect History { tenancies }.check() fails :renewal(YearMonth { year: 2021, month: 1 })
}

test "a tenancy isn't a renewal after a vacant month or another tenant, or under another name" {
  ann = tenancy("Ann", "2020-01", 1000, "2020-12")
  back = tenancy("Ann", "2021-02", 2000)
  later = each<List<Tenancy>>(
    [back],
    [tenancy("Bo", "2021-01", 1000, "2021-01"), back],
    [tenancy("ann", "2021-01", 2000)],
    [tenancy("Ann ", "2021-01", 2000)],
  )
  expect History { tenancies: [ann] + later }.check() succeeds
}

test "a tenancy can't end before it begins, or be free" {
  text = each(
    `{"tenant": "Ann", "from": "2020-02", "through": "2020-01", "rent": 800}`,
    `{"tenant": "Ann", "from": "2020-02", "rent": 0}`,
  )
  expect json.decode<Tenancy>(text) fails json.Error { .. }
}

test "a notice before the first tenancy has no rent to be measured against" {
  history = History {
    tenancies: [tenancy("Ann", "2020-01", 800)],
    notices: [notice("2019-12", 810)],
  }

  expect history.check() fails :notice_before_start(_)
}

test "a month's notices come in the order that they were served" {
  early = notice("2021-03", 820, served: "2021-01-01")
  late = notice("2021-03", 810, served: "2021-01-02")
  history = History { tenancies: [], notices: [late, notice("2021-04", 830), early] }
  expect history.notices_for(month("2021-03")) == [early, late]
}

test "a month is frozen if a fault is overdue and unrepaired on its first day" {
  history = History { tenancies: [], violations: [violation("2021-01-02", "2021-04-01")] }
  months = month("2021-01").through(month("2021-04"))
  expect months.map(m => history.is_frozen(m, repair_days: 30)) == [false, true, true, false]
  expect months.map(m => history.is_frozen(m, repair_days: 31)) == [false, false, true, false]
}

test "a freeze lasts until every fault is repaired" {
  violations: List<Violation> = [violation("2021-01-02", "2021-04-01"), violation("2021-02-10")]
  expect History { tenancies: [], violations }.is_frozen(month("2999-01"), repair_days: 0)
}

test "a fault can't be repaired before it's cited" {
  text = `{"fault": "leak", "cited": "2021-01-02", "repaired": "2021-01-01"}`
  expect json.decode<Violation>(text) fails json.Error { .. }
}

test "a reduction has the limits of any other amount, and defaults to 0" {
  fault = `{"fault": "leak", "cited": "2021-01-02"`
  expect json.decode<Violation>(fault + "}").reduction == 0
  expect json.decode<Violation>(fault + `, "reduction": 100000000000}`).reduction == max_amount

  amount = each("-0.01", "0.001", "100000000000.01")
  expect json.decode<Violation>(fault + `, "reduction": ` + amount + "}") fails json.Error { .. }
}

test "a surcharge can't begin before the history does, or be too large to add up" {
  var history = History { tenancies: [tenancy("Ann", "2020-01", 800)] }
  history.improvements = [improvement("2019-12", total: 100, monthly: 10)]
  expect history.check() fails :surcharge_before_start(_)

  history.improvements = [improvement("2020-01", total: max_amount, monthly: 10)]
  history.check()
  history.improvements.push(improvement("2020-01", total: 0.01, monthly: 10))
  expect history.check() fails :improvements_too_costly
}

test "an improvement is listed twice if its work and month repeat, whatever else differs" {
  var history = History { tenancies: [tenancy("Ann", "2020-01", 800)] }
  history.improvements = [
    improvement("2020-02", total: 100, monthly: 10),
    improvement("2020-03", total: 100, monthly: 10),
    improvement("2020-02", total: 100, monthly: 10, work: each("door", "Roof", "roof ")),
  ]
  history.check()

  repeat = improvement("2020-02", total: each(0, 100), monthly: each(5, 10))
  history.improvements.insert(each(0..4), repeat)
  expect history.check() fails :improvement_twice("roof", YearMonth { year: 2020, month: 2 })
}

test "a violation is listed twice if its fault and day repeat, whatever else differs" {
  var history = History { tenancies: [tenancy("Ann", "2020-01", 800)] }
  history.violations = [
    violation("2020-02-10"),
    violation("2020-02-11"),
    violation("2020-02-10", fault: each("leak", "No heat", "no heat ")),
  ]
  history.check()

  repeat = violation("2020-02-10", each<Str?>(none, "2020-03-01"), reduction: each(0, 100))
  history.violations.insert(each(0..4), repeat)
  expect history.check() fails :violation_twice("no heat", Date { year: 2020, month: 2, day: 10 })
}

test "a violation that's listed twice is named before a renewal" {
  history = History {
    tenancies: [tenancy("Ann", "2020-01", 800, "2020-12"), tenancy("Ann", "2021-01", 800)],
    violations: [violation("2020-02-10"), violation("2020-02-10")],
  }

  expect history.check() fails :violation_twice(_, _)
}

test "a month has at most one charge, and only if it has a tenant" {
  var history = History { tenancies: [tenancy("Ann", "2020-01", 800, "2020-12")] }
  history.charges = [charge("2020-06", "2020-12", 810), charge("2020-01", "2020-05", 800)]
  history.check()

  history.charges[1].through = month("2020-06")
  expect history.check() fails :charges_overlap(YearMonth { year: 2020, month: 6 })

  history.charges = [charge("2020-06", "2021-03", 810)]
  expect history.check() fails :charge_without_tenant(YearMonth { year: 2021, month: 1 })
}

test "a charge can't end before it begins" {
  text = `{"from": "2020-02", "through": "2020-01", "amount": 800}`
  expect json.decode<Charge>(text) fails json.Error { .. }
}

test "an overlap is found wherever it is in the list" {
  // Each of the three is a month long, until one of them runs on into the next.
  long = each(0..2)
  var tenancies = List<Tenancy>(), charges = List<Charge>()
  for at in each([0, 1, 2], [2, 1, 0], [1, 2, 0]) {
    from = "2020-0{at + 1}"
    through = "2020-0{if at == long { at + 2 } else { at + 1 }}"
    tenancies.push(tenancy("Ann", from, 800, through))
    charges.push(charge(from, through, 800))
  }

  expect History { tenancies }.check() fails :tenancies_overlap(_)
  expect History {
    tenancies: [tenancy("Ann", "2020-01", 800)],
    charges,
  }.check() fails :charges_overlap(_)
}

test "a repayment can't be before its own tenancy's first month, but may be after its last" {
  ann = tenancy("Ann", "2021-01", 800, "2021-03")
  var bo = tenancy("Bo", "2021-04", 800, "2021-05")
  bo.repayments = [repayment("2030-01-01", 5), repayment("2021-04-01", 5)]
  History { tenancies: [ann, bo] }.check()

  bo.repayments.push(repayment("2021-03-31", 5))
  expect History { tenancies: [ann, bo] }.check() fails :repayment_before_move_in(Date {
    year: 2021,
    month: 3,
    day: 31,
  })
}

test "a complaint can't be before its own tenancy's first month, but may be after its last" {
  var ann = tenancy("Ann", "2021-04", 800, "2021-05")
  ann.complaint = Complaint { filed: day(each("2021-04-01", "2030-01-01")) }
  History { tenancies: [ann] }.check()

  ann.complaint = Complaint { filed: day("2021-03-31") }
  expect History { tenancies: [ann] }.check() fails :complaint_before_move_in(Date {
    year: 2021,
    month: 3,
    day: 31,
  })
}

test "of several flaws, the one that's named is the first in the order of NOTES.md" {
  var ann = tenancy("Ann", "2020-01", 800, "2020-12")
  ann.complaint = Complaint { filed: day("2019-12-31") }
  ann.repayments = [repayment("2019-12-31", 5)]
  roof = improvement("2020-01", total: 100, monthly: 10)
  var history = History {
    tenancies: [ann, tenancy("Ann", "2021-01", 800), tenancy("Bo", "2022-01", 800)],
    notices: [notice("2019-12", 810)],
    improvements: [roof, roof, improvement("2019-12", total: 100, monthly: 10)],
    violations: [violation("2020-02-10"), violation("2020-02-10")],
    charges: [charge("2020-01", "2020-03", 800), charge("2020-03", "2020-04", 810)],
  }

  // Mending each flaw shows the next.
  expect history.check() fails :tenancies_overlap(_)
  history.tenancies.truncate(2)
  expect history.check() fails :notice_before_start(_)
  history.notices.clear()
  expect history.check() fails :surcharge_before_start(_)
  history.improvements[2] = improvement("2020-02", total: max_amount, monthly: 10)
  expect history.check() fails :improvements_too_costly
  history.improvements.truncate(2)
  expect history.check() fails :charges_overlap(_)
  history.charges = [charge("2019-12", "2020-01", 800)]
  expect history.check() fails :charge_without_tenant(_)
  history.charges.clear()
  expect history.check() fails :complaint_before_move_in(_)
  history.tenancies[0].complaint = none
  expect history.check() fails :repayment_before_move_in(_)
  history.tenancies[0].repayments.clear()
  expect history.check() fails :improvement_twice(_, _)
  history.improvements.truncate(1)
  expect history.check() fails :violation_twice(_, _)
  history.violations.truncate(1)
  expect history.check() fails :renewal(_)
  history.tenancies[1].tenant = "Bo"
  expect history.check() succeeds
}

test "each flaw is put in its own words" {
  may = month("2020-05")
  (flaw, words) = each<(Flaw, Str)>(
    (:tenancies_overlap(may), "two tenancies cover 2020-05"),
    (:notice_before_start(may), "the notice for 2020-05 is before the first tenancy"),
    (:surcharge_before_start(may), "the surcharge from 2020-05 is before the first tenancy"),
    (:improvements_too_costly, "the improvements add up to more than 100000000000.00"),
    (:charges_overlap(may), "two charges cover 2020-05"),
    (:charge_without_tenant(may), "there's a charge for 2020-05, but no tenant"),
    (
      :complaint_before_move_in(day("2020-05-31")),
      "the complaint on 2020-05-31 is before its tenancy begins",
    ),
    (
      :repayment_before_move_in(day("2020-05-31")),
      "the repayment on 2020-05-31 is before its tenancy begins",
    ),
    (:renewal(may), "the tenancy from 2020-05 is a renewal, so enter it as a notice"),
  )
  expect "{flaw}" == words
}
