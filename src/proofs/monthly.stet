// Lemmas that go from what Rents.advance was given for a month to what the history holds.
part of monthly

spec fn adds_month_of(
  before: [Ruling],
  after: [Ruling],
  rules: Rules,
  history: History,
  first: Tenancy,
  month: YearMonth,
  notices: [Notice],
) -> Bool {
  tenancy = history.tenancy_in(month)
  lease = if month > first.from and tenancy?.from == month { tenancy?.rent } else { none }
  is_frozen = history.is_frozen(month, rules.repair_days)
  history.is_consistent()
    and is_permutation(notices, history.notices.filter(notice => notice.effective == month))
    and rents.adds_month(before, after, rules, month, lease, tenancy, notices, is_frozen)
}

proof fn month_fits_history(
  before: [Ruling],
  after: [Ruling],
  rules: Rules,
  history: History,
  first: Tenancy,
  month: YearMonth,
  notices: [Notice],
) {
  require adds_month_of(before, after, rules, history, first, month, notices)

  claim if rulings_fit_history(before, rules, history) {
    rulings_fit_history(after, rules, history)
  }

  prove every notice in notices { history.notices.has(notice) and notice.effective == month }
  prove every notice in notices {
    audit.is_binding(notice, history)
      == (history.tenancy_in(month) is some(current) and notice.binds(current))
  }
}

proof fn month_is_all_ruled(
  before: [Ruling],
  after: [Ruling],
  rules: Rules,
  history: History,
  first: Tenancy,
  month: YearMonth,
  notices: [Notice],
) {
  require adds_month_of(before, after, rules, history, first, month, notices)

  claim if are_all_ruled(before, history, first, month_number(month) - 1) {
    are_all_ruled(after, history, first, month_number(month))
  }

  prove every demand: Demand, other: YearMonth, rent: Rent {
    audit.times_ruled(demand, other, rent, after)
      == audit.times_ruled(demand, other, rent, before)
        + if other == month { audit.times_asked(demand, month, rent, history, first) } else { 0 }
  } by {
    month_is_counted(before, after, rules, history, first, month, notices, demand, other, rent)
  }
}

proof fn month_is_counted(
  before: [Ruling],
  after: [Ruling],
  rules: Rules,
  history: History,
  first: Tenancy,
  month: YearMonth,
  notices: [Notice],
  demand: Demand,
  other: YearMonth,
  rent: Rent,
) {
  require adds_month_of(before, after, rules, history, first, month, notices)

  claim audit.times_ruled(demand, other, rent, after)
    == audit.times_ruled(demand, other, rent, before)
      + if other == month { audit.times_asked(demand, month, rent, history, first) } else { 0 }

  start = after.size - notices.size
  prove every at, notice in notices {
    after[start..][at].demand is :notice
      and after[start..][at].month == month
      and after[start..][at].asked == notice.rent
  }

  prove audit.times_ruled(demand, other, rent, after[start..])
    == if demand is :notice and other == month {
      notices.count(notice => notice.rent == rent)
    } else {
      0
    }

  prove notices.count(notice => notice.rent == rent)
    == audit.times_asked(:notice, month, rent, history, first)
}

proof fn month_is_ruled_in_turn(
  before: [Ruling],
  after: [Ruling],
  rules: Rules,
  history: History,
  first: Tenancy,
  month: YearMonth,
  notices: [Notice],
) {
  require adds_month_of(before, after, rules, history, first, month, notices)
  require notices == audit.in_turn(month, history)

  claim if are_ruled_in_turn(before, rules, history, month_number(month) - 1) {
    are_ruled_in_turn(after, rules, history, month_number(month))
  }

  added = after[after.size - notices.size..]
  prove every notice in notices { notice.effective == month }
  prove every notice in notices {
    audit.is_binding(notice, history)
      == (history.tenancy_in(month) is some(current) and notice.binds(current))
  }

  prove audit.are_on_notices(added, notices, rules, history)
  prove audit.on_notices_for(month, added) == added
  prove every other: YearMonth {
    other == month or audit.on_notices_for(other, after) == audit.on_notices_for(other, before)
  }
}
