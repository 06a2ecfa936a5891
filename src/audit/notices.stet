// When a notice or a lease has lapsed, is replaced, is frozen or is late.
part of audit

// The ruling is on this notice. It's void for a lapse, a freeze or short notice exactly when that's
// the notice's first defect.
pub spec fn is_on_notice(
  ruling: Ruling,
  notice: Notice,
  rules: Rules,
  is_binding: Bool,
  is_frozen: Bool,
) -> Bool {
  is_rise = is_binding and ruling.verdict is not :void(:replaced) and ruling.asked > ruling.base
  is_late =
    notice.served.day_number() + rules.notice_days > notice.effective.first_day().day_number()
  ruling.demand is :notice
    and ruling.month == notice.effective
    and ruling.asked == notice.rent
    and (ruling.verdict is :void(:no_tenant)) == not is_binding
    and (ruling.verdict is :void(:frozen)) == (is_rise and is_frozen)
    and (ruling.verdict is :void(:short_notice)) == (is_rise and not is_frozen and is_late)
}

// Of those three defects, a lease can only have a freeze. Nothing replaces it.
pub spec fn is_on_lease(ruling: Ruling, is_frozen: Bool) -> Bool {
  ruling.demand is :lease
    and ruling.verdict is not :void(:no_tenant | :replaced | :short_notice)
    and (ruling.verdict is :void(:frozen)) == (ruling.asked > ruling.base and is_frozen)
}

// The same tenancy has the month in which it's served and the one in which it takes effect.
pub spec fn is_binding(notice: Notice, history: History) -> Bool {
  any tenancy in history.tenancies {
    tenancy.covers(notice.served.year_month()) and tenancy.covers(notice.effective)
  }
}

pub spec fn rulings_fit_history(rulings: [Ruling], rules: Rules, history: History) -> Bool {
  every ruling in rulings {
    is_frozen = history.is_frozen(ruling.month, rules.repair_days)
    is_on_lease(ruling, is_frozen) or any notice in history.notices {
      is_on_notice(ruling, notice, rules, is_binding(notice, history), is_frozen)
    }
  }
}

// A month's notices, by the day that they were served and then by the list.
pub spec fn in_turn(month: YearMonth, history: History) -> [Notice] {
  history.notices.filter(notice => notice.effective == month).sorted_by(notice => notice.served)
}

pub spec fn on_notices_for(month: YearMonth, rulings: [Ruling]) -> [Ruling] {
  rulings.filter(ruling => ruling.demand is :notice and ruling.month == month)
}

pub spec fn is_binding_in_time(notice: Notice, rules: Rules, history: History) -> Bool {
  is_binding(notice, history)
    and notice.served.day_number() + rules.notice_days <= notice.effective.first_day().day_number()
}

// There's a ruling on each of a month's notices, in turn. One that hasn't lapsed is replaced
// exactly when a later one binds the tenant and is in time.
pub spec fn are_on_notices(
  rulings: [Ruling],
  notices: [Notice],
  rules: Rules,
  history: History,
) -> Bool {
  rulings.size == notices.size and every at, notice in notices {
    is_frozen = history.is_frozen(notice.effective, rules.repair_days)
    has_successor = any later in at + 1..notices.size {
      is_binding_in_time(notices[later], rules, history)
    }

    is_on_notice(rulings[at], notice, rules, is_binding(notice, history), is_frozen)
      and (rulings[at].verdict is :void(:replaced))
        == (is_binding(notice, history) and has_successor)
  }
}

// That holds of each month through `last`, and no later month's notices are ruled on.
pub spec fn are_ruled_in_turn(
  rulings: [Ruling],
  rules: Rules,
  history: History,
  last: Int,
) -> Bool {
  every month: YearMonth {
    if month_number(month) <= last {
      are_on_notices(on_notices_for(month, rulings), in_turn(month, history), rules, history)
    } else {
      on_notices_for(month, rulings).is_empty()
    }
  }
}
