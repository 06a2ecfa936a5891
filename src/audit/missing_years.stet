// When a report has to wait for an allowance that the rules don't give.
part of audit

// The number of today's month, or that of the last notice or lease if it's later.
pub spec fn last_month_ruled(history: History, today: Date) -> Int {
  month_number(max(today.year_month(), history.last_demand() else today.year_month()))
}

// The year begins after today's month, and is later than every year that the rules give.
pub spec fn is_still_to_come(year: Int, rules: Rules, today: Date) -> Bool {
  month_number(today.year_month()) < start_of(year, rules)
    and every allowance in rules.allowances { allowance.year < year }
}

// A rent is void for its size, in or after a year whose allowance is still to come.
pub spec fn needs_later_allowance(rulings: [Ruling], rules: Rules, today: Date) -> Bool {
  any ruling in rulings {
    ruling.verdict is :void(:over_limit(_)) and any year: Int {
      is_still_to_come(year, rules, today) and start_of(year, rules) <= month_number(ruling.month)
    }
  }
}

// Of the years that begin after the history's first month, it's the first that the rules lack.
pub spec fn is_first_missing(year: Int, rules: Rules, first: Tenancy) -> Bool {
  month_number(first.from) < start_of(year, rules)
    and rules.allowance(year) is none
    and every earlier in 0..year {
      start_of(earlier, rules) <= month_number(first.from) or rules.allowance(earlier) is not none
    }
}

// The history has begun, and the rules give each year that begins after its first month and by
// today, a notice or a lease, unless it's still to come.
pub spec fn is_answerable(rules: Rules, history: History, first: Tenancy, today: Date) -> Bool {
  opaque

  first.from <= today.year_month() and every year in 0..10_000 {
    start = start_of(year, rules)
    is_reached = start <= month_number(today.year_month())
      or (any notice in history.notices { start <= month_number(notice.effective) })
      or any tenancy in history.tenancies { start <= month_number(tenancy.from) }
    start <= month_number(first.from)
      or not is_reached
      or rules.allowance(year) is not none
      or is_still_to_come(year, rules, today)
  }
}
