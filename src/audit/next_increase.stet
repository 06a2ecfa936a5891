// The month and the limit of the next increase.
part of audit

// The rules don't give this year's allowance, which begins after today's month and would be there
// to use in the month `now`: it wouldn't have expired, and no new lease would have lost it.
pub spec fn is_awaited(year: Int, now: Int, rules: Rules, history: History, today: Date) -> Bool {
  0 <= year < 10_000
    and month_number(today.year_month()) < start_of(year, rules) <= now
    and rules.allowance(year) is none
    and not has_expired(year, now, rules)
    and (rules.vacancy.keeps_bank or every tenancy in history.tenancies {
      not (start_of(year, rules) <= month_number(tenancy.from) <= now)
    })
}

// The cap would let a fuller bank pay for a cent more than this rent.
spec fn is_below_cap(rent: Money, base: Rent, free: Percent, rules: Rules) -> Bool {
  rules.max_increase is not some(cap)
    or (rent.units + 1) * 10_000 <= base.units * (10_000 + free.units + cap.units)
}

// A limit is a floor exactly when an unknown allowance could raise it.
spec fn is_limit(
  limit: Limit,
  base: Rent,
  demand: Demand,
  now: Int,
  today: Date,
  rules: Rules,
  history: History,
  first: Tenancy,
  rulings: [Ruling],
) -> Bool {
  most = usable(demand, now, rules, first, rulings)
  may_draw = has_bank(demand, now, rules, first, rulings)
  base == last_lawful_rent(first, rulings) and match limit {
    :exactly(rent) => free_part(demand, rules) is some(free)
      and is_highest(rent, base, free + most)
      and not (may_draw
        and is_below_cap(rent, base, free, rules)
        and any year: Int { is_awaited(year, now, rules, history, today) })
    :at_least(known) => free_part(demand, rules) is some(free)
      and is_highest(known.rent, base, free + most)
      and may_draw
      and is_below_cap(known.rent, base, free, rules)
      and is_awaited(known.awaits, now, rules, history, today)
    :market => free_part(demand, rules) is none
  }
}

// The next increase has the limit that a ruling after these would apply. A notice isn't too soon,
// and isn't known to raise nothing.
pub spec fn next_follows(
  next: Outlook,
  today: Date,
  rules: Rules,
  history: History,
  first: Tenancy,
  rulings: [Ruling],
) -> Bool {
  opaque

  now = next.month_number() else return true
  match next {
    :notice(notice) => has_waited(now, rules, first, rulings)
      and (notice.limit is not :exactly(rent) or rent > notice.base)
      and is_limit(notice.limit, notice.base, :notice, now, today, rules, history, first, rulings)
    :lease(lease) =>
      is_limit(lease.limit, lease.base, :lease, now, today, rules, history, first, rulings)
    :frozen | :no_month => true
  }
}

// One of the month's notices was served by `today`, and is ruled lawful.
pub spec fn is_settled(month: YearMonth, today: Date, history: History, rulings: [Ruling]) -> Bool {
  opaque

  ruled = on_notices_for(month, rulings)
  any at, notice in in_turn(month, history) {
    notice.served <= today and at < ruled.size and ruled[at].verdict is :lawful(_)
  }
}

// A new notice for this month would replace none that's lawful, and nothing could replace it.
pub spec fn is_free(
  month: YearMonth,
  today: Date,
  rules: Rules,
  history: History,
  rulings: [Ruling],
) -> Bool {
  (every ruling in on_notices_for(month, rulings) { ruling.verdict is :void(_) })
    and every notice in history.notices {
      notice.effective != month
        or notice.served <= today
        or not is_binding_in_time(notice, rules, history)
    }
}

// The next increase comes after every lawful notice that's been served.
pub spec fn respects_notices(
  next: Outlook,
  today: Date,
  rules: Rules,
  history: History,
  rulings: [Ruling],
) -> Bool {
  now = next.month_number() else return true
  (every month: YearMonth {
    month_number(month) < now or not is_settled(month, today, history, rulings)
  }) and (next is not :notice(notice) or is_free(notice.month, today, rules, history, rulings))
}
