// The next increase: the first month in which one could take effect, and its largest size then.
import time { Date, Year, YearMonth }
import ./audit
import ./calendar { month_number }
import ./history { History }
import ./money { Money, Rent }
import ./monthly { Replay }
import ./proofs/base_rents { is_replay_through, rents_through }
import ./rents { Ruling }
import ./rules { Rules }

pub type Outlook =
  | notice(ByNotice)
  | lease(ByLease)
  | frozen    // There's none until a fault is repaired, and the history doesn't say when that is.
  | no_month  // The rules allow none before the calendar ends.

pub data ByNotice { month: YearMonth, serve_by: Date, base: Rent, limit: Limit }

// The apartment is vacant before a notice could raise its rent.
pub data ByLease { month: YearMonth, base: Rent, limit: Limit }

// The highest lawful base rent.
pub type Limit = exactly(Money) | at_least(Provisional) | market

// What the bank alone allows, while the rules don't give the allowance for the year `awaits`.
pub data Provisional { rent: Money, awaits: Year }

pub spec fn Outlook.month_number(self) -> Int? {
  match self {
    :notice(next) => month_number(next.month)
    :lease(next) => month_number(next.month)
    :frozen | :no_month => none
  }
}

// The next increase is in a month to come that isn't frozen. A notice can still be served on that
// month's tenant, and a lease would overlap no other.
pub spec fn Outlook.is_open(self, rules: Rules, history: History, today: Date) -> Bool {
  match self {
    :notice(next) => next.month > today.year_month()
      and not history.is_frozen(next.month, rules.repair_days)
      and next.serve_by >= today
      and next.serve_by.day_number() + rules.notice_days == next.month.first_day().day_number()
      and (any tenancy in history.tenancies {
        tenancy.covers(next.month) and tenancy.from.first_day() <= next.serve_by
      })
    :lease(next) => next.month > today.year_month()
      and not history.is_frozen(next.month, rules.repair_days)
      and (every tenancy in history.tenancies {
        tenancy.through is some(last) and last < next.month
      })
    :frozen => any violation in history.violations { violation.repaired is none }
    :no_month => true
  }
}

// `state` has been replayed through the month of `today`. Whatever the history says of later
// months is taken to happen, and `rulings` are on all of it.
pub fn after(
  take state: Replay,
  rulings: [Ruling],
  rules: Rules,
  history: History,
  today: Date,
) -> Outlook {
  spec first = (old state).rents.first
  proved require today.year_month() >= first.from and history.is_consistent()
  proved require is_replay_through(state.rents, month_number(today.year_month()), rules, history)
  proved require audit.are_ruled_in_turn(rulings, rules, history, Int.max_value())

  claim result.is_open(rules, history, today)
  claim audit.respects_notices(result, today, rules, history, rulings)
  claim if result.month_number() is some(now) {
    rents_through(rules, history, first, now) is some(then)
      and then.first == first
      and is_replay_through(then, now, rules, history)
      and audit.next_follows(result, today, rules, history, first, then.rulings)
  }

  // No notice can raise the rent, and there's never another lease.
  if rules.max_increase == 0 and history.tenancies.any(tenancy => tenancy.through is none) {
    return :no_month
  }

  settled = last_settled_month(rulings, history, today)
  var month = today.year_month(), awaited = List<Year>()
  loop {
    invariant is_replay_through(state.rents, month_number(month), rules, history)

    // `awaited` has the years whose allowances would be in the bank by now, if they were known.
    invariant are_awaited(awaited, month_number(month), rules, history, today)

    month = month.plus_months(1) else return :no_month
    update_awaited(edit awaited, rules, history, today, month)
    row = state.advance(rules, history, month)
    if row.is_frozen {
      if history.is_frozen_for_good(month, rules.repair_days) { return :frozen }
      continue
    }

    if history.tenancy_in(month) is some(tenancy) {
      first_day_to_serve = max(today, tenancy.from.first_day())
      is_open = month > settled
        and rules.is_timely(first_day_to_serve, month)
        and not state.rents.apartment.is_too_soon(rules, month)
      if is_open
          and by_notice(state, rules, history, today, month, awaited) is some(next)
          and not would_be_undone(month, rulings, rules, history, today) {
        return :notice(next)
      }
    } else if history.tenancies.all(tenancy => tenancy.from < month) {
      return :lease(by_lease(state, rules, history, today, month, awaited))
    }
  }
}

// The last month of a lawful notice that's been served, or today's month if that's later.
fn last_settled_month(rulings: [Ruling], history: History, today: Date) -> YearMonth {
  claim result == today.year_month() or audit.is_settled(result, today, history, rulings)
  claim every month: YearMonth {
    month <= result or not audit.is_settled(month, today, history, rulings)
  }

  this_month = today.year_month()
  pending =
    history.notices.filter(notice => notice.served <= today and notice.effective > this_month)
  months = Set.of(pending.map(notice => notice.effective)).keys()
  prove every month: YearMonth {
    if month > this_month and audit.is_settled(month, today, history, rulings) { months.has(month) }
  } by {
    prove any notice in audit.in_turn(month, history) { notice.served <= today }
    prove any notice in history.notices { notice.effective == month and notice.served <= today }
  }

  settled = months.filter(month => is_settled(month, rulings, history, today))
  last = settled.max() else this_month
  prove every month in settled { this_month < month <= last }
  last
}

fn is_settled(month: YearMonth, rulings: [Ruling], history: History, today: Date) -> Bool {
  claim result == audit.is_settled(month, today, history, rulings)

  ruled = on_notices_for(month, rulings)
  for at, notice in history.notices_for(month) {
    if notice.served <= today and ruled[at].verdict is :lawful(_) { return true }
  }

  false
}

// Whether a notice that's still to be served could undo a new one, in a month that isn't settled.
// One that's in time could replace it, and a late one that's lawful would take the increase back.
fn would_be_undone(
  month: YearMonth,
  rulings: [Ruling],
  rules: Rules,
  history: History,
  today: Date,
) -> Bool {
  claim if history.is_consistent() {
    result == not audit.is_free(month, today, rules, history, rulings)
  }

  on_notices_for(month, rulings).any(ruling => ruling.verdict is :lawful(_))
    or history.notices.any(notice => {
      notice.effective == month
        and notice.served > today
        and rules.is_timely(notice.served, month)
        and history.tenancy_in(month) is some(tenancy)
        and notice.binds(tenancy)
    })
}

// In the order that the notices were served.
fn on_notices_for(month: YearMonth, rulings: [Ruling]) -> List<Ruling> {
  rulings.filter(ruling => ruling.demand is :notice and ruling.month == month)
}

spec fn are_awaited(years: [Year], now: Int, rules: Rules, history: History, today: Date) -> Bool {
  (every year in years { audit.is_awaited(year, now, rules, history, today) })
    and every year in 0..10_000 {
      not audit.is_awaited(year, now, rules, history, today) or any each in years { each == year }
    }
}

// The unknown allowances come, expire and are lost just as those in the bank are.
fn update_awaited(
  edit years: List<Year>,
  rules: Rules,
  history: History,
  today: Date,
  month: YearMonth,
) {
  proved require month > today.year_month()
    and are_awaited(years, month_number(month) - 1, rules, history, today)

  claim are_awaited(years, month_number(month), rules, history, today)

  if month.month == rules.year_starts_in {
    if rules.allowance(month.year) is none { years.push(month.year) }
    if rules.bank_years is some(kept) { years.retain(year => year >= month.year - kept) }
  }

  if not rules.vacancy.keeps_bank and history.tenancies.any(tenancy => tenancy.from == month) {
    years.clear()
  }
}

fn limit_of(rent: Money, could_grow: Bool, awaited: [Year]) -> Limit {
  if could_grow and awaited.first() is some(awaits) {
    :at_least(Provisional { rent, awaits })
  } else {
    :exactly(rent)
  }
}

// None if it's known that there's nothing to raise the rent with.
fn by_notice(
  state: Replay,
  rules: Rules,
  history: History,
  today: Date,
  month: YearMonth,
  awaited: [Year],
) -> ByNotice? {
  proved require state.rents.is_sound(rules, month_number(month))
    and not state.rents.apartment.is_too_soon(rules, month)
  proved require are_awaited(awaited, month_number(month), rules, history, today)

  claim if result is some(next) {
    next.month == month
      and next.serve_by.day_number() + rules.notice_days == month.first_day().day_number()
  }

  claim if result is some(next) {
    audit.next_follows(:notice(next), today, rules, history, state.rents.first, state.rents.rulings)
  }

  proof rents.bank_is_all_saved(state.rents, rules, month_number(month))
  apartment = state.rents.apartment
  could_grow = apartment.has_room_under_cap(rules, free: 0)
  limit = limit_of(apartment.notice_limit(rules), could_grow, awaited)
  if limit == :exactly(apartment.base) { return none }

  serve_by = month.first_day().plus_days(-rules.notice_days)
    else panic("there's still time to serve a notice")
  ByNotice { month, serve_by, base: apartment.base, limit }
}

fn by_lease(
  state: Replay,
  rules: Rules,
  history: History,
  today: Date,
  month: YearMonth,
  awaited: [Year],
) -> ByLease {
  proved require state.rents.is_sound(rules, month_number(month))
  proved require are_awaited(awaited, month_number(month), rules, history, today)

  claim result.month == month
  claim audit.next_follows(
    :lease(result),
    today,
    rules,
    history,
    state.rents.first,
    state.rents.rulings,
  )

  proof rents.bank_is_all_saved(state.rents, rules, month_number(month))
  apartment = state.rents.apartment
  could_grow = apartment.may_lease_use_bank(rules, month)
    and rules.vacancy.increase is :percent(bonus)
    and apartment.has_room_under_cap(rules, free: bonus)
  limit: Limit = match apartment.lease_limit(rules, month) {
    some(highest) => limit_of(highest, could_grow, awaited)
    none => :market
  }

  ByLease { month, base: apartment.base, limit }
}
