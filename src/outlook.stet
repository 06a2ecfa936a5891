// The next increase: the first month in which one could take effect, and its largest size then.
import time { Date, Year, YearMonth }
import ./history { History }
import ./money { Money, Rent }
import ./replay { Replay }
import ./rules { Rules }

pub type Outlook =
  | notice(ByNotice)
  | lease(ByLease)
  | frozen    // There's none until a fault is repaired, and the history doesn't say when that is.
  | no_month  // The calendar ends first.

pub data ByNotice { month: YearMonth, serve_by: Date, base: Rent, limit: Limit }

// The apartment is vacant before a notice could raise its rent.
pub data ByLease { month: YearMonth, base: Rent, limit: Limit }

// The highest lawful base rent.
pub type Limit = exactly(Money) | at_least(Provisional) | market

// What the bank alone allows, while the rules don't give the allowance for the year `awaits`.
pub data Provisional { rent: Money, awaits: Year }

// `state` has been replayed through the month of `today`. Whatever the history says of later
// months is taken to happen.
pub fn after(take state: Replay, rules: Rules, history: History, today: Date) -> Outlook {
  var month = today.year_month(), awaits: Year? = none
  loop {
    month = month.plus_months(1) else return :no_month
    if awaits is none
        and month.month == rules.year_starts_in
        and rules.allowance(month.year) is none {
      awaits = month.year
    }

    row = state.advance(rules, history, month)
    if row.is_frozen {
      if history.is_frozen_for_good(month, rules.repair_days) { return :frozen }
      continue
    }

    if history.tenancy_in(month) is some(tenancy) {
      first_day_to_serve = max(today, tenancy.from.first_day())
      is_open = rules.is_timely(first_day_to_serve, month)
        and not state.rents.apartment.is_too_soon(rules, month)
        and history.notices_for(month).is_empty()
      if is_open and by_notice(state, rules, month, awaits) is some(next) { return :notice(next) }
    } else if history.tenancies.all(tenancy => tenancy.from < month) {
      return :lease(by_lease(state, rules, month, awaits))
    }
  }
}

fn limit_of(rent: Money, awaits: Year?) -> Limit {
  if awaits is some(year) { :at_least(Provisional { rent, awaits: year }) } else { :exactly(rent) }
}

// None if it's known that there's nothing to raise the rent with.
fn by_notice(state: Replay, rules: Rules, month: YearMonth, awaits: Year?) -> ByNotice? {
  base = state.rents.apartment.base
  highest = state.rents.apartment.notice_limit(rules)
  if highest == base and awaits is none { return none }

  serve_by = month.first_day().plus_days(-rules.notice_days)
    else panic("there's still time to serve a notice")
  ByNotice { month, serve_by, base, limit: limit_of(highest, awaits) }
}

fn by_lease(state: Replay, rules: Rules, month: YearMonth, awaits: Year?) -> ByLease {
  limit: Limit = match state.rents.apartment.lease_limit(rules, month) {
    some(highest) => limit_of(highest, if rules.vacancy.keeps_bank { awaits } else { none })
    none => :market
  }

  ByLease { month, base: state.rents.apartment.base, limit }
}
