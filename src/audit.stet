// What a ledger has to say, in terms that an adviser could check from its rulings alone. The claims
// on `ledger.replay` use these terms. Keep them apart from the code that they judge.
import time { Date, YearMonth }
import ./apartment { is_highest, is_within }
import ./bank
import ./calendar { month_number }
import ./claims { Claim, Owed }
import ./history { Complaint, History, Notice, Tenancy, Violation }
import ./ledger { Refund }
import ./money { Money, Percent, Rent }
import ./monthly { Row }
import ./outlook { Limit, Outlook }
import ./rents { Demand, Ruling, drawn_from }
import ./rules { ClaimRules, Rules }
import ./surcharges { Account }

// The rulings that have taken effect by the month with this number.
pub spec fn as_of(rulings: [Ruling], month: Int) -> [Ruling] {
  rulings.filter(ruling => month_number(ruling.month) <= month)
}

// They're in the order of their months, and a lease is the first in its month.
pub spec fn are_in_order(rulings: [Ruling]) -> Bool {
  every at in 1..rulings.size {
    rulings[at - 1].month < rulings[at].month
      or (rulings[at - 1].month == rulings[at].month and rulings[at].demand is :notice)
  }
}

pub spec fn last_lawful_rent(first: Tenancy, rulings: [Ruling]) -> Rent {
  last = rulings.last() else return first.rent
  if last.verdict is :lawful(_) { return last.asked }
  last_lawful_rent(first, rulings[..rulings.size - 1])
}

// A notice that wasn't served on its month's tenant, or was replaced, has asked for nothing.
pub spec fn last_asked_rent(first: Tenancy, rulings: [Ruling]) -> Rent {
  last = rulings.last() else return first.rent
  if last.verdict is not :void(:no_tenant | :replaced) { return last.asked }
  last_asked_rent(first, rulings[..rulings.size - 1])
}

// The number of the month in which a rent year begins.
pub spec fn start_of(year: Int, rules: Rules) -> Int { year * 12 + rules.year_starts_in - 1 }

// An allowance is granted as its year begins, if that's after the history's first month.
pub spec fn granted(year: Int, now: Int, rules: Rules, first: Tenancy) -> Percent {
  has_begun = 0 <= year < 10_000 and month_number(first.from) < start_of(year, rules) <= now
  if has_begun { rules.allowance(year) else 0 } else { 0 }
}

pub spec fn has_expired(year: Int, now: Int, rules: Rules) -> Bool {
  rules.bank_years is some(years) and start_of(year + years + 1, rules) <= now
}

pub spec fn was_lost_at_vacancy(year: Int, rules: Rules, rulings: [Ruling]) -> Bool {
  not rules.vacancy.keeps_bank and any ruling in rulings {
    ruling.demand is :lease and start_of(year, rules) <= month_number(ruling.month)
  }
}

// What may still be used of a year's allowance in the month `now`, after these rulings.
pub spec fn saved(year: Int, now: Int, rules: Rules, first: Tenancy, rulings: [Ruling]) -> Percent {
  if has_expired(year, now, rules) or was_lost_at_vacancy(year, rules, rulings) { return 0 }
  granted(year, now, rules, first) - drawn_from(rulings, year)
}

pub spec fn all_saved(now: Int, rules: Rules, first: Tenancy, rulings: [Ruling]) -> Percent {
  opaque

  range_list(0, 10_000).sum(year => saved(year, now, rules, first, rulings))
}

// The bank's entries show what each year granted, what the rulings drew on it and what's left.
pub spec fn bank_follows(
  entries: [bank.Entry],
  now: Int,
  rules: Rules,
  first: Tenancy,
  rulings: [Ruling],
) -> Bool {
  every year: Int {
    entries.sum(entry => if entry.year == year { entry.granted } else { 0 })
        == granted(year, now, rules, first)
      and entries.sum(entry => if entry.year == year { entry.used } else { 0 })
        == drawn_from(rulings, year)
      and entries.sum(entry => if entry.year == year { entry.left() } else { 0 })
        == saved(year, now, rules, first, rulings)
  }
}

// A ruling draws only on what the earlier ones left saved in its month, oldest first, and within
// the cap on one increase.
pub spec fn draws_on_savings(
  ruling: Ruling,
  rules: Rules,
  first: Tenancy,
  earlier: [Ruling],
) -> Bool {
  now = month_number(ruling.month)
  draws = ruling.verdict.draws()
  (rules.max_increase is not some(cap) or draws.sum(draw => draw.percent) <= cap)
    and every draw in draws {
      0
          < draw.percent
          <= bank.drawn_from(draws, draw.year)
          <= saved(draw.year, now, rules, first, earlier)
        and every older in 0..draw.year {
          bank.drawn_from(draws, older) == saved(older, now, rules, first, earlier)
        }
    }
}

// The month of the last move-in or lawful increase.
pub spec fn last_raise(first: Tenancy, rulings: [Ruling]) -> YearMonth {
  last = rulings.last() else return first.from
  if last.demand is :lease or last.base_after() > last.base { return last.month }
  last_raise(first, rulings[..rulings.size - 1])
}

pub spec fn has_waited(now: Int, rules: Rules, first: Tenancy, rulings: [Ruling]) -> Bool {
  now - month_number(last_raise(first, rulings)) >= rules.months_between_increases
}

spec fn has_bank(
  demand: Demand,
  now: Int,
  rules: Rules,
  first: Tenancy,
  rulings: [Ruling],
) -> Bool {
  has_waited(now, rules, first, rulings) and (demand is :notice or rules.vacancy.keeps_bank)
}

// How much of the bank a notice or a lease may use in the month `now`, after these rulings.
pub spec fn usable(
  demand: Demand,
  now: Int,
  rules: Rules,
  first: Tenancy,
  rulings: [Ruling],
) -> Percent {
  in_bank = all_saved(now, rules, first, rulings)
  if not has_bank(demand, now, rules, first, rulings) { return 0 }
  min(in_bank, rules.max_increase else in_bank)
}

// The part of a rise that needs no allowance, or none if all of it is free.
pub spec fn free_part(demand: Demand, rules: Rules) -> Percent? {
  match (demand, rules.vacancy.increase) {
    (:notice, _) => 0
    (:lease, :percent(bonus)) => bonus
    (:lease, :market) => none
  }
}

// A rise is void for the wait or for its size exactly when the rules say so, and a lawful one draws
// no more than it needs. The other defects don't depend on the earlier rulings.
pub spec fn is_ruled_by_limits(
  ruling: Ruling,
  rules: Rules,
  first: Tenancy,
  earlier: [Ruling],
) -> Bool {
  now = month_number(ruling.month)
  is_too_soon = ruling.demand is :notice and not has_waited(now, rules, first, earlier)
  most = usable(ruling.demand, now, rules, first, earlier)
  drawn = ruling.verdict.draws().sum(draw => draw.percent)
  match ruling.verdict {
    :lawful(_) => (ruling.asked <= ruling.base or not is_too_soon)
      and drawn <= most
      and (drawn == 0
        or (free_part(ruling.demand, rules) is some(free)
          and not is_within(ruling.base, ruling.asked, free + drawn - 0.01)))
    :void(:too_soon) => ruling.asked > ruling.base and is_too_soon
    :void(:over_limit(limit)) => ruling.asked > limit >= ruling.base
      and not is_too_soon
      and free_part(ruling.demand, rules) is some(free)
      and is_highest(limit, ruling.base, free + most)
    :void(:no_tenant | :replaced | :frozen | :short_notice) => true
  }
}

pub spec fn ruling_follows(
  ruling: Ruling,
  rules: Rules,
  first: Tenancy,
  earlier: [Ruling],
) -> Bool {
  opaque

  draws_on_savings(ruling, rules, first, earlier)
    and is_ruled_by_limits(ruling, rules, first, earlier)
}

pub spec fn rulings_follow(rulings: [Ruling], rules: Rules, first: Tenancy) -> Bool {
  every at, ruling in rulings { ruling_follows(ruling, rules, first, rulings[..at]) }
}

// The ruling is on this notice. It's void for a lapse, a freeze or short notice exactly when that's
// the notice's first defect.
pub spec fn is_on_notice(
  ruling: Ruling,
  notice: Notice,
  rules: Rules,
  is_binding: Bool,
  is_frozen: Bool,
) -> Bool {
  is_rise = is_binding and ruling.verdict is not :void(:replaced) and ruling.asked > ruling.base
  is_late =
    notice.served.day_number() + rules.notice_days > notice.effective.first_day().day_number()
  ruling.demand is :notice
    and ruling.month == notice.effective
    and ruling.asked == notice.rent
    and (ruling.verdict is :void(:no_tenant)) == not is_binding
    and (ruling.verdict is :void(:frozen)) == (is_rise and is_frozen)
    and (ruling.verdict is :void(:short_notice)) == (is_rise and not is_frozen and is_late)
}

// Of those three defects, a lease can only have a freeze. Nothing replaces it.
pub spec fn is_on_lease(ruling: Ruling, is_frozen: Bool) -> Bool {
  ruling.demand is :lease
    and ruling.verdict is not :void(:no_tenant | :replaced | :short_notice)
    and (ruling.verdict is :void(:frozen)) == (ruling.asked > ruling.base and is_frozen)
}

// The same tenancy has the month in which it's served and the one in which it takes effect.
pub spec fn is_binding(notice: Notice, history: History) -> Bool {
  any tenancy in history.tenancies {
    tenancy.covers(notice.served.year_month()) and tenancy.covers(notice.effective)
  }
}

pub spec fn rulings_fit_history(rulings: [Ruling], rules: Rules, history: History) -> Bool {
  every ruling in rulings {
    is_frozen = history.is_frozen(ruling.month, rules.repair_days)
    is_on_lease(ruling, is_frozen) or any notice in history.notices {
      is_on_notice(ruling, notice, rules, is_binding(notice, history), is_frozen)
    }
  }
}

// A month's notices, by the day that they were served and then by the list.
pub spec fn in_turn(month: YearMonth, history: History) -> [Notice] {
  history.notices.filter(notice => notice.effective == month).sorted_by(notice => notice.served)
}

pub spec fn on_notices_for(month: YearMonth, rulings: [Ruling]) -> [Ruling] {
  rulings.filter(ruling => ruling.demand is :notice and ruling.month == month)
}

pub spec fn is_binding_in_time(notice: Notice, rules: Rules, history: History) -> Bool {
  is_binding(notice, history)
    and notice.served.day_number() + rules.notice_days <= notice.effective.first_day().day_number()
}

// There's a ruling on each of a month's notices, in turn. One that hasn't lapsed is replaced
// exactly when a later one binds the tenant and is in time.
pub spec fn are_on_notices(
  rulings: [Ruling],
  notices: [Notice],
  rules: Rules,
  history: History,
) -> Bool {
  rulings.size == notices.size and every at, notice in notices {
    is_frozen = history.is_frozen(notice.effective, rules.repair_days)
    has_successor = any later in at + 1..notices.size {
      is_binding_in_time(notices[later], rules, history)
    }

    is_on_notice(rulings[at], notice, rules, is_binding(notice, history), is_frozen)
      and (rulings[at].verdict is :void(:replaced))
        == (is_binding(notice, history) and has_successor)
  }
}

// That holds of each month through `last`, and no later month's notices are ruled on.
pub spec fn are_ruled_in_turn(
  rulings: [Ruling],
  rules: Rules,
  history: History,
  last: Int,
) -> Bool {
  every month: YearMonth {
    if month_number(month) <= last {
      are_on_notices(on_notices_for(month, rulings), in_turn(month, history), rules, history)
    } else {
      on_notices_for(month, rulings).is_empty()
    }
  }
}

pub spec fn times_ruled(demand: Demand, month: YearMonth, rent: Rent, rulings: [Ruling]) -> Int {
  rulings.count(
    ruling => ruling.demand == demand and ruling.month == month and ruling.asked == rent
  )
}

// The first tenancy's rent is taken to be lawful, so it needs no ruling.
pub spec fn times_asked(
  demand: Demand,
  month: YearMonth,
  rent: Rent,
  history: History,
  first: Tenancy,
) -> Int {
  match demand {
    :notice => history.notices.count(notice => notice.effective == month and notice.rent == rent)
    :lease => if month > first.from
        and any tenancy in history.tenancies { tenancy.from == month and tenancy.rent == rent } {
      1
    } else {
      0
    }
  }
}

// Each notice and lease has one ruling if it takes effect by the month `last`, and nothing else
// has.
pub spec fn are_all_ruled(rulings: [Ruling], history: History, first: Tenancy, last: Int) -> Bool {
  every demand: Demand, month: YearMonth, rent: Rent {
    times_ruled(demand, month, rent, rulings)
      == if month_number(month) <= last {
        times_asked(demand, month, rent, history, first)
      } else {
        0
      }
  }
}

// A tenant is charged what the history lists, or else the rent last asked for and the surcharges.
pub spec fn is_charged(row: Row, history: History, asked: Rent) -> Bool {
  if row.tenant is none { return row.charged == 0 }
  is_listed = any charge in history.charges { charge.from <= row.month <= charge.through }
  (is_listed or row.charged == asked + row.surcharge) and every charge in history.charges {
    if charge.from <= row.month <= charge.through { row.charged == charge.amount }
  }
}

// The row follows from the rulings that have taken effect by its month.
pub spec fn row_follows(
  row: Row,
  rules: Rules,
  history: History,
  first: Tenancy,
  rulings: [Ruling],
) -> Bool {
  row.base == last_lawful_rent(first, rulings)
    and row.banked == all_saved(month_number(row.month), rules, first, rulings)
    and is_charged(row, history, last_asked_rent(first, rulings))
}

pub spec fn rows_follow(
  rows: [Row],
  rules: Rules,
  history: History,
  first: Tenancy,
  rulings: [Ruling],
) -> Bool {
  every row in rows {
    row_follows(row, rules, history, first, as_of(rulings, month_number(row.month)))
  }
}

// The rules don't give this year's allowance, which begins after today's month and would be there
// to use in the month `now`: it wouldn't have expired, and no new lease would have lost it.
pub spec fn is_awaited(year: Int, now: Int, rules: Rules, history: History, today: Date) -> Bool {
  0 <= year < 10_000
    and month_number(today.year_month()) < start_of(year, rules) <= now
    and rules.allowance(year) is none
    and not has_expired(year, now, rules)
    and (rules.vacancy.keeps_bank or every tenancy in history.tenancies {
      not (start_of(year, rules) <= month_number(tenancy.from) <= now)
    })
}

// The cap would let a fuller bank pay for a cent more than this rent.
spec fn is_below_cap(rent: Money, base: Rent, free: Percent, rules: Rules) -> Bool {
  rules.max_increase is not some(cap)
    or (rent.units + 1) * 10_000 <= base.units * (10_000 + free.units + cap.units)
}

// A limit is a floor exactly when an unknown allowance could raise it.
spec fn is_limit(
  limit: Limit,
  base: Rent,
  demand: Demand,
  now: Int,
  today: Date,
  rules: Rules,
  history: History,
  first: Tenancy,
  rulings: [Ruling],
) -> Bool {
  most = usable(demand, now, rules, first, rulings)
  may_draw = has_bank(demand, now, rules, first, rulings)
  base == last_lawful_rent(first, rulings) and match limit {
    :exactly(rent) => free_part(demand, rules) is some(free)
      and is_highest(rent, base, free + most)
      and not (may_draw
        and is_below_cap(rent, base, free, rules)
        and any year: Int { is_awaited(year, now, rules, history, today) })
    :at_least(known) => free_part(demand, rules) is some(free)
      and is_highest(known.rent, base, free + most)
      and may_draw
      and is_below_cap(known.rent, base, free, rules)
      and is_awaited(known.awaits, now, rules, history, today)
    :market => free_part(demand, rules) is none
  }
}

// The next increase has the limit that a ruling after these would apply. A notice isn't too soon,
// and isn't known to raise nothing.
pub spec fn next_follows(
  next: Outlook,
  today: Date,
  rules: Rules,
  history: History,
  first: Tenancy,
  rulings: [Ruling],
) -> Bool {
  opaque

  now = next.month_number() else return true
  match next {
    :notice(notice) => has_waited(now, rules, first, rulings)
      and (notice.limit is not :exactly(rent) or rent > notice.base)
      and is_limit(notice.limit, notice.base, :notice, now, today, rules, history, first, rulings)
    :lease(lease) =>
      is_limit(lease.limit, lease.base, :lease, now, today, rules, history, first, rulings)
    :frozen | :no_month => true
  }
}

// One of the month's notices was served by `today`, and is ruled lawful.
pub spec fn is_settled(month: YearMonth, today: Date, history: History, rulings: [Ruling]) -> Bool {
  opaque

  ruled = on_notices_for(month, rulings)
  any at, notice in in_turn(month, history) {
    notice.served <= today and at < ruled.size and ruled[at].verdict is :lawful(_)
  }
}

// A new notice for this month would replace none that's lawful, and nothing could replace it.
pub spec fn is_free(
  month: YearMonth,
  today: Date,
  rules: Rules,
  history: History,
  rulings: [Ruling],
) -> Bool {
  (every ruling in on_notices_for(month, rulings) { ruling.verdict is :void(_) })
    and every notice in history.notices {
      notice.effective != month
        or notice.served <= today
        or not is_binding_in_time(notice, rules, history)
    }
}

// The next increase comes after every lawful notice that's been served.
pub spec fn respects_notices(
  next: Outlook,
  today: Date,
  rules: Rules,
  history: History,
  rulings: [Ruling],
) -> Bool {
  now = next.month_number() else return true
  (every month: YearMonth {
    month_number(month) < now or not is_settled(month, today, history, rulings)
  }) and (next is not :notice(notice) or is_free(notice.month, today, rules, history, rulings))
}

// Unless a freeze or the cap holds it back, a tenant's month has the whole installment of each
// improvement that has begun and hasn't ended. `accounts` are as of the row's month.
pub spec fn is_collected_in_full(row: Row, accounts: [Account], rules: Rules) -> Bool {
  if row.tenant is none { return true }
  is_at_cap = rules.max_surcharge is some(cap)
    and (row.surcharge.units + 1) * 10_000 > row.base.units * cap.units
  row.surcharge == accounts.sum(account => account.latest)
    and (row.is_frozen or is_at_cap or every account in accounts { account.is_paid_up(row.month) })
}

// A surcharge ends early only if the vacancy rules say so, and a tenant has moved in since it
// began.
pub spec fn end_only_at_vacancies(
  accounts: [Account],
  now: Int,
  rules: Rules,
  history: History,
) -> Bool {
  every account in accounts {
    if account.is_written_off {
      not rules.vacancy.keeps_surcharges and any tenancy in history.tenancies {
        account.improvement.from < tenancy.from and month_number(tenancy.from) <= now
      }
    }
  }
}

pub spec fn before_reductions(row: Row) -> Money { row.base + row.surcharge }

// A frozen month's base is no higher than the month before's.
pub spec fn base_holds_in_freezes(months: [Row], rules: Rules, history: History) -> Bool {
  every at in 1..months.size {
    if history.is_frozen(months[at].month, rules.repair_days) {
      months[at].base <= months[at - 1].base
    }
  }
}

// The rent before reductions of the last month that had a tenant.
pub spec fn last_full_rent(first: Tenancy, months: [Row]) -> Money {
  last = months.last() else return first.rent
  if last.tenant is not none { return before_reductions(last) }
  last_full_rent(first, months[..months.size - 1])
}

// The rows say which months are frozen, and in those the rent before reductions is no higher than
// in the last month that had a tenant, or else than the first rent.
pub spec fn full_rent_holds_in_freezes(
  months: [Row],
  rules: Rules,
  history: History,
  first: Tenancy,
) -> Bool {
  every at, row in months {
    row.is_frozen == history.is_frozen(row.month, rules.repair_days)
      and (not row.is_frozen or before_reductions(row) <= last_full_rent(first, months[..at]))
  }
}

// The fault is overdue and unrepaired on the month's first day.
pub spec fn is_frozen_by(violation: Violation, month: YearMonth, repair_days: Int) -> Bool {
  violation.cited.day_number() + repair_days <= month.first_day().day_number()
    and not (violation.repaired is some(repaired) and repaired <= month.first_day())
}

// The reductions of all the faults that freeze a month.
pub spec fn ordered_off(month: YearMonth, repair_days: Int, violations: [Violation]) -> Money {
  violations.sum(fault => if is_frozen_by(fault, month, repair_days) { fault.reduction } else { 0 })
}

// A tenant's month has exactly its own faults' reductions, up to the base rent.
pub spec fn is_reduced(row: Row, rules: Rules, history: History) -> Bool {
  if row.tenant is none { return row.reduction is none }
  ordered = min(ordered_off(row.month, rules.repair_days, history.violations), row.base)
  row.reduction != 0 and (row.reduction else 0) == ordered
}

pub spec fn overcharge_in(tenancy: Tenancy, months: [Row]) -> Money {
  months.sum(row => if tenancy.covers(row.month) { row.overcharge } else { 0 })
}

spec fn is_refund_for(refund: Refund, tenancy: Tenancy, months: [Row]) -> Bool {
  refund.tenant == tenancy.tenant
    and refund.from == tenancy.from
    and refund.amount == overcharge_in(tenancy, months)
}

// There's a refund for each tenancy that was overcharged, and for no other.
pub spec fn are_refunds(refunds: [Refund], history: History, months: [Row]) -> Bool {
  (every refund in refunds {
    refund.amount > 0
      and any tenancy in history.tenancies { is_refund_for(refund, tenancy, months) }
  })
    and every tenancy in history.tenancies {
      overcharge_in(tenancy, months) == 0
        or any refund in refunds { is_refund_for(refund, tenancy, months) }
    }
}

// The number of today's month, or that of the last notice or lease if it's later.
pub spec fn last_month_ruled(history: History, today: Date) -> Int {
  month_number(max(today.year_month(), history.last_demand() else today.year_month()))
}

// The year begins after today's month, and is later than every year that the rules give.
pub spec fn is_still_to_come(year: Int, rules: Rules, today: Date) -> Bool {
  month_number(today.year_month()) < start_of(year, rules)
    and every allowance in rules.allowances { allowance.year < year }
}

// A rent is void for its size, in or after a year whose allowance is still to come.
pub spec fn needs_later_allowance(rulings: [Ruling], rules: Rules, today: Date) -> Bool {
  any ruling in rulings {
    ruling.verdict is :void(:over_limit(_)) and any year: Int {
      is_still_to_come(year, rules, today) and start_of(year, rules) <= month_number(ruling.month)
    }
  }
}

// Of the years that begin after the history's first month, it's the first that the rules lack.
pub spec fn is_first_missing(year: Int, rules: Rules, first: Tenancy) -> Bool {
  month_number(first.from) < start_of(year, rules)
    and rules.allowance(year) is none
    and every earlier in 0..year {
      start_of(earlier, rules) <= month_number(first.from) or rules.allowance(earlier) is not none
    }
}

// The history has begun, and the rules give each year that begins after its first month and by
// today, a notice or a lease, unless it's still to come.
pub spec fn is_answerable(rules: Rules, history: History, first: Tenancy, today: Date) -> Bool {
  opaque

  first.from <= today.year_month() and every year in 0..10_000 {
    start = start_of(year, rules)
    is_reached = start <= month_number(today.year_month())
      or (any notice in history.notices { start <= month_number(notice.effective) })
      or any tenancy in history.tenancies { start <= month_number(tenancy.from) }
    start <= month_number(first.from)
      or not is_reached
      or rules.allowance(year) is not none
      or is_still_to_come(year, rules, today)
  }
}

pub spec fn repaid_by(today: Date, tenancy: Tenancy) -> Money {
  tenancy.repayments.sum(repayment => if repayment.paid <= today { repayment.amount } else { 0 })
}

// Each cent is counted once. What's owed is the listed months and the rest of the penalty, and
// there's no credit beside a debt.
pub spec fn is_balanced(stated: Claim) -> Bool {
  principal = stated.unpaid.sum(unpaid => unpaid.overcharge)
  interest = stated.unpaid.sum(unpaid => unpaid.interest)
  stated.overcharge + stated.interest + stated.penalty + stated.credit
      == stated.expired + stated.repaid + stated.owed
    and stated.expired >= 0
    and stated.credit >= 0
    and (every unpaid in stated.unpaid { unpaid.overcharge > 0 and unpaid.interest >= 0 })
    and principal + stated.expired <= stated.overcharge
    and interest <= stated.interest
    and 0 <= stated.owed - principal - interest <= stated.penalty
    and (stated.credit == 0 or (stated.owed == 0 and stated.expired == 0))
}

// The complaint, if it has been filed.
pub spec fn complaint_by(today: Date, tenancy: Tenancy) -> Complaint? {
  if tenancy.complaint is some(complaint) and complaint.filed <= today { complaint } else { none }
}

// The number of the oldest month that can still be claimed for.
pub spec fn reach(rules: ClaimRules, complaint: Complaint?, now: YearMonth) -> Int {
  look_back = rules.look_back_months else return 0
  month_number(complaint?.filed.year_month() else now) - look_back
}

// No month is claimed for after it has expired, and no more has expired than the older months were
// overcharged.
pub spec fn is_within_reach(stated: Claim, tenancy: Tenancy, oldest: Int, months: [Row]) -> Bool {
  (every unpaid in stated.unpaid { month_number(unpaid.month) >= oldest })
    and stated.expired <= overcharge_before(oldest, tenancy, months)
}

pub spec fn overcharge_before(end: Int, tenancy: Tenancy, months: [Row]) -> Money {
  months.sum(row => if tenancy.covers(row.month) and month_number(row.month) < end {
    row.overcharge
  } else {
    0
  })
}

// It's the last day on which a complaint would reach every month that's listed.
pub spec fn has_day_to_file(stated: Claim, rules: ClaimRules, complaint: Complaint?) -> Bool {
  if complaint is none
      and rules.look_back_months is some(look_back)
      and stated.unpaid.first() is some(oldest) {
    last = month_number(oldest.month) + look_back
    (every unpaid in stated.unpaid { oldest.month <= unpaid.month }) and match stated.file_by {
      some(day) => month_number(day.year_month()) == last and day == day.year_month().last_day()
      none => last >= 120_000
    }
  } else {
    stated.file_by is none
  }
}

pub spec fn is_claim_for(
  stated: Claim,
  tenancy: Tenancy,
  rules: ClaimRules,
  months: [Row],
  today: Date,
) -> Bool {
  opaque

  complaint = complaint_by(today, tenancy)
  stated.tenant == tenancy.tenant
    and stated.from == tenancy.from
    and stated.overcharge == overcharge_in(tenancy, months)
    and stated.repaid == repaid_by(today, tenancy)
    and is_within_reach(stated, tenancy, reach(rules, complaint, today.year_month()), months)
    and has_day_to_file(stated, rules, complaint)
    and (complaint?.is_willful == true or stated.penalty == 0)
    and stated.penalty.units * 10_000 <= stated.overcharge.units * rules.penalty.units
}

pub spec fn has_claim(tenancy: Tenancy, months: [Row], today: Date) -> Bool {
  overcharge_in(tenancy, months) > 0 or repaid_by(today, tenancy) > 0
}

// There's one claim for each of these tenancies that has an overcharge or something repaid.
pub spec fn are_claims_for(
  claims: [Claim],
  tenancies: [Tenancy],
  rules: ClaimRules,
  months: [Row],
  today: Date,
) -> Bool {
  claimants = tenancies.filter(tenancy => has_claim(tenancy, months, today))
  claims.size == claimants.size and every at, stated in claims {
    is_balanced(stated) and is_claim_for(stated, claimants[at], rules, months, today)
  }
}

// The claims are in order of move-in, and no credit reduces their total.
pub spec fn are_claims(
  owed: Owed,
  rules: ClaimRules,
  history: History,
  months: [Row],
  today: Date,
) -> Bool {
  opaque

  in_order = history.by_move_in()
  are_claims_for(owed.claims, in_order, rules, months, today)
    and owed.total == owed.claims.sum(stated => stated.owed)
}
