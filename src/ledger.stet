// The library's way in: `ledger.replay` turns rules and a history into a Ledger.
import json { Json }
import time { Date, YearMonth }
import ./audit {
  are_all_ruled, are_in_order, as_of, bank_follows, rows_follow, rulings_fit_history,
  rulings_follow,
}
import ./bank
import ./calendar { month_number }
import ./compounding { is_replay_through, rents_through }
import ./history { History, Tenancy }
import ./money { Money }
import ./outlook { Outlook }
import ./rents { Rents, Ruling, drawn_from, is_chain }
import ./replay { Replay, Row }
import ./rules { Rules }
import ./surcharges

// What one tenancy was overcharged in all.
pub data Refund { tenant: Text, from: YearMonth, amount: Money }

// All of this is as of the month that was asked about, except that `rulings` also covers the
// notices and leases that are still to take effect.
pub data Ledger is Json {
  months: List<Row>,
  rulings: List<Ruling>,
  bank: List<bank.Entry>,
  surcharges: List<surcharges.Account>,
  refunds: List<Refund>,
  overcharge: Money,
  next: Outlook,
}

pub type Unanswerable = before_start(YearMonth) | no_allowance(Int)

pub Unanswerable is Shown {
  fn text(self) -> Text {
    match self {
      :before_start(start) => "the history doesn't begin until {start}"
      :no_allowance(year) => "the rules give no allowance for {year} (write 0 if there was none)"
    }
  }
}

// Works out the rent from the first tenancy's first month through the month of `today`.
pub fn replay(rules: Rules, history: History, today: Date) -> Ledger {
  // A history that passes its check is replayed unless it begins later, or an allowance is missing.
  claim succeeds
    == (history.check() succeeds and is_answerable(rules, history, history.first_tenancy(), today))

  claim if succeeds {
    result.overcharge == result.months.sum(row => max(row.charged - row.lawful, 0))
  }

  claim if succeeds {
    every row in result.months {
      row.is_let_as_in(history) and row.overcharge == max(row.charged - row.lawful, 0)
    }
  }

  // Each tenancy is owed the overcharges of its own months, and no cent is owed twice or to nobody.
  claim if succeeds {
    are_refunds(result.refunds, history, result.months)
      and result.refunds.sum(refund => refund.amount) == result.overcharge
  }

  // Every month has a row.
  claim if succeeds {
    result.months.map(row => row.month)
      == calendar.months(history.first_tenancy().from, today.year_month())
  }

  // A month's base is the last rent that was ruled lawful as of that month. Its charge is the one
  // that the history lists, or else the rent last asked for as of that month, and the surcharges.
  // What it shows as banked is what's saved of every year's allowance.
  claim if succeeds {
    are_in_order(result.rulings)
      and rows_follow(result.months, rules, history, history.first_tenancy(), result.rulings)
  }

  // The bank has each allowance from the month that its year begins, until it's used or lost.
  claim if succeeds {
    spec now = month_number(today.year_month())
    bank_follows(result.bank, now, rules, history.first_tenancy(), as_of(result.rulings, now))
  }

  // Each notice and later lease is ruled on once, however far off it is. It's void for a lapse, a
  // freeze or short notice exactly when the history makes it so.
  claim if succeeds {
    are_all_ruled(result.rulings, history, history.first_tenancy(), Int.max_value())
      and rulings_fit_history(result.rulings, rules, history)
  }

  // An invalid increase never becomes the base for a later one.
  claim if succeeds { is_chain(history.first_tenancy().rent, result.rulings) }

  // Every lawful increase is paid for, and no year's allowance pays for more than it's worth.
  claim if succeeds {
    (every ruling in result.rulings { ruling.is_paid_for(rules) }) and every year: Int {
      drawn_from(result.rulings, year) <= (rules.allowance(year) else 0)
    }
  }

  // No draw is on a year that hasn't begun, has expired or was lost, or is above the cap. A rise is
  // void for the wait or for its size exactly when the earlier rulings make it so.
  claim if succeeds {
    rulings_follow(result.rulings, rules, history.first_tenancy())
  }

  // What the months collect is what the improvements are credited with, and none gets too much.
  claim if succeeds {
    result.months.sum(row => row.surcharge) == result.surcharges.sum(account => account.collected)
      and is_permutation(
        result.surcharges.map(account => account.improvement),
        history.improvements,
      )
      and every account in result.surcharges { account.collected <= account.improvement.total }
  }

  // A surcharge never grows past its approved installment, starts early or goes over the cap.
  claim if succeeds {
    every row in result.months { row.has_approved_surcharge(rules, history.improvements) }
  }

  // The base rents are those of a replay without surcharges. compounding.stet goes on from here.
  claim if succeeds {
    spec first = history.first_tenancy()
    spec now = month_number(today.year_month())
    have_bases_alone(result.months, rules, history, first)
      and rents_through(rules, history, first, now)?.apartment.bank.entries == result.bank
      and rents_through(
        rules,
        history,
        first,
        max(now, month_number(history.last_demand() else first.from)),
      )?.rulings == result.rulings
  }

  // The rent never goes up in a freeze.
  claim if succeeds { holds_in_freezes(result.months, rules, history) }

  // Nor does it when the freeze spans a vacancy, or begins with the history.
  claim if succeeds {
    holds_across_vacancies(result.months, rules, history, history.first_tenancy())
  }

  // There's room for the next increase in its month, and its limit is only called exact if it is.
  claim if succeeds { result.next.is_open(rules, history, today) }

  // Its limit is, to the cent, the one that a ruling in that month would apply.
  claim if succeeds and result.next.month_number() is some(now) {
    audit.next_follows(result.next, rules, history.first_tenancy(), as_of(result.rulings, now))
  }

  history.check()
  first = history.first_tenancy()
  this_month = today.year_month()
  last_month = last_month_to_rule_on(rules, history, first, today)

  var state = Replay.new(first, history.improvements), months = List<Row>()
  for at, month in calendar.months(first.from, this_month) {
    invariant every row in months {
      row.is_let_as_in(history) and row.overcharge == max(row.charged - row.lawful, 0)
    }

    invariant state.rents.is_sound(rules, month_number(first.from) + at - 1)
      and state.rents.first == first
    invariant every row in months { month_number(row.month) < month_number(first.from) + at }
    invariant rows_follow(months, rules, history, first, state.rents.rulings)
    invariant are_all_ruled(state.rents.rulings, history, first, month_number(first.from) + at - 1)
    invariant rulings_fit_history(state.rents.rulings, rules, history)
    invariant rents_through(rules, history, first, month_number(first.from) + at - 1) == state.rents
    invariant have_bases_alone(months, rules, history, first)
    invariant is_permutation(state.surcharges.improvements(), history.improvements)
    invariant every row in months { row.has_approved_surcharge(rules, history.improvements) }
    invariant months.sum(row => row.surcharge) == state.surcharges.collected()

    // A frozen month is held to what the state remembers, which is the last row's rent.
    invariant holds_in_freezes(months, rules, history)
    invariant holds_across_vacancies(months, rules, history, first)
    invariant last_rent_due(first, months) == state.rents.apartment.base + state.surcharges.latest()
    invariant if months.last() is some(last) {
      last.base == state.rents.apartment.base
        and (last.tenant is none or last.lawful == last.base + state.surcharges.latest())
    }

    prove month_number(month) == month_number(first.from) + at
    months.push(state.advance(rules, history, month))
  }

  var later = copy state
  for at, month in calendar.months(this_month, last_month)[1..] {
    invariant rents_through(rules, history, first, month_number(this_month) + at) == later.rents
    invariant later.rents.is_sound(rules, month_number(this_month) + at)
      and later.rents.first == first
    invariant rows_follow(months, rules, history, first, later.rents.rulings)
    invariant are_all_ruled(later.rents.rulings, history, first, month_number(this_month) + at)
    invariant rulings_fit_history(later.rents.rulings, rules, history)
    invariant as_of(later.rents.rulings, month_number(this_month)) == state.rents.rulings

    prove month_number(month) == month_number(this_month) + at + 1
    _ = later.advance(rules, history, month)
  }

  next = outlook.after(state, rules, history, today)
  proof if next.month_number() is some(now)
      and rents_through(rules, history, first, now) is some(then) {
    same_rulings(then, now, later.rents, month_number(last_month), rules, history)
  }

  Ledger {
    months,
    rulings: later.rents.rulings,
    bank: state.rents.apartment.bank.entries,
    surcharges: state.surcharges.accounts,
    refunds: refunds(history, months),
    overcharge: months.sum(row => row.overcharge),
    next,
  }
}

spec fn have_bases_alone(months: [Row], rules: Rules, history: History, first: Tenancy) -> Bool {
  every row in months {
    rents_through(rules, history, first, month_number(row.month))?.apartment.base == row.base
  }
}

spec fn holds_in_freezes(months: [Row], rules: Rules, history: History) -> Bool {
  every at in 1..months.size {
    if history.is_frozen(months[at].month, rules.repair_days) {
      months[at].base <= months[at - 1].base
        and (months[at - 1].tenant is none or months[at].lawful <= months[at - 1].lawful)
    }
  }
}

// The lawful rent of the last month that had a tenant.
spec fn last_rent_due(first: Tenancy, months: [Row]) -> Money {
  last = months.last() else return first.rent
  if last.tenant is none { last_rent_due(first, months[..months.size - 1]) } else { last.lawful }
}

spec fn holds_across_vacancies(
  months: [Row],
  rules: Rules,
  history: History,
  first: Tenancy,
) -> Bool {
  every at, row in months {
    row.is_frozen == history.is_frozen(row.month, rules.repair_days)
      and (not row.is_frozen or row.lawful <= last_rent_due(first, months[..at]))
  }
}

// The history has begun, and the rules give each year that begins after its first month and by
// today, a notice or a lease.
spec fn is_answerable(rules: Rules, history: History, first: Tenancy, today: Date) -> Bool {
  opaque

  first.from <= today.year_month() and every year in 0..10_000 {
    start = audit.start_of(year, rules)
    is_reached = start <= month_number(today.year_month())
      or (any notice in history.notices { start <= month_number(notice.effective) })
      or any tenancy in history.tenancies { start <= month_number(tenancy.from) }
    start <= month_number(first.from) or not is_reached or rules.allowance(year) is not none
  }
}

// Today's month, or that of the last notice or lease if it's later.
fn last_month_to_rule_on(rules: Rules, history: History, first: Tenancy, today: Date) -> YearMonth {
  claim succeeds == is_answerable(rules, history, first, today)
  claim if succeeds {
    (every notice in history.notices { notice.effective <= result })
      and every tenancy in history.tenancies { tenancy.from <= result }
  }

  claim if succeeds {
    first.from <= today.year_month()
      and result == max(today.year_month(), history.last_demand() else today.year_month())
  }

  this_month = today.year_month()
  if this_month < first.from { fail Unanswerable.before_start(first.from) }
  last_month = max(this_month, history.last_demand() else this_month)
  check_allowances(rules, first.from, last_month)
  last_month
}

// Taking a missing year for 0 would make a lawful increase look like an overcharge.
fn check_allowances(rules: Rules, first: YearMonth, last: YearMonth) {
  claim succeeds == every year in 0..10_000 {
    not (month_number(first) < audit.start_of(year, rules) <= month_number(last))
      or rules.allowance(year) is not none
  }

  for year in rules.rent_year(first) + 1..=rules.rent_year(last) {
    if rules.allowance(year) is none { fail Unanswerable.no_allowance(year) }
  }
}

spec fn overcharge_in(tenancy: Tenancy, months: [Row]) -> Money {
  months.sum(row => if tenancy.covers(row.month) { row.overcharge } else { 0 })
}

spec fn Refund.is_for(self, tenancy: Tenancy, months: [Row]) -> Bool {
  @tenant == tenancy.tenant and @from == tenancy.from and @amount == overcharge_in(tenancy, months)
}

// There's a refund for each tenancy that was overcharged, and for no other.
spec fn are_refunds(refunds: [Refund], history: History, months: [Row]) -> Bool {
  (every refund in refunds {
    refund.amount > 0 and any tenancy in history.tenancies { refund.is_for(tenancy, months) }
  })
    and every tenancy in history.tenancies {
      overcharge_in(tenancy, months) == 0
        or any refund in refunds { refund.is_for(tenancy, months) }
    }
}

fn refunds(history: History, months: [Row]) -> List<Refund> {
  proved require history.is_consistent()
  proved require every row in months {
    row.overcharge >= 0
      and (row.overcharge == 0 or any tenancy in history.tenancies { tenancy.covers(row.month) })
  }

  claim are_refunds(result, history, months)
  claim result.sum(refund => refund.amount) == months.sum(row => row.overcharge)

  in_order = history.tenancies.sorted_by(tenancy => tenancy.from)
  owed = in_order.map(tenancy => Refund {
    tenant: tenancy.tenant,
    from: tenancy.from,
    amount: months.sum(row => if tenancy.covers(row.month) { row.overcharge } else { 0 }),
  })

  prove every at, refund in owed {
    refund.amount == overcharge_in(in_order[at], months) and refund.amount >= 0
  }

  prove owed.sum(refund => refund.amount) == in_order.sum(tenancy => overcharge_in(tenancy, months))
  prove in_order.sum(tenancy => overcharge_in(tenancy, months))
    == history.tenancies.sum(tenancy => overcharge_in(tenancy, months))
  proof overcharges_add_up(history.tenancies, months)

  owed.filter(refund => refund.amount > 0)
}

proof fn is_owed_once(tenancies: [Tenancy], month: YearMonth, amount: Int) {
  require every i in 0..tenancies.size {
    every j in 0..i { tenancies[i].is_apart_from(tenancies[j]) }
  }

  claim tenancies.sum(tenancy => if tenancy.covers(month) { amount } else { 0 })
    == if any tenancy in tenancies { tenancy.covers(month) } { amount } else { 0 }

  if tenancies.size > 0 { is_owed_once(tenancies[..tenancies.size - 1], month, amount) }
}

proof fn overcharges_add_up(tenancies: [Tenancy], months: [Row]) {
  require every i in 0..tenancies.size {
    every j in 0..i { tenancies[i].is_apart_from(tenancies[j]) }
  }

  require every row in months {
    row.overcharge == 0 or any tenancy in tenancies { tenancy.covers(row.month) }
  }

  claim tenancies.sum(tenancy => overcharge_in(tenancy, months))
    == months.sum(row => row.overcharge)

  if months.last() is some(last) {
    overcharges_add_up(tenancies, months[..months.size - 1])
    is_owed_once(tenancies, last.month, last.overcharge.units)
  }
}

// A replay through any month has the rulings that a whole one has as of that month.
proof fn same_rulings(
  part: Rents,
  now: Int,
  whole: Rents,
  last: Int,
  rules: Rules,
  history: History,
) {
  require part.first == whole.first and month_number(part.first.from) <= min(now, last)
  require is_replay_through(part, now, rules, history)
    and is_replay_through(whole, last, rules, history)
  require every notice in history.notices { month_number(notice.effective) <= last }
  require every tenancy in history.tenancies { month_number(tenancy.from) <= last }

  claim as_of(whole.rulings, now) == part.rulings

  compounding.rulings_stay(rules, history, part.first, min(now, last), max(now, last))
  prove every ruling in part.rulings { month_number(ruling.month) <= last } by {
    prove audit.times_ruled(ruling.demand, ruling.month, ruling.asked, part.rulings) > 0
  }
}
