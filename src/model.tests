// A slow, plain version of the rules in README.md and NOTES.md, which calls none of the library's
// functions. Amounts are cents, and the bank holds one token for each hundredth of a percent.
import time { Date, YearMonth }
import ./claims { Claim, Unpaid }
import ./history { History, Improvement, Notice, Tenancy }
import ./ledger { Unanswerable }
import ./money { Money }
import ./outlook { ByLease, ByNotice, Limit, Outlook, Provisional }
import ./rules { ClaimRules, Rules }
import ./worlds { Dispute, Few, World }

data Month {
  month: YearMonth,
  tenant: Text? = none,
  is_frozen: Bool,
  base: Int,
  surcharge: Int = 0,
  reduction: Int? = none,
  lawful: Int = 0,
  charged: Int = 0,
  tokens: Int,
}

data Debt { tenant: Text, from: YearMonth, amount: Int }

data Model {
  base: Int,
  asked: Int,
  last_raised: Int,
  tokens: List<Int> = [],  // Each is the year that it came from.
  spent: List<Int> = [],
  lost: List<Int> = [],
  owed: List<Int>,  // These three have an item for each improvement, oldest first.
  paid_last: List<Int>,
  paid: List<Int>,
  months: List<Month> = [],
  debts: List<Debt> = [],
  upheld: List<Notice> = [],        // The notices that were lawful.
  excessive: List<YearMonth> = [],  // The months of the rents that were void for their size.
}

fn number(month: YearMonth) -> Int { month.year * 12 + month.month - 1 }

fn days_before(day: Date, month: YearMonth) -> Int {
  month.first_day().day_number() - day.day_number()
}

// Each sort is stable, so the last one counts the most.
fn in_turn(works: [Improvement]) -> List<Improvement> {
  works
    .sorted_by(work => work.work[..])
    .sorted_by(work => work.monthly)
    .sorted_by(work => work.total)
    .sorted_by(work => work.from)
}

// Hands over one token at a time until the rise is covered, or changes nothing.
fn Model.try_rent(edit self, rent: Int, free: Int, most_tokens: Int) -> Bool {
  for count in 0..=min(most_tokens, @tokens.size) {
    if rent <= @base + @base * (free + count) / 10_000 {
      @spent.extend(@tokens[..count])
      @tokens.remove_range(0, count)
      @base = rent
      return true
    }
  }

  false
}

fn Model.live(
  edit self,
  rules: Rules,
  history: History,
  month: YearMonth,
  is_first: Bool,
) -> Month {
  now = number(month)
  cap = rules.max_increase.map(percent => percent.units) else Int.max_value()
  works = in_turn(history.improvements)
  faults = history.violations.filter(fault => {
    days_before(fault.cited, month) >= rules.repair_days
      and (fault.repaired.map(day => days_before(day, month) < 0) else true)
  })

  is_frozen = not faults.is_empty()

  if month.month == rules.year_starts_in and not is_first {
    for allowance in rules.allowances {
      if allowance.year == month.year { @tokens.grow_by(allowance.percent.units, month.year) }
    }

    if rules.bank_years is some(years) {
      @lost += @tokens.filter(year => year + years < month.year)
      @tokens.retain(year => year + years >= month.year)
    }
  }

  tenancy = history.tenancies.first_where(each_one => {
    each_one.from <= month <= (each_one.through else month)
  }) else return Month { month, is_frozen, base: @base, tokens: @tokens.size }

  if tenancy.from == month {
    @debts.push(Debt { tenant: tenancy.tenant, from: month, amount: 0 })
  }

  if tenancy.from == month and not is_first {
    @asked = tenancy.rent.units
    is_due = now - @last_raised >= rules.months_between_increases
    if is_frozen {
      @base = min(@base, @asked)
    } else if rules.vacancy.increase is :percent(bonus) {
      most_tokens = if rules.vacancy.keeps_bank and is_due { cap } else { 0 }
      if not @try_rent(@asked, bonus.units, most_tokens) { @excessive.push(month) }
    } else {
      @base = @asked
    }

    @last_raised = now
    if not rules.vacancy.keeps_bank { @lost += replace(edit @tokens, []) }
    for at, work in works {
      if work.from < month and not rules.vacancy.keeps_surcharges { @owed[at] = 0 }
    }
  }

  var notices = List<Notice>()
  for notice in history.notices.sorted_by(each_one => each_one.served) {
    if notice.effective != month or days_before(notice.served, tenancy.from) > 0 { continue }
    if tenancy.through is some(last) and notice.served > last.last_day() { continue }
    if days_before(notice.served, month) >= rules.notice_days { notices.clear() }
    notices.push(notice)
  }

  for notice in notices {
    @asked = notice.rent.units
    may_rise = not is_frozen
      and days_before(notice.served, month) >= rules.notice_days
      and now - @last_raised >= rules.months_between_increases
    if @asked <= @base {
      @base = @asked
      @upheld.push(notice)
    } else if may_rise and @try_rent(@asked, 0, cap) {
      @last_raised = now
      @upheld.push(notice)
    } else if may_rise {
      @excessive.push(month)
    }
  }

  var room = rules.max_surcharge.map(percent => @base * percent.units / 10_000) else Int.max_value()
  for at, work in works {
    var paid = if work.from <= month { min(min(work.monthly.units, @owed[at]), room) } else { 0 }
    if is_frozen { paid = min(paid, @paid_last[at]) }
    @paid_last[at] = paid
    @paid[at] += paid
    @owed[at] -= paid
    room -= paid
  }

  surcharge = @paid_last.sum()
  lawful = max(@base - faults.sum(fault => fault.reduction.units), 0) + surcharge
  var charged = @asked + surcharge
  for charge in history.charges {
    if charge.from <= month <= charge.through { charged = charge.amount.units }
  }

  if charged > lawful { @debts[@debts.size - 1].amount += charged - lawful }
  Month {
    month,
    tenant: tenancy.tenant,
    is_frozen,
    base: @base,
    surcharge,
    reduction: if lawful == @base + surcharge { none } else { @base + surcharge - lawful },
    lawful,
    charged,
    tokens: @tokens.size,
  }
}

fn Model.through(rules: Rules, history: History, today: Date) -> Model {
  first = history.tenancies.sorted_by(tenancy => tenancy.from)[0]
  var model = Model {
    base: first.rent.units,
    asked: first.rent.units,
    last_raised: number(first.from),
    owed: in_turn(history.improvements).map(work => work.total.units),
    paid_last: history.improvements.map(_ => 0),
    paid: history.improvements.map(_ => 0),
  }

  for month in first.from.through(today.year_month()) {
    lived = model.live(rules, history, month, is_first: month == first.from)
    model.months.push(lived)
  }

  model
}

// The limit on a rise that gets `free` hundredths of a percent, and may use the bank if `has_bank`.
fn Model.limit(self, rules: Rules, free: Int, has_bank: Bool, awaits: time.Year?) -> Limit {
  cap = rules.max_increase.map(percent => percent.units) else Int.max_value()
  saved = if has_bank { min(@tokens.size, cap) } else { 0 }
  rent = Money.units(@base + @base * (free + saved) / 10_000)
  could_grow = has_bank and @base + @base * (free + min(saved + 100_000, cap)) / 10_000 > rent.units
  if could_grow and awaits is some(year) {
    :at_least(Provisional { rent, awaits: year })
  } else {
    :exactly(rent)
  }
}

// Lives on from the month of `today` until the rent could be raised.
fn Model.next(edit self, rules: Rules, history: History, today: Date) -> Outlook {
  // No notice is for a month after 2026.
  standing = Model.through(rules, history, Date { year: 2026, month: 12, day: 1 }).upheld
    .filter(notice => notice.served <= today)
  var unknown_years = List<time.Year>(), is_frozen = false
  for month in today.year_month().through(YearMonth { year: 2039, month: 12 })[1..] {
    is_known = rules.allowances.any(allowance => allowance.year == month.year)
    if month.month == rules.year_starts_in {
      if not is_known { unknown_years.push(month.year) }
      unknown_years.retain(year => year + (rules.bank_years else 9999) >= month.year)
    }

    is_move_in = history.tenancies.any(tenancy => tenancy.from == month)
    if is_move_in and not rules.vacancy.keeps_bank { unknown_years.clear() }

    is_frozen = @live(rules, history, month, is_first: false).is_frozen
    if is_frozen or standing.any(notice => notice.effective >= month) { continue }

    base = Money.units(@base)
    is_due = number(month) - @last_raised >= rules.months_between_increases
    if history.tenancies.all(tenancy => tenancy.through is some(last) and last < month) {
      has_bank = rules.vacancy.keeps_bank and is_due
      limit: Limit = match rules.vacancy.increase {
        :percent(bonus) => @limit(rules, bonus.units, has_bank, unknown_years.first())
        :market => :market
      }

      return :lease(ByLease { month, base, limit })
    }

    serve_by = Date.from_day_number(month.first_day().day_number() - rules.notice_days)
    can_serve = serve_by >= today and history.tenancies.any(tenancy => {
      tenancy.from.first_day() <= serve_by and month <= (tenancy.through else month)
    })

    // A notice that's still to be served on its tenant is in time, or has the last word on the
    // rent.
    is_taken = history.notices.any(notice => {
      notice.effective == month
        and notice.served > today
        and (days_before(notice.served, month) >= rules.notice_days or notice.rent == base)
        and history.tenancies.any(tenancy => {
          tenancy.from <= month <= (tenancy.through else month)
            and tenancy.from.first_day()
              <= notice.served
              <= (tenancy.through?.last_day() else notice.served)
        })
    })

    limit = @limit(rules, 0, has_bank: true, unknown_years.first())
    if is_due and can_serve and not is_taken and limit != :exactly(base) {
      return :notice(ByNotice { month, serve_by, base, limit })
    }
  }

  is_left_vacant = history.tenancies.all(tenancy => tenancy.through is not none)
  if is_frozen and (is_left_vacant or rules.max_increase != 0) { :frozen } else { :no_month }
}

test "the next increase agrees with the model" (world: World) {
  var model = Model.through(world.rules(), world.history(), world.today())
  expect ledger.replay(world.rules(), world.history(), world.today()).next
    == model.next(world.rules(), world.history(), world.today())
}

// The year that a report would be refused for.
fn missing_year(rules: Rules, history: History, today: Date) -> Int? {
  model = Model.through(rules, history, Date { year: 2026, month: 12, day: 1 })
  demands =
    history.notices.map(notice => notice.effective) + history.tenancies.map(lease => lease.from)
  for year in 2020..=2026 {
    start = YearMonth { year, month: rules.year_starts_in }
    if start <= model.months[0].month or rules.allowances.any(given => given.year == year) {
      continue
    }

    if start <= today.year_month() { return year }

    can_wait = rules.allowances.all(given => given.year < year)
    if (if can_wait { model.excessive } else { demands }).any(month => month >= start) {
      return year
    }
  }

  none
}

test "the model agrees on which missing allowance, if any, holds up the report" (
  world: World,
  years_ahead: Few,
  skipped: Few,
) {
  (history, today) = (world.history(), world.today())
  var rules = World { ..world, known: :all_years }.rules()
  last = today.year + years_ahead % 4 - 1
  rules.allowances.retain(given => given.year <= last and given.year != 2026 - skipped)
  if missing_year(rules, history, today) is some(year) {
    expect ledger.replay(rules, history, today) fails Unanswerable.no_allowance(named)
      and named == year
  } else {
    var model = Model.through(rules, history, today)
    expect ledger.replay(rules, history, today).next == model.next(rules, history, today)
  }
}

test "every month and every total agrees with the model" (world: World) {
  model = Model.through(world.rules(), world.history(), world.today())
  actual = ledger.replay(world.rules(), world.history(), world.today())
  expect actual.months.map(row => Month {
    month: row.month,
    tenant: row.tenant,
    is_frozen: row.is_frozen,
    base: row.base.units,
    surcharge: row.surcharge.units,
    reduction: row.reduction?.units,
    lawful: row.lawful.units,
    charged: row.charged.units,
    tokens: row.banked.units,
  }) == model.months

  overcharge = model.months.sum(month => max(month.charged - month.lawful, 0))
  expect actual.overcharge.units == overcharge
  expect actual.refunds.sum(refund => refund.amount.units) == overcharge
  expect actual.refunds.map(refund => Debt {
    tenant: refund.tenant,
    from: refund.from,
    amount: refund.amount.units,
  }) == model.debts.filter(debt => debt.amount > 0)

  expect actual.surcharges.map(account => account.collected.units) == model.paid
  for entry in actual.bank {
    expect entry.used.units == model.spent.count(year => year == entry.year)
    expect entry.lost.units == model.lost.count(year => year == entry.year)
  }

  expect actual.bank.sum(entry => entry.granted.units)
    == model.tokens.size + model.spent.size + model.lost.size
}

// One overcharged month. `earned` is all of its interest, in 120,000ths of a cent.
data Arrear {
  month: YearMonth,
  unpaid: Int,
  earned: Int = 0,
  interest_paid: Int = 0,
  is_expired: Bool = false,
}

fn Arrear.interest_due(self) -> Int {
  if @is_expired { 0 } else { @earned / 120_000 - @interest_paid }
}

fn pay(edit purse: Int, due: Int) -> Int {
  paid = if due < purse { due } else { purse }
  purse -= paid
  paid
}

// Lives through every day of a tenancy's account.
fn daily_claim(rules: ClaimRules, tenancy: Tenancy, months: [Month], today: Date) -> Claim {
  var arrears = List<Arrear>(), is_filed = false, is_willful = false
  var over = 0, repaid = 0, purse = 0, punished = 0, penalty = 0, penalty_paid = 0
  for day in tenancy.from.first_day().through(today) {
    now = day.year_month()
    if day.day == 1 {
      for edit arrear in arrears {
        arrear.earned += arrear.unpaid * rules.interest.units
        is_old = rules.look_back_months is some(most) and number(now) - number(arrear.month) > most
        if is_old and not is_filed { arrear.is_expired = true }
      }

      row = months[number(now) - number(months[0].month)]
      if now <= (tenancy.through else now) and row.charged > row.lawful {
        arrears.push(Arrear { month: now, unpaid: row.charged - row.lawful })
        over += row.charged - row.lawful
        if is_willful { punished += row.charged - row.lawful }

        // If there's a credit then there's no older debt.
        edit newest = arrears[arrears.size - 1]
        newest.unpaid -= pay(edit purse, newest.unpaid)
      }
    }

    if tenancy.complaint is some(complaint) and complaint.filed == day {
      is_filed = true
      is_willful = complaint.is_willful
      if is_willful {
        punished = arrears.sum(one => if one.is_expired { 0 } else { one.unpaid })
      }
    }

    penalty = punished * rules.penalty.units / 10_000
    paid_today = tenancy.repayments.sum(one => if one.paid == day { one.amount.units } else { 0 })
    repaid += paid_today
    purse += paid_today
    if purse == 0 { continue }
    for edit arrear in arrears {
      if arrear.is_expired { continue }
      arrear.interest_paid += pay(edit purse, arrear.interest_due())
      arrear.unpaid -= pay(edit purse, arrear.unpaid)
    }

    penalty_paid += pay(edit purse, penalty - penalty_paid)
    for edit arrear in arrears {
      if arrear.is_expired { arrear.unpaid -= pay(edit purse, arrear.unpaid) }
    }
  }

  open = arrears.filter(one => not one.is_expired and one.unpaid + one.interest_due() > 0)
  var file_by: Date? = none
  if rules.look_back_months is some(most) and open.first() is some(oldest) and not is_filed {
    too_late = number(oldest.month) + most + 1
    first = Date { year: too_late / 12, month: too_late % 12 + 1, day: 1 }
    file_by = Date.from_day_number(first.day_number() - 1)
  }

  Claim {
    tenant: tenancy.tenant,
    from: tenancy.from,
    overcharge: Money.units(over),
    interest: Money.units(arrears.sum(one => one.interest_paid + one.interest_due())),
    penalty: Money.units(penalty),
    expired: Money.units(arrears.sum(one => if one.is_expired { one.unpaid } else { 0 })),
    repaid: Money.units(repaid),
    credit: Money.units(purse),
    owed: Money.units(open.sum(one => one.unpaid + one.interest_due()) + penalty - penalty_paid),
    file_by,
    unpaid: open.map(one => Unpaid {
      month: one.month,
      overcharge: Money.units(one.unpaid),
      interest: Money.units(one.interest_due()),
    }),
  }
}

test "every claim agrees with the model" (dispute: Dispute) {
  (rules, history, today) = (dispute.rules(), dispute.history(), dispute.today())
  months = Model.through(rules, history, today).months
  expected = history.tenancies
    .filter(tenancy => tenancy.from.first_day() <= today)
    .sorted_by(tenancy => tenancy.from)
    .map(tenancy => daily_claim(rules.claims else panic("it has them"), tenancy, months, today))
    .filter(one => one.overcharge > 0 or one.repaid > 0)
  actual = ledger.replay(rules, history, today).owed else panic("the rules have claims")
  expect actual.claims == expected
  expect actual.total == expected.sum(one => one.owed)
}
