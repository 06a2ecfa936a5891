// A slow, plain version of the rules in README.md and NOTES.md, which calls none of the library's
// functions. Amounts are cents, and the bank holds one token for each hundredth of a percent.
import time { Date, YearMonth }
import ./history { History }
import ./ledger
import ./rules { Rules }
import ./worlds { World }

data Month { base: Int, lawful: Int, charged: Int, tokens: Int }

data Model {
  base: Int,
  asked: Int,
  last_raised: Int,
  tokens: List<Int> = [],  // Each is the year that it came from.
  owed: List<Int>,         // These two have an item for each improvement, oldest first.
  paid_last: List<Int>,
}

fn number(month: YearMonth) -> Int { month.year * 12 + month.month - 1 }

fn days_before(day: Date, month: YearMonth) -> Int {
  month.first_day().day_number() - day.day_number()
}

// Hands over one token at a time until the rise is covered, or changes nothing.
fn Model.try_rent(edit self, rent: Int, free: Int, most_tokens: Int) -> Bool {
  for count in 0..=min(most_tokens, @tokens.size) {
    if rent <= @base + @base * (free + count) / 10_000 {
      @tokens.remove_range(0, count)
      @base = rent
      return true
    }
  }

  false
}

fn Model.live(
  edit self,
  rules: Rules,
  history: History,
  month: YearMonth,
  is_first: Bool,
) -> Month {
  now = number(month)
  cap = rules.max_increase.map(percent => percent.units) else Int.max_value()
  works = history.improvements.sorted_by(work => work.from)
  is_frozen = history.violations.any(fault => {
    days_before(fault.cited, month) >= rules.repair_days
      and (fault.repaired.map(day => days_before(day, month) < 0) else true)
  })

  if month.month == rules.year_starts_in and not is_first {
    for allowance in rules.allowances {
      if allowance.year == month.year { @tokens.grow_by(allowance.percent.units, month.year) }
    }

    if rules.bank_years is some(years) { @tokens.retain(year => year + years >= month.year) }
  }

  tenancy = history.tenancies.first_where(each_one => {
    each_one.from <= month <= (each_one.through else month)
  }) else return Month { base: @base, lawful: 0, charged: 0, tokens: @tokens.size }

  if tenancy.from == month and not is_first {
    @asked = tenancy.rent.units
    is_due = now - @last_raised >= rules.months_between_increases
    if is_frozen {
      @base = min(@base, @asked)
    } else if rules.vacancy.increase is :percent(bonus) {
      _ = @try_rent(@asked, bonus.units, if rules.vacancy.keeps_bank and is_due { cap } else { 0 })
    } else {
      @base = @asked
    }

    @last_raised = now
    if not rules.vacancy.keeps_bank { @tokens.clear() }
    for at, work in works {
      if work.from < month and not rules.vacancy.keeps_surcharges { @owed[at] = 0 }
    }
  }

  for notice in history.notices.sorted_by(each_one => each_one.served) {
    if notice.effective != month or days_before(notice.served, tenancy.from) > 0 { continue }
    @asked = notice.rent.units
    may_rise = not is_frozen
      and days_before(notice.served, month) >= rules.notice_days
      and now - @last_raised >= rules.months_between_increases
    if @asked <= @base {
      @base = @asked
    } else if may_rise and @try_rent(@asked, 0, cap) {
      @last_raised = now
    }
  }

  var room = rules.max_surcharge.map(percent => @base * percent.units / 10_000) else Int.max_value()
  for at, work in works {
    var paid = if work.from <= month { min(min(work.monthly.units, @owed[at]), room) } else { 0 }
    if is_frozen { paid = min(paid, @paid_last[at]) }
    @paid_last[at] = paid
    @owed[at] -= paid
    room -= paid
  }

  var charged = @asked + @paid_last.sum()
  for charge in history.charges {
    if charge.from <= month <= charge.through { charged = charge.amount.units }
  }

  Month { base: @base, lawful: @base + @paid_last.sum(), charged, tokens: @tokens.size }
}

fn model_months(rules: Rules, history: History, today: Date) -> List<Month> {
  first = history.tenancies.sorted_by(tenancy => tenancy.from)[0]
  var model = Model {
    base: first.rent.units,
    asked: first.rent.units,
    last_raised: number(first.from),
    owed: history.improvements.sorted_by(work => work.from).map(work => work.total.units),
    paid_last: history.improvements.map(_ => 0),
  }

  var months = List<Month>()
  for month in first.from.through(today.year_month()) {
    months.push(model.live(rules, history, month, is_first: month == first.from))
  }

  months
}

test "every month agrees with the model" (world: World) {
  expected = model_months(world.rules(), world.history(), world.today())
  actual = ledger.replay(world.rules(), world.history(), world.today())
  expect actual.months.map(row => Month {
    base: row.base.units,
    lawful: row.lawful.units,
    charged: row.charged.units,
    tokens: row.banked.units,
  }) == expected

  overcharge = expected.sum(month => max(month.charged - month.lawful, 0))
  expect actual.overcharge.units == overcharge
  expect actual.refunds.sum(refund => refund.amount.units) == overcharge
}
