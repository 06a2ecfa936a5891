// One tenancy's running balance of what it was overcharged and what's been repaid.
import time { Date, YearMonth }
import ./audit
import ./calendar { month_number }
import ./history { Complaint }
import ./money { Rate }
import ./rules { ClaimRules }

// A balance can outgrow Money, so it's kept in these, and its size is checked at the end.
pub type Cents = i128

// A month at 0.01% a year earns one of these on a cent, so interest in them is exact.
const parts_per_cent = 12 * 10_000

// What's still unpaid for one month. Its interest is only brought up to date when it's paid, so
// that a month that passes costs nothing, however many debts there are.
pub data Debt {
  month: YearMonth,
  overcharge: Cents,
  since: YearMonth,
  accrued: i128 = 0,  // The unpaid interest as of `since`, in parts of a cent.
}

spec fn Debt.interest(self, now: YearMonth, rate: Rate) -> Int {
  (@accrued + @overcharge * rate.units * (month_number(now) - month_number(@since)))
    / parts_per_cent
}

spec fn Debt.is_open(self, now: YearMonth) -> Bool {
  @overcharge > 0 and @accrued >= 0 and @month <= @since <= now
}

fn Debt.accrued_by(self, now: YearMonth, rate: Rate) -> i128 {
  claim result / parts_per_cent == @interest(now, rate)
  claim if @is_open(now) { result >= 0 }

  @accrued + @overcharge * rate.units * @since.months_until(now)
}

pub type Balance {
  pub readonly rules: ClaimRules,
  pub readonly now: YearMonth,
  debts: List<Debt> = [],
  oldest: Size = 0,  // The debts before this one are paid or expired.
  pub readonly complaint: Complaint? = none,
  interest_paid: Cents = 0,
  willful: Cents = 0,  // The overcharge that the penalty is a share of.
  penalty_paid: Cents = 0,
  pub readonly overcharge: Cents = 0,
  pub readonly expired: Cents = 0,  // Only what's unpaid.
  pub readonly repaid: Cents = 0,
  pub readonly credit: Cents = 0,
}
  claim @oldest <= @debts.size and every debt in @debts[@oldest..] { debt.is_open(@now) }
  claim every i in @oldest..@debts.size {
    every j in @oldest..i { @debts[j].month <= @debts[i].month }
  }
  claim every debt in @debts[@oldest..] { month_number(debt.month) >= @reach() }
  claim @complaint is not some(complaint) or complaint.filed.year_month() <= @now
  claim @interest_paid >= 0 and @expired >= 0 and @credit >= 0 and @repaid >= 0
  // Each cent that was repaid has gone to one debt, or is a credit.
  claim @overcharge + @interest_paid + @penalty_paid + @credit == @repaid + @expired + @principal()
  claim @expired + @principal() <= @overcharge
  claim 0 <= @willful <= @overcharge
    and 0 <= @penalty_paid * 10_000 <= @willful * @rules.penalty.units
  claim @willful == 0 or (@complaint is some(complaint) and complaint.is_willful)

pub spec fn Balance.reach(self) -> Int { audit.reach(@rules, @complaint, @now) }

// What has expired, or would if the reach were this month.
pub spec fn Balance.stale(self, reach: Int) -> Int {
  @expired + @debts[@oldest..].sum(debt => if month_number(debt.month) < reach {
    debt.overcharge
  } else {
    0
  })
}

// The unpaid overcharge that hasn't expired.
pub spec fn Balance.principal(self) -> Int { @debts[@oldest..].sum(debt => debt.overcharge) }

pub spec fn Balance.interest_due(self) -> Int {
  @debts[@oldest..].sum(debt => debt.interest(@now, @rules.interest))
}

pub spec fn Balance.penalty_due(self) -> Int {
  @willful * @rules.penalty.units / 10_000 - @penalty_paid
}

pub spec fn Balance.due(self) -> Int { @principal() + @interest_due() + @penalty_due() }

// There's no credit while there's anything that it could pay.
pub spec fn Balance.is_applied(self) -> Bool {
  @credit == 0 or (@oldest == @debts.size and @penalty_due() == 0 and @expired == 0)
}

pub fn Balance.new(rules: ClaimRules, from: YearMonth) -> Balance { Balance { rules, now: from } }

// The months that can still be claimed for, oldest first.
pub fn Balance.unpaid(self) -> [Debt] { @debts[@oldest..] }

pub fn Balance.interest_on(self, debt: Debt) -> Cents {
  claim result == debt.interest(@now, @rules.interest)
  claim if debt.is_open(@now) { result >= 0 }

  debt.accrued_by(@now, @rules.interest) / parts_per_cent
}

// What's been paid, and what's still owed.
pub fn Balance.interest(self) -> Cents {
  claim result == @interest_paid + @interest_due() and @interest_due() >= 0

  @interest_paid + @unpaid().sum(debt => @interest_on(debt))
}

// What's been paid, and what's still owed.
pub fn Balance.penalty(self) -> Cents {
  claim result * 10_000 <= @overcharge * @rules.penalty.units

  @willful * @rules.penalty.units / 10_000
}

pub fn Balance.owed(self) -> Cents {
  claim result == @due()

  @unpaid().sum(debt => debt.overcharge + @interest_on(debt)) + @penalty() - @penalty_paid
}

// It's none too if the limit doesn't run out before the calendar does.
pub fn Balance.file_by(self) -> Date? {
  if @complaint is not none { return none }
  oldest = try @unpaid().first()
  oldest.month.plus_months(try @rules.look_back_months)?.last_day()
}

// Goes on to the first day of this month, unless that's been reached.
pub fn Balance.advance(edit self, month: YearMonth) {
  proved require month >= @now

  claim @now == month and @rules == old @rules and @complaint == old @complaint
  claim @overcharge == old @overcharge and @repaid == old @repaid
  claim if (old self).is_applied() { @is_applied() }
  claim every reach: Int { reach < @reach() or @stale(reach) == (old self).stale(reach) }

  @now = month
  if @complaint is not none { return }
  look_back = @rules.look_back_months else return
  while @oldest < @debts.size and @debts[@oldest].month.months_until(month) > look_back {
    @expired += @debts[@oldest].overcharge
    @oldest += 1
  }
}

pub fn Balance.charge(edit self, overcharge: Cents) {
  proved require overcharge > 0

  claim @now == old @now and @rules == old @rules and @complaint == old @complaint
  claim @overcharge == old @overcharge + overcharge and @repaid == old @repaid and @is_applied()
  claim every reach: Int {
    @stale(reach)
      <= (old self).stale(reach) + if month_number(@now) < reach { overcharge } else { 0 }
  }

  @overcharge += overcharge
  if @complaint is some(complaint) and complaint.is_willful { @willful += overcharge }
  @debts.push(Debt { month: @now, overcharge, since: @now })
  @spend_credit()
}

pub fn Balance.file(edit self, complaint: Complaint) {
  proved require @complaint is none and complaint.filed.year_month() == @now

  claim @now == old @now and @rules == old @rules and @complaint == complaint
  claim @overcharge == old @overcharge and @repaid == old @repaid
  claim if (old self).is_applied() { @is_applied() }
  claim every reach: Int { @stale(reach) == (old self).stale(reach) }

  @complaint = complaint
  if complaint.is_willful { @willful += @unpaid().sum(debt => debt.overcharge) }
}

pub fn Balance.repay(edit self, amount: Cents) {
  proved require amount >= 0

  claim @now == old @now and @rules == old @rules and @complaint == old @complaint
  claim @overcharge == old @overcharge and @repaid == old @repaid + amount and @is_applied()
  claim every reach: Int { @stale(reach) <= (old self).stale(reach) }

  // Every cent goes to what's owed until nothing is, and only what's left over goes anywhere else.
  claim if (old self).is_applied() {
    @due() == max((old self).due() - amount, 0)
      and (amount > (old self).due() or (@credit == old @credit and @expired == old @expired))
  }

  @repaid += amount
  @credit += amount
  @spend_credit()
}

fn Balance.spend_credit(edit self) {
  claim @now == old @now and @rules == old @rules and @complaint == old @complaint
  claim @overcharge == old @overcharge and @repaid == old @repaid and @is_applied()
  claim every reach: Int { @stale(reach) <= (old self).stale(reach) }
  claim @due() == max((old self).due() - old @credit, 0)
  claim if old @credit <= (old self).due() { @credit == 0 and @expired == old @expired }
  claim if (old self).due() == 0 and old @expired == 0 { @credit == old @credit and @expired == 0 }

  while @credit > 0 and @oldest < @debts.size {
    invariant @oldest <= @debts.size and every debt in @debts[@oldest..] { debt.is_open(@now) }
    invariant every reach: Int { @stale(reach) <= (old self).stale(reach) }
    invariant @interest_paid + @credit - @principal()
      == old @interest_paid + old @credit - (old self).principal()
    invariant @interest_paid + @interest_due() == old @interest_paid + (old self).interest_due()

    edit debt = @debts[@oldest]
    accrued = debt.accrued_by(@now, @rules.interest)
    interest = draw(edit @credit, accrued / parts_per_cent)
    @interest_paid += interest
    debt.accrued = accrued - interest * parts_per_cent
    debt.since = @now
    debt.overcharge -= draw(edit @credit, debt.overcharge)
    if debt.overcharge == 0 { @oldest += 1 }
  }

  penalty_due = @penalty() - @penalty_paid
  @penalty_paid += draw(edit @credit, penalty_due)
  @expired -= draw(edit @credit, @expired)
}

// Takes as much of what's due as the credit covers.
fn draw(edit credit: Cents, due: Cents) -> Cents {
  part = min(credit, due)
  credit -= part
  part
}
