// One tenancy's running account of what it was overcharged and what's been repaid.
import time { Date, YearMonth }
import ./history { Complaint }
import ./money { Rate }
import ./rules { ClaimRules }

// An account can outgrow Money, so it's kept in these, and its size is checked at the end.
pub type Cents = i128

// A month at 0.01% a year earns one of these on a cent, so interest in them is exact.
const parts_per_cent = 12 * 10_000

// What's still unpaid for one month. Its interest is only brought up to date when it's paid, so
// that a month that passes costs nothing, however many debts there are.
pub data Debt {
  month: YearMonth,
  overcharge: Cents,
  since: YearMonth,
  accrued: i128 = 0,  // The unpaid interest as of `since`, in parts of a cent.
}

fn Debt.accrued_by(self, now: YearMonth, rate: Rate) -> i128 {
  @accrued + @overcharge * rate.units * @since.months_until(now)
}

pub type Account {
  rules: ClaimRules,
  now: YearMonth,
  debts: List<Debt> = [],
  oldest: Size = 0,  // The debts before this one are paid or expired.
  complaint: Complaint? = none,
  interest_paid: Cents = 0,
  willful: Cents = 0,  // The overcharge that the penalty is a share of.
  penalty_paid: Cents = 0,
  pub readonly overcharge: Cents = 0,
  pub readonly expired: Cents = 0,  // Only what's unpaid.
  pub readonly repaid: Cents = 0,
  pub readonly credit: Cents = 0,
}

pub fn Account.new(rules: ClaimRules, from: YearMonth) -> Account { Account { rules, now: from } }

// The months that can still be claimed for, oldest first.
pub fn Account.unpaid(self) -> [Debt] { @debts[@oldest..] }

pub fn Account.interest_on(self, debt: Debt) -> Cents {
  debt.accrued_by(@now, @rules.interest) / parts_per_cent
}

// What's been paid, and what's still owed.
pub fn Account.interest(self) -> Cents {
  @interest_paid + @unpaid().sum(debt => @interest_on(debt))
}

// What's been paid, and what's still owed.
pub fn Account.penalty(self) -> Cents { @willful * @rules.penalty.units / 10_000 }

pub fn Account.owed(self) -> Cents {
  @unpaid().sum(debt => debt.overcharge + @interest_on(debt)) + @penalty() - @penalty_paid
}

// It's none too if the limit doesn't run out before the calendar does.
pub fn Account.file_by(self) -> Date? {
  if @complaint is not none { return none }
  oldest = try @unpaid().first()
  oldest.month.plus_months(try @rules.look_back_months)?.last_day()
}

// Goes on to the first day of this month, unless that's been reached.
pub fn Account.advance(edit self, month: YearMonth) {
  @now = month
  if @complaint is not none { return }
  look_back = @rules.look_back_months else return
  while @oldest < @debts.size and @debts[@oldest].month.months_until(month) > look_back {
    @expired += @debts[@oldest].overcharge
    @oldest += 1
  }
}

pub fn Account.charge(edit self, overcharge: Cents) {
  @overcharge += overcharge
  if @complaint is some(complaint) and complaint.is_willful { @willful += overcharge }
  @debts.push(Debt { month: @now, overcharge, since: @now })
  @spend_credit()
}

pub fn Account.file(edit self, complaint: Complaint) {
  @complaint = complaint
  if complaint.is_willful { @willful += @unpaid().sum(debt => debt.overcharge) }
}

pub fn Account.repay(edit self, amount: Cents) {
  @repaid += amount
  @credit += amount
  @spend_credit()
}

fn Account.spend_credit(edit self) {
  while @credit > 0 and @oldest < @debts.size {
    edit debt = @debts[@oldest]
    accrued = debt.accrued_by(@now, @rules.interest)
    interest = draw(edit @credit, accrued / parts_per_cent)
    @interest_paid += interest
    debt.accrued = accrued - interest * parts_per_cent
    debt.since = @now
    debt.overcharge -= draw(edit @credit, debt.overcharge)
    if debt.overcharge == 0 { @oldest += 1 }
  }

  penalty_due = @penalty() - @penalty_paid
  @penalty_paid += draw(edit @credit, penalty_due)
  @expired -= draw(edit @credit, @expired)
}

// Takes as much of what's due as the credit covers.
fn draw(edit credit: Cents, due: Cents) -> Cents {
  part = min(credit, due)
  credit -= part
  part
}
