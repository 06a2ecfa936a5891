// One tenancy's running account of what it was overcharged and what's been repaid.
import time { YearMonth }

// An account can outgrow Money, so it's kept in these, and its size is checked at the end.
pub type Cents = i128

// What's still unpaid of one month's overcharge.
pub data Debt { month: YearMonth, overcharge: Cents }

pub type Account {
  debts: List<Debt> = [],
  oldest: Size = 0,  // The debts before this one are closed.
  pub readonly overcharge: Cents = 0,
  pub readonly repaid: Cents = 0,
  pub readonly credit: Cents = 0,
}

pub fn Account.new() -> Account { Account {} }

// The months that can still be claimed for, oldest first.
pub fn Account.unpaid(self) -> [Debt] { @debts[@oldest..] }

pub fn Account.owed(self) -> Cents { @unpaid().sum(debt => debt.overcharge) }

pub fn Account.charge(edit self, month: YearMonth, overcharge: Cents) {
  @overcharge += overcharge
  @debts.push(Debt { month, overcharge })
  @spend_credit()
}

pub fn Account.repay(edit self, amount: Cents) {
  @repaid += amount
  @credit += amount
  @spend_credit()
}

fn Account.spend_credit(edit self) {
  while @credit > 0 and @oldest < @debts.size {
    edit debt = @debts[@oldest]
    debt.overcharge -= draw(edit @credit, debt.overcharge)
    if debt.overcharge == 0 { @oldest += 1 }
  }
}

// Takes as much of what's due as the credit covers.
fn draw(edit credit: Cents, due: Cents) -> Cents {
  part = min(credit, due)
  credit -= part
  part
}
