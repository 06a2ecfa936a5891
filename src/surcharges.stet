// Temporary surcharges, which are kept apart from the base rent and end once they're recovered.
import time { YearMonth }
import ./history { Improvement }
import ./money { Amount, Money }

// How much of one improvement's cost has been recovered.
pub data Account {
  improvement: Improvement,
  collected: Amount = 0,
  latest: Amount = 0,  // What it collected in the last month that had a tenant.
  is_written_off: Bool = false,
}

pub type Surcharges { pub readonly accounts: List<Account> }
  claim every account in @accounts {
    account.collected <= account.improvement.total and account.latest <= account.improvement.monthly
  }

pub fn Surcharges.new(improvements: [Improvement]) -> Surcharges {
  claim is_permutation(result.improvements(), improvements) and result.collected() == 0
  claim result.latest() == 0
  claim every account in result.accounts { not account.is_written_off }

  // The key has every field, so that the order of the history's list can't matter.
  oldest_first =
    improvements.sorted_by(each => (each.from, each.total, each.monthly, each.work[..]))
  Surcharges { accounts: oldest_first.map(improvement => Account { improvement }) }
}

pub spec fn Surcharges.collected(self) -> Money { @accounts.sum(account => account.collected) }

pub spec fn Surcharges.improvements(self) -> [Improvement] {
  @accounts.map(account => account.improvement)
}

pub spec fn Surcharges.latest(self) -> Money { @accounts.sum(account => account.latest) }

// The approved installments of the improvements that have begun.
pub spec fn approved_in(month: YearMonth, improvements: [Improvement]) -> Money {
  improvements.sum(improvement => if improvement.from <= month { improvement.monthly } else { 0 })
}

// It last collected a whole installment, or has nothing more to collect by this month.
pub spec fn Account.is_paid_up(self, month: YearMonth) -> Bool {
  @latest == @improvement.monthly
    or @collected == @improvement.total
    or @is_written_off
    or month < @improvement.from
}

// What an account would collect if there were no cap. In a freeze, none starts or grows.
fn Account.due(self, month: YearMonth, is_frozen: Bool) -> Money {
  if @is_written_off or month < @improvement.from { return 0 }
  installment = if is_frozen { @latest } else { @improvement.monthly }
  min(installment, @improvement.total - @collected)
}

// Collects one month's surcharges, oldest first. What the cap holds back is collected later, by
// running for longer.
pub fn Surcharges.collect(edit self, month: YearMonth, cap: Money?, is_frozen: Bool) -> Money {
  require cap is not some(most) or most >= 0

  claim result >= 0 and result == @latest()
  claim @collected() == (old self).collected() + result
  claim @improvements() == (old self).improvements()
  claim result <= approved_in(month, @improvements())
  claim every at, account in @accounts {
    account.collected == (old @accounts)[at].collected + account.latest
  }

  claim if cap is some(most) { result <= most }
  claim if is_frozen { result <= (old self).latest() }
  claim if not is_frozen and cap != result {
    every account in @accounts { account.is_paid_up(month) }
  }

  var total: Money = 0
  for edit account in @accounts {
    due = account.due(month, is_frozen)
    account.latest = if cap is some(most) { min(due, most - total) } else { due }
    account.collected += account.latest
    total += account.latest
  }

  prove every account in @accounts { account.improvement.from <= month or account.latest == 0 }

  total
}

// Ends the surcharges that began before this month, recovered or not.
pub fn Surcharges.write_off_before(edit self, month: YearMonth) {
  claim @improvements() == (old self).improvements()
  claim @collected() == (old self).collected() and @latest() == (old self).latest()

  for edit account in @accounts {
    if account.improvement.from < month and account.collected < account.improvement.total {
      account.is_written_off = true
    }
  }
}
