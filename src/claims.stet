// What each tenancy can really claim. This reads the months' overcharges, and changes no rent.
import time { Date, YearMonth }
import ./account { Account, Cents }
import ./history { Complaint, History, Tenancy }
import ./ledger { Unanswerable }
import ./money { Amount, Money, max_claim }
import ./replay { Row }
import ./rules { ClaimRules, Rules }

// What's still owed for a month that hasn't expired.
pub data Unpaid { month: YearMonth, overcharge: Money, interest: Money }

pub data Claim {
  tenant: Text,
  from: YearMonth,
  overcharge: Money,
  interest: Money,  // This and the penalty count what's paid and what's still owed.
  penalty: Money,
  expired: Money,  // The expired overcharge that's unpaid.
  repaid: Money,
  credit: Money,
  owed: Money,
  file_by: Date?,
  unpaid: List<Unpaid>,
}

// A claim for each tenancy with an overcharge or something repaid, in order of move-in.
pub data Owed { claims: List<Claim>, total: Money }

pub fn are_asked_for(rules: Rules, history: History) -> Bool {
  rules.claims is not none or history.tenancies.any(tenancy => {
    tenancy.complaint is not none or not tenancy.repayments.is_empty()
  })
}

pub fn owed(rules: ClaimRules, history: History, months: [Row], today: Date) -> Owed {
  var claims = List<Claim>(), total: Money = 0
  for tenancy in history.tenancies.sorted_by(tenancy => tenancy.from) {
    stated = claim_of(tenancy, account_of(rules, tenancy, months, today))
    if stated.owed > max_claim - total { fail Unanswerable.claim_too_large }
    total += stated.owed
    if stated.overcharge > 0 or stated.repaid > 0 { claims.push(stated) }
  }

  Owed { claims, total }
}

type Change = overcharge(Money) | complaint(Complaint) | repayment(Amount)

data Event { day: Date, change: Change }

// What has happened to a tenancy's account by `today`, in order.
fn events(tenancy: Tenancy, months: [Row], today: Date) -> List<Event> {
  overcharges = months
    .filter(row => tenancy.covers(row.month) and row.overcharge > 0)
    .map(row => Event { day: row.month.first_day(), change: :overcharge(row.overcharge) })
  complaints: List<Event> = match tenancy.complaint {
    some(complaint) => [Event { day: complaint.filed, change: :complaint(complaint) }]
    none => []
  }

  repayments = tenancy.repayments.map(repayment => Event {
    day: repayment.paid,
    change: :repayment(repayment.amount),
  })

  // The sort is stable, so this is the order within a day.
  (overcharges + complaints + repayments)
    .filter(event => event.day <= today)
    .sorted_by(event => event.day)
}

fn account_of(rules: ClaimRules, tenancy: Tenancy, months: [Row], today: Date) -> Account {
  var account = Account.new(rules, tenancy.from)
  for event in events(tenancy, months, today) {
    account.advance(event.day.year_month())
    match event.change {
      :overcharge(amount) => account.charge(amount.units)
      :complaint(complaint) => account.file(complaint)
      :repayment(amount) => account.repay(amount.units)
    }
  }

  account.advance(today.year_month())
  account
}

fn claim_of(tenancy: Tenancy, account: Account) -> Claim {
  // No figure in a claim is more than this sum.
  if account.overcharge + account.interest() + account.penalty() + account.credit
      > max_claim.units {
    fail Unanswerable.claim_too_large
  }

  Claim {
    tenant: tenancy.tenant,
    from: tenancy.from,
    overcharge: as_money(account.overcharge),
    interest: as_money(account.interest()),
    penalty: as_money(account.penalty()),
    expired: as_money(account.expired),
    repaid: as_money(account.repaid),
    credit: as_money(account.credit),
    owed: as_money(account.owed()),
    file_by: account.file_by(),
    unpaid: account.unpaid().map(debt => Unpaid {
      month: debt.month,
      overcharge: as_money(debt.overcharge),
      interest: as_money(account.interest_on(debt)),
    }),
  }
}

fn as_money(cents: Cents) -> Money { Money.units(Int(cents)) }
