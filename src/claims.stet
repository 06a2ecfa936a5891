// What each tenancy can really claim. This reads the months' overcharges, and changes no rent.
import time { Date, YearMonth }
import ./audit { complaint_by, has_claim, is_balanced, is_claim_for, overcharge_in, repaid_by }
import ./balance { Balance, Cents }
import ./calendar { month_number }
import ./history { Complaint, History, Tenancy }
import ./ledger { Unanswerable }
import ./money { Amount, Money, max_claim }
import ./monthly { Row }
import ./rules { ClaimRules, Rules }

// What's still owed for a month that hasn't expired.
pub data Unpaid { month: YearMonth, overcharge: Money, interest: Money }

pub data Claim {
  tenant: Text,
  from: YearMonth,
  overcharge: Money,
  interest: Money,  // This and the penalty count what's paid and what's still owed.
  penalty: Money,
  expired: Money,  // The expired overcharge that's unpaid.
  repaid: Money,
  credit: Money,
  owed: Money,
  file_by: Date?,
  unpaid: List<Unpaid>,
}

// A claim for each tenancy with an overcharge or something repaid, in order of move-in.
pub data Owed { claims: List<Claim>, total: Money }

pub fn are_asked_for(rules: Rules, history: History) -> Bool {
  rules.claims is not none or history.tenancies.any(tenancy => {
    tenancy.complaint is not none or not tenancy.repayments.is_empty()
  })
}

spec fn are_due(months: [Row], today: Date) -> Bool {
  every row in months { row.overcharge >= 0 and row.month <= today.year_month() }
}

pub fn owed(rules: ClaimRules, history: History, months: [Row], today: Date) -> Owed {
  proved require are_due(months, today)
  proved require every tenancy in history.tenancies { tenancy.has_possible_days() }

  claim if succeeds { audit.are_claims(result, rules, history, months, today) }
  claim succeeds or fails Unanswerable.claim_too_large

  in_order = history.by_move_in()
  var claims = List<Claim>(), total: Money = 0
  for tenancy in in_order {
    stated = claim_of(rules, tenancy, months, today)
    prove has_claim(tenancy, months, today) == (stated.overcharge > 0 or stated.repaid > 0)
    if stated.overcharge > 0 or stated.repaid > 0 {
      if stated.owed > max_claim - total { fail Unanswerable.claim_too_large }
      total += stated.owed
      claims.push(stated)
    }
  }

  Owed { claims, total }
}

type Change = overcharge(Money) | complaint(Complaint) | repayment(Amount)

data Event { day: Date, change: Change }

spec fn Event.overcharge(self) -> Money {
  if @change is :overcharge(amount) { amount } else { 0 }
}

spec fn Event.overcharge_before(self, end: Int) -> Money {
  if month_number(@day.year_month()) < end { @overcharge() } else { 0 }
}

spec fn Event.repaid(self) -> Money {
  if @change is :repayment(amount) { amount } else { 0 }
}

// What has happened to a tenancy's balance by `today`, in order.
fn events(tenancy: Tenancy, months: [Row], today: Date) -> List<Event> {
  proved require are_due(months, today) and tenancy.has_possible_days()

  claim result.sum(event => event.overcharge()) == overcharge_in(tenancy, months)
  claim every end: Int {
    result.sum(event => event.overcharge_before(end))
      == audit.overcharge_before(end, tenancy, months)
  }

  claim every event in result {
    tenancy.from <= event.day.year_month()
      and event.day <= today
      and (event.change is not :overcharge(amount) or amount > 0)
  }

  claim every i in 0..result.size {
    every j in 0..i { result[j].day <= result[i].day }
  }

  claim result.sum(event => event.repaid()) == repaid_by(today, tenancy)
  claim every event in result {
    event.change is not :complaint(complaint)
      or (complaint_by(today, tenancy) == complaint and event.day == complaint.filed)
  }

  claim result.count(event => event.change is :complaint(_))
    == if complaint_by(today, tenancy) is none { 0 } else { 1 }

  overcharges = months
    .filter(row => tenancy.covers(row.month) and row.overcharge > 0)
    .map(row => Event { day: row.month.first_day(), change: :overcharge(row.overcharge) })
  complaints: List<Event> = match tenancy.complaint {
    some(complaint) if complaint.filed <= today => [
      Event { day: complaint.filed, change: :complaint(complaint) },
    ]
    else => []
  }

  repayments = tenancy.repayments
    .filter(repayment => repayment.paid <= today)
    .map(repayment => Event { day: repayment.paid, change: :repayment(repayment.amount) })

  prove overcharges.sum(event => event.overcharge()) == overcharge_in(tenancy, months)
  prove repayments.sum(event => event.repaid()) == repaid_by(today, tenancy)
  prove overcharges.sum(event => event.repaid()) == 0
    and complaints.sum(event => event.repaid()) == 0
  prove repayments.sum(event => event.overcharge()) == 0
    and complaints.sum(event => event.overcharge()) == 0
  prove every end: Int {
    overcharges.sum(event => event.overcharge_before(end))
      == audit.overcharge_before(end, tenancy, months)
  }

  prove every end: Int {
    repayments.sum(event => event.overcharge_before(end)) == 0
      and complaints.sum(event => event.overcharge_before(end)) == 0
  }

  prove overcharges.count(event => event.change is :complaint(_)) == 0
  prove repayments.count(event => event.change is :complaint(_)) == 0

  // The sort is stable, so this is the order within a day.
  (overcharges + complaints + repayments).sorted_by(event => event.day)
}

fn balance_of(rules: ClaimRules, tenancy: Tenancy, months: [Row], today: Date) -> Balance {
  proved require are_due(months, today) and tenancy.has_possible_days()

  claim result.overcharge == overcharge_in(tenancy, months).units
  claim result.repaid == repaid_by(today, tenancy).units
  claim result.complaint == complaint_by(today, tenancy)
  claim result.rules == rules and result.now == today.year_month() and result.is_applied()
  spec reach = audit.reach(rules, complaint_by(today, tenancy), today.year_month())
  claim result.expired <= audit.overcharge_before(reach, tenancy, months).units

  in_order = events(tenancy, months, today)

  // A tenancy that's still to begin has no events.
  var balance = Balance.new(rules, min(tenancy.from, today.year_month()))
  for at, event in in_order {
    invariant balance.overcharge == in_order[..at].sum(each => each.overcharge()).units
    invariant balance.repaid == in_order[..at].sum(each => each.repaid()).units
    invariant balance.complaint
      == if in_order[..at].count(each => each.change is :complaint(_)) > 0 {
        complaint_by(today, tenancy)
      } else {
        none
      }

    invariant balance.stale(reach)
      <= in_order[..at].sum(each => each.overcharge_before(reach)).units
    invariant balance.now <= today.year_month()
      and (at == in_order.size or balance.now <= in_order[at].day.year_month())
    invariant balance.rules == rules and balance.is_applied()

    spec before = balance.stale(reach)
    prove in_order[..at + 1].count(each => each.change is :complaint(_)) <= 1
    balance.advance(event.day.year_month())
    prove if balance.complaint is none and complaint_by(today, tenancy) is not none {
      any later in in_order[at..] { later.change is :complaint(_) }
    }

    prove balance.reach() <= reach
    prove balance.stale(reach) == before
    match event.change {
      :overcharge(amount) => balance.charge(amount.units)
      :complaint(complaint) => balance.file(complaint)
      :repayment(amount) => balance.repay(amount.units)
    }
  }

  balance.advance(today.year_month())
  balance
}

fn claim_of(rules: ClaimRules, tenancy: Tenancy, months: [Row], today: Date) -> Claim {
  proved require are_due(months, today) and tenancy.has_possible_days()

  claim if succeeds {
    is_balanced(result) and is_claim_for(result, tenancy, rules, months, today)
  }

  balance = balance_of(rules, tenancy, months, today)

  // No figure in a claim is more than this sum.
  if balance.overcharge + balance.interest() + balance.penalty() + balance.credit
      > max_claim.units {
    fail Unanswerable.claim_too_large
  }

  Claim {
    tenant: tenancy.tenant,
    from: tenancy.from,
    overcharge: as_money(balance.overcharge),
    interest: as_money(balance.interest()),
    penalty: as_money(balance.penalty()),
    expired: as_money(balance.expired),
    repaid: as_money(balance.repaid),
    credit: as_money(balance.credit),
    owed: as_money(balance.owed()),
    file_by: balance.file_by(),
    unpaid: balance.unpaid().map(debt => Unpaid {
      month: debt.month,
      overcharge: as_money(debt.overcharge),
      interest: as_money(balance.interest_on(debt)),
    }),
  }
}

fn as_money(cents: Cents) -> Money { Money.units(Int(cents)) }
