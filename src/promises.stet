// What `ledger.replay` is proved to do, with a function for each subject. Their terms are defined
// in audit/. `first` is always the history's first tenancy.
//
// The claims on `ledger.replay` itself say when it fails, and those on `History.check` say which
// flaws are refused. The promises that compare two replays are proved in proofs/independence.stet
// and proofs/foresight.stet, or tested in promises.tests.
import time { Date, YearMonth }
import ./audit { as_of, last_month_ruled }
import ./calendar { month_number }
import ./claims
import ./history { History, Tenancy, is_renewed_in }
import ./ledger { Ledger }
import ./proofs/base_rents { have_bases_alone, rents_through }
import ./rents { drawn_from, is_chain }
import ./rules { ClaimRules, Rules }

// The history has begun, and no allowance that it needs is missing.
pub spec fn can_report(rules: Rules, history: History, first: Tenancy, today: Date) -> Bool {
  audit.is_answerable(rules, history, first, today)
    and rents_through(rules, history, first, last_month_ruled(history, today)) is some(whole)
    and not audit.needs_later_allowance(whole.rulings, rules, today)
}

pub spec fn on_history(history: History) -> Bool {
  // A sitting tenant never gets a new lease, and so never a vacancy increase.
  (every month: YearMonth { not is_renewed_in(month, history.tenancies) })
    // No improvement or fault is counted twice.
    and history.lists_each_once()
}

pub spec fn on_rulings(
  report: Ledger,
  rules: Rules,
  history: History,
  first: Tenancy,
  today: Date,
) -> Bool {
  // An invalid increase never becomes the base for a later one.
  is_chain(first.rent, report.rulings)
    // Each notice and later lease is ruled on once, in order, however far off it is.
    and audit.are_in_order(report.rulings)
    and audit.are_all_ruled(report.rulings, history, first, Int.max_value())
    // It's void for a lapse, a freeze or short notice exactly when the history makes it so.
    and audit.rulings_fit_history(report.rulings, rules, history)
    // A month's notices are ruled on in the order that they were served, and each is replaced
    // exactly when it hasn't lapsed and a later one binds the tenant in time.
    and audit.are_ruled_in_turn(report.rulings, rules, history, Int.max_value())
    // A rise is void for the wait or for its size exactly when the earlier rulings make it so. No
    // draw is on a year that hasn't begun, has expired or was lost, or is above the cap.
    and audit.rulings_follow(report.rulings, rules, first)
    // No rent is shown as too high if an allowance that's still to come could have paid for it.
    and not audit.needs_later_allowance(report.rulings, rules, today)
}

pub spec fn on_bank(report: Ledger, rules: Rules, first: Tenancy, today: Date) -> Bool {
  now = month_number(today.year_month())

  // The bank has each allowance from the month that its year begins, until it's used or lost.
  audit.bank_follows(report.bank, now, rules, first, as_of(report.rulings, now))
    // Every lawful increase is paid for, and no year's allowance pays for more than it's worth.
    and (every ruling in report.rulings { ruling.is_paid_for(rules) })
    and every year: Int {
      drawn_from(report.rulings, year) <= (rules.allowance(year) else 0)
    }
}

pub spec fn on_months(
  report: Ledger,
  rules: Rules,
  history: History,
  first: Tenancy,
  today: Date,
) -> Bool {
  // Every month has a row.
  report.months.map(row => row.month) == calendar.months(first.from, today.year_month())
    // Each row has its month's tenant, whose lawful rent is the base and the surcharges, less any
    // reduction.
    and (every row in report.months { row.is_let_as_in(history) })
    // A month's base is the last rent that was ruled lawful as of that month. Its charge is the one
    // that the history lists, or else the rent last asked for as of that month, and the surcharges.
    // What it shows as banked is what's saved of every year's allowance.
    and audit.rows_follow(report.months, rules, history, first, report.rulings)
}

pub spec fn on_surcharges(report: Ledger, rules: Rules, history: History) -> Bool {
  accounts = report.surcharges

  // What the months collect is what the improvements are credited with, and none gets too much.
  report.months.sum(row => row.surcharge) == accounts.sum(account => account.collected)
    and is_permutation(accounts.map(account => account.improvement), history.improvements)
    and (every account in accounts { account.collected <= account.improvement.total })
    // A surcharge never grows past its approved installment, starts early or goes over the cap.
    and (every row in report.months { row.has_approved_surcharge(rules, history.improvements) })
    // Today's month leaves out no surcharge that's due, which would look like an overcharge.
    and (report.months.last() is not some(last)
      or (audit.is_collected_in_full(last, accounts, rules)
        and audit.end_only_at_vacancies(accounts, month_number(last.month), rules, history)))
}

// The base rents, the bank and the rulings are those of a replay without surcharges or reductions.
// proofs/independence.stet goes on from here.
pub spec fn on_base_rents(
  report: Ledger,
  rules: Rules,
  history: History,
  first: Tenancy,
  today: Date,
) -> Bool {
  now = month_number(today.year_month())
  last = last_month_ruled(history, today)
  have_bases_alone(report.months, rules, history, first)
    and rents_through(rules, history, first, now)?.apartment.bank.entries == report.bank
    and rents_through(rules, history, first, last)?.rulings == report.rulings
}

pub spec fn on_faults(report: Ledger, rules: Rules, history: History, first: Tenancy) -> Bool {
  // The base never goes up in a freeze.
  audit.base_holds_in_freezes(report.months, rules, history)
    // Nor does the rent before reductions, even across a vacancy or in the history's first month.
    and audit.full_rent_holds_in_freezes(report.months, rules, history, first)
    // What comes off a tenant's month is its faults' reductions, up to the base rent, and no more.
    and every row in report.months { audit.is_reduced(row, rules, history) }
}

pub spec fn on_overcharges(report: Ledger, history: History) -> Bool {
  // Every cent that's charged above a month's lawful rent is counted as an overcharge.
  (every row in report.months { row.overcharge == max(row.charged - row.lawful, 0) })
    and report.overcharge == report.months.sum(row => max(row.charged - row.lawful, 0))
    // Each tenancy is owed the overcharges of its own months, and no cent is owed twice or to
    // nobody.
    and audit.are_refunds(report.refunds, history, report.months)
    and report.refunds.sum(refund => refund.amount) == report.overcharge
}

// Each tenancy's claim counts each cent of its own overcharges and repayments once.
pub spec fn on_claims(report: Ledger, rules: Rules, history: History, today: Date) -> Bool {
  match report.owed {
    some(owed) => claims.are_asked_for(rules, history)
      and audit.are_claims(owed, rules.claims else ClaimRules {}, history, report.months, today)
    none => not claims.are_asked_for(rules, history)
  }
}

pub spec fn on_next_increase(
  report: Ledger,
  rules: Rules,
  history: History,
  first: Tenancy,
  today: Date,
) -> Bool {
  // There's room for the next increase in its month.
  report.next.is_open(rules, history, today)
    // It comes after every lawful notice that's been served. If it's by a notice, the month's other
    // notices are all void, and none that binds is still to be served in time.
    and audit.respects_notices(report.next, today, rules, history, report.rulings)
    // Its limit is, to the cent, the one that a ruling in that month would apply. It's called a
    // floor exactly when an unknown allowance could raise it.
    and (report.next.month_number() is not some(now)
      or audit.next_follows(report.next, today, rules, history, first, as_of(report.rulings, now)))
}
