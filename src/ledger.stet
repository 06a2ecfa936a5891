// `ledger.replay` turns rules and a history into a Ledger. Its claims are the library's promises.
part proofs/ledger

import json { Json }
import time { Date, YearMonth }
import ./audit {
  are_all_ruled, are_in_order, are_refunds, are_ruled_in_turn, as_of, bank_follows,
  full_rent_holds_in_freezes, base_holds_in_freezes, is_answerable, last_full_rent,
  last_month_ruled, needs_later_allowance, overcharge_in, rows_follow, rulings_fit_history,
  rulings_follow,
}
import ./bank
import ./calendar { month_number }
import ./claims { Owed }
import ./history { History, Tenancy, is_renewed_in }
import ./missing_years
import ./money { Money, max_claim }
import ./monthly { Replay, Row }
import ./outlook { Outlook }
import ./proofs/base_rents { have_bases_alone, is_replay_through, rents_through }
import ./rents { Rents, Ruling, drawn_from, is_chain }
import ./rules { ClaimRules, Rules }
import ./surcharges

// What one tenancy was overcharged in all.
pub data Refund { tenant: Text, from: YearMonth, amount: Money }

// All of this is as of the month that was asked about, except that `rulings` also covers the
// notices and leases that are still to take effect.
pub data Ledger is Json {
  months: List<Row>,
  rulings: List<Ruling>,
  bank: List<bank.Entry>,
  surcharges: List<surcharges.Account>,
  refunds: List<Refund>,
  overcharge: Money,
  owed: Owed? = none,  // Only if the rules have `claims`, or there's a complaint or a repayment.
  next: Outlook,
}

pub type Unanswerable = before_start(YearMonth) | no_allowance(Int) | claim_too_large

pub Unanswerable is Shown {
  fn text(self) -> Text {
    match self {
      :before_start(start) => "the history doesn't begin until {start}"
      :no_allowance(year) => "the rules give no allowance for {year} (write 0 if there was none)"
      :claim_too_large => "a claim, or the total owed, comes to more than {max_claim}"
    }
  }
}

// Works out the rent from the first tenancy's first month through the month of `today`.
pub fn replay(rules: Rules, history: History, today: Date) -> Ledger {
  // A history that passes its check is replayed unless it begins later, or an allowance that it
  // needs is missing, or a claim is too large.
  claim (succeeds or fails Unanswerable.claim_too_large)
    == (history.check() succeeds
      and is_answerable(rules, history, history.first_tenancy(), today)
      and rents_through(rules, history, history.first_tenancy(), last_month_ruled(history, today))
        is some(whole)
      and not needs_later_allowance(whole.rulings, rules, today))
  claim if fails Unanswerable.no_allowance(year) {
    audit.is_first_missing(year, rules, history.first_tenancy())
  }

  claim if fails Unanswerable.claim_too_large { claims.are_asked_for(rules, history) }

  // No rent is shown as too high if an allowance that's still to come could have paid for it.
  claim if succeeds { not needs_later_allowance(result.rulings, rules, today) }

  // A sitting tenant never gets a new lease, and so never a vacancy increase.
  claim if succeeds {
    every month: YearMonth { not is_renewed_in(month, history.tenancies) }
  }

  // No improvement or fault is counted twice.
  claim if succeeds { history.lists_each_once() }

  // Every cent that's charged above a month's lawful rent is counted as an overcharge.
  claim if succeeds {
    result.overcharge == result.months.sum(row => max(row.charged - row.lawful, 0))
  }

  // Each row has its month's tenant, whose lawful rent is the base and the surcharges, less any
  // reduction.
  claim if succeeds {
    every row in result.months {
      row.is_let_as_in(history) and row.overcharge == max(row.charged - row.lawful, 0)
    }
  }

  // Each tenancy is owed the overcharges of its own months, and no cent is owed twice or to nobody.
  claim if succeeds {
    are_refunds(result.refunds, history, result.months)
      and result.refunds.sum(refund => refund.amount) == result.overcharge
  }

  // Each tenancy's claim counts each cent of its own overcharges and repayments once.
  claim if succeeds {
    match result.owed {
      some(owed) => claims.are_asked_for(rules, history)
        and audit.are_claims(owed, rules.claims else ClaimRules {}, history, result.months, today)
      none => not claims.are_asked_for(rules, history)
    }
  }

  // Every month has a row.
  claim if succeeds {
    result.months.map(row => row.month)
      == calendar.months(history.first_tenancy().from, today.year_month())
  }

  // A month's base is the last rent that was ruled lawful as of that month. Its charge is the one
  // that the history lists, or else the rent last asked for as of that month, and the surcharges.
  // What it shows as banked is what's saved of every year's allowance.
  claim if succeeds {
    are_in_order(result.rulings)
      and rows_follow(result.months, rules, history, history.first_tenancy(), result.rulings)
  }

  // The bank has each allowance from the month that its year begins, until it's used or lost.
  claim if succeeds {
    spec now = month_number(today.year_month())
    bank_follows(result.bank, now, rules, history.first_tenancy(), as_of(result.rulings, now))
  }

  // Each notice and later lease is ruled on once, however far off it is. It's void for a lapse, a
  // freeze or short notice exactly when the history makes it so.
  claim if succeeds {
    are_all_ruled(result.rulings, history, history.first_tenancy(), Int.max_value())
      and rulings_fit_history(result.rulings, rules, history)
  }

  // A month's notices are ruled on in the order that they were served, and each is replaced exactly
  // when it hasn't lapsed and a later one binds the tenant in time.
  claim if succeeds {
    are_ruled_in_turn(result.rulings, rules, history, Int.max_value())
  }

  // An invalid increase never becomes the base for a later one.
  claim if succeeds { is_chain(history.first_tenancy().rent, result.rulings) }

  // Every lawful increase is paid for, and no year's allowance pays for more than it's worth.
  claim if succeeds {
    (every ruling in result.rulings { ruling.is_paid_for(rules) }) and every year: Int {
      drawn_from(result.rulings, year) <= (rules.allowance(year) else 0)
    }
  }

  // No draw is on a year that hasn't begun, has expired or was lost, or is above the cap. A rise is
  // void for the wait or for its size exactly when the earlier rulings make it so.
  claim if succeeds {
    rulings_follow(result.rulings, rules, history.first_tenancy())
  }

  // What the months collect is what the improvements are credited with, and none gets too much.
  claim if succeeds {
    result.months.sum(row => row.surcharge) == result.surcharges.sum(account => account.collected)
      and is_permutation(
        result.surcharges.map(account => account.improvement),
        history.improvements,
      )
      and every account in result.surcharges { account.collected <= account.improvement.total }
  }

  // A surcharge never grows past its approved installment, starts early or goes over the cap.
  claim if succeeds {
    every row in result.months { row.has_approved_surcharge(rules, history.improvements) }
  }

  // Today's month leaves out no surcharge that's due, which would make it look like an overcharge.
  claim if succeeds and result.months.last() is some(last) {
    audit.is_collected_in_full(last, result.surcharges, rules)
      and audit.end_only_at_vacancies(result.surcharges, month_number(last.month), rules, history)
  }

  // The base rents are those of a replay without surcharges, as proofs/independence.stet needs.
  claim if succeeds {
    spec first = history.first_tenancy()
    spec now = month_number(today.year_month())
    spec last = last_month_ruled(history, today)
    have_bases_alone(result.months, rules, history, first)
      and rents_through(rules, history, first, now)?.apartment.bank.entries == result.bank
      and rents_through(rules, history, first, last)?.rulings == result.rulings
  }

  // The base never goes up in a freeze.
  claim if succeeds { base_holds_in_freezes(result.months, rules, history) }

  // Nor does the rent before reductions, even if the freeze spans a vacancy or begins the history.
  claim if succeeds {
    full_rent_holds_in_freezes(result.months, rules, history, history.first_tenancy())
  }

  // What comes off a tenant's month is its faults' reductions, up to the base rent, and no more.
  claim if succeeds {
    every row in result.months { audit.is_reduced(row, rules, history) }
  }

  // There's room for the next increase in its month.
  claim if succeeds { result.next.is_open(rules, history, today) }

  // It comes after every lawful notice that's been served. If it's by a notice, the month's other
  // notices are all void, and none that binds is still to be served in time.
  claim if succeeds {
    audit.respects_notices(result.next, today, rules, history, result.rulings)
  }

  // Its limit is, to the cent, the one that a ruling in that month would apply. It's called a floor
  // exactly when an unknown allowance could raise it.
  claim if succeeds and result.next.month_number() is some(now) {
    audit.next_follows(
      result.next,
      today,
      rules,
      history,
      history.first_tenancy(),
      as_of(result.rulings, now),
    )
  }

  history.check()
  first = history.first_tenancy()
  this_month = today.year_month()
  if this_month < first.from { fail Unanswerable.before_start(first.from) }
  last_month = max(this_month, history.last_demand() else this_month)
  missing_years.check_years_reached(rules, first, last_month, today)

  (state, months) = replay_months(rules, history, first, this_month)
  rulings = rule_on_later_months(state, rules, history, this_month, last_month)
  missing_years.check_years_to_come(rulings, rules, today)
  next = outlook.after(state, rulings, rules, history, today)
  owed = if claims.are_asked_for(rules, history) {
    claims.owed(rules.claims else ClaimRules {}, history, months, today)
  } else {
    none
  }

  Ledger {
    months,
    rulings,
    bank: state.rents.apartment.bank.entries,
    surcharges: state.surcharges.accounts,
    refunds: refunds(history, months),
    overcharge: months.sum(row => row.overcharge),
    owed,
    next,
  }
}

// A row for each month from the first through `last`, and the state that they leave.
fn replay_months(
  rules: Rules,
  history: History,
  first: Tenancy,
  last: YearMonth,
) -> (Replay, List<Row>) {
  proved require history.is_consistent() and first.from <= last
  proved require every tenancy in history.tenancies { first.from <= tenancy.from }

  spec reached = result.0
  spec rows = result.1
  claim reached.rents.first == first
  claim is_ruled_through(reached.rents, month_number(last), rules, history)
  claim are_rows_through(rows, reached, month_number(last), rules, history)
  claim rows.map(row => row.month) == calendar.months(first.from, last)

  var state = Replay.new(first, history.improvements), months = List<Row>()
  for at, month in calendar.months(first.from, last) {
    spec done = month_number(first.from) + at - 1

    invariant state.rents.first == first and is_ruled_through(state.rents, done, rules, history)
    invariant are_rows_through(months, state, done, rules, history)

    prove month_number(month) == done + 1
    months.push(state.advance(rules, history, month))
  }

  (state, months)
}

// All the rulings: those of a replay that has reached the month `now`, and then those on the later
// notices and leases, of which none is after `last`.
fn rule_on_later_months(
  state: Replay,
  rules: Rules,
  history: History,
  now: YearMonth,
  last: YearMonth,
) -> List<Ruling> {
  spec first = state.rents.first
  proved require history.is_consistent() and first.from <= now <= last
  proved require is_ruled_through(state.rents, month_number(now), rules, history)
  proved require every notice in history.notices { notice.effective <= last }
  proved require every tenancy in history.tenancies { tenancy.from <= last }

  claim rents_through(rules, history, first, month_number(last)) is some(whole)
    and whole.rulings == result
    and whole.first == first
    and is_ruled_through(whole, month_number(last), rules, history)
  claim are_ruled_in_turn(result, rules, history, Int.max_value())
  claim have_same_start(result, state.rents.rulings, month_number(now))
  claim agree_with_each_month(result, rules, history, first)

  var later = copy state
  for at, month in calendar.months(now, last)[1..] {
    invariant later.rents.first == first
    invariant is_ruled_through(later.rents, month_number(now) + at, rules, history)
    invariant have_same_start(later.rents.rulings, state.rents.rulings, month_number(now))

    prove month_number(month) == month_number(now) + at + 1
    _ = later.advance(rules, history, month)
  }

  proof no_notice_is_left(later.rents.rulings, rules, history, month_number(last))
  proof each_month_agrees(later.rents, month_number(last), rules, history)
  later.rents.rulings
}

fn refunds(history: History, months: [Row]) -> List<Refund> {
  proved require history.is_consistent()
  proved require every row in months {
    row.overcharge >= 0
      and (row.overcharge == 0 or any tenancy in history.tenancies { tenancy.covers(row.month) })
  }

  claim are_refunds(result, history, months)
  claim result.sum(refund => refund.amount) == months.sum(row => row.overcharge)

  in_order = history.by_move_in()
  owed = in_order.map(tenancy => Refund {
    tenant: tenancy.tenant,
    from: tenancy.from,
    amount: months.sum(row => if tenancy.covers(row.month) { row.overcharge } else { 0 }),
  })

  prove every at, refund in owed {
    refund.amount == overcharge_in(in_order[at], months) and refund.amount >= 0
  }

  prove owed.sum(refund => refund.amount) == in_order.sum(tenancy => overcharge_in(tenancy, months))
  prove in_order.sum(tenancy => overcharge_in(tenancy, months))
    == history.tenancies.sum(tenancy => overcharge_in(tenancy, months))
  proof overcharges_add_up(history.tenancies, months)

  owed.filter(refund => refund.amount > 0)
}
