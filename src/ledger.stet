// `ledger.replay` turns rules and a history into a Ledger. Its claims are the library's promises,
// which promises.stet spells out.
part proofs/ledger

import json { Json }
import time { Date, YearMonth }
import ./audit {
  are_refunds, are_ruled_in_turn, as_of, base_holds_in_freezes, full_rent_holds_in_freezes,
  last_full_rent, overcharge_in, rows_follow, rulings_fit_history,
}
import ./bank
import ./calendar { month_number }
import ./claims { Owed }
import ./history { History, Tenancy }
import ./missing_years
import ./money { Money, max_claim }
import ./monthly { Replay, Row }
import ./outlook { Outlook }
import ./promises
import ./proofs/base_rents { have_bases_alone, is_replay_through, rents_through }
import ./rents { Rents, Ruling }
import ./rules { ClaimRules, Rules }
import ./surcharges

// What one tenancy was overcharged in all.
pub data Refund { tenant: Text, from: YearMonth, amount: Money }

// All of this is as of the month that was asked about, except that `rulings` also covers the
// notices and leases that are still to take effect.
pub data Ledger is Json {
  months: List<Row>,
  rulings: List<Ruling>,
  bank: List<bank.Entry>,
  surcharges: List<surcharges.Account>,
  refunds: List<Refund>,
  overcharge: Money,
  owed: Owed? = none,  // Only if the rules have `claims`, or there's a complaint or a repayment.
  next: Outlook,
}

pub type Unanswerable = before_start(YearMonth) | no_allowance(Int) | claim_too_large

pub Unanswerable is Shown {
  fn text(self) -> Text {
    match self {
      :before_start(start) => "the history doesn't begin until {start}"
      :no_allowance(year) => "the rules give no allowance for {year} (write 0 if there was none)"
      :claim_too_large => "a claim, or the total owed, comes to more than {max_claim}"
    }
  }
}

// Works out the rent from the first tenancy's first month through the month of `today`.
pub fn replay(rules: Rules, history: History, today: Date) -> Ledger {
  spec earliest = history.first_tenancy()

  // A history that passes its check is replayed unless it begins later, or an allowance that it
  // needs is missing, or a claim is too large.
  claim (succeeds or fails Unanswerable.claim_too_large)
    == (history.check() succeeds and promises.can_report(rules, history, earliest, today))
  claim if fails Unanswerable.no_allowance(year) { audit.is_first_missing(year, rules, earliest) }
  claim if fails Unanswerable.claim_too_large { claims.are_asked_for(rules, history) }

  // What's promised of every ledger, by subject.
  claim if succeeds { promises.on_history(history) }
  claim if succeeds { promises.on_rulings(result, rules, history, earliest, today) }
  claim if succeeds { promises.on_bank(result, rules, earliest, today) }
  claim if succeeds { promises.on_months(result, rules, history, earliest, today) }
  claim if succeeds { promises.on_surcharges(result, rules, history) }
  claim if succeeds {
    promises.on_base_rents(result, rules, history, earliest, today)
  }

  claim if succeeds { promises.on_faults(result, rules, history, earliest) }
  claim if succeeds { promises.on_overcharges(result, history) }
  claim if succeeds { promises.on_claims(result, rules, history, today) }
  claim if succeeds {
    promises.on_next_increase(result, rules, history, earliest, today)
  }

  history.check()
  first = history.first_tenancy()
  this_month = today.year_month()
  if this_month < first.from { fail Unanswerable.before_start(first.from) }
  last_month = max(this_month, history.last_demand() else this_month)
  missing_years.check_years_reached(rules, first, last_month, today)

  (state, months) = replay_months(rules, history, first, this_month)
  rulings = rule_on_later_months(state, rules, history, this_month, last_month)
  missing_years.check_years_to_come(rulings, rules, today)
  next = outlook.after(state, rulings, rules, history, today)
  owed = if claims.are_asked_for(rules, history) {
    claims.owed(rules.claims else ClaimRules {}, history, months, today)
  } else {
    none
  }

  Ledger {
    months,
    rulings,
    bank: state.rents.apartment.bank.entries,
    surcharges: state.surcharges.accounts,
    refunds: refunds(history, months),
    overcharge: months.sum(row => row.overcharge),
    owed,
    next,
  }
}

// A row for each month from the first through `last`, and the state that they leave.
fn replay_months(
  rules: Rules,
  history: History,
  first: Tenancy,
  last: YearMonth,
) -> (Replay, List<Row>) {
  proved require history.is_consistent() and first.from <= last
  proved require every tenancy in history.tenancies { first.from <= tenancy.from }

  spec reached = result.0
  spec rows = result.1
  claim reached.rents.first == first
  claim is_ruled_through(reached.rents, month_number(last), rules, history)
  claim are_rows_through(rows, reached, month_number(last), rules, history)
  claim rows.map(row => row.month) == calendar.months(first.from, last)

  var state = Replay.new(first, history.improvements), months = List<Row>()
  for at, month in calendar.months(first.from, last) {
    spec done = month_number(first.from) + at - 1

    invariant state.rents.first == first and is_ruled_through(state.rents, done, rules, history)
    invariant are_rows_through(months, state, done, rules, history)

    prove month_number(month) == done + 1
    months.push(state.advance(rules, history, month))
  }

  (state, months)
}

// All the rulings: those of a replay that has reached the month `now`, and then those on the later
// notices and leases, of which none is after `last`.
fn rule_on_later_months(
  state: Replay,
  rules: Rules,
  history: History,
  now: YearMonth,
  last: YearMonth,
) -> List<Ruling> {
  spec first = state.rents.first
  proved require history.is_consistent() and first.from <= now <= last
  proved require is_ruled_through(state.rents, month_number(now), rules, history)
  proved require every notice in history.notices { notice.effective <= last }
  proved require every tenancy in history.tenancies { tenancy.from <= last }

  claim rents_through(rules, history, first, month_number(last)) is some(whole)
    and whole.rulings == result
    and whole.first == first
    and is_ruled_through(whole, month_number(last), rules, history)
  claim are_ruled_in_turn(result, rules, history, Int.max_value())
  claim have_same_start(result, state.rents.rulings, month_number(now))
  claim agree_with_each_month(result, rules, history, first)

  var later = copy state
  for at, month in calendar.months(now, last)[1..] {
    invariant is_ruled_through(later.rents, month_number(now) + at, rules, history)

    _ = later.advance(rules, history, month)
  }

  proof no_notice_is_left(later.rents.rulings, rules, history, month_number(last))
  proof each_month_agrees(later.rents, month_number(last), rules, history)
  later.rents.rulings
}

fn refunds(history: History, months: [Row]) -> List<Refund> {
  proved require history.is_consistent()
  proved require every row in months {
    row.overcharge >= 0
      and (row.overcharge == 0 or any tenancy in history.tenancies { tenancy.covers(row.month) })
  }

  claim are_refunds(result, history, months)
  claim result.sum(refund => refund.amount) == months.sum(row => row.overcharge)

  in_order = history.by_move_in()
  owed = in_order.map(tenancy => Refund {
    tenant: tenancy.tenant,
    from: tenancy.from,
    amount: months.sum(row => if tenancy.covers(row.month) { row.overcharge } else { 0 }),
  })

  prove every at, refund in owed {
    refund.amount == overcharge_in(in_order[at], months) and refund.amount >= 0
  }

  prove owed.sum(refund => refund.amount) == in_order.sum(tenancy => overcharge_in(tenancy, months))
  prove in_order.sum(tenancy => overcharge_in(tenancy, months))
    == history.tenancies.sum(tenancy => overcharge_in(tenancy, months))
  proof overcharges_add_up(history.tenancies, months)

  owed.filter(refund => refund.amount > 0)
}
