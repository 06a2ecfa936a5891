// `rents_through` replays the base rents alone, with no surcharges, reductions or charges. Only
// proofs use it, to speak of the rulings and the bank in any month. `ledger.replay` claims to agree
// with it, and the claims on the next increase and on missing allowances rest on it.
import time { YearMonth }
import ../audit
import ../calendar { month_number }
import ../history { History, Tenancy }
import ../monthly { Row }
import ../rents { Rents }
import ../rules { Rules }

// Only proofs call this, since a claim can't call a method that edits. To them, it's none if it
// would panic.
pub fn rents_after(before: Rents, rules: Rules, history: History, month: YearMonth) -> Rents? {
  var after = copy before
  is_frozen = history.is_frozen(month, rules.repair_days)
  after.advance(rules, month, history.tenancy_in(month), history.notices_for(month), is_frozen)
  after
}

// The Rents at the end of the month with this number.
pub spec fn rents_through(rules: Rules, history: History, first: Tenancy, last: Int) -> Rents? {
  opaque

  decreases last + 1

  if last < month_number(first.from) { return Rents.new(first) }
  if last < 0 or last >= 120_000 { return none }
  month = YearMonth { year: last / 12, month: last % 12 + 1 }
  rents_after(try rents_through(rules, history, first, last - 1), rules, history, month)
}

pub spec fn have_bases_alone(
  months: [Row],
  rules: Rules,
  history: History,
  first: Tenancy,
) -> Bool {
  every row in months {
    rents_through(rules, history, first, month_number(row.month))?.apartment.base == row.base
  }
}

// What's known of the Rents of a replay that has reached the month with this number.
pub spec fn is_replay_through(rents: Rents, last: Int, rules: Rules, history: History) -> Bool {
  rents_through(rules, history, rents.first, last) == rents
    and rents.is_sound(rules, last)
    and audit.are_all_ruled(rents.rulings, history, rents.first, last)
}

// A longer replay has the same rulings as of an earlier month.
pub proof fn rulings_stay(
  rules: Rules,
  history: History,
  first: Tenancy,
  earlier: Int,
  later: Int,
) {
  require month_number(first.from) <= earlier <= later
  decreases later

  claim if rents_through(rules, history, first, earlier) is some(a)
      and rents_through(rules, history, first, later) is some(b) {
    audit.as_of(b.rulings, earlier) == audit.as_of(a.rulings, earlier)
  }

  if earlier < later { rulings_stay(rules, history, first, earlier, later - 1) }
}

pub spec fn have_same_rents_and_faults(a: History, b: History) -> Bool {
  a.tenancies == b.tenancies
    and a.notices == b.notices
    and a.violations.size == b.violations.size
    and every at, fault in a.violations {
      fault.cited == b.violations[at].cited and fault.repaired == b.violations[at].repaired
    }
}

// Nothing else in a history makes any difference to the base rents.
pub proof fn rents_agree(rules: Rules, a: History, b: History, first: Tenancy, last: Int) {
  require have_same_rents_and_faults(a, b)
  decreases last + 1

  about rents_through(rules, a, first, last), rents_through(rules, b, first, last)

  claim if rents_through(rules, a, first, last) is some(x)
      and rents_through(rules, b, first, last) is some(y) {
    identical(x, y)
  }

  if last >= month_number(first.from) { rents_agree(rules, a, b, first, last - 1) }
}
