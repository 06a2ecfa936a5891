// Proves that a surcharge never compounds into the base rent, and that no reduction changes it.
//
// `ledger.replay` claims to agree with `rents_through`, a replay that collects no surcharge, and
// that in turn is shown to ignore the history's improvements, charges and reductions.
import time { Date, YearMonth }
import ./audit
import ./calendar { month_number }
import ./history { History, Tenancy }
import ./ledger { Ledger }
import ./monthly { Row }
import ./rents { Rents }
import ./rules { Rules }

// Whatever the improvements, the charges and the faults' reductions are, every base rent, ruling
// and allowance is the same.
pub proof fn surcharges_and_reductions_never_affect_the_base(
  rules: Rules,
  a: History,
  b: History,
  today: Date,
) {
  require have_same_rents_and_faults(a, b)

  claim if ledger.replay(rules, a, today) returns x and ledger.replay(rules, b, today) returns y {
    x.months.map(row => row.base) == y.months.map(row => row.base)
      and x.rulings == y.rulings
      and x.bank == y.bank
  }

  // Both have the same months, so their bases can be compared row by row.
  if ledger.replay(rules, a, today) returns x and ledger.replay(rules, b, today) returns y {
    prove x.months.map(row => row.month) == y.months.map(row => row.month)
    prove every at, row in x.months { row.month == y.months[at].month }
    prove every at, row in x.months { row.base == y.months[at].base }
  }
}

spec fn have_same_rents_and_faults(a: History, b: History) -> Bool {
  a.tenancies == b.tenancies
    and a.notices == b.notices
    and a.violations.size == b.violations.size
    and every at, fault in a.violations {
      fault.cited == b.violations[at].cited and fault.repaired == b.violations[at].repaired
    }
}

// Only proofs call this, since a claim can't call a method that edits. To them, it's none if it
// would panic.
pub fn rents_after(before: Rents, rules: Rules, history: History, month: YearMonth) -> Rents? {
  var after = copy before
  is_frozen = history.is_frozen(month, rules.repair_days)
  after.advance(rules, month, history.tenancy_in(month), history.notices_for(month), is_frozen)
  after
}

// The Rents at the end of the month with this number.
pub spec fn rents_through(rules: Rules, history: History, first: Tenancy, last: Int) -> Rents? {
  opaque

  decreases last + 1

  if last < month_number(first.from) { return Rents.new(first) }
  if last < 0 or last >= 120_000 { return none }
  month = YearMonth { year: last / 12, month: last % 12 + 1 }
  rents_after(try rents_through(rules, history, first, last - 1), rules, history, month)
}

pub spec fn have_bases_alone(
  months: [Row],
  rules: Rules,
  history: History,
  first: Tenancy,
) -> Bool {
  every row in months {
    rents_through(rules, history, first, month_number(row.month))?.apartment.base == row.base
  }
}

// What's known of the Rents of a replay that has reached the month with this number.
pub spec fn is_replay_through(rents: Rents, last: Int, rules: Rules, history: History) -> Bool {
  rents_through(rules, history, rents.first, last) == rents
    and rents.is_sound(rules, last)
    and audit.are_all_ruled(rents.rulings, history, rents.first, last)
}

// A longer replay has the same rulings as of an earlier month.
pub proof fn rulings_stay(
  rules: Rules,
  history: History,
  first: Tenancy,
  earlier: Int,
  later: Int,
) {
  require month_number(first.from) <= earlier <= later
  decreases later

  claim if rents_through(rules, history, first, earlier) is some(a)
      and rents_through(rules, history, first, later) is some(b) {
    audit.as_of(b.rulings, earlier) == audit.as_of(a.rulings, earlier)
  }

  if earlier < later { rulings_stay(rules, history, first, earlier, later - 1) }
}

proof fn rents_agree(rules: Rules, a: History, b: History, first: Tenancy, last: Int) {
  require have_same_rents_and_faults(a, b)
  decreases last + 1

  about rents_through(rules, a, first, last), rents_through(rules, b, first, last)

  claim if rents_through(rules, a, first, last) is some(x)
      and rents_through(rules, b, first, last) is some(y) {
    identical(x, y)
  }

  if last >= month_number(first.from) { rents_agree(rules, a, b, first, last - 1) }
}
