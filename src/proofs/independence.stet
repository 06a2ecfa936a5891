// Proves that a surcharge never compounds into the base rent, and that no reduction changes it.
//
// `ledger.replay` claims to agree with `rents_through`, a replay that collects no surcharge, and
// `rents_agree` shows that it ignores the history's improvements, charges and reductions.
import time { Date }
import ../history { History }
import ../ledger
import ../rules { Rules }
import ./base_rents { have_same_rents_and_faults }

// Whatever the improvements, the charges and the faults' reductions are, every base rent, ruling
// and allowance is the same.
pub proof fn surcharges_and_reductions_never_affect_the_base(
  rules: Rules,
  a: History,
  b: History,
  today: Date,
) {
  require have_same_rents_and_faults(a, b)

  claim if ledger.replay(rules, a, today) returns x and ledger.replay(rules, b, today) returns y {
    x.months.map(row => row.base) == y.months.map(row => row.base)
      and x.rulings == y.rulings
      and x.bank == y.bank
  }

  // Both have the same months, so their bases can be compared row by row.
  if ledger.replay(rules, a, today) returns x and ledger.replay(rules, b, today) returns y {
    prove x.months.map(row => row.month) == y.months.map(row => row.month)
    prove every at, row in x.months { row.month == y.months[at].month }
    prove every at, row in x.months { row.base == y.months[at].base }
  }
}
