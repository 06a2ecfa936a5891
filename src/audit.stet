// What a ledger has to say, in terms that an adviser could check from its rulings alone. The claims
// on `ledger.replay` use these terms. Keep them apart from the code that they judge.
import ./calendar { month_number }
import ./history { History, Tenancy }
import ./money { Money, Rent }
import ./rents { Ruling }
import ./replay { Row }

// The rulings that have taken effect by the month with this number.
pub spec fn as_of(rulings: [Ruling], month: Int) -> [Ruling] {
  rulings.filter(ruling => month_number(ruling.month) <= month)
}

// They're in the order of their months, and a lease is the first in its month.
pub spec fn are_in_order(rulings: [Ruling]) -> Bool {
  every at in 1..rulings.size {
    rulings[at - 1].month < rulings[at].month
      or (rulings[at - 1].month == rulings[at].month and rulings[at].demand is :notice)
  }
}

pub spec fn last_lawful_rent(first: Tenancy, rulings: [Ruling]) -> Rent {
  last = rulings.last() else return first.rent
  if last.verdict is :lawful(_) { return last.asked }
  last_lawful_rent(first, rulings[..rulings.size - 1])
}

// A notice that wasn't served on its month's tenant has asked nobody for anything.
pub spec fn last_asked_rent(first: Tenancy, rulings: [Ruling]) -> Rent {
  last = rulings.last() else return first.rent
  if last.verdict is not :void(:no_tenant) { return last.asked }
  last_asked_rent(first, rulings[..rulings.size - 1])
}

// A tenant is charged what the history lists, or else the rent last asked for and the surcharges.
pub spec fn is_charged(row: Row, history: History, asked: Rent) -> Bool {
  charges = history.charges.filter(charge => charge.from <= row.month <= charge.through)
  if row.tenant is none { return row.charged == 0 }
  if charges.is_empty() { return row.charged == asked + row.surcharge }
  every charge in charges { row.charged == charge.amount }
}

// The row follows from the rulings that have taken effect by its month.
pub spec fn row_follows(row: Row, history: History, first: Tenancy, rulings: [Ruling]) -> Bool {
  row.base == last_lawful_rent(first, rulings)
    and is_charged(row, history, last_asked_rent(first, rulings))
}

pub spec fn rows_follow(rows: [Row], history: History, first: Tenancy, rulings: [Ruling]) -> Bool {
  every row in rows {
    row_follows(row, history, first, as_of(rulings, month_number(row.month)))
  }
}
