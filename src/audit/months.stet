// What a month's row shows as its base, its charge and what's banked.
part of audit

// A tenant is charged what the history lists, or else the rent last asked for and the surcharges.
pub spec fn is_charged(row: Row, history: History, asked: Rent) -> Bool {
  if row.tenant is none { return row.charged == 0 }
  is_listed = any charge in history.charges { charge.from <= row.month <= charge.through }
  (is_listed or row.charged == asked + row.surcharge) and every charge in history.charges {
    if charge.from <= row.month <= charge.through { row.charged == charge.amount }
  }
}

// The row follows from the rulings that have taken effect by its month.
pub spec fn row_follows(
  row: Row,
  rules: Rules,
  history: History,
  first: Tenancy,
  rulings: [Ruling],
) -> Bool {
  row.base == last_lawful_rent(first, rulings)
    and row.banked == all_saved(month_number(row.month), rules, first, rulings)
    and is_charged(row, history, last_asked_rent(first, rulings))
}

pub spec fn rows_follow(
  rows: [Row],
  rules: Rules,
  history: History,
  first: Tenancy,
  rulings: [Ruling],
) -> Bool {
  every row in rows {
    row_follows(row, rules, history, first, as_of(rulings, month_number(row.month)))
  }
}
