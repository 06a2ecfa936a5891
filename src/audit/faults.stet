// What an unrepaired fault does: it freezes the rent, and may reduce it.
part of audit

pub spec fn before_reductions(row: Row) -> Money { row.base + row.surcharge }

// A frozen month's base is no higher than the month before's.
pub spec fn base_holds_in_freezes(months: [Row], rules: Rules, history: History) -> Bool {
  every at in 1..months.size {
    if history.is_frozen(months[at].month, rules.repair_days) {
      months[at].base <= months[at - 1].base
    }
  }
}

// The rent before reductions of the last month that had a tenant.
pub spec fn last_full_rent(first: Tenancy, months: [Row]) -> Money {
  last = months.last() else return first.rent
  if last.tenant is not none { return before_reductions(last) }
  last_full_rent(first, months[..months.size - 1])
}

// The rows say which months are frozen, and in those the rent before reductions is no higher than
// in the last month that had a tenant, or else than the first rent.
pub spec fn full_rent_holds_in_freezes(
  months: [Row],
  rules: Rules,
  history: History,
  first: Tenancy,
) -> Bool {
  every at, row in months {
    row.is_frozen == history.is_frozen(row.month, rules.repair_days)
      and (not row.is_frozen or before_reductions(row) <= last_full_rent(first, months[..at]))
  }
}

// The fault is overdue and unrepaired on the month's first day.
pub spec fn is_frozen_by(violation: Violation, month: YearMonth, repair_days: Int) -> Bool {
  violation.cited.day_number() + repair_days <= month.first_day().day_number()
    and not (violation.repaired is some(repaired) and repaired <= month.first_day())
}

// The reductions of all the faults that freeze a month.
pub spec fn ordered_off(month: YearMonth, repair_days: Int, violations: [Violation]) -> Money {
  violations.sum(fault => if is_frozen_by(fault, month, repair_days) { fault.reduction } else { 0 })
}

// A tenant's month has exactly its own faults' reductions, up to the base rent.
pub spec fn is_reduced(row: Row, rules: Rules, history: History) -> Bool {
  if row.tenant is none { return row.reduction is none }
  ordered = min(ordered_off(row.month, rules.repair_days, history.violations), row.base)
  row.reduction != 0 and (row.reduction else 0) == ordered
}
