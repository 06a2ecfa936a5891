// When a surcharge is due in full, and when it may end early.
part of audit

// Unless a freeze or the cap holds it back, a tenant's month has the whole installment of each
// improvement that has begun and hasn't ended. `accounts` are as of the row's month.
pub spec fn is_collected_in_full(row: Row, accounts: [Account], rules: Rules) -> Bool {
  if row.tenant is none { return true }
  is_at_cap = rules.max_surcharge is some(cap)
    and (row.surcharge.units + 1) * 10_000 > row.base.units * cap.units
  row.surcharge == accounts.sum(account => account.latest)
    and (row.is_frozen or is_at_cap or every account in accounts { account.is_paid_up(row.month) })
}

// A surcharge ends early only if the vacancy rules say so, and a tenant has moved in since it
// began.
pub spec fn end_only_at_vacancies(
  accounts: [Account],
  now: Int,
  rules: Rules,
  history: History,
) -> Bool {
  every account in accounts {
    if account.is_written_off {
      not rules.vacancy.keeps_surcharges and any tenancy in history.tenancies {
        account.improvement.from < tenancy.from and month_number(tenancy.from) <= now
      }
    }
  }
}
