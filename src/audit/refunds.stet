// What each tenancy was overcharged.
part of audit

pub spec fn overcharge_in(tenancy: Tenancy, months: [Row]) -> Money {
  months.sum(row => if tenancy.covers(row.month) { row.overcharge } else { 0 })
}

spec fn is_refund_for(refund: Refund, tenancy: Tenancy, months: [Row]) -> Bool {
  refund.tenant == tenancy.tenant
    and refund.from == tenancy.from
    and refund.amount == overcharge_in(tenancy, months)
}

// There's a refund for each tenancy that was overcharged, and for no other.
pub spec fn are_refunds(refunds: [Refund], history: History, months: [Row]) -> Bool {
  (every refund in refunds {
    refund.amount > 0
      and any tenancy in history.tenancies { is_refund_for(refund, tenancy, months) }
  })
    and every tenancy in history.tenancies {
      overcharge_in(tenancy, months) == 0
        or any refund in refunds { is_refund_for(refund, tenancy, months) }
    }
}
