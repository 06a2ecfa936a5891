// What each tenancy can claim, after interest, penalties, expiry and repayments.
part of audit

pub spec fn repaid_by(today: Date, tenancy: Tenancy) -> Money {
  tenancy.repayments.sum(repayment => if repayment.paid <= today { repayment.amount } else { 0 })
}

// Each cent is counted once. What's owed is the listed months and the rest of the penalty, and
// there's no credit beside a debt.
pub spec fn is_balanced(stated: Claim) -> Bool {
  principal = stated.unpaid.sum(unpaid => unpaid.overcharge)
  interest = stated.unpaid.sum(unpaid => unpaid.interest)
  stated.overcharge + stated.interest + stated.penalty + stated.credit
      == stated.expired + stated.repaid + stated.owed
    and stated.expired >= 0
    and stated.credit >= 0
    and (every unpaid in stated.unpaid { unpaid.overcharge > 0 and unpaid.interest >= 0 })
    and principal + stated.expired <= stated.overcharge
    and interest <= stated.interest
    and 0 <= stated.owed - principal - interest <= stated.penalty
    and (stated.credit == 0 or (stated.owed == 0 and stated.expired == 0))
}

// The complaint, if it has been filed.
pub spec fn complaint_by(today: Date, tenancy: Tenancy) -> Complaint? {
  if tenancy.complaint is some(complaint) and complaint.filed <= today { complaint } else { none }
}

// The number of the oldest month that can still be claimed for.
pub spec fn reach(rules: ClaimRules, complaint: Complaint?, now: YearMonth) -> Int {
  look_back = rules.look_back_months else return 0
  month_number(complaint?.filed.year_month() else now) - look_back
}

// No month is claimed for after it has expired, and no more has expired than the older months were
// overcharged.
pub spec fn is_within_reach(stated: Claim, tenancy: Tenancy, oldest: Int, months: [Row]) -> Bool {
  (every unpaid in stated.unpaid { month_number(unpaid.month) >= oldest })
    and stated.expired <= overcharge_before(oldest, tenancy, months)
}

pub spec fn overcharge_before(end: Int, tenancy: Tenancy, months: [Row]) -> Money {
  months.sum(row => if tenancy.covers(row.month) and month_number(row.month) < end {
    row.overcharge
  } else {
    0
  })
}

// It's the last day on which a complaint would reach every month that's listed.
pub spec fn has_day_to_file(stated: Claim, rules: ClaimRules, complaint: Complaint?) -> Bool {
  if complaint is none
      and rules.look_back_months is some(look_back)
      and stated.unpaid.first() is some(oldest) {
    last = month_number(oldest.month) + look_back
    (every unpaid in stated.unpaid { oldest.month <= unpaid.month }) and match stated.file_by {
      some(day) => month_number(day.year_month()) == last and day == day.year_month().last_day()
      none => last >= 120_000
    }
  } else {
    stated.file_by is none
  }
}

pub spec fn is_claim_for(
  stated: Claim,
  tenancy: Tenancy,
  rules: ClaimRules,
  months: [Row],
  today: Date,
) -> Bool {
  opaque

  complaint = complaint_by(today, tenancy)
  stated.tenant == tenancy.tenant
    and stated.from == tenancy.from
    and stated.overcharge == overcharge_in(tenancy, months)
    and stated.repaid == repaid_by(today, tenancy)
    and is_within_reach(stated, tenancy, reach(rules, complaint, today.year_month()), months)
    and has_day_to_file(stated, rules, complaint)
    and (complaint?.is_willful == true or stated.penalty == 0)
    and stated.penalty.units * 10_000 <= stated.overcharge.units * rules.penalty.units
}

pub spec fn has_claim(tenancy: Tenancy, months: [Row], today: Date) -> Bool {
  overcharge_in(tenancy, months) > 0 or repaid_by(today, tenancy) > 0
}

// There's one claim for each of these tenancies that has an overcharge or something repaid.
pub spec fn are_claims_for(
  claims: [Claim],
  tenancies: [Tenancy],
  rules: ClaimRules,
  months: [Row],
  today: Date,
) -> Bool {
  claimants = tenancies.filter(tenancy => has_claim(tenancy, months, today))
  claims.size == claimants.size and every at, stated in claims {
    is_balanced(stated) and is_claim_for(stated, claimants[at], rules, months, today)
  }
}

// The claims are in order of move-in, and no credit reduces their total.
pub spec fn are_claims(
  owed: Owed,
  rules: ClaimRules,
  history: History,
  months: [Row],
  today: Date,
) -> Bool {
  opaque

  in_order = history.by_move_in()
  are_claims_for(owed.claims, in_order, rules, months, today)
    and owed.total == owed.claims.sum(stated => stated.owed)
}
