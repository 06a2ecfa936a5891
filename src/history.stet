// What happened at one apartment. Each list may be in any order, except that notices served on the
// same day are taken as they're listed.
import json { Json }
import time { Date, YearMonth }
import ./audit
import ./calendar { month_number }
import ./money { Amount, Money, Rent, max_amount }

pub data Complaint is Json { filed: Date, is_willful: Bool = false }

// Money that the landlord has given back.
pub data Repayment is Json { paid: Date, amount: Amount }

// `through` is the last month of rent, and is none while the tenant is still there.
pub data Tenancy is Json {
  tenant: Text,
  from: YearMonth,
  through: YearMonth? = none,
  rent: Rent,
  complaint: Complaint? = none,
  repayments: List<Repayment> = [],
} where through is not some(last) or from <= last, "must not end before it begins"

pub fn Tenancy.covers(self, month: YearMonth) -> Bool {
  claim result == (@from <= month <= (@through else month))

  @from <= month and (@through is not some(last) or month <= last)
}

// `rent` is the new base rent that the landlord asks for, without any surcharge.
pub data Notice is Json { served: Date, effective: YearMonth, rent: Rent }

// A notice only binds a tenant who is there both in the month that it's served and when it takes
// effect.
pub fn Notice.binds(self, tenancy: Tenancy) -> Bool {
  tenancy.covers(@served.year_month()) and tenancy.covers(@effective)
}

// Work whose cost the landlord may recover, up to the approved `total`, from the month `from` on.
pub data Improvement is Json { work: Text, from: YearMonth, total: Amount, monthly: Rent }

// `reduction` is what the tribunal takes off the rent of each month that the fault freezes.
pub data Violation is Json {
  fault: Text,
  cited: Date,
  repaired: Date? = none,
  reduction: Amount = 0,
} where repaired is not some(day) or cited <= day, "must not be repaired before it's cited"

// Rent falls due on the first of the month, so that's the day that counts.
fn Violation.freezes(self, month: YearMonth, repair_days: Int) -> Bool {
  due = month.first_day()
  time.days_between(@cited, due) >= repair_days and (@repaired is not some(day) or day > due)
}

// The whole rent that was really charged in each of these months, surcharges included.
pub data Charge is Json { from: YearMonth, through: YearMonth, amount: Amount }
  where from <= through, "must not end before it begins"

pub data History is Json {
  tenancies: List<Tenancy>,
  notices: List<Notice> = [],
  improvements: List<Improvement> = [],
  violations: List<Violation> = [],
  charges: List<Charge> = [],
}

// The ways that a history can contradict itself.
pub type Flaw =
  | no_tenancy
  | tenancies_overlap(YearMonth)
  | notice_before_start(YearMonth)
  | surcharge_before_start(YearMonth)
  | improvements_too_costly
  | charges_overlap(YearMonth)
  | charge_without_tenant(YearMonth)
  | complaint_before_move_in(Date)
  | repayment_before_move_in(Date)
  | improvement_twice(Text, YearMonth)
  | violation_twice(Text, Date)
  | renewal(YearMonth)

pub Flaw is Shown {
  fn text(self) -> Text {
    match self {
      :no_tenancy => "the history has no tenancy"
      :tenancies_overlap(month) => "two tenancies cover {month}"
      :notice_before_start(month) => "the notice for {month} is before the first tenancy"
      :surcharge_before_start(month) => "the surcharge from {month} is before the first tenancy"
      :improvements_too_costly => "the improvements add up to more than {max_amount}"
      :charges_overlap(month) => "two charges cover {month}"
      :charge_without_tenant(month) => "there's a charge for {month}, but no tenant"
      :complaint_before_move_in(day) => "the complaint on {day} is before its tenancy begins"
      :repayment_before_move_in(day) => "the repayment on {day} is before its tenancy begins"
      :improvement_twice(work, from) => "the improvement \"{work}\" from {from} is listed twice"
      :violation_twice(fault, cited) => "the fault \"{fault}\" cited on {cited} is listed twice"
      :renewal(month) => "the tenancy from {month} is a renewal, so enter it as a notice"
    }
  }
}

pub fn History.tenancy_in(self, month: YearMonth) -> read Tenancy? {
  @tenancies.first_where(tenancy => tenancy.covers(month))
}

pub fn History.charge_in(self, month: YearMonth) -> Amount? {
  claim (result is none)
    == every charge in @charges { not (charge.from <= month <= charge.through) }
  claim if @is_consistent() {
    every charge in @charges {
      if charge.from <= month <= charge.through { result == charge.amount }
    }
  }

  @charges.first_where(charge => charge.from <= month <= charge.through)?.amount
}

// In the order that they were served.
pub fn History.notices_for(self, month: YearMonth) -> List<Notice> {
  claim every notice in result { notice.effective == month }
  claim is_permutation(result, @notices.filter(notice => notice.effective == month))
  claim result == audit.in_turn(month, self)
  claim every at in 1..result.size { result[at - 1].served <= result[at].served }

  @notices.filter(notice => notice.effective == month).sorted_by(notice => notice.served)
}

pub fn History.by_move_in(self) -> List<Tenancy> {
  claim is_permutation(result, @tenancies)
  claim every at in 1..result.size { result[at - 1].from <= result[at].from }

  @tenancies.sorted_by(tenancy => tenancy.from)
}

pub fn History.first_tenancy(self) -> read Tenancy fails Flaw {
  claim fails == @tenancies.is_empty()
  claim if succeeds {
    @tenancies.has(result) and every tenancy in @tenancies { result.from <= tenancy.from }
  }

  @tenancies.min_by(tenancy => tenancy.from) else fail Flaw.no_tenancy
}

pub fn History.is_frozen(self, month: YearMonth, repair_days: Int) -> Bool {
  claim result == any violation in @violations {
    violation.cited.day_number() + repair_days <= month.first_day().day_number()
      and not (violation.repaired is some(repaired) and repaired <= month.first_day())
  }

  @violations.any(violation => violation.freezes(month, repair_days))
}

// The reductions of the faults that freeze this month, which add up to at most its base rent.
pub fn History.reduction_in(self, month: YearMonth, repair_days: Int, base: Rent) -> Money {
  claim result == min(audit.ordered_off(month, repair_days, @violations), base)

  var total: Money = 0
  for violation in @violations {
    if violation.reduction > 0 and violation.freezes(month, repair_days) {
      total = min(total + violation.reduction, base)
    }
  }

  total
}

// Whether the history leaves this month and every later one frozen.
pub fn History.is_frozen_for_good(self, month: YearMonth, repair_days: Int) -> Bool {
  @violations.any(violation => violation.repaired is none and violation.freezes(month, repair_days))
}

// The last month in which a notice or a lease takes effect.
pub fn History.last_demand(self) -> YearMonth? {
  claim if result is some(last) {
    (any notice in @notices { notice.effective == last })
      or any tenancy in @tenancies { tenancy.from == last }
  }

  claim every notice in @notices { result is some(last) and notice.effective <= last }
  claim every tenancy in @tenancies { result is some(last) and tenancy.from <= last }

  (@notices.map(notice => notice.effective) + @tenancies.map(tenancy => tenancy.from)).max()
}

pub spec fn Tenancy.is_apart_from(self, other: Tenancy) -> Bool {
  not @covers(other.from) and not other.covers(@from)
}

pub spec fn Charge.is_apart_from(self, other: Charge) -> Bool {
  @through < other.from or other.through < @from
}

// No month has two tenants or two charges, and no notice is for a month before the first tenancy.
pub spec fn History.is_consistent(self) -> Bool {
  (every i in 0..@tenancies.size {
    every j in 0..i { @tenancies[i].is_apart_from(@tenancies[j]) }
  })
    and (every i in 0..@charges.size {
      every j in 0..i { @charges[i].is_apart_from(@charges[j]) }
    })
    and every notice in @notices {
      any tenancy in @tenancies { tenancy.from <= notice.effective }
    }
}

// A tenancy begins in this month, and one with the same name ended in the month before.
pub spec fn is_renewed_in(month: YearMonth, tenancies: [Tenancy]) -> Bool {
  any before in tenancies {
    any after in tenancies {
      before.tenant == after.tenant
        and after.from == month
        and before.through is some(last)
        and month_number(last) + 1 == month_number(month)
    }
  }
}

// An improvement is known by its work and first month, and a violation by its fault and citation.
pub spec fn History.lists_each_once(self) -> Bool {
  (every i in 0..@improvements.size {
    every j in 0..i {
      @improvements[i].work != @improvements[j].work
        or @improvements[i].from != @improvements[j].from
    }
  })
    and every i in 0..@violations.size {
      every j in 0..i {
        @violations[i].fault != @violations[j].fault or @violations[i].cited != @violations[j].cited
      }
    }
}

// Neither its complaint nor a repayment is before its first month.
pub spec fn Tenancy.has_possible_days(self) -> Bool {
  (@complaint is not some(complaint) or @from <= complaint.filed.year_month())
    and every repayment in @repayments { @from <= repayment.paid.year_month() }
}

// Refuses a history that contradicts itself, or has a renewal as a tenancy.
pub fn History.check(self) fails Flaw {
  claim if succeeds { @is_consistent() and not @tenancies.is_empty() }
  claim if succeeds {
    every tenancy in @tenancies { tenancy.has_possible_days() }
  }

  // A renewal is always refused, and nothing else is called one.
  claim if succeeds {
    every month: YearMonth { not is_renewed_in(month, @tenancies) }
  }

  claim if fails Flaw.renewal(month) { is_renewed_in(month, @tenancies) }

  // So is an item that's listed twice, and nothing else is called that.
  claim if succeeds { @lists_each_once() }
  claim if fails Flaw.improvement_twice(_, _) or fails Flaw.violation_twice(_, _) {
    not @lists_each_once()
  }

  start = @first_tenancy().from
  in_order = @by_move_in()

  // A user is only told of the first flaw, so this order is a rule, which NOTES.md gives.
  check_overlaps(in_order)
  check_notices(self, start)
  check_improvements(self, start)
  check_charges(self)
  check_complaints_and_repayments(in_order)
  check_repeats(self)
  check_renewals(in_order)

  prove every i in 0..in_order.size {
    every j in 0..i { in_order[i].is_apart_from(in_order[j]) }
  }
}

// Each tenancy ends before the later ones begin.
spec fn are_one_after_another(tenancies: [Tenancy]) -> Bool {
  every i in 0..tenancies.size {
    every j in 0..i {
      tenancies[j].through is some(last) and last < tenancies[i].from
    }
  }
}

fn check_overlaps(in_order: [Tenancy]) {
  proved require every at in 1..in_order.size { in_order[at - 1].from <= in_order[at].from }

  claim succeeds or fails Flaw.tenancies_overlap(_)
  claim if succeeds { are_one_after_another(in_order) }

  for at in 1..in_order.size {
    month = in_order[at].from
    if in_order[at - 1].covers(month) { fail Flaw.tenancies_overlap(month) }
  }
}

fn check_notices(history: History, start: YearMonth) {
  claim succeeds or fails Flaw.notice_before_start(_)
  claim succeeds == every notice in history.notices { start <= notice.effective }

  for notice in history.notices {
    if notice.effective < start { fail Flaw.notice_before_start(notice.effective) }
  }
}

fn check_improvements(history: History, start: YearMonth) {
  claim succeeds or fails Flaw.surcharge_before_start(_) or fails Flaw.improvements_too_costly

  var cost: Money = 0
  for improvement in history.improvements {
    // Earlier tenants would have paid an unknown part of it, which would be collected twice.
    if improvement.from < start { fail Flaw.surcharge_before_start(improvement.from) }
    cost += improvement.total
    if cost > max_amount { fail Flaw.improvements_too_costly }
  }
}

fn check_charges(history: History) {
  claim succeeds or fails Flaw.charges_overlap(_) or fails Flaw.charge_without_tenant(_)
  claim if succeeds {
    every i in 0..history.charges.size {
      every j in 0..i { history.charges[i].is_apart_from(history.charges[j]) }
    }
  }

  charges = history.charges.sorted_by(charge => charge.from)
  for at, charge in charges {
    invariant every i in 0..at {
      every j in 0..i { charges[i].is_apart_from(charges[j]) }
    }

    if at > 0 and charges[at - 1].through >= charge.from { fail Flaw.charges_overlap(charge.from) }
    for month in charge.from.through(charge.through) {
      if history.tenancy_in(month) is none { fail Flaw.charge_without_tenant(month) }
    }
  }
}

fn check_complaints_and_repayments(in_order: [Tenancy]) {
  claim succeeds or fails Flaw.complaint_before_move_in(_) or fails Flaw.repayment_before_move_in(_)
  claim succeeds == every tenancy in in_order { tenancy.has_possible_days() }

  for tenancy in in_order {
    if tenancy.complaint is some(complaint) and complaint.filed.year_month() < tenancy.from {
      fail Flaw.complaint_before_move_in(complaint.filed)
    }

    for repayment in tenancy.repayments {
      if repayment.paid.year_month() < tenancy.from {
        fail Flaw.repayment_before_move_in(repayment.paid)
      }
    }
  }
}

fn check_repeats(history: History) {
  claim succeeds or fails Flaw.improvement_twice(_, _) or fails Flaw.violation_twice(_, _)
  claim succeeds == history.lists_each_once()

  var works = Set<(Text, YearMonth)>()
  for each in history.improvements {
    if not works.put((each.work, each.from)) { fail Flaw.improvement_twice(each.work, each.from) }
  }

  var faults = Set<(Text, Date)>()
  for each in history.violations {
    if not faults.put((each.fault, each.cited)) {
      fail Flaw.violation_twice(each.fault, each.cited)
    }
  }
}

// As a new tenancy, a renewal would give a sitting tenant the vacancy increase.
fn check_renewals(in_order: [Tenancy]) {
  proved require are_one_after_another(in_order)

  claim succeeds or fails Flaw.renewal(_)
  claim if succeeds {
    every month: YearMonth { not is_renewed_in(month, in_order) }
  }

  claim if fails Flaw.renewal(month) { is_renewed_in(month, in_order) }

  for at in 1..in_order.size {
    before = in_order[at - 1]
    after = in_order[at]
    is_unbroken = before.through is some(last) and last.months_until(after.from) == 1
    if is_unbroken and before.tenant == after.tenant { fail Flaw.renewal(after.from) }
  }
}
