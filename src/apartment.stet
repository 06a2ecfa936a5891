// The lawful base rent, and the rules for changing it.
//
// An Apartment never holds what the landlord asked for or charged, so neither can find its way
// into a later rent.
import time { YearMonth }
import ./bank { Bank, Draw }
import ./history { Notice, Tenancy }
import ./money { Money, Percent, Rent }
import ./rules { Rules }

// Why an increase is void. If several apply, the first one here is given.
pub type Defect =
  | no_tenant          // The notice has lapsed: it wasn't served on the tenant of its month.
  | replaced           // A later notice for the same month was served in time.
  | frozen             // A fault is overdue and unrepaired.
  | short_notice       // It was served less than `notice_days` ahead.
  | too_soon           // The wait since the last increase or move-in isn't over.
  | over_limit(Money)  // This is the highest rent that was allowed.

// A lawful rent comes with the allowances that paid for it.
pub type Verdict = lawful(List<Draw>) | void(Defect)

pub spec fn Verdict.draws(self) -> [Draw] {
  if self is :lawful(draws) { draws } else { [] }
}

pub type Apartment {
  pub readonly base: Rent,
  pub readonly last_raised: YearMonth,  // A move-in counts as a raise.
  pub readonly bank: Bank,
}

pub fn Apartment.new(base: Rent, month: YearMonth) -> Apartment {
  Apartment { base, last_raised: month, bank: Bank.new() }
}

pub fn Apartment.begin_rent_year(edit self, rules: Rules, year: time.Year) {
  if rules.allowance(year) is some(percent) { @bank.grant(year, percent) }
  if rules.bank_years is some(years) { @bank.forfeit_before(year - years) }
}

pub fn Apartment.is_too_soon(self, rules: Rules, month: YearMonth) -> Bool {
  @last_raised.months_until(month) < rules.months_between_increases
}

// How much of the bank one increase may use.
fn Apartment.usable(self, rules: Rules) -> Percent {
  saved = @bank.available()
  if rules.max_increase is some(cap) { min(saved, cap) } else { saved }
}

// The highest base rent that the bank and the cap allow.
pub fn Apartment.notice_limit(self, rules: Rules) -> Money {
  claim every rent: Rent {
    (rent <= result)
      == (is_within(@base, rent, @bank.available())
        and (rules.max_increase is not some(cap) or is_within(@base, rent, cap)))
  }

  @base + money.share_of(@base, @usable(rules))
}

// Whether a fuller bank would allow a higher rent, on top of a rise that needs no allowance.
pub fn Apartment.has_room_under_cap(self, rules: Rules, free: Percent) -> Bool {
  cap = rules.max_increase else return true
  money.share_of(@base, free + @usable(rules)) < money.share_of(@base, free + cap)
}

fn Apartment.notice_defect(self, rules: Rules, notice: Notice, is_frozen: Bool) -> Defect? {
  if notice.rent <= @base { return none }
  if is_frozen { return :frozen }
  if not rules.is_timely(notice.served, notice.effective) { return :short_notice }
  if @is_too_soon(rules, notice.effective) { return :too_soon }
  limit = @notice_limit(rules)
  if notice.rent > limit { :over_limit(limit) } else { none }
}

pub fn Apartment.apply_notice(edit self, rules: Rules, notice: Notice, is_frozen: Bool) -> Verdict {
  // A void notice leaves no trace, and a lawful one sets the base.
  claim if result is :void(_) { identical(self, old self) } else { @base == notice.rent }

  // What leaves the bank is what the verdict lists, and it covers the whole rise.
  claim if result is :lawful(draws) {
    spent = draws.sum(draw => draw.percent)
    @bank.available() == (old self).bank.available() - spent
      and @base.units * 10_000 <= old @base.units * (10_000 + spent.units)
  }

  claim bank.is_withdrawal(old @bank, @bank, result.draws())
  claim bank.is_oldest_first(old @bank, @bank, result.draws())
  claim result is not :void(:no_tenant | :replaced)
  claim if rules.max_increase is some(cap) { result.draws().sum(draw => draw.percent) <= cap }

  // It draws no more than it needs, and a refusal gives a true reason.
  spec drawn = result.draws().sum(draw => draw.percent)
  claim drawn == 0 or not is_within(old @base, notice.rent, drawn - 0.01)
  claim if result is :void(_) { notice.rent > @base }
  claim (result is :void(:frozen)) == (notice.rent > old @base and is_frozen)
  claim (result is :void(:short_notice))
    == (notice.rent > old @base
      and not is_frozen
      and not rules.is_timely(notice.served, notice.effective))
  claim if result is :void(:too_soon) { @is_too_soon(rules, notice.effective) }
  claim if result is :void(:over_limit(limit)) {
    notice.rent > limit >= @base
      and not @is_too_soon(rules, notice.effective)
      and is_highest(limit, @base, @usable(rules))
  }

  // A notice raises the rent exactly when it meets every condition.
  claim (@base > old @base)
    == (notice.rent > old @base
      and not is_frozen
      and time.days_between(notice.served, notice.effective.first_day()) >= rules.notice_days
      and (old @last_raised).months_until(notice.effective) >= rules.months_between_increases
      and is_within(old @base, notice.rent, (old self).bank.available())
      and (rules.max_increase is not some(cap) or is_within(old @base, notice.rent, cap)))
  claim @last_raised == if @base > old @base { notice.effective } else { old @last_raised }

  if @notice_defect(rules, notice, is_frozen) is some(defect) { return :void(defect) }

  var draws = List<Draw>()
  if notice.rent > @base {
    draws = @bank.spend(money.percent_of_rise(@base, notice.rent))
    @last_raised = notice.effective
  }

  @base = notice.rent
  :lawful(draws)
}

pub fn Apartment.may_lease_use_bank(self, rules: Rules, month: YearMonth) -> Bool {
  rules.vacancy.keeps_bank and not @is_too_soon(rules, month)
}

// How much of the bank a new lease may use.
fn Apartment.usable_by_lease(self, rules: Rules, month: YearMonth) -> Percent {
  if @may_lease_use_bank(rules, month) { @usable(rules) } else { 0 }
}

// The highest base rent for a lease that begins in this month, or none if any is lawful.
pub fn Apartment.lease_limit(self, rules: Rules, month: YearMonth) -> Money? {
  match rules.vacancy.increase {
    :market => none
    :percent(bonus) => @base + money.share_of(@base, bonus + @usable_by_lease(rules, month))
  }
}

fn Apartment.lease_defect(self, rules: Rules, lease: Tenancy, is_frozen: Bool) -> Defect? {
  if lease.rent <= @base { return none }
  if is_frozen { return :frozen }
  limit = try @lease_limit(rules, lease.from)
  if lease.rent > limit { :over_limit(limit) } else { none }
}

// The tenant moves in whatever the verdict, but at the old base if the new rent is void.
pub fn Apartment.apply_lease(edit self, rules: Rules, lease: Tenancy, is_frozen: Bool) -> Verdict {
  claim @base == if result is :void(_) { old @base } else { lease.rent }
  claim if is_frozen { @base <= old @base }
  claim @last_raised == lease.from
  claim bank.is_withdrawal(old @bank, @bank, result.draws())
  claim result is not :void(:no_tenant | :replaced)
  claim if rules.max_increase is some(cap) { result.draws().sum(draw => draw.percent) <= cap }
  claim if rules.vacancy.keeps_bank { bank.is_oldest_first(old @bank, @bank, result.draws()) }
  claim if not rules.vacancy.keeps_bank { @bank.available() == 0 and result.draws().is_empty() }
  claim if not rules.vacancy.keeps_bank {
    every year: Int { @bank.left_from(year) == 0 }
  }

  // It draws no more than it needs or may use, and a refusal gives a true reason.
  spec drawn = result.draws().sum(draw => draw.percent)
  spec usable = (old self).usable_by_lease(rules, lease.from)
  claim drawn <= usable
  claim (result is :void(:frozen)) == (lease.rent > old @base and is_frozen)
  claim drawn == 0
    or (rules.vacancy.increase is :percent(bonus)
      and not is_within(old @base, lease.rent, bonus + drawn - 0.01))
  claim match result {
    :void(:over_limit(limit)) => lease.rent > limit >= @base
      and rules.vacancy.increase is :percent(bonus)
      and is_highest(limit, @base, bonus + usable)
    :void(:no_tenant | :replaced | :short_notice | :too_soon) => false
    :void(:frozen) | :lawful(_) => true
  }

  // Any rise beyond the vacancy increase is paid for from the bank.
  claim if result is :lawful(draws) and rules.vacancy.increase is :percent(bonus) {
    is_within(old @base, @base, bonus + draws.sum(draw => draw.percent))
  }

  verdict = if @lease_defect(rules, lease, is_frozen) is some(defect) {
    Verdict.void(defect)
  } else {
    draws = @bank.spend(banked_part_of_lease(rules, @base, lease.rent))
    @base = lease.rent
    Verdict.lawful(draws)
  }

  @last_raised = lease.from
  if not rules.vacancy.keeps_bank { @bank.forfeit_before(Int.max_value()) }
  verdict
}

// The vacancy increase is used first, since it can't be saved.
fn banked_part_of_lease(rules: Rules, base: Rent, rent: Rent) -> Percent {
  if rent <= base { return 0 }
  match rules.vacancy.increase {
    :market => 0
    :percent(bonus) => max(money.percent_of_rise(base, rent) - bonus, 0)
  }
}

pub spec fn is_within(from: Rent, to: Rent, percent: Percent) -> Bool {
  to.units * 10_000 <= from.units * (10_000 + percent.units)
}

// `limit` is that much above `base`, rounded down to the cent.
pub spec fn is_highest(limit: Money, base: Rent, percent: Percent) -> Bool {
  limit.units * 10_000 <= base.units * (10_000 + percent.units) < (limit.units + 1) * 10_000
}
