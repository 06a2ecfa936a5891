// The lawful base rent, and the rules for changing it.
//
// An Apartment never holds what the landlord asked for or charged, so neither can find its way
// into a later rent.
import time { YearMonth }
import ./bank { Bank, Draw }
import ./history { Notice }
import ./money { Money, Percent, Rent }
import ./rules { Rules }

// Why an increase is void. If several apply, the first one here is given.
pub type Defect = short_notice | too_soon | over_limit(Money)

// A lawful rent comes with the allowances that paid for it.
pub type Verdict = lawful(List<Draw>) | void(Defect)

pub type Apartment {
  pub readonly base: Rent,
  pub readonly last_raised: YearMonth,  // A move-in counts as a raise.
  pub readonly bank: Bank,
}

pub fn Apartment.new(base: Rent, month: YearMonth) -> Apartment {
  Apartment { base, last_raised: month, bank: Bank.new() }
}

pub fn Apartment.begin_rent_year(edit self, rules: Rules, year: time.Year) {
  if rules.allowance(year) is some(percent) { @bank.grant(year, percent) }
  if rules.bank_years is some(years) { @bank.forfeit_before(year - years) }
}

pub fn Apartment.is_too_soon(self, rules: Rules, month: YearMonth) -> Bool {
  @last_raised.months_until(month) < rules.months_between_increases
}

// How much of the bank one increase may use.
fn Apartment.usable(self, rules: Rules) -> Percent {
  saved = @bank.available()
  if rules.max_increase is some(cap) { min(saved, cap) } else { saved }
}

// The highest base rent that the bank and the cap allow.
pub fn Apartment.notice_limit(self, rules: Rules) -> Money {
  @base + money.share_of(@base, @usable(rules))
}

fn Apartment.notice_defect(self, rules: Rules, notice: Notice) -> Defect? {
  if notice.rent <= @base { return none }
  if not rules.is_timely(notice.served, notice.effective) { return :short_notice }
  if @is_too_soon(rules, notice.effective) { return :too_soon }
  limit = @notice_limit(rules)
  if notice.rent > limit { :over_limit(limit) } else { none }
}

pub fn Apartment.apply_notice(edit self, rules: Rules, notice: Notice) -> Verdict {
  // A void notice leaves no trace, and a lawful one sets the base.
  claim if result is :void(_) { identical(self, old self) } else { @base == notice.rent }

  // What leaves the bank is what the verdict lists, and it covers the whole rise.
  claim if result is :lawful(draws) {
    spent = draws.sum(draw => draw.percent)
    @bank.available() == (old self).bank.available() - spent
      and @base.units * 10_000 <= old @base.units * (10_000 + spent.units)
  }

  // A notice raises the rent exactly when it meets every condition.
  claim (@base > old @base)
    == (notice.rent > old @base
      and time.days_between(notice.served, notice.effective.first_day()) >= rules.notice_days
      and (old @last_raised).months_until(notice.effective) >= rules.months_between_increases
      and is_within(old @base, notice.rent, (old self).bank.available())
      and (rules.max_increase is not some(cap) or is_within(old @base, notice.rent, cap)))
  claim @last_raised == if @base > old @base { notice.effective } else { old @last_raised }

  if @notice_defect(rules, notice) is some(defect) { return :void(defect) }

  var draws = List<Draw>()
  if notice.rent > @base {
    draws = @bank.spend(money.percent_of_rise(@base, notice.rent))
    @last_raised = notice.effective
  }

  @base = notice.rent
  :lawful(draws)
}

spec fn is_within(from: Rent, to: Rent, percent: Percent) -> Bool {
  to.units * 10_000 <= from.units * (10_000 + percent.units)
}
