// A city's rent control, as the adviser describes it.
import json { Json }
import time { Date, Year, YearMonth }
import ./money { Rate }

pub type Count = Int where it >= 0
pub type Months = Int where it >= 1

// A rent year is named for the calendar year in which it begins.
pub data Allowance is Json { year: Year, percent: Rate }

pub type Allowances = List<Allowance> where has_distinct_years(it), "must not list a year twice"

fn has_distinct_years(allowances: [Allowance]) -> Bool {
  Set.of(allowances.map(allowance => allowance.year)).size == allowances.size
}

// What a new tenant may be asked for, beyond the last lawful base rent.
pub type VacancyIncrease = market | percent(Rate)

pub data Vacancy is Json { increase: VacancyIncrease, keeps_bank: Bool, keeps_surcharges: Bool }

// What a tribunal allows a tenant to claim.
pub data ClaimRules is Json {
  look_back_months: Count? = none,  // None means that nothing expires.
  interest: Rate = 0,               // For a year.
  penalty: Rate = 0,                // On top of a willful overcharge, so 200 makes treble damages.
}

pub data Rules is Json {
  allowances: Allowances,
  year_starts_in: time.Month = 1,
  bank_years: Count? = none,  // How many later years may use an allowance. None means any.
  max_increase: Rate? = none,
  max_surcharge: Rate? = none,  // For all surcharges together, as a share of the base rent.
  months_between_increases: Months = 12,
  notice_days: Count = 30,
  repair_days: Count = 0,  // How long a landlord has to repair a fault before the rent freezes.
  vacancy: Vacancy = Vacancy { increase: :percent(0), keeps_bank: true, keeps_surcharges: true },
  claims: ClaimRules? = none,
}

pub fn Rules.rent_year(self, month: YearMonth) -> Int {
  if month.month >= @year_starts_in { month.year } else { month.year - 1 }
}

pub fn Rules.allowance(self, year: Int) -> Rate? {
  claim match result {
    some(percent) => any each in @allowances { each.year == year and each.percent == percent }
    none => every each in @allowances { each.year != year }
  }

  @allowances.first_where(allowance => allowance.year == year)?.percent
}

pub fn Rules.is_timely(self, served: Date, effective: YearMonth) -> Bool {
  time.days_between(served, effective.first_day()) >= @notice_days
}
