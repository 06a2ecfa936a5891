// When an allowance that the rules don't give stops the report. Taking it for 0 would make a lawful
// increase look like an overcharge.
//
// A year is still to come if it begins after today's month, and is later than every year that the
// rules give. Such a year is only needed if a ruling turns on it, which is checked after the
// replay. Any other year is needed as soon as the replay would reach it, which is checked before.
import time { Date, YearMonth }
import ./audit { is_first_missing, is_still_to_come, needs_later_allowance, start_of }
import ./calendar { month_number }
import ./history { Tenancy }
import ./ledger { Unanswerable }
import ./rents { Ruling }
import ./rules { Rules }

// `last` is the last month that will be ruled on.
pub fn check_years_reached(rules: Rules, first: Tenancy, last: YearMonth, today: Date) {
  claim succeeds == every year in 0..10_000 {
    not (month_number(first.from) < start_of(year, rules) <= month_number(last))
      or rules.allowance(year) is not none
      or is_still_to_come(year, rules, today)
  }

  claim succeeds or (fails Unanswerable.no_allowance(year) and is_first_missing(year, rules, first))

  last_needed = min(rules.rent_year(last), first_year_to_come(rules, today) - 1)
  for year in rules.rent_year(first.from) + 1..=last_needed {
    if rules.allowance(year) is none { fail Unanswerable.no_allowance(year) }
  }
}

// The oldest allowances are used first, so one that's still to come could only change a ruling that
// a rent is over its limit.
pub fn check_years_to_come(rulings: [Ruling], rules: Rules, today: Date) {
  claim fails == needs_later_allowance(rulings, rules, today)
  claim never (fails Unanswerable.claim_too_large)
  claim if fails Unanswerable.no_allowance(missing) {
    is_still_to_come(missing, rules, today)
      and not is_still_to_come(missing - 1, rules, today)
      and any ruling in rulings { start_of(missing, rules) <= month_number(ruling.month) }
  }

  year = first_year_to_come(rules, today)
  for ruling in rulings {
    if ruling.verdict is :void(:over_limit(_)) and rules.rent_year(ruling.month) >= year {
      fail Unanswerable.no_allowance(year)
    }
  }
}

// This rent year and the later ones need no allowance yet.
fn first_year_to_come(rules: Rules, today: Date) -> Int {
  claim every year: Int { is_still_to_come(year, rules, today) == (year >= result) }

  this_year = rules.rent_year(today.year_month())
  last_given = rules.allowances.map(allowance => allowance.year).max() else this_year
  max(this_year, last_given) + 1
}
