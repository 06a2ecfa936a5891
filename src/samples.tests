// Short ways to write the tests' values.
import time { Date, YearMonth }
import ./history { Charge, History, Improvement, Notice, Repayment, Tenancy, Violation }
import ./money { Amount, Rate, Rent }
import ./rules { Allowance, Rules }

pub fn month(text: Str) -> YearMonth { YearMonth.parse(text) else panic("that's not a month") }

pub fn day(text: Str) -> Date { Date.parse(text) else panic("that's not a date") }

// The default rules, with an allowance for each year from 2021 on.
pub fn allowing(percents: [Rate]) -> Rules {
  var allowances = List<Allowance>()
  for at, percent in percents { allowances.push(Allowance { year: 2021 + at, percent }) }
  Rules { allowances }
}

pub fn tenancy(tenant: Str, from: Str, rent: Rent, through: Str? = none) -> Tenancy {
  Tenancy { tenant, from: month(from), through: through.map(last => month(last)), rent }
}

// Ann has paid 1,000.00 since January 2020.
pub fn ann(notices: List<Notice> = [], through: Str? = none) -> History {
  History { tenancies: [tenancy("Ann", "2020-01", 1000, through)], notices }
}

// A notice that was served in good time, unless a day is given.
pub fn notice(effective: Str, rent: Rent, served: Str? = none) -> Notice {
  in_time = month(effective).first_day().plus_days(-60) else panic("that's too early")
  Notice { served: served.map(text => day(text)) else in_time, effective: month(effective), rent }
}

pub fn violation(
  cited: Str,
  repaired: Str? = none,
  reduction: Amount = 0,
  fault: Str = "no heat",
) -> Violation {
  Violation { fault, cited: day(cited), repaired: repaired.map(text => day(text)), reduction }
}

pub fn improvement(from: Str, total: Amount, monthly: Rent, work: Str = "roof") -> Improvement {
  Improvement { work, from: month(from), total, monthly }
}

pub fn charge(from: Str, through: Str, amount: Amount) -> Charge {
  Charge { from: month(from), through: month(through), amount }
}

pub fn repayment(paid: Str, amount: Amount) -> Repayment { Repayment { paid: day(paid), amount } }
