// Generated rules and histories. They're kept to a few years and to rents that are close together,
// so that events collide, and lawful and void increases are both common.
import time { Date, YearMonth }
import ./history { Charge, Complaint, History, Improvement, Notice, Repayment, Tenancy, Violation }
import ./ledger { Unanswerable }
import ./money { Money, Percent, Rate, Rent }
import ./rules { Allowance, ClaimRules, Rules, Vacancy }

pub type MonthIndex = Int where 0 <= it < 60
pub type Days = Int where 0 <= it <= 400
pub type Few = Int where 0 <= it <= 12

// With only two names, a tenant often comes back.
pub type Name = ann | bo

pub data Stay { tenant: Name, gap: Bool, months: MonthIndex, rent: Few }
pub data Raise { effective: MonthIndex, days_early: Days, rent: Few, cents: Few }
pub data Pending { months_ahead: Few, days_early: Days, rent: Few }
pub data Backdated { effective: MonthIndex, days_late: Days, rent: Few }
pub data Work { name: Name, from: MonthIndex, total: Days, monthly: Few }
pub data Fault { cited: MonthIndex, day: Few, days_open: Days?, reduction: Few }
pub data Bill { from: MonthIndex, more_months: Few, amount: Few }

// The rules give the years that have begun (unless that gets the report refused), those that a
// notice or a lease reaches too, or all seven.
pub type Known = begun | reached | all_years

pub data World {
  starts_in: time.Month,  // The first move-in is in this month of 2020.
  allowances: [Few; 7],
  known: Known,
  year_starts_in: time.Month,
  bank_years: Few?,
  max_increase: Few?,
  max_surcharge: Few?,
  months_between: Few,
  notice_days: Few,
  repair_days: Few,
  vacancy_increase: Few?,
  keeps_bank: Bool,
  keeps_surcharges: Bool,
  earlier_stays: List<Stay>,
  last_stay: Stay,
  is_still_let: Bool,
  raises: List<Raise>,
  pending: List<Pending>,  // Notices for the months in which the next increase is likeliest.
  backdated: List<Backdated>,
  works: List<Work>,
  faults: List<Fault>,
  bills: List<Bill>,
  months_ago: MonthIndex,
}

pub fn World.month_at(self, index: Int) -> YearMonth {
  YearMonth { year: 2020, month: @starts_in }.plus_months(index) else panic("that's near 2020")
}

fn World.day_at(self, index: Int, days_later: Int) -> Date {
  @month_at(index).first_day().plus_days(days_later) else panic("that's near 2020")
}

fn rate(steps: Few) -> Rate { Percent.units(steps * 75) }

pub fn rent(steps: Few, cents: Few = 0) -> Rent { Money.units(100_000 + steps * 750 + cents) }

pub fn World.today(self) -> Date { @day_at(59 - @months_ago, 14) }

pub fn World.rules(self) -> Rules {
  (history, today) = (@history(), @today())
  reached = max(today.year_month(), history.last_demand() else panic("there's a lease"))
  match @known {
    :begun => {
      rules = @rules_known_in(today.year_month())
      _ = ledger.replay(rules, history, today) catch Unanswerable.no_allowance(_) {
        return @rules_known_in(reached)
      }

      rules
    }
    :reached => @rules_known_in(reached)
    :all_years => @rules_known_in(YearMonth { year: 2026, month: 12 })
  }
}

fn World.rules_known_in(self, month: YearMonth) -> Rules {
  var allowances = List<Allowance>()
  for at, steps in @allowances {
    if YearMonth { year: 2020 + at, month: @year_starts_in } <= month {
      allowances.push(Allowance { year: 2020 + at, percent: rate(steps) })
    }
  }

  Rules {
    allowances,
    year_starts_in: @year_starts_in,
    bank_years: @bank_years.map(years => years % 4),
    max_increase: @max_increase.map(steps => rate(steps)),
    max_surcharge: @max_surcharge.map(steps => rate(steps)),
    months_between_increases: 13 - @months_between,
    notice_days: @notice_days * 5,
    repair_days: @repair_days * 5,
    vacancy: Vacancy {
      increase: if @vacancy_increase is some(steps) { :percent(rate(steps)) } else { :market },
      keeps_bank: @keeps_bank,
      keeps_surcharges: @keeps_surcharges,
    },
  }
}

fn World.tenancies(self) -> List<Tenancy> {
  var tenancies = List<Tenancy>(), from = 0
  for stay in @earlier_stays + [@last_stay] {
    if from >= 60 { break }
    through = from + stay.months

    // A renewal is refused, so a namesake who moves straight in is told apart.
    is_namesake = tenancies.last() is some(last)
      and last.tenant == stay.tenant.name
      and last.through == @month_at(from - 1)
    tenancies.push(Tenancy {
      tenant: stay.tenant.name + if is_namesake { " Jr" } else { "" },
      from: @month_at(from),
      through: @month_at(through),
      rent: rent(stay.rent),
    })

    from = through + if stay.gap { 3 } else { 1 }
  }

  if @is_still_let { tenancies[tenancies.size - 1].through = none }
  tenancies.reversed()
}

pub fn World.history(self) -> History {
  var history = History { tenancies: @tenancies() }
  history.notices = @raises.map(raise => Notice {
    served: @day_at(raise.effective, 10 - raise.days_early),
    effective: @month_at(raise.effective),
    rent: rent(raise.rent, raise.cents),
  })

  for notice in @pending {
    effective = 60 - @months_ago + notice.months_ahead % 6
    history.notices.push(Notice {
      served: @day_at(effective, 10 - notice.days_early % 200),
      effective: @month_at(effective),
      rent: rent(notice.rent),
    })
  }

  for notice in @backdated {
    history.notices.push(Notice {
      served: @day_at(notice.effective, notice.days_late),
      effective: @month_at(notice.effective),
      rent: rent(notice.rent),
    })
  }

  // An item that's listed twice is refused, so one that would be gets a name of its own.
  for at, work in @works {
    is_repeat = @works[..at].any(other => other.name == work.name and other.from == work.from)
    history.improvements.push(Improvement {
      work: work.name.name + if is_repeat { " {at}" } else { "" },
      from: @month_at(work.from),
      total: Money.units(work.total * 101),
      monthly: Money.units(work.monthly * 500 + 1),
    })
  }

  for at, fault in @faults {
    is_repeat = @faults[..at].any(other => other.cited == fault.cited and other.day == fault.day)
    history.violations.push(Violation {
      fault: if is_repeat { "fault {at}" } else { "fault" },
      cited: @day_at(fault.cited, fault.day),
      repaired: fault.days_open.map(days => @day_at(fault.cited, fault.day + days)),
      // The largest is a whole rent.
      reduction: Money.units(fault.reduction * fault.reduction * 751),
    })
  }

  for bill in @bills {
    from = @month_at(bill.from)
    through = @month_at(bill.from + bill.more_months)
    is_free = from.through(through).all(month => {
      history.tenancy_in(month) is not none and history.charge_in(month) is none
    })

    if is_free {
      history.charges.push(Charge { from, through, amount: rent(bill.amount) })
    }
  }

  history
}

// With few days, a complaint, a repayment and the as-of day often share one, or fall on a first.
pub table DayOfMonth | number: Int {
  first              | 1
  middle             | 15
  next               | 16
}

// `stay` picks a tenancy, and `months_in` counts from its first month.
pub data When { stay: Few, months_in: MonthIndex, day: DayOfMonth }
pub data Filing { when: When, is_willful: Bool }
pub data Payment { when: When, amount: Days }

// A world in which the tenants claim what they're owed.
pub data Dispute {
  world: World,
  look_back: Few?,
  interest: Few,
  penalty: Few,
  excess: Days,
  filings: List<Filing>,
  payments: List<Payment>,
  day: DayOfMonth,
}

pub fn Dispute.today(self) -> Date { @world.today().with_day(@day.number) }

pub fn Dispute.rules(self) -> Rules {
  claims = ClaimRules {
    look_back_months: @look_back,
    interest: Percent.units(@interest * 175),
    penalty: Percent.units(@penalty * 2525),
  }

  Rules { ..@world.rules(), claims }
}

fn When.day_in(self, tenancy: Tenancy) -> Date {
  month = tenancy.from.plus_months(@months_in % 24) else panic("that's near 2020")
  month.first_day().with_day(@day.number)
}

pub fn Dispute.history(self) -> History {
  var history = @world.history()
  count = history.tenancies.size
  for filing in @filings {
    edit tenancy = history.tenancies[filing.when.stay % count]
    filed = filing.when.day_in(tenancy)
    tenancy.complaint = Complaint { filed, is_willful: filing.is_willful }
  }

  for payment in @payments {
    edit tenancy = history.tenancies[payment.when.stay % count]
    paid = payment.when.day_in(tenancy)
    tenancy.repayments.push(Repayment { paid, amount: Money.units(payment.amount * 137) })
  }

  // Most months that have no bill get one, so that overcharges are common.
  for at in 0..60 {
    month = @world.month_at(at)
    is_free = history.tenancy_in(month) is not none and history.charge_in(month) is none
    if is_free and at % 7 < 5 {
      amount = Money.units(105_000 + @excess * 31)
      history.charges.push(Charge { from: month, through: month, amount })
    }
  }

  history
}
