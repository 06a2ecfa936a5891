// The rulings as a list: their order, that none is left out, and the rent that they leave.
part of audit

// The rulings that have taken effect by the month with this number.
pub spec fn as_of(rulings: [Ruling], month: Int) -> [Ruling] {
  rulings.filter(ruling => month_number(ruling.month) <= month)
}

// They're in the order of their months, and a lease is the first in its month.
pub spec fn are_in_order(rulings: [Ruling]) -> Bool {
  every at in 1..rulings.size {
    rulings[at - 1].month < rulings[at].month
      or (rulings[at - 1].month == rulings[at].month and rulings[at].demand is :notice)
  }
}

pub spec fn last_lawful_rent(first: Tenancy, rulings: [Ruling]) -> Rent {
  last = rulings.last() else return first.rent
  if last.verdict is :lawful(_) { return last.asked }
  last_lawful_rent(first, rulings[..rulings.size - 1])
}

// A notice that wasn't served on its month's tenant, or was replaced, has asked for nothing.
pub spec fn last_asked_rent(first: Tenancy, rulings: [Ruling]) -> Rent {
  last = rulings.last() else return first.rent
  if last.verdict is not :void(:no_tenant | :replaced) { return last.asked }
  last_asked_rent(first, rulings[..rulings.size - 1])
}

pub spec fn times_ruled(demand: Demand, month: YearMonth, rent: Rent, rulings: [Ruling]) -> Int {
  rulings.count(
    ruling => ruling.demand == demand and ruling.month == month and ruling.asked == rent
  )
}

// The first tenancy's rent is taken to be lawful, so it needs no ruling.
pub spec fn times_asked(
  demand: Demand,
  month: YearMonth,
  rent: Rent,
  history: History,
  first: Tenancy,
) -> Int {
  match demand {
    :notice => history.notices.count(notice => notice.effective == month and notice.rent == rent)
    :lease => if month > first.from
        and any tenancy in history.tenancies { tenancy.from == month and tenancy.rent == rent } {
      1
    } else {
      0
    }
  }
}

// Each notice and lease has one ruling if it takes effect by the month `last`, and nothing else
// has.
pub spec fn are_all_ruled(rulings: [Ruling], history: History, first: Tenancy, last: Int) -> Bool {
  every demand: Demand, month: YearMonth, rent: Rent {
    times_ruled(demand, month, rent, rulings)
      == if month_number(month) <= last {
        times_asked(demand, month, rent, history, first)
      } else {
        0
      }
  }
}
