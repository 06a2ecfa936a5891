// Months as numbers, for proofs that go through them one at a time.
import time { YearMonth }

pub spec fn month_number(month: YearMonth) -> Int { month.year * 12 + month.month - 1 }

// The same as `first.through(last)`, of whose items the prover knows nothing.
pub fn months(first: YearMonth, last: YearMonth) -> List<YearMonth> {
  require first <= last

  claim result.size == month_number(last) - month_number(first) + 1
  claim every at, month in result { month_number(month) == month_number(first) + at }

  List.filled_by(first.months_until(last) + 1, at => {
    first.plus_months(at) else panic("that's no later than the last month")
  })
}
