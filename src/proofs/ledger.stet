// Lemmas for the refunds' total, the rulings on notices, and those that the next increase follows.
part of ledger

proof fn overcharges_add_up(tenancies: [Tenancy], months: [Row]) {
  require every i in 0..tenancies.size {
    every j in 0..i { tenancies[i].is_apart_from(tenancies[j]) }
  }

  require every row in months {
    row.overcharge == 0 or any tenancy in tenancies { tenancy.covers(row.month) }
  }

  claim tenancies.sum(tenancy => overcharge_in(tenancy, months))
    == months.sum(row => row.overcharge)

  if months.last() is some(last) { overcharges_add_up(tenancies, months[..months.size - 1]) }
}

proof fn no_notice_is_left(rulings: [Ruling], rules: Rules, history: History, last: Int) {
  require are_ruled_in_turn(rulings, rules, history, last)
  require every notice in history.notices { month_number(notice.effective) <= last }

  claim are_ruled_in_turn(rulings, rules, history, Int.max_value())
}

// A replay through any month has the rulings that a whole one has as of that month.
proof fn same_rulings(
  part: Rents,
  now: Int,
  whole: Rents,
  last: Int,
  rules: Rules,
  history: History,
) {
  require part.first == whole.first and month_number(part.first.from) <= min(now, last)
  require is_replay_through(part, now, rules, history)
    and is_replay_through(whole, last, rules, history)
  require every notice in history.notices { month_number(notice.effective) <= last }
  require every tenancy in history.tenancies { month_number(tenancy.from) <= last }

  claim as_of(whole.rulings, now) == part.rulings

  base_rents.rulings_stay(rules, history, part.first, min(now, last), max(now, last))
  prove every ruling in part.rulings { month_number(ruling.month) <= last } by {
    prove audit.times_ruled(ruling.demand, ruling.month, ruling.asked, part.rulings) > 0
  }
}
