// What the replay's loops keep true, and lemmas for the refunds' total, the rulings on notices, and
// those that the next increase follows.
part of ledger

// Each notice and lease through the month with this number has its right ruling.
spec fn is_ruled_through(rents: Rents, last: Int, rules: Rules, history: History) -> Bool {
  is_replay_through(rents, last, rules, history)
    and rulings_fit_history(rents.rulings, rules, history)
    and are_ruled_in_turn(rents.rulings, rules, history, last)
}

// These are the rows of a replay that has reached the month with this number.
spec fn are_rows_through(
  months: [Row],
  state: Replay,
  last: Int,
  rules: Rules,
  history: History,
) -> Bool {
  first = state.rents.first
  (every row in months {
    month_number(row.month) <= last
      and row.is_let_as_in(history)
      and row.overcharge == max(row.charged - row.lawful, 0)
      and audit.is_reduced(row, rules, history)
  })
    and rows_follow(months, rules, history, first, state.rents.rulings)
    and have_bases_alone(months, rules, history, first)
    and are_surcharged_through(months, state.surcharges, last, rules, history)
    and are_held_in_freezes(months, state, rules, history)
}

spec fn are_surcharged_through(
  months: [Row],
  collected: surcharges.Surcharges,
  last: Int,
  rules: Rules,
  history: History,
) -> Bool {
  is_permutation(collected.improvements(), history.improvements)
    and (every row in months { row.has_approved_surcharge(rules, history.improvements) })
    and months.sum(row => row.surcharge) == collected.collected()
    and (months.last() is not some(row)
      or audit.is_collected_in_full(row, collected.accounts, rules))
    and audit.end_only_at_vacancies(collected.accounts, last, rules, history)
}

// A frozen month is held to what the state remembers, which is the last row's rent.
spec fn are_held_in_freezes(months: [Row], state: Replay, rules: Rules, history: History) -> Bool {
  first = state.rents.first
  base = state.rents.apartment.base
  base_holds_in_freezes(months, rules, history)
    and full_rent_holds_in_freezes(months, rules, history, first)
    and last_full_rent(first, months) == base + state.surcharges.latest()
    and (months.last() is not some(row)
      or (row.base == base and (row.tenant is none or row.surcharge == state.surcharges.latest())))
}

// They're the same as of each month through the one with this number.
spec fn have_same_start(a: [Ruling], b: [Ruling], last: Int) -> Bool {
  every month in 0..=last { as_of(a, month) == as_of(b, month) }
}

// A replay that stops in any month has these rulings as of that month.
spec fn agree_with_each_month(
  rulings: [Ruling],
  rules: Rules,
  history: History,
  first: Tenancy,
) -> Bool {
  every now: Int {
    if now >= month_number(first.from)
        and rents_through(rules, history, first, now) is some(then)
        and then.first == first
        and is_replay_through(then, now, rules, history) {
      as_of(rulings, now) == then.rulings
    }
  }
}

proof fn overcharges_add_up(tenancies: [Tenancy], months: [Row]) {
  require every i in 0..tenancies.size {
    every j in 0..i { tenancies[i].is_apart_from(tenancies[j]) }
  }

  require every row in months {
    row.overcharge == 0 or any tenancy in tenancies { tenancy.covers(row.month) }
  }

  claim tenancies.sum(tenancy => overcharge_in(tenancy, months))
    == months.sum(row => row.overcharge)

  if months.last() is some(last) { overcharges_add_up(tenancies, months[..months.size - 1]) }
}

proof fn no_notice_is_left(rulings: [Ruling], rules: Rules, history: History, last: Int) {
  require are_ruled_in_turn(rulings, rules, history, last)
  require every notice in history.notices { month_number(notice.effective) <= last }

  claim are_ruled_in_turn(rulings, rules, history, Int.max_value())
}

proof fn each_month_agrees(whole: Rents, last: Int, rules: Rules, history: History) {
  require month_number(whole.first.from) <= last and is_replay_through(whole, last, rules, history)
  require every notice in history.notices { month_number(notice.effective) <= last }
  require every tenancy in history.tenancies { month_number(tenancy.from) <= last }

  claim agree_with_each_month(whole.rulings, rules, history, whole.first)

  prove every now: Int {
    if now >= month_number(whole.first.from)
        and rents_through(rules, history, whole.first, now) is some(then)
        and then.first == whole.first
        and is_replay_through(then, now, rules, history) {
      as_of(whole.rulings, now) == then.rulings
    }
  } by {
    if rents_through(rules, history, whole.first, now) is some(then) {
      same_rulings(then, now, whole, last, rules, history)
    }
  }
}

proof fn same_rulings(
  part: Rents,
  now: Int,
  whole: Rents,
  last: Int,
  rules: Rules,
  history: History,
) {
  require part.first == whole.first and month_number(part.first.from) <= min(now, last)
  require is_replay_through(part, now, rules, history)
    and is_replay_through(whole, last, rules, history)
  require every notice in history.notices { month_number(notice.effective) <= last }
  require every tenancy in history.tenancies { month_number(tenancy.from) <= last }

  claim as_of(whole.rulings, now) == part.rulings

  base_rents.rulings_stay(rules, history, part.first, min(now, last), max(now, last))
  prove every ruling in part.rulings { month_number(ruling.month) <= last } by {
    prove audit.times_ruled(ruling.demand, ruling.month, ruling.asked, part.rulings) > 0
  }
}
