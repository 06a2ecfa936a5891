// What's saved of each year's allowance, and what a ruling may draw on it.
part of audit

// The number of the month in which a rent year begins.
pub spec fn start_of(year: Int, rules: Rules) -> Int { year * 12 + rules.year_starts_in - 1 }

// An allowance is granted as its year begins, if that's after the history's first month.
pub spec fn granted(year: Int, now: Int, rules: Rules, first: Tenancy) -> Percent {
  has_begun = 0 <= year < 10_000 and month_number(first.from) < start_of(year, rules) <= now
  if has_begun { rules.allowance(year) else 0 } else { 0 }
}

pub spec fn has_expired(year: Int, now: Int, rules: Rules) -> Bool {
  rules.bank_years is some(years) and start_of(year + years + 1, rules) <= now
}

pub spec fn was_lost_at_vacancy(year: Int, rules: Rules, rulings: [Ruling]) -> Bool {
  not rules.vacancy.keeps_bank and any ruling in rulings {
    ruling.demand is :lease and start_of(year, rules) <= month_number(ruling.month)
  }
}

// What may still be used of a year's allowance in the month `now`, after these rulings.
pub spec fn saved(year: Int, now: Int, rules: Rules, first: Tenancy, rulings: [Ruling]) -> Percent {
  if has_expired(year, now, rules) or was_lost_at_vacancy(year, rules, rulings) { return 0 }
  granted(year, now, rules, first) - drawn_from(rulings, year)
}

pub spec fn all_saved(now: Int, rules: Rules, first: Tenancy, rulings: [Ruling]) -> Percent {
  opaque

  range_list(0, 10_000).sum(year => saved(year, now, rules, first, rulings))
}

// The bank's entries show what each year granted, what the rulings drew on it and what's left.
pub spec fn bank_follows(
  entries: [bank.Entry],
  now: Int,
  rules: Rules,
  first: Tenancy,
  rulings: [Ruling],
) -> Bool {
  every year: Int {
    entries.sum(entry => if entry.year == year { entry.granted } else { 0 })
        == granted(year, now, rules, first)
      and entries.sum(entry => if entry.year == year { entry.used } else { 0 })
        == drawn_from(rulings, year)
      and entries.sum(entry => if entry.year == year { entry.left() } else { 0 })
        == saved(year, now, rules, first, rulings)
  }
}

// A ruling draws only on what the earlier ones left saved in its month, oldest first, and within
// the cap on one increase.
pub spec fn draws_on_savings(
  ruling: Ruling,
  rules: Rules,
  first: Tenancy,
  earlier: [Ruling],
) -> Bool {
  now = month_number(ruling.month)
  draws = ruling.verdict.draws()
  (rules.max_increase is not some(cap) or draws.sum(draw => draw.percent) <= cap)
    and every draw in draws {
      0
          < draw.percent
          <= bank.drawn_from(draws, draw.year)
          <= saved(draw.year, now, rules, first, earlier)
        and every older in 0..draw.year {
          bank.drawn_from(draws, older) == saved(older, now, rules, first, earlier)
        }
    }
}
