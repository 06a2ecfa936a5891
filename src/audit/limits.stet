// When an increase is too soon or too large.
part of audit

// The month of the last move-in or lawful increase.
pub spec fn last_raise(first: Tenancy, rulings: [Ruling]) -> YearMonth {
  last = rulings.last() else return first.from
  if last.demand is :lease or last.base_after() > last.base { return last.month }
  last_raise(first, rulings[..rulings.size - 1])
}

pub spec fn has_waited(now: Int, rules: Rules, first: Tenancy, rulings: [Ruling]) -> Bool {
  now - month_number(last_raise(first, rulings)) >= rules.months_between_increases
}

spec fn has_bank(
  demand: Demand,
  now: Int,
  rules: Rules,
  first: Tenancy,
  rulings: [Ruling],
) -> Bool {
  has_waited(now, rules, first, rulings) and (demand is :notice or rules.vacancy.keeps_bank)
}

// How much of the bank a notice or a lease may use in the month `now`, after these rulings.
pub spec fn usable(
  demand: Demand,
  now: Int,
  rules: Rules,
  first: Tenancy,
  rulings: [Ruling],
) -> Percent {
  in_bank = all_saved(now, rules, first, rulings)
  if not has_bank(demand, now, rules, first, rulings) { return 0 }
  min(in_bank, rules.max_increase else in_bank)
}

// The part of a rise that needs no allowance, or none if all of it is free.
pub spec fn free_part(demand: Demand, rules: Rules) -> Percent? {
  match (demand, rules.vacancy.increase) {
    (:notice, _) => 0
    (:lease, :percent(bonus)) => bonus
    (:lease, :market) => none
  }
}

// A rise is void for the wait or for its size exactly when the rules say so, and a lawful one draws
// no more than it needs. The other defects don't depend on the earlier rulings.
pub spec fn is_ruled_by_limits(
  ruling: Ruling,
  rules: Rules,
  first: Tenancy,
  earlier: [Ruling],
) -> Bool {
  now = month_number(ruling.month)
  is_too_soon = ruling.demand is :notice and not has_waited(now, rules, first, earlier)
  most = usable(ruling.demand, now, rules, first, earlier)
  drawn = ruling.verdict.draws().sum(draw => draw.percent)
  match ruling.verdict {
    :lawful(_) => (ruling.asked <= ruling.base or not is_too_soon)
      and drawn <= most
      and (drawn == 0
        or (free_part(ruling.demand, rules) is some(free)
          and not is_within(ruling.base, ruling.asked, free + drawn - 0.01)))
    :void(:too_soon) => ruling.asked > ruling.base and is_too_soon
    :void(:over_limit(limit)) => ruling.asked > limit >= ruling.base
      and not is_too_soon
      and free_part(ruling.demand, rules) is some(free)
      and is_highest(limit, ruling.base, free + most)
    :void(:no_tenant | :replaced | :frozen | :short_notice) => true
  }
}

pub spec fn ruling_follows(
  ruling: Ruling,
  rules: Rules,
  first: Tenancy,
  earlier: [Ruling],
) -> Bool {
  opaque

  draws_on_savings(ruling, rules, first, earlier)
    and is_ruled_by_limits(ruling, rules, first, earlier)
}

pub spec fn rulings_follow(rulings: [Ruling], rules: Rules, first: Tenancy) -> Bool {
  every at, ruling in rulings { ruling_follows(ruling, rules, first, rulings[..at]) }
}
