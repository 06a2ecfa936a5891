// The base rent through a history, with a ruling on each notice and lease.
//
// Nothing here is shown an improvement, a surcharge or a charge, so none can affect the base.
import time { YearMonth }
import ./apartment { Apartment, Verdict }
import ./audit {
  all_saved, are_in_order, as_of, granted, last_asked_rent, last_lawful_rent, last_raise,
  ruling_follows, rulings_follow, saved,
}
import ./bank
import ./calendar { month_number }
import ./history { Notice, Tenancy }
import ./money { Percent, Rent }
import ./rules { Rules }

pub type Demand = notice | lease

// What became of a rent that the landlord asked for. `base` is the lawful base just before it.
pub data Ruling { month: YearMonth, demand: Demand, base: Rent, asked: Rent, verdict: Verdict }

pub spec fn Ruling.base_after(self) -> Rent {
  if @verdict is :lawful(_) { @asked } else { @base }
}

// Each ruling starts from the last rent that was ruled lawful, or else from the first rent.
pub spec fn is_chain(first_rent: Rent, rulings: [Ruling]) -> Bool {
  every at, ruling in rulings {
    ruling.base == if at == 0 { first_rent } else { rulings[at - 1].base_after() }
  }
}

pub spec fn drawn_from(rulings: [Ruling], year: Int) -> Percent {
  rulings.sum(ruling => bank.drawn_from(ruling.verdict.draws(), year))
}

// A lawful rise is covered by its draws, together with the vacancy increase if it's a lease.
pub spec fn Ruling.is_paid_for(self, rules: Rules) -> Bool {
  drawn = @verdict.draws().sum(draw => draw.percent)
  match (@demand, rules.vacancy.increase) {
    (:notice, _) => apartment.is_within(@base, @base_after(), drawn)
    (:lease, :percent(bonus)) => apartment.is_within(@base, @base_after(), bonus + drawn)
    (:lease, :market) => true
  }
}

pub type Rents {
  pub readonly first: Tenancy,
  pub readonly asked: Rent,  // The base rent that the landlord last asked for, lawfully or not.
  pub readonly apartment: Apartment,
  pub readonly rulings: List<Ruling> = [],
}

// The base rent and the bank are what the rulings say they are, in the month with this number.
pub spec fn Rents.is_sound(self, rules: Rules, now: Int) -> Bool {
  is_chain(@first.rent, @rulings)
    and are_in_order(@rulings)
    and rulings_follow(@rulings, rules, @first)
    and (every ruling in @rulings { month_number(ruling.month) <= now })
    and @apartment.base == last_lawful_rent(@first, @rulings)
    and @apartment.last_raised == last_raise(@first, @rulings)
    and @asked == last_asked_rent(@first, @rulings)
    and @apartment.base
      == (if @rulings.last() is some(last) { last.base_after() } else { @first.rent })
    and (every ruling in @rulings { ruling.is_paid_for(rules) })
    and every year: Int {
      drawn_from(@rulings, year) == @apartment.bank.used_from(year)
        and @apartment.bank.granted_for(year) == granted(year, now, rules, @first)
        and @apartment.bank.left_from(year) == saved(year, now, rules, @first, @rulings)
    }
}

pub proof fn bank_is_all_saved(rents: Rents, rules: Rules, now: Int) {
  claim if rents.is_sound(rules, now) {
    rents.apartment.bank.available() == all_saved(now, rules, rents.first, rents.rulings)
  }

  bank.adds_up_by_year(rents.apartment.bank)
}

// The first tenancy's rent is taken to be lawful.
pub fn Rents.new(first: Tenancy) -> Rents {
  Rents { first, asked: first.rent, apartment: Apartment.new(first.rent, first.from) }
}

// `after` adds a ruling on the rent of the month's lease, if it has one, and then one on each
// notice.
pub spec fn adds_month(
  before: [Ruling],
  after: [Ruling],
  rules: Rules,
  month: YearMonth,
  lease: Rent?,
  tenancy: read Tenancy?,
  notices: [Notice],
  is_frozen: Bool,
) -> Bool {
  start = before.size + if lease is none { 0 } else { 1 }
  after.size == start + notices.size
    and before.is_prefix_of(after)
    and (lease is none
      or (audit.is_on_lease(after[start - 1], is_frozen)
        and after[start - 1].month == month
        and after[start - 1].asked == lease))
    and every at, notice in notices {
      is_binding = tenancy is some(current) and notice.binds(current)
      is_replaced =
        is_binding and at + 1 < notices.size and rules.is_timely(notices[at + 1].served, month)
      audit.is_on_notice(after[start + at], notice, rules, is_binding, is_frozen)
        and (after[start + at].verdict is :void(:replaced)) == is_replaced
    }
}

// Takes in one month's allowance, lease and notices, which are in the order that they were served.
pub fn Rents.advance(
  edit self,
  rules: Rules,
  month: YearMonth,
  tenancy: read Tenancy?,
  notices: [Notice],
  is_frozen: Bool,
) {
  proved require every notice in notices { notice.effective == month }

  spec now = month_number(month)
  claim if is_frozen { @apartment.base <= old @apartment.base }
  claim if tenancy is none { @apartment.base == old @apartment.base }
  claim if (old self).is_sound(rules, now - 1) { @is_sound(rules, now) }
  claim every earlier in 0..now { as_of(@rulings, earlier) == as_of(old @rulings, earlier) }

  spec lease = if month > (old self).first.from and tenancy?.from == month {
    tenancy?.rent
  } else {
    none
  }

  claim adds_month(old @rulings, @rulings, rules, month, lease, tenancy, notices, is_frozen)

  if month > @first.from {
    // The allowance comes first, so that a lease that empties the bank takes this one too.
    if month.month == rules.year_starts_in { @apartment.begin_rent_year(rules, month.year) }
    prove if (old self).is_sound(rules, now - 1) { @is_sound(rules, now) }
    if tenancy is some(new) and new.from == month { @move_in(rules, new, is_frozen) }
  }

  for at, notice in notices {
    is_binding = tenancy is some(current) and notice.binds(current)

    // Only the next notice matters: it's in time if any later one is, and then binds if this does.
    is_replaced = notices.get(at + 1) is some(next) and rules.is_timely(next.served, month)
    @take_notice(rules, notice, is_binding, is_replaced, is_frozen)
  }
}

fn Rents.move_in(edit self, rules: Rules, tenancy: Tenancy, is_frozen: Bool) {
  claim @rulings.last() is some(last)
    and @rulings == old @rulings + [last]
    and audit.is_on_lease(last, is_frozen)
    and last.month == tenancy.from
    and last.asked == tenancy.rent

  spec now = month_number(tenancy.from)
  claim if (old self).is_sound(rules, now)
      and every ruling in old @rulings { ruling.month < tenancy.from } {
    @is_sound(rules, now)
  }

  claim every earlier in 0..now { as_of(@rulings, earlier) == as_of(old @rulings, earlier) }

  proof bank_is_all_saved(self, rules, now)
  base = @apartment.base
  verdict = @apartment.apply_lease(rules, tenancy, is_frozen)
  @asked = tenancy.rent
  ruling = Ruling { month: tenancy.from, demand: :lease, base, asked: tenancy.rent, verdict }
  prove if (old self).is_sound(rules, now) {
    audit.draws_on_savings(ruling, rules, @first, @rulings)
  }

  prove if (old self).is_sound(rules, now) {
    audit.is_ruled_by_limits(ruling, rules, @first, @rulings)
  }

  prove if (old self).is_sound(rules, now) { ruling_follows(ruling, rules, @first, @rulings) }
  @rulings.push(ruling)
}

fn Rents.take_notice(
  edit self,
  rules: Rules,
  notice: Notice,
  is_binding: Bool,
  is_replaced: Bool,
  is_frozen: Bool,
) {
  claim @rulings.last() is some(last)
    and @rulings == old @rulings + [last]
    and audit.is_on_notice(last, notice, rules, is_binding, is_frozen)
    and (last.verdict is :void(:replaced)) == (is_binding and is_replaced)

  spec now = month_number(notice.effective)
  claim if (old self).is_sound(rules, now) { @is_sound(rules, now) }
  claim every earlier in 0..now { as_of(@rulings, earlier) == as_of(old @rulings, earlier) }

  proof bank_is_all_saved(self, rules, now)
  base = @apartment.base
  verdict: Verdict = if not is_binding {
    :void(:no_tenant)
  } else if is_replaced {
    :void(:replaced)
  } else {
    @asked = notice.rent
    @apartment.apply_notice(rules, notice, is_frozen)
  }

  ruling = Ruling { month: notice.effective, demand: :notice, base, asked: notice.rent, verdict }
  prove if (old self).is_sound(rules, now) {
    audit.draws_on_savings(ruling, rules, @first, @rulings)
  }

  prove if (old self).is_sound(rules, now) {
    audit.is_ruled_by_limits(ruling, rules, @first, @rulings)
  }

  prove if (old self).is_sound(rules, now) { ruling_follows(ruling, rules, @first, @rulings) }
  @rulings.push(ruling)
}
