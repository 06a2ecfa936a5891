// Goes through a history one month at a time.
import time { YearMonth }
import ./apartment { Apartment, Verdict }
import ./bank
import ./history { History, Improvement, Notice, Tenancy }
import ./money { Money, Percent, Rent }
import ./rules { Rules }
import ./surcharges { Surcharges }

// One month's rent. Nothing is due or charged in a month that has no tenant.
pub data Row {
  month: YearMonth,
  tenant: Text?,
  is_frozen: Bool,
  base: Rent,
  surcharge: Money,
  lawful: Money,
  charged: Money,
  overcharge: Money,
  banked: Percent,
}

// The row names the tenant of its month, and a vacant month has nothing due or charged.
pub spec fn Row.is_let_as_in(self, history: History) -> Bool {
  match @tenant {
    some(name) => @lawful == @base + @surcharge
      and any tenancy in history.tenancies { tenancy.covers(@month) and tenancy.tenant == name }
    none => @lawful == 0
      and @surcharge == 0
      and @charged == 0
      and every tenancy in history.tenancies { not tenancy.covers(@month) }
  }
}

pub type Demand = notice | lease

// What became of a rent that the landlord asked for. `base` is the lawful base just before it.
pub data Ruling { month: YearMonth, demand: Demand, base: Rent, asked: Rent, verdict: Verdict }

pub spec fn Ruling.base_after(self) -> Rent {
  if @verdict is :lawful(_) { @asked } else { @base }
}

// Each ruling starts from the last rent that was ruled lawful, or else from the first rent.
pub spec fn is_chain(first_rent: Rent, rulings: [Ruling]) -> Bool {
  every at, ruling in rulings {
    ruling.base == if at == 0 { first_rent } else { rulings[at - 1].base_after() }
  }
}

pub spec fn is_lawful_base(base: Rent, first_rent: Rent, rulings: [Ruling]) -> Bool {
  base == first_rent
    or any ruling in rulings { ruling.verdict is :lawful(_) and ruling.asked == base }
}

pub spec fn drawn_from(rulings: [Ruling], year: Int) -> Percent {
  rulings.sum(ruling => bank.drawn_from(ruling.verdict.draws(), year))
}

// A lawful rise is covered by its draws, together with the vacancy increase if it's a lease.
pub spec fn Ruling.is_paid_for(self, rules: Rules) -> Bool {
  drawn = @verdict.draws().sum(draw => draw.percent)
  match (@demand, rules.vacancy.increase) {
    (:notice, _) => apartment.is_within(@base, @base_after(), drawn)
    (:lease, :percent(bonus)) => apartment.is_within(@base, @base_after(), bonus + drawn)
    (:lease, :market) => true
  }
}

pub type Replay {
  pub readonly first: Tenancy,
  asked: Rent,  // The base rent that the landlord last asked for, lawfully or not.
  pub readonly apartment: Apartment,
  pub readonly surcharges: Surcharges,
  pub readonly rulings: List<Ruling> = [],
}

// The base rent and the bank are what the rulings say they are.
pub spec fn Replay.is_sound(self, rules: Rules) -> Bool {
  is_chain(@first.rent, @rulings)
    and is_lawful_base(@apartment.base, @first.rent, @rulings)
    and @apartment.base
      == (if @rulings.last() is some(last) { last.base_after() } else { @first.rent })
    and (every ruling in @rulings { ruling.is_paid_for(rules) })
    and every year: Int {
      drawn_from(@rulings, year) == @apartment.bank.used_from(year)
        and @apartment.bank.granted_for(year) <= (rules.allowance(year) else 0)
    }
}

// The first tenancy's rent is taken to be lawful.
pub fn Replay.new(first: Tenancy, improvements: [Improvement]) -> Replay {
  Replay {
    first,
    asked: first.rent,
    apartment: Apartment.new(first.rent, first.from),
    surcharges: Surcharges.new(improvements),
  }
}

// Call this for each month in turn, from the first tenancy's first.
pub fn Replay.advance(edit self, rules: Rules, history: History, month: YearMonth) -> Row {
  claim result.month == month and result.is_let_as_in(history)
  claim result.overcharge == max(result.charged - result.lawful, 0)
  claim result.base == @apartment.base
  claim result.is_frozen == history.is_frozen(month, rules.repair_days)
  claim if result.is_frozen { result.base <= old @apartment.base }
  claim if result.is_frozen { result.surcharge <= (old self).surcharges.latest() }
  claim if result.tenant is none {
    result.lawful == 0 and result.surcharge == 0
  } else {
    result.lawful == result.base + result.surcharge and result.surcharge == @surcharges.latest()
  }

  claim @surcharges.collected() == (old self).surcharges.collected() + result.surcharge
  claim @surcharges.improvements() == (old self).surcharges.improvements()
  claim if (old self).is_sound(rules) { @is_sound(rules) }
  claim every ruling in old @rulings { @rulings.has(ruling) }

  tenancy = history.tenancy_in(month)
  is_frozen = history.is_frozen(month, rules.repair_days)
  if month > @first.from {
    // The allowance comes first, so that a lease that empties the bank takes this one too.
    if month.month == rules.year_starts_in { @apartment.begin_rent_year(rules, month.year) }
    if tenancy is some(new) and new.from == month { @move_in(rules, new, is_frozen) }
  }

  for notice in history.notices_for(month) {
    invariant if (old self).is_sound(rules) { @is_sound(rules) }

    is_binding = tenancy is some(current) and notice.binds(current)
    @take_notice(rules, notice, is_binding, is_frozen)
  }

  base = @apartment.base
  var surcharge: Money = 0, lawful: Money = 0, charged: Money = 0
  if tenancy is not none {
    cap = rules.max_surcharge.map(percent => money.share_of(base, percent))
    surcharge = @surcharges.collect(month, cap, is_frozen)
    lawful = base + surcharge
    charged = history.charge_in(month) else (@asked + surcharge)
  }

  Row {
    month,
    tenant: tenancy?.tenant,
    is_frozen,
    base,
    surcharge,
    lawful,
    charged,
    overcharge: max(charged - lawful, 0),
    banked: @apartment.bank.available(),
  }
}

fn Replay.move_in(edit self, rules: Rules, tenancy: Tenancy, is_frozen: Bool) {
  claim if (old self).is_sound(rules) { @is_sound(rules) }

  base = @apartment.base
  verdict = @apartment.apply_lease(rules, tenancy, is_frozen)
  @asked = tenancy.rent
  if not rules.vacancy.keeps_surcharges { @surcharges.write_off_before(tenancy.from) }
  @rulings.push(Ruling { month: tenancy.from, demand: :lease, base, asked: tenancy.rent, verdict })
}

fn Replay.take_notice(edit self, rules: Rules, notice: Notice, is_binding: Bool, is_frozen: Bool) {
  claim if (old self).is_sound(rules) { @is_sound(rules) }

  base = @apartment.base
  verdict = if is_binding {
    @apartment.apply_notice(rules, notice, is_frozen)
  } else {
    :void(:no_tenant)
  }

  if is_binding { @asked = notice.rent }
  @rulings.push(Ruling {
    month: notice.effective,
    demand: :notice,
    base,
    asked: notice.rent,
    verdict,
  })
}
