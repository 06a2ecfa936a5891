// Goes through a history one month at a time.
part proofs/monthly

import time { YearMonth }
import ./audit { are_all_ruled, are_ruled_in_turn, as_of, row_follows, rulings_fit_history }
import ./calendar { month_number }
import ./history { History, Improvement, Notice, Tenancy }
import ./money { Money, Percent, Rent }
import ./proofs/base_rents { rents_after, rents_through }
import ./rents { Demand, Rents, Ruling }
import ./rules { Rules }
import ./surcharges { Surcharges }

// One month's rent. Nothing is due or charged in a month that has no tenant.
pub data Row {
  month: YearMonth,
  tenant: Text?,
  is_frozen: Bool,
  base: Rent,
  surcharge: Money,
  reduction: Money? = none,  // What came off for faults, if anything did.
  lawful: Money,
  charged: Money,
  overcharge: Money,
  banked: Percent,
}

// The row names the tenant of its month, and a vacant month has nothing due or charged.
pub spec fn Row.is_let_as_in(self, history: History) -> Bool {
  match @tenant {
    some(name) => @lawful == @base + @surcharge - (@reduction else 0)
      and any tenancy in history.tenancies { tenancy.covers(@month) and tenancy.tenant == name }
    none => @lawful == 0
      and @surcharge == 0
      and @charged == 0
      and every tenancy in history.tenancies { not tenancy.covers(@month) }
  }
}

// The surcharges are within their approved installments, and within the cap on the lawful base.
pub spec fn Row.has_approved_surcharge(self, rules: Rules, improvements: [Improvement]) -> Bool {
  0 <= @surcharge <= surcharges.approved_in(@month, improvements)
    and (rules.max_surcharge is not some(cap)
      or @surcharge.units * 10_000 <= @base.units * cap.units)
}

pub type Replay { pub readonly rents: Rents, pub readonly surcharges: Surcharges }

pub fn Replay.new(first: Tenancy, improvements: [Improvement]) -> Replay {
  Replay { rents: Rents.new(first), surcharges: Surcharges.new(improvements) }
}

// Call this for each month in turn, from the first tenancy's first.
pub fn Replay.advance(edit self, rules: Rules, history: History, month: YearMonth) -> Row {
  spec now = month_number(month)
  claim result.month == month and result.is_let_as_in(history)
  claim result.overcharge == max(result.charged - result.lawful, 0)
  claim result.base == @rents.apartment.base
  claim result.is_frozen == history.is_frozen(month, rules.repair_days)
  claim if result.is_frozen { result.base <= old @rents.apartment.base }
  claim if result.is_frozen { result.surcharge <= (old self).surcharges.latest() }
  claim if result.tenant is none {
    result.lawful == 0 and result.surcharge == 0
  } else {
    result.surcharge == @surcharges.latest()
  }

  claim audit.is_reduced(result, rules, history)
  claim if result.tenant is none {
    result.base == old @rents.apartment.base
      and @surcharges.latest() == (old self).surcharges.latest()
  }

  claim result.has_approved_surcharge(rules, @surcharges.improvements())
  claim audit.is_collected_in_full(result, @surcharges.accounts, rules)
  claim if audit.end_only_at_vacancies(old @surcharges.accounts, now - 1, rules, history) {
    audit.end_only_at_vacancies(@surcharges.accounts, now, rules, history)
  }

  claim @surcharges.collected() == (old self).surcharges.collected() + result.surcharge
  claim @surcharges.improvements() == (old self).surcharges.improvements()
  claim if (old @rents).is_sound(rules, now - 1) { @rents.is_sound(rules, now) }
  claim if history.is_consistent() and @rents.is_sound(rules, now) {
    row_follows(result, rules, history, @rents.first, as_of(@rents.rulings, now))
  }

  claim @rents.first == old @rents.first
  claim if history.is_consistent() and rulings_fit_history(old @rents.rulings, rules, history) {
    rulings_fit_history(@rents.rulings, rules, history)
  }

  claim if history.is_consistent()
      and are_all_ruled(old @rents.rulings, history, @rents.first, now - 1) {
    are_all_ruled(@rents.rulings, history, @rents.first, now)
  }

  claim if history.is_consistent()
      and are_ruled_in_turn(old @rents.rulings, rules, history, now - 1) {
    are_ruled_in_turn(@rents.rulings, rules, history, now)
  }

  claim rents_after(old @rents, rules, history, month) == @rents
  claim if month >= @rents.first.from
      and rents_through(rules, history, @rents.first, month_number(month) - 1) == old @rents {
    rents_through(rules, history, @rents.first, month_number(month)) == @rents
  }

  claim every earlier in 0..now {
    as_of(@rents.rulings, earlier) == as_of(old @rents.rulings, earlier)
  }

  tenancy = history.tenancy_in(month)
  is_frozen = history.is_frozen(month, rules.repair_days)
  notices = history.notices_for(month)
  spec before = @rents.rulings
  @rents.advance(rules, month, tenancy, notices, is_frozen)
  proof if history.is_consistent() {
    month_fits_history(before, @rents.rulings, rules, history, @rents.first, month, notices)
    month_is_all_ruled(before, @rents.rulings, rules, history, @rents.first, month, notices)
    month_is_ruled_in_turn(before, @rents.rulings, rules, history, @rents.first, month, notices)
  }

  is_move_in = month > @rents.first.from and tenancy?.from == month
  if is_move_in and not rules.vacancy.keeps_surcharges { @surcharges.write_off_before(month) }

  proof rents.bank_is_all_saved(@rents, rules, now)
  prove if @rents.is_sound(rules, now) { as_of(@rents.rulings, now) == @rents.rulings }
  base = @rents.apartment.base
  var surcharge: Money = 0, reduction: Money = 0, lawful: Money = 0, charged: Money = 0
  if tenancy is not none {
    cap = rules.max_surcharge.map(percent => money.share_of(base, percent))
    surcharge = @surcharges.collect(month, cap, is_frozen)
    if is_frozen {
      reduction = history.reduction_in(month, rules.repair_days, base)
    }

    lawful = base + surcharge - reduction
    charged = history.charge_in(month) else (@rents.asked + surcharge)
  }

  Row {
    month,
    tenant: tenancy?.tenant,
    is_frozen,
    base,
    surcharge,
    reduction: if reduction > 0 { reduction } else { none },
    lawful,
    charged,
    overcharge: max(charged - lawful, 0),
    banked: @rents.apartment.bank.available(),
  }
}
