// The rules that compare one replay with another, tried on generated histories.
import random
import time { Date, YearMonth }
import ./claims { Claim, Owed }
import ./history { History, Notice, Repayment, Tenancy, Violation }
import ./ledger { Ledger }
import ./money { Money, Rate }
import ./monthly { Row }
import ./outlook { ByNotice, Limit }
import ./rents { Ruling }
import ./rules { Allowance, Rules }
import ./worlds { Days, Dispute, Few, MonthIndex, World }

fn World.replay(self, history: History) -> Ledger { ledger.replay(@rules(), history, @today()) }

fn with_notice(history: History, notice: Notice) -> History {
  History { ..history, notices: history.notices + [notice] }
}

fn with_lease(history: History, from: YearMonth, rent: Money) -> History {
  History { ..history, tenancies: history.tenancies + [Tenancy { tenant: "new", from, rent }] }
}

fn highest(limit: Limit) -> Money? {
  match limit {
    :exactly(rent) => rent
    :at_least(known) => known.rent
    :market => none
  }
}

// The notice that a report advises: for the highest rent, and served on the last day.
fn advised(next: ByNotice) -> Notice {
  rent = highest(next.limit) else panic("a notice always has a limit")
  Notice { served: next.serve_by, effective: next.month, rent }
}

// The first day on which a notice for this month can be served on its tenant.
fn World.first_day_to_serve(self, month: YearMonth) -> Date {
  history = @history()
  tenancy = history.tenancy_in(month) else panic("that month has a tenant")
  max(@today(), tenancy.from.first_day())
}

// Each notice, with the ruling on it. The rulings on notices come in this order.
fn ruled_notices(history: History, result: Ledger) -> List<(Notice, Ruling)> {
  in_order = history.notices.sorted_by(notice => (notice.effective, notice.served))
  rulings = result.rulings.filter(ruling => ruling.demand is :notice)
  List.filled_by(in_order.size, at => (in_order[at], rulings[at]))
}

fn is_upheld(notice: Notice, history: History, result: Ledger) -> Bool {
  ruled_notices(history, result)
    .any(((ruled, ruling)) => ruled == notice and ruling.verdict is :lawful(_))
}

// The lawful notices that have been served, with their rulings.
fn World.standing(self, history: History, result: Ledger) -> List<(Notice, Ruling)> {
  ruled_notices(history, result)
    .filter(((notice, ruling)) => notice.served <= @today() and ruling.verdict is :lawful(_))
}

// Whether a notice is still to be served on its month's tenant, in time.
fn World.is_coming(self, history: History, notice: Notice) -> Bool {
  notice.served > @today()
    and history.tenancies.any(tenancy => notice.binds(tenancy))
    and @rules().is_timely(notice.served, notice.effective)
}

test "void notices make no difference to any lawful rent or the bank" (world: World) {
  var history = world.history()
  before = world.replay(history)
  history.notices = ruled_notices(history, before)
    .filter(((_, ruling)) => ruling.verdict is :lawful(_))
    .map(((notice, _)) => notice)
  expect world.replay(history).months.map(row => (row.base, row.lawful, row.banked))
    == before.months.map(row => (row.base, row.lawful, row.banked))
}

test "void notices don't change the next increase, unless they're still to be served in time" (
  world: World,
) {
  history = world.history()
  before = world.replay(history)
  notices = ruled_notices(history, before)
    .filter(((notice, ruling)) => ruling.verdict is :lawful(_) or world.is_coming(history, notice))
    .map(((notice, _)) => notice)
  expect world.replay(History { ..history, notices }).next == before.next
}

test "without its replaced notices, a history has the same ledger but for their rulings" (
  world: World,
) {
  var history = world.history(), expected = world.replay(history)
  history.notices = ruled_notices(history, expected)
    .filter(((_, ruling)) => ruling.verdict is not :void(:replaced))
    .map(((notice, _)) => notice)
  expected.rulings.retain(ruling => ruling.verdict is not :void(:replaced))
  expect world.replay(history) == expected
}

test "improvements make no difference to the base rent" (world: World) {
  with_works = world.replay(world.history())
  without = world.replay(History { ..world.history(), improvements: [] })
  expect with_works.months.map(row => row.base) == without.months.map(row => row.base)
  expect with_works.rulings == without.rulings
  expect with_works.next == without.next
}

test "reductions change no base rent, ruling, bank, surcharge, charge or next increase" (
  world: World,
) {
  history = world.history()
  violations = history.violations.map(violation => Violation { ..violation, reduction: 0 })
  reduced = world.replay(history)
  without = world.replay(History { ..history, violations })
  expect reduced.months.map(row => (row.base, row.surcharge, row.charged, row.banked))
    == without.months.map(row => (row.base, row.surcharge, row.charged, row.banked))
  expect reduced.rulings == without.rulings and reduced.bank == without.bank
  expect reduced.surcharges == without.surcharges and reduced.next == without.next
  expect without.months.all(row => row.reduction is none)
}

test "the order of the lists makes no difference" (world: World, seed: u32) {
  var rules = world.rules(), history = world.history(), rng = random.new(seed)
  rng.shuffle(edit rules.allowances)
  rng.shuffle(edit history.tenancies)
  rng.shuffle(edit history.improvements)
  rng.shuffle(edit history.violations)
  rng.shuffle(edit history.charges)

  // Only notices that were served on the same day have to keep their order.
  history.notices.sort_by(notice => -notice.served.day_number())
  expect ledger.replay(rules, history, world.today()) == world.replay(world.history())
}

// The rules up to this month and for the whole history, if each allowance that isn't known yet
// turns out to be `unknown`.
fn World.rules_through(self, month: YearMonth, unknown: Rate) -> Rules {
  var rules = @rules()
  for year in 2020..=max(month.year, 2026) {
    if rules.allowance(year) is none { rules.allowances.push(Allowance { year, percent: unknown }) }
  }

  rules
}

test "no ruling changes once later years' allowances are given" (drawn: World, later: List<Few>) {
  world = World { ..drawn, known: :begun }
  var rules = world.rules()
  before = ledger.replay(rules, world.history(), world.today())
  next_year = (rules.allowances.last()?.year else 2019) + 1
  for at, steps in later.first_items(7) {
    rules.allowances.push(Allowance { year: next_year + at, percent: Rate.units(steps * 75) })
  }

  expect ledger.replay(rules, world.history(), world.today()).rulings == before.rulings
}

// Whether one more notice or lease would lawfully raise the rent in its month.
fn World.is_raised(self, history: History, month: YearMonth, rent: Money, unknown: Rate) -> Bool {
  ledger.replay(@rules_through(month, unknown), history, @today()).rulings.any(ruling => {
    ruling.month == month
      and ruling.asked == rent
      and rent > ruling.base
      and ruling.verdict is :lawful(_)
  })
}

fn World.may_notice(self, served: Date, month: YearMonth, rent: Money, unknown: Rate = 0) -> Bool {
  history = with_notice(@history(), Notice { served, effective: month, rent })
  @is_raised(history, month, rent, unknown)
}

fn World.may_lease(self, month: YearMonth, rent: Money, unknown: Rate = 0) -> Bool {
  @is_raised(with_lease(@history(), month, rent), month, rent, unknown)
}

// A month's base rent, if one more notice for it is served as soon as it can be.
fn World.base_with_notice(self, month: YearMonth, rent: Money) -> Money {
  notice = Notice { served: @first_day_to_serve(month), effective: month, rent }
  history = with_notice(@history(), notice)
  months = ledger.replay(@rules_through(month, unknown: 0), history, month.first_day()).months
  months[months.size - 1].base
}

test "the next increase would be lawful, and one cent more wouldn't be" (world: World) {
  match world.replay(world.history()).next {
    :notice(next) => {
      rent = advised(next).rent
      a_day_late = next.serve_by.plus_days(1) else panic("that's near 2020")
      expect next.serve_by >= world.today()
      expect world.may_notice(next.serve_by, next.month, rent) == (rent > next.base)
      expect (world.base_with_notice(next.month, rent) > next.base) == (rent > next.base)
      expect rent > next.base or next.limit is :at_least(_)
      expect not world.may_notice(next.serve_by, next.month, rent + 0.01)
      expect not world.may_notice(a_day_late, next.month, rent)
    }
    :lease(next) => if highest(next.limit) is some(rent) {
      expect world.may_lease(next.month, rent) == (rent > next.base)
      expect not world.may_lease(next.month, rent + 0.01)
    } else {
      expect world.may_lease(next.month, money.max_amount)
    }
    :frozen => expect world.history().violations.any(violation => violation.repaired is none)
    :no_month => expect world.rules().max_increase == 0
  }
}

test "the advised notice is lawful, and leaves each served lawful notice's ruling as it was" (
  world: World,
  is_prompt: Bool,
) {
  before = world.replay(world.history())
  :notice(next) = before.next else return
  var notice = advised(next)
  if is_prompt { notice.served = world.first_day_to_serve(next.month) }

  history = with_notice(world.history(), notice)
  after = ledger.replay(world.rules_through(next.month, unknown: 0), history, world.today())
  expect is_upheld(notice, history, after)

  ruled = ruled_notices(history, after)
  expect world.standing(world.history(), before).all(pair => ruled.has(pair))
}

test "entering the advised notice gives a report, with no more allowances than before" (
  drawn: World,
) {
  world = World { ..drawn, known: :begun }
  :notice(next) = world.replay(world.history()).next else return

  // A later rent may have counted on the same savings.
  if world.history().last_demand() is some(last) and last > next.month { return }

  history = with_notice(world.history(), advised(next))
  expect is_upheld(advised(next), history, world.replay(history))
}

test "an exact limit holds whatever the unknown allowances are, and a floor stays lawful" (
  world: World,
) {
  match world.replay(world.history()).next {
    :notice(next) => if highest(next.limit) is some(rent) {
      expect world.may_notice(next.serve_by, next.month, rent, unknown: 5) == (rent > next.base)
      if next.limit is :exactly(_) {
        expect not world.may_notice(next.serve_by, next.month, rent + 0.01, unknown: 5)
      }
    }
    :lease(next) => if highest(next.limit) is some(rent) {
      expect world.may_lease(next.month, rent, unknown: 5) == (rent > next.base)
      if next.limit is :exactly(_) {
        expect not world.may_lease(next.month, rent + 0.01, unknown: 5)
      }
    }
    :frozen | :no_month => {}
  }
}

test "a floor can be beaten if the allowance that it awaits is large" (world: World) {
  (history, month, known) = match world.replay(world.history()).next {
    :notice(next) => {
      :at_least(floor) = next.limit else return
      notice = Notice { ..advised(next), rent: floor.rent + 0.01 }
      (with_notice(world.history(), notice), next.month, floor)
    }
    :lease(next) => {
      :at_least(floor) = next.limit else return
      (with_lease(world.history(), next.month, floor.rent + 0.01), next.month, floor)
    }
    :frozen | :no_month => return
  }

  expect world.rules().allowance(known.awaits) is none
  var rules = world.rules_through(month, unknown: 0)
  for edit allowance in rules.allowances {
    if allowance.year == known.awaits { allowance.percent = 1000 }
  }

  expect ledger.replay(rules, history, world.today()).rulings.any(ruling => {
    ruling.month == month and ruling.asked == known.rent + 0.01 and ruling.verdict is :lawful(_)
  })
}

test "no new notice could raise the rent in an earlier month that the other notices leave free" (
  world: World,
) {
  history = world.history()
  result = world.replay(history)
  standing = world.standing(history, result)
  coming = history.notices.filter(notice => world.is_coming(history, notice))
  last = match result.next {
    :notice(next) => next.month
    :lease(next) => next.month
    else => YearMonth { year: 2026, month: 12 }
  }

  // The next increase may be far off or never come, so this looks no further than 2026.
  until = min(last, YearMonth { year: 2026, month: 12 })
  for row in ledger.replay(
    world.rules_through(until, unknown: 0),
    history,
    until.first_day(),
  ).months {
    if row.month <= world.today().year_month() or row.month >= last { continue }
    if row.tenant is none { continue }
    if standing.any(((notice, _)) => notice.effective >= row.month) { continue }
    if coming.any(notice => notice.effective == row.month) { continue }
    expect world.base_with_notice(row.month, row.base + 0.01) <= row.base
  }
}

fn Dispute.owed(self, history: History) -> Owed {
  ledger.replay(@rules(), history, @today()).owed else panic("the rules have claims")
}

test "claims, complaints and repayments change nothing else in the ledger" (dispute: Dispute) {
  history = dispute.history()
  without = History { ..history, tenancies: dispute.world.history().tenancies }
  expect Ledger { ..ledger.replay(dispute.rules(), history, dispute.today()), owed: none }
    == ledger.replay(dispute.world.rules(), without, dispute.today())
}

test "repaying exactly what's owed leaves nothing owed, and changes no other claim" (
  dispute: Dispute,
  pick: u8,
  place: u8,
) {
  var history = dispute.history(), expected = dispute.owed(history)
  if expected.claims.is_empty() { return }
  edit settled = expected.claims[pick % expected.claims.size]
  edit tenancy = history.tenancies.first_where(one => one.from == settled.from)
    else panic("a claim is a tenancy's")
  repayment = Repayment { paid: dispute.today(), amount: settled.owed }
  tenancy.repayments.insert(place % (tenancy.repayments.size + 1), repayment)

  settled = Claim {
    ..settled,
    repaid: settled.repaid + settled.owed,
    owed: 0,
    file_by: none,
    unpaid: [],
  }

  expected.total -= repayment.amount
  expect dispute.owed(history) == expected
}

test "the order of the repayments makes no difference" (dispute: Dispute, seed: u32) {
  var history = dispute.history(), rng = random.new(seed)
  rng.shuffle(edit history.tenancies)
  for edit tenancy in history.tenancies { rng.shuffle(edit tenancy.repayments) }
  expect dispute.owed(history) == dispute.owed(dispute.history())
}

// The rows and the claim of one tenancy.
fn Dispute.share_of(self, tenancy: Tenancy, history: History) -> (List<Row>, List<Claim>) {
  result = ledger.replay(@rules(), history, @today())
  owed = result.owed else panic("the rules have claims")
  (
    result.months.filter(row => tenancy.covers(row.month)),
    owed.claims.filter(stated => stated.from == tenancy.from),
  )
}

test "a notice that's served after I've left never changes my rent or what I'm owed" (
  drawn: Dispute,
  effective: MonthIndex,
  days_later: Days,
  rent: Few,
) {
  dispute = Dispute { ..drawn, world: World { ..drawn.world, known: :all_years } }
  history = dispute.history()
  for mine in history.tenancies {
    last = mine.through else continue
    late = Notice {
      served: last.last_day().plus_days(1 + days_later) else panic("that's near 2020"),
      effective: dispute.world.month_at(effective),
      rent: worlds.rent(rent),
    }

    expect dispute.share_of(mine, with_notice(history, late)) == dispute.share_of(mine, history)
  }
}
