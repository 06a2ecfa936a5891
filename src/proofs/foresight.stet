// Proves that the allowances which are still to come can't upset a ruling that's been shown.
import time { Date }
import ../audit { is_still_to_come, ruling_follows, rulings_follow, saved }
import ../calendar { month_number }
import ../history { History, Tenancy }
import ../ledger
import ../rents { Ruling }
import ../rules { Rules }

// Once later years are given, each ruling still has the right draws, wait and limit.
pub proof fn rulings_stand(rules: Rules, later: Rules, history: History, today: Date) {
  require only_adds_years_to_come(rules, later, today)

  claim if ledger.replay(rules, history, today) returns shown {
    rulings_follow(shown.rulings, later, history.first_tenancy())
  }

  if ledger.replay(rules, history, today) returns shown {
    prove every at, ruling in shown.rulings {
      ruling_follows(ruling, later, history.first_tenancy(), shown.rulings[..at])
    } by {
      ruling_stands(ruling, shown.rulings[..at], rules, later, history.first_tenancy(), today)
    }
  }
}

spec fn only_adds_years_to_come(rules: Rules, later: Rules, today: Date) -> Bool {
  Rules { ..later, allowances: rules.allowances } == rules and every year: Int {
    later.allowance(year) == rules.allowance(year) or is_still_to_come(year, rules, today)
  }
}

proof fn ruling_stands(
  ruling: Ruling,
  earlier: [Ruling],
  rules: Rules,
  later: Rules,
  first: Tenancy,
  today: Date,
) {
  require only_adds_years_to_come(rules, later, today)
  require ruling_follows(ruling, rules, first, earlier)
  require not audit.needs_later_allowance([ruling], rules, today)

  claim ruling_follows(ruling, later, first, earlier)

  spec now = month_number(ruling.month)
  prove every year: Int {
    saved(year, now, later, first, earlier) == saved(year, now, rules, first, earlier)
      or (is_still_to_come(year, rules, today)
        and audit.start_of(year, rules) <= now
        and saved(year, now, rules, first, earlier) <= 0
        and saved(year, now, rules, first, earlier) <= saved(year, now, later, first, earlier))
  }

  prove audit.all_saved(now, later, first, earlier) >= audit.all_saved(now, rules, first, earlier)
  prove if ruling.verdict is :void(:over_limit(_)) {
    audit.all_saved(now, later, first, earlier) == audit.all_saved(now, rules, first, earlier)
  }

  prove every draw in ruling.verdict.draws() { not is_still_to_come(draw.year, rules, today) }
  prove audit.draws_on_savings(ruling, later, first, earlier)
  prove audit.is_ruled_by_limits(ruling, later, first, earlier)
}
