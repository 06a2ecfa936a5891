import ./history { History }
import ./outlook { ByLease }
import ./rules { Rules }
import ./samples { allowing, charge, day, improvement, month, tenancy, violation }

test verdict_text {
  :lawful([])          => "lawful"
  :void(:no_tenant)    => "void: not served on that month's tenant"
  :void(:replaced)     => "void: replaced by a later notice"
  :void(:frozen)       => "void: the rent was frozen for an unrepaired fault"
  :void(:short_notice) => "void: too little notice"
  :void(:too_soon)     => "void: too soon after the last increase or move-in"
}

test "a surcharge is recovered, ended or still to go" {
  account = Account { improvement: improvement("2021-01", total: 80, monthly: 40), collected: 30 }
  expect surcharge_status(account) == "50.00 to go"
  expect surcharge_status(Account { ..account, is_written_off: true }) == "ended by a vacancy"
  expect surcharge_status(Account { ..account, collected: 80 }) == "recovered"
}

test "the next increase may be by a lease, or there may be none" {
  lease = ByLease { month: month("2021-03"), base: 1000, limit: :exactly(1120) }
  expect next_increase(:lease(lease))
    == "Next increase: 2021-03, with a new lease.\n"
      + "The base rent may rise by up to 120.00, to 1,120.00.\n"
  expect limit_text(1000, :market) == "to the market rent."
  expect next_increase(:frozen) == "Next increase: none until the faults are repaired.\n"
  expect next_increase(:no_month) == "Next increase: none.\n"
}

test "a frozen vacancy, a lost allowance and each tenant's own refund are shown" {
  history = History {
    tenancies: [tenancy("Ann", "2020-12", 1000, "2021-11"), tenancy("Bo", "2022-01", 1000)],
    violations: [violation("2021-11-20", "2021-12-10")],
    charges: [charge("2020-12", "2021-11", 1010), charge("2022-01", "2022-01", 1005)],
  }

  rules = Rules { ..allowing([2, 3]), bank_years: 0 }
  expect text(ledger.replay(rules, history, day("2022-01-15"))) == """
    From     Through  Tenant        Base  Surcharge    Lawful   Charged   Over  Banked
    2020-12  2020-12  Ann       1,000.00       0.00  1,000.00  1,010.00  10.00   0.00%
    2021-01  2021-11  Ann       1,000.00       0.00  1,000.00  1,010.00  10.00   2.00%
    2021-12  2021-12  (vacant)  1,000.00       0.00      0.00      0.00   0.00   2.00%  frozen
    2022-01  2022-01  Bo        1,000.00       0.00  1,000.00  1,005.00   5.00   3.00%

    Month    By         Base     Asked  Ruling
    2022-01  lease  1,000.00  1,000.00  lawful

    Year  Allowed   Used   Lost  Banked
    2021    2.00%  0.00%  2.00%   0.00%
    2022    3.00%  0.00%  0.00%   3.00%

    Owed to  Moved in  Amount
    Ann      2020-12   120.00
    Bo       2022-01     5.00
    Total overcharge: 125.00

    Next increase: 2023-01, with notice served by 2022-12-02.
    The base rent may rise by up to 0.00, to 1,000.00,
    and perhaps by more once the allowance for 2023 is known.

    """
}
