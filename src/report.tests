import ./outlook { ByLease }
import ./samples { improvement, month }

test verdict_text {
  :lawful([])          => "lawful"
  :void(:no_tenant)    => "void: not served on that month's tenant"
  :void(:frozen)       => "void: the rent was frozen for an unrepaired fault"
  :void(:short_notice) => "void: too little notice"
  :void(:too_soon)     => "void: too soon after the last increase or move-in"
}

test "a surcharge is recovered, ended or still to go" {
  account = Account { improvement: improvement("2021-01", total: 80, monthly: 40), collected: 30 }
  expect surcharge_status(account) == "50.00 to go"
  expect surcharge_status(Account { ..account, is_written_off: true }) == "ended by a vacancy"
  expect surcharge_status(Account { ..account, collected: 80 }) == "recovered"
}

test "the next increase may be by a lease, or there may be none" {
  lease = ByLease { month: month("2021-03"), base: 1000, limit: :exactly(1120) }
  expect next_increase(:lease(lease))
    == "Next increase: 2021-03, with a new lease.\n"
      + "The base rent may rise by up to 120.00, to 1,120.00.\n"
  expect limit_text(1000, :market) == "to the market rent."
  expect next_increase(:frozen) == "Next increase: none until the faults are repaired.\n"
  expect next_increase(:no_month) == "Next increase: none.\n"
}
