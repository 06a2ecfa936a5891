import ./rules { Vacancy, VacancyIncrease }
import ./samples { allowing, month, notice, tenancy }

// Let for 1,000.00 in January 2020, and then granted each of the rules' allowances.
fn saved_up(rules: Rules) -> Apartment {
  var apartment = Apartment.new(1000, month("2020-01"))
  for allowance in rules.allowances { apartment.begin_rent_year(rules, allowance.year) }
  apartment
}

test "skipped allowances add up, and don't compound" {
  rules = allowing([2, 3])
  var apartment = saved_up(rules)
  expect apartment.apply_notice(rules, notice("2022-01", 1050.01), is_frozen: false)
    == :void(:over_limit(1050))
  expect apartment.apply_notice(rules, notice("2022-01", 1050), is_frozen: false)
    == :lawful([Draw { year: 2021, percent: 2 }, Draw { year: 2022, percent: 3 }])
  expect apartment.notice_limit(rules) == 1050
}

test "the cap limits one increase, and the rest stays saved" {
  rules = Rules { ..allowing([6, 6]), max_increase: 10 }
  var apartment = saved_up(rules)
  expect apartment.apply_notice(rules, notice("2022-01", 1120), is_frozen: false)
    == :void(:over_limit(1100))
  expect apartment.apply_notice(rules, notice("2022-01", 1100), is_frozen: false) is :lawful(_)
  expect apartment.notice_limit(rules) == 1122
}

test "an allowance expires after the rules' number of years" {
  (years, limit) = each<(Int, Money)>((0, 1040), (1, 1060), (2, 1070), (Int.max_value(), 1070))
  rules = Rules { ..allowing([1, 2, 4]), bank_years: years }
  expect saved_up(rules).notice_limit(rules) == limit
}

test "an increase needs notice, and a year since the last" {
  rules = allowing([5])
  var apartment = saved_up(rules)
  expect apartment.apply_notice(
    rules,
    notice("2021-03", 1010, served: "2021-02-15"),
    is_frozen: false,
  ) == :void(:short_notice)
  expect apartment.apply_notice(rules, notice("2021-04", 1010), is_frozen: false) is :lawful(_)
  expect apartment.apply_notice(rules, notice("2022-03", 1020), is_frozen: false)
    == :void(:too_soon)
  expect apartment.apply_notice(rules, notice("2022-04", 1020), is_frozen: false) is :lawful(_)
}

test "a cut needs no notice, and lowers the base" {
  rules = allowing([5])
  var apartment = saved_up(rules)
  expect apartment.apply_notice(
    rules,
    notice("2021-03", 900, served: "2021-03-20"),
    is_frozen: false,
  ) == :lawful([])
  expect apartment.apply_notice(rules, notice("2021-04", 1000), is_frozen: false)
    == :void(:over_limit(945))
}

fn on_vacancy(increase: VacancyIncrease, keeps_bank: Bool) -> Rules {
  Rules { ..allowing([2, 3]), vacancy: Vacancy { increase, keeps_bank, keeps_surcharges: false } }
}

test "a market lease sets any base, and the bank may be lost with it" {
  rules = on_vacancy(:market, keeps_bank: false)
  var apartment = saved_up(rules)
  expect apartment.apply_lease(rules, tenancy("Bo", "2022-06", 2500), is_frozen: false)
    == :lawful([])
  expect apartment.notice_limit(rules) == 2500
}

test "a lease uses the vacancy increase, and then a bank that's kept" {
  rules = on_vacancy(:percent(10), keeps_bank: true)
  var apartment = saved_up(rules)
  expect apartment.lease_limit(rules, month("2022-06")) == 1150
  expect apartment.apply_lease(rules, tenancy("Bo", "2022-06", 1110), is_frozen: false)
    == :lawful([Draw { year: 2021, percent: 1 }])

  // The bank can't be used again so soon.
  expect apartment.lease_limit(rules, month("2023-05")) == 1221
}

test "a lease over the limit leaves the old base, and the new tenant still gets a year" {
  rules = on_vacancy(:percent(10), keeps_bank: false)
  var apartment = saved_up(rules)
  expect apartment.apply_lease(rules, tenancy("Bo", "2022-06", 1100.01), is_frozen: false)
    == :void(:over_limit(1100))
  expect apartment.base == 1000
  expect apartment.apply_notice(rules, notice("2023-05", 1001), is_frozen: false)
    == :void(:too_soon)
}

test "a lease at the same rent is lawful, even in a freeze" {
  rules = on_vacancy(:percent(10), keeps_bank: true)
  var apartment = saved_up(rules)
  expect apartment.apply_lease(rules, tenancy("Bo", "2022-06", 1000), is_frozen: true)
    == :lawful([])
}

test "of several defects, the first is given" {
  rules = allowing([5])
  var apartment = saved_up(rules)
  hasty = notice("2020-06", 2000, served: "2020-05-20")
  expect apartment.apply_notice(rules, hasty, is_frozen: true) == :void(:frozen)
  expect apartment.apply_notice(rules, hasty, is_frozen: false) == :void(:short_notice)
  expect apartment.apply_notice(rules, notice("2020-06", 2000), is_frozen: false)
    == :void(:too_soon)
}
