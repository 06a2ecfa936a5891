import ./samples { allowing, month, notice }

// Let for 1,000.00 in January 2020, and then granted each of the rules' allowances.
fn saved_up(rules: Rules) -> Apartment {
  var apartment = Apartment.new(1000, month("2020-01"))
  for allowance in rules.allowances { apartment.begin_rent_year(rules, allowance.year) }
  apartment
}

test "skipped allowances add up, and don't compound" {
  rules = allowing([2, 3])
  var apartment = saved_up(rules)
  expect apartment.apply_notice(rules, notice("2022-01", 1050.01)) == :void(:over_limit(1050))
  expect apartment.apply_notice(rules, notice("2022-01", 1050))
    == :lawful([Draw { year: 2021, percent: 2 }, Draw { year: 2022, percent: 3 }])
  expect apartment.notice_limit(rules) == 1050
}

test "the cap limits one increase, and the rest stays saved" {
  rules = Rules { ..allowing([6, 6]), max_increase: 10 }
  var apartment = saved_up(rules)
  expect apartment.apply_notice(rules, notice("2022-01", 1120)) == :void(:over_limit(1100))
  expect apartment.apply_notice(rules, notice("2022-01", 1100)) is :lawful(_)
  expect apartment.notice_limit(rules) == 1122
}

test "an allowance expires after the rules' number of years" {
  (years, limit) = each<(Int, Money)>((0, 1040), (1, 1060), (2, 1070), (Int.max_value(), 1070))
  rules = Rules { ..allowing([1, 2, 4]), bank_years: years }
  expect saved_up(rules).notice_limit(rules) == limit
}

test "an increase needs notice, and a year since the last" {
  rules = allowing([5])
  var apartment = saved_up(rules)
  expect apartment.apply_notice(rules, notice("2021-03", 1010, served: "2021-02-15"))
    == :void(:short_notice)
  expect apartment.apply_notice(rules, notice("2021-04", 1010)) is :lawful(_)
  expect apartment.apply_notice(rules, notice("2022-03", 1020)) == :void(:too_soon)
  expect apartment.apply_notice(rules, notice("2022-04", 1020)) is :lawful(_)
}

test "a cut needs no notice, and lowers the base" {
  rules = allowing([5])
  var apartment = saved_up(rules)
  expect apartment.apply_notice(rules, notice("2021-03", 900, served: "2021-03-20")) == :lawful([])
  expect apartment.apply_notice(rules, notice("2021-04", 1000)) == :void(:over_limit(945))
}
