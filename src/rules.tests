import ./samples { allowing, day, month }

test "a rent year is named for the year in which it begins" {
  rules = Rules { ..allowing([]), year_starts_in: 3 }
  expect rules.rent_year(month("2021-02")) == 2020
  expect rules.rent_year(month("2021-03")) == 2021
}

test "notice is counted in days, up to the first of the month" {
  expect allowing([]).is_timely(day("2021-01-30"), month("2021-03"))
  expect not allowing([]).is_timely(day("2021-01-31"), month("2021-03"))
}

test "only the allowances are required" {
  expect json.decode_strict<Rules>(`{"allowances": [{"year": 2021, "percent": 1.8}]}`)
    == allowing([1.8])
}

test "the defaults are those that README.md gives" {
  expect json.decode_strict<Rules>(`{"allowances": []}`) == Rules {
    allowances: [],
    year_starts_in: 1,
    bank_years: none,
    max_increase: none,
    max_surcharge: none,
    months_between_increases: 12,
    notice_days: 30,
    repair_days: 0,
    vacancy: Vacancy { increase: :percent(0), keeps_bank: true, keeps_surcharges: true },
    claims: none,
  }

  expect json.decode_strict<Rules>(`{"allowances": [], "claims": {}}`).claims
    == ClaimRules { look_back_months: none, interest: 0, penalty: 0 }
}

test "rules that have no one meaning are refused" {
  text = each(
    `{"allowances": [{"year": 2021, "percent": 1}, {"year": 2021, "percent": 2}]}`,
    `{"allowances": [{"year": 2021, "percent": -1}]}`,
    `{"allowances": [{"year": 2021, "percent": 1.005}]}`,
    `{"allowances": [], "months_between_increases": 0}`,
    `{"allowances": [], "claims": {"look_back_months": -1}}`,
    `{"allowances": [], "claims": {"interest": -1}}`,
    `{"allowances": [], "claims": {"penalty": -1}}`,
    `{"allowances": [], "claims": {"look_back": 48}}`,
  )
  expect json.decode_strict<Rules>(text) fails json.Error { .. }
}
