// The command on new leases, and on renewals that are entered as leases.
import server/scenarios
import ./command { refusal, rules_json, run_on }

const market = `"vacancy": {"increase": "market", "keeps_bank": false, "keeps_surcharges": false}`

fn ana_twice(first_through: Str) -> Text {
  `{"tenancies": [{"tenant": "Ana", "from": "2021-01", "rent": 2000},`
    + `{"tenant": "Ana", "from": "2020-01", "through": "`
    + first_through
    + `", "rent": 1000}]}`
}

test "a renewal is refused under any vacancy rule" with scenarios {
  rules = each(rules_json([4, 3], market), rules_json([2, 3]))
  expect run_on(rules, ana_twice(first_through: "2020-12"), "--as-of 2021-03-15")
    == refusal(1, "the tenancy from 2021-01 is a renewal, so enter it as a notice")
}

test "a tenant who comes back after a vacant month has a new lease" with scenarios {
  history = ana_twice(first_through: "2020-11")
  expect run_on(rules_json([4, 3], market), history, "--as-of 2021-03-15").stdout == """
    From     Through  Tenant        Base  Surcharge    Lawful   Charged  Over  Banked
    2020-01  2020-11  Ana       1,000.00       0.00  1,000.00  1,000.00  0.00   0.00%
    2020-12  2020-12  (vacant)  1,000.00       0.00      0.00      0.00  0.00   0.00%
    2021-01  2021-03  Ana       2,000.00       0.00  2,000.00  2,000.00  0.00   0.00%

    Month    By         Base     Asked  Ruling
    2021-01  lease  1,000.00  2,000.00  lawful

    Year  Allowed   Used   Lost  Banked
    2021    4.00%  0.00%  4.00%   0.00%

    Total overcharge: 0.00

    Next increase: 2022-01, with notice served by 2021-12-02.
    The base rent may rise by up to 60.00, to 2,060.00.

    """
}
