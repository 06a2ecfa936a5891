// These run the real main on a simulated machine.
import server/scenarios { CommandResult, run_command, write_file }

const rules_file = `{"allowances": [{"year": 2021, "percent": 2}, {"year": 2022, "percent": 3}]}`
const history_file = `
  {
    "tenancies": [{"tenant": "Ann", "from": "2020-12", "rent": 1000}],
    "notices": [
      {"served": "2021-10-01", "effective": "2021-12", "rent": 1100},
      {"served": "2022-01-01", "effective": "2022-03", "rent": 1040}
    ],
    "improvements": [{"work": "boiler", "from": "2022-03", "total": 600, "monthly": 25}]
  }
  `

fn with_files(scene: fn()) {
  files = [("rules", rules_file.bytes), ("history", history_file.bytes)]
  scenarios.run(main, autostart: false, files: files, scene)
}

fn refusal(exit_code: u8, message: Str) -> CommandResult {
  CommandResult { exit_code, stderr: "banked-rent: {message}\n" }
}

test "the report shows each part of the ledger" with scenarios {
  expected = """
    From     Through  Tenant      Base  Surcharge    Lawful   Charged    Over  Banked
    2020-12  2020-12  Ann     1,000.00       0.00  1,000.00  1,000.00    0.00   0.00%
    2021-01  2021-11  Ann     1,000.00       0.00  1,000.00  1,000.00    0.00   2.00%
    2021-12  2021-12  Ann     1,000.00       0.00  1,000.00  1,100.00  100.00   2.00%
    2022-01  2022-02  Ann     1,000.00       0.00  1,000.00  1,100.00  100.00   5.00%
    2022-03  2022-06  Ann     1,040.00      25.00  1,065.00  1,065.00    0.00   1.00%

    Month    By          Base     Asked  Ruling
    2021-12  notice  1,000.00  1,100.00  void: the most allowed was 1,020.00
    2022-03  notice  1,000.00  1,040.00  lawful: uses 2.00% from 2021, 2.00% from 2022

    Year  Allowed   Used   Lost  Banked
    2021    2.00%  2.00%  0.00%   0.00%
    2022    3.00%  2.00%  0.00%   1.00%

    Improvement  From     Approved  Collected  Status
    boiler       2022-03    600.00     100.00  500.00 to go

    Owed to  Moved in  Amount
    Ann      2020-12   300.00
    Total overcharge: 300.00

    Next increase: 2023-03, with notice served by 2023-01-30.
    The base rent may rise by up to 10.40, to 1,050.40,
    and perhaps by more once the allowance for 2023 is known.

    """
  with_files(() => {
    expect run_command("rules history --as-of 2022-06-15") == CommandResult { stdout: expected }
  })
}

test "JSON has every month" with scenarios {
  with_files(() => {
    output = json.parse(run_command("rules history --as-of 2022-06-15 --json").stdout)
    expect output.at("months").items().count() == 19
    expect output.at("months").item(12).at("overcharge").json() == "100.00"
    expect output.at("rulings").item(0).at("verdict").json() == `{"void":{"over_limit":1020.00}}`
  })
}

test "the ledger runs through today, unless another day is given" with scenarios {
  with_files(() => {
    today = time.date(Clock.now())
    years = "2021 2022 2023 2024 2025 2026 2027".words()
      .map(year => `{"year": ` + year + `, "percent": 2}`)
    write_file("rules", `{"allowances": [` + years.join(", ") + "]}")
    result = run_command("rules history")
    expect result.exit_code == 0 and result == run_command("rules history --as-of {today}")
  })
}

test "each mistake is named" with scenarios {
  with_files(() => {
    expect run_command("rules").exit_code == 2
    expect run_command("rules x") == refusal(2, `"x": no such file or folder`)
    expect run_command("rules history --as-of 2023-01-01")
      == refusal(1, "the rules give no allowance for 2023 (write 0 if there was none)")

    write_file("empty", `{"tenancies": []}`)
    expect run_command("rules empty") == refusal(1, "the history has no tenancy")

    expect run_command("rules history --as-of 2020-11-30")
      == refusal(1, "the history doesn't begin until 2020-12")

    write_file("misspelled", `{"tenancies": [], "notice": []}`)
    expect run_command("rules misspelled")
      == refusal(1, "in the history: line 1: notice isn't allowed here. Did you mean notices?")

    write_file("misspelled", `{"allowances": [], "max_increse": 5}`)
    expect run_command("misspelled history") == refusal(
      1,
      "in the rules: line 1: max_increse isn't allowed here. Did you mean max_increase?",
    )
  })
}

fn ana_twice(first_through: Str) -> Text {
  `{"tenancies": [{"tenant": "Ana", "from": "2021-01", "rent": 2000},`
    + `{"tenant": "Ana", "from": "2020-01", "through": "`
    + first_through
    + `", "rent": 1000}]}`
}

test "a renewal is refused under any vacancy rule, but a tenant may come back" with scenarios {
  market = `
    {
      "allowances": [{"year": 2021, "percent": 4}, {"year": 2022, "percent": 3}],
      "vacancy": {"increase": "market", "keeps_bank": false, "keeps_surcharges": false}
    }
    `
  with_files(() => {
    write_file("market", market)
    write_file("renewed", ana_twice(first_through: "2020-12"))
    for rules in ["market", "rules"] {
      expect run_command("{rules} renewed --as-of 2021-03-15")
        == refusal(1, "the tenancy from 2021-01 is a renewal, so enter it as a notice")
    }

    write_file("back", ana_twice(first_through: "2020-11"))
    expect run_command("market back --as-of 2021-03-15").stdout == """
      From     Through  Tenant        Base  Surcharge    Lawful   Charged  Over  Banked
      2020-01  2020-11  Ana       1,000.00       0.00  1,000.00  1,000.00  0.00   0.00%
      2020-12  2020-12  (vacant)  1,000.00       0.00      0.00      0.00  0.00   0.00%
      2021-01  2021-03  Ana       2,000.00       0.00  2,000.00  2,000.00  0.00   0.00%

      Month    By         Base     Asked  Ruling
      2021-01  lease  1,000.00  2,000.00  lawful

      Year  Allowed   Used   Lost  Banked
      2021    4.00%  0.00%  4.00%   0.00%

      Total overcharge: 0.00

      Next increase: 2022-01, with notice served by 2021-12-02.
      The base rent may rise by up to 60.00, to 2,060.00.

      """
  })
}

test "JSON tells a replaced notice from a lapsed one" with scenarios {
  monthly = `
    {
      "allowances": [{"year": 2021, "percent": 4}, {"year": 2022, "percent": 3}],
      "months_between_increases": 1
    }
    `
  corrected = `
    {
      "tenancies": [{"tenant": "Ana", "from": "2020-11", "rent": 1000}],
      "notices": [
        {"served": "2020-12-02", "effective": "2021-01", "rent": 1040},
        {"served": "2020-11-01", "effective": "2021-01", "rent": 1020},
        {"served": "2020-10-20", "effective": "2021-01", "rent": 1010}
      ]
    }
    `
  with_files(() => {
    write_file("monthly", monthly)
    write_file("corrected", corrected)
    output = json.parse(run_command("monthly corrected --as-of 2021-01-15 --json").stdout)
    expect output.at("rulings").items().map(ruling => ruling.at("verdict").json()) == [
      `{"void":"no_tenant"}`,
      `{"void":"replaced"}`,
      `{"lawful":[{"year":2021,"percent":4.00}]}`,
    ]
    expect output.at("next").at("notice").json()
      == `{"month":"2022-01","serve_by":"2021-12-02","base":1040.00,"limit":{"exactly":1071.20}}`
  })
}
