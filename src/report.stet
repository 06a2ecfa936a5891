// A ledger as text, for an adviser to read.
import unicode
import ./apartment { Defect, Verdict }
import ./claims { Owed }
import ./ledger { Ledger }
import ./money { Money, Percent }
import ./monthly { Row }
import ./outlook { Limit, Outlook }
import ./surcharges { Account }

pub fn text(ledger: Ledger) -> Text {
  [
    months(ledger),
    rulings(ledger),
    bank(ledger),
    improvements(ledger),
    overcharge(ledger),
    next_increase(ledger.next),
  ]
    .filter(section => not section.is_empty())
    .join("\n")
}

fn amount(value: Money) -> Text { value.text().with_commas() }

fn percent(value: Percent) -> Text { "{value}%" }

// A table under its headings, or nothing if it has no rows.
fn section(headings: List<Text>, alignments: [unicode.Align], rows: List<List<Text>>) -> Text {
  if rows.is_empty() { "" } else { unicode.format_table([headings] + rows, alignments) }
}

fn month_cells(row: Row, shows_reduction: Bool) -> List<Text> {
  var cells: List<Text> = [row.tenant else "(vacant)", amount(row.base), amount(row.surcharge)]
  if shows_reduction { cells.push(amount(row.reduction else 0)) }
  cells + [
    amount(row.lawful),
    amount(row.charged),
    amount(row.overcharge),
    percent(row.banked),
    if row.is_frozen { "frozen" } else { "" },
  ]
}

// A run of months that are alike shares one line.
fn months(ledger: Ledger) -> Text {
  shows_reduction = ledger.months.any(row => row.reduction is not none)
  var lines = List<List<Text>>()
  for run in ledger.months.chunks_by(row => month_cells(row, shows_reduction)) {
    cells = month_cells(run[0], shows_reduction)
    lines.push(["{run[0].month}", "{run[run.size - 1].month}"] + cells)
  }

  var headings: List<Text> = ["From", "Through", "Tenant", "Base", "Surcharge"]
  var alignments: List<unicode.Align> = [:left, :left, :left, :right, :right]
  if shows_reduction {
    headings.push("Reduction")
    alignments.push(:right)
  }

  section(
    headings + ["Lawful", "Charged", "Over", "Banked", ""],
    alignments + [:right, :right, :right, :right],
    lines,
  )
}

fn defect_text(defect: Defect) -> Text {
  match defect {
    :no_tenant => "not served on that month's tenant"
    :replaced => "replaced by a later notice"
    :frozen => "the rent was frozen for an unrepaired fault"
    :short_notice => "too little notice"
    :too_soon => "too soon after the last increase or move-in"
    :over_limit(limit) => "the most allowed was {amount(limit)}"
  }
}

fn verdict_text(verdict: Verdict) -> Text {
  match verdict {
    :lawful([]) => "lawful"
    :lawful(draws) =>
      "lawful: uses " + draws.map(draw => "{percent(draw.percent)} from {draw.year}").join(", ")
    :void(defect) => "void: {defect_text(defect)}"
  }
}

fn rulings(ledger: Ledger) -> Text {
  section(
    ["Month", "By", "Base", "Asked", "Ruling"],
    [:left, :left, :right, :right],
    ledger.rulings.map(ruling => [
      "{ruling.month}",
      "{ruling.demand}",
      amount(ruling.base),
      amount(ruling.asked),
      verdict_text(ruling.verdict),
    ]),
  )
}

fn bank(ledger: Ledger) -> Text {
  section(
    ["Year", "Allowed", "Used", "Lost", "Banked"],
    [:left, :right, :right, :right, :right],
    ledger.bank.map(entry => [
      "{entry.year}",
      percent(entry.granted),
      percent(entry.used),
      percent(entry.lost),
      percent(entry.left()),
    ]),
  )
}

fn surcharge_status(account: Account) -> Text {
  left = account.improvement.total - account.collected
  if left == 0 { return "recovered" }
  if account.is_written_off { "ended by a vacancy" } else { "{amount(left)} to go" }
}

fn improvements(ledger: Ledger) -> Text {
  section(
    ["Improvement", "From", "Approved", "Collected", "Status"],
    [:left, :left, :right, :right],
    ledger.surcharges.map(account => [
      account.improvement.work,
      "{account.improvement.from}",
      amount(account.improvement.total),
      amount(account.collected),
      surcharge_status(account),
    ]),
  )
}

fn refunds(ledger: Ledger) -> Text {
  section(["Owed to", "Moved in", "Amount"], [:left, :left, :right], ledger.refunds.map(refund => [
    refund.tenant,
    "{refund.from}",
    amount(refund.amount),
  ]))
}

fn claims_table(owed: Owed) -> Text {
  section(
    [
      "Owed to", "Moved in", "Over", "Interest", "Penalty", "Expired", "Repaid", "Credit", "Owed",
      "File by",
    ],
    [:left, :left, :right, :right, :right, :right, :right, :right, :right],
    owed.claims.map(stated => [
      stated.tenant,
      "{stated.from}",
      amount(stated.overcharge),
      amount(stated.interest),
      amount(stated.penalty),
      amount(stated.expired),
      amount(stated.repaid),
      amount(stated.credit),
      amount(stated.owed),
      stated.file_by.map(day => "{day}") else "",
    ]),
  )
}

fn overcharge(ledger: Ledger) -> Text {
  total = "Total overcharge: {amount(ledger.overcharge)}\n"
  owed = ledger.owed else return refunds(ledger) + total
  claims_table(owed) + total + "Total owed: {amount(owed.total)}\n"
}

fn limit_text(base: Money, limit: Limit) -> Text {
  match limit {
    :exactly(rent) => "by up to {amount(rent - base)}, to {amount(rent)}."
    :at_least(known) => "by up to {amount(known.rent - base)}, to {amount(known.rent)},\n"
      + "and perhaps by more once the allowance for {known.awaits} is known."
    :market => "to the market rent."
  }
}

fn next_increase(next: Outlook) -> Text {
  match next {
    :notice(notice) => "Next increase: {notice.month}, with notice served by {notice.serve_by}.\n"
      + "The base rent may rise {limit_text(notice.base, notice.limit)}\n"
    :lease(lease) => "Next increase: {lease.month}, with a new lease.\n"
      + "The base rent may rise {limit_text(lease.base, lease.limit)}\n"
    :frozen => "Next increase: none until the faults are repaired.\n"
    :no_month => "Next increase: none.\n"
  }
}
