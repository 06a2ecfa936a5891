# Banked Rent Increases

A library, with a small command, that replays a regulated apartment's history into its lawful rent.
It gives every month's rent, a ruling on each notice and lease, what each tenant was overcharged
and can claim, and the largest increase that could come next.

    stet build
    tmp/main example/rules.json example/history.json --as-of 2026-06-15

```text
From     Through  Tenant        Base  Surcharge    Lawful   Charged    Over  Banked
2019-06  2020-02  Ana       1,500.00       0.00  1,500.00  1,500.00    0.00   0.00%
2020-03  2020-12  Ana       1,500.00       0.00  1,500.00  1,500.00    0.00   1.80%
2021-01  2021-02  Ana       1,500.00      75.00  1,575.00  1,575.00    0.00   1.80%
2021-03  2022-01  Ana       1,500.00      75.00  1,575.00  1,575.00    0.00   2.50%
2022-02  2022-02  Ana       1,500.00      25.00  1,525.00  1,525.00    0.00   2.50%
2022-03  2022-05  Ana       1,500.00       0.00  1,500.00  1,575.00   75.00   4.80%
2022-06  2023-02  Ana       1,545.00       0.00  1,545.00  1,545.00    0.00   1.80%
2023-03  2023-04  Ana       1,545.00       0.00  1,545.00  1,545.00    0.00   5.40%
2023-05  2023-05  Ana       1,545.00       0.00  1,545.00  1,545.00    0.00   5.40%  frozen
2023-06  2023-09  Ana       1,545.00       0.00  1,545.00  1,600.00   55.00   5.40%  frozen
2023-10  2024-02  Ana       1,545.00       0.00  1,545.00  1,600.00   55.00   5.40%
2024-03  2024-05  Ana       1,545.00       0.00  1,545.00  1,600.00   55.00   7.10%
2024-06  2024-08  Ana       1,545.00       0.00  1,545.00  1,700.00  155.00   7.10%
2024-09  2024-09  (vacant)  1,545.00       0.00      0.00      0.00    0.00   7.10%
2024-10  2025-02  Ben       1,695.00       0.00  1,695.00  1,695.00    0.00   0.00%
2025-03  2026-02  Ben       1,695.00       0.00  1,695.00  1,695.00    0.00   1.40%
2026-03  2026-06  Ben       1,695.00       0.00  1,695.00  1,695.00    0.00   3.00%

Month    By          Base     Asked  Ruling
2022-06  notice  1,500.00  1,545.00  lawful: uses 1.80% from 2020, 0.70% from 2021, 0.50% from 2022
2023-06  notice  1,545.00  1,600.00  void: the rent was frozen for an unrepaired fault
2024-06  notice  1,545.00  1,700.00  void: the most allowed was 1,653.15
2024-10  lease   1,545.00  1,695.00  lawful

Year  Allowed   Used   Lost  Banked
2020    1.80%  1.80%  0.00%   0.00%
2021    0.70%  0.70%  0.00%   0.00%
2022    2.30%  0.50%  1.80%   0.00%
2023    3.60%  0.00%  3.60%   0.00%
2024    1.70%  0.00%  1.70%   0.00%
2025    1.40%  0.00%  0.00%   1.40%
2026    1.60%  0.00%  0.00%   1.60%

Improvement  From     Approved  Collected  Status
new roof     2021-01  1,000.00   1,000.00  recovered

Owed to  Moved in    Amount
Ana      2019-06   1,350.00
Total overcharge: 1,350.00

Next increase: 2026-08, with notice served by 2026-07-02.
The base rent may rise by up to 50.85, to 1,745.85.
```

`--as-of` defaults to today, in UTC. `--json` prints the whole ledger, with a row for each month.
The exit code is 0 for a report, 1 if a file is invalid or the two can't be replayed, and 2 for a
wrong command line, a file that can't be read or a report that can't be written.

## The rules file
See [example/rules.json](example/rules.json). Only `allowances` is required.

| Field | Meaning | Default |
|-|-|-|
| `allowances` | The `percent` that's granted as each rent `year` begins | |
| `year_starts_in` | The month in which a rent year begins, from 1 to 12 | 1 |
| `bank_years` | How many later rent years may still use an allowance. 0 means no banking | any number |
| `max_increase` | The most that one increase may take from the bank, in percent | no cap |
| `max_surcharge` | The most that a month's surcharges may add up to, in percent of the base rent | no cap |
| `months_between_increases` | The wait after an increase or a move-in | 12 |
| `notice_days` | The days from serving a notice to the first of the month that it takes effect | 30 |
| `repair_days` | The days after a citation until the rent freezes | 0 |
| `vacancy` | A new lease's `increase`, which is `"market"` or `{"percent": 10}`, and whether the landlord `keeps_bank` and `keeps_surcharges`. Give all three or no `vacancy` | 0%, and keeps both |
| `claims` | Any of `look_back_months` (how far back a complaint reaches), `interest` (percent a year) and `penalty` (percent, so 200 makes treble damages) | no limit, 0% and 0% |

The rules have to give each rent year that has begun since the history's first month. They may stop
there, and a notice or a lease for a later year is then ruled on with what's already saved. If it
would be over its limit, the report is refused until the first missing year is given. A year that
the rules skip is needed as soon as a notice or a lease reaches it.

## The history file
See [example/history.json](example/history.json). Only `tenancies` is required, and the lists may be
in any order, except that notices served on the same day are taken as they're listed. The first
tenancy's rent is taken to be lawful.

| List | Each item |
|-|-|
| `tenancies` | The `tenant`, the months `from` and (if it has an end) `through`, and the starting base `rent`. It may have a `complaint` (the day `filed`, and `is_willful`, by default false) and `repayments` (each the day `paid` and an `amount`) |
| `notices` | The day it was `served`, the month it's `effective`, and the new base `rent` without surcharges |
| `improvements` | The `work`, the month `from` which it may be charged, its approved `total` and its `monthly` installment |
| `violations` | The `fault`, the day it was `cited`, and the day it was `repaired`, if it has been. It may have a `reduction`, an amount a month, by default 0 |
| `charges` | The whole `amount` that was really charged each month `from` one `through` another |

A notice that's served in time on its month's tenant replaces the earlier ones for that month, which
are ruled `void: replaced by a later notice`, or in JSON `{"void":"replaced"}`.

Enter a renewed lease as a notice. A tenancy that begins in the month after the same tenant's ends
is refused, since it would get the vacancy increase. Only the exact name is compared, so two people
who share one have to be told apart, and a renewal under another spelling is taken for a new tenant.

A history is also refused if two improvements have the same `work` and `from`, or two violations the
same `fault` and `cited`, whatever their other fields. Here too only exact names are compared, so an
item that's listed again as "Roof" or "roof " counts twice.

Amounts and percentages have at most two decimal places. So that totals can't overflow, an amount,
or all the improvements together, may be up to 100 billion, and a percentage up to 1,000.
[NOTES.md](NOTES.md) has the finer points, and the questions on which cities differ.

## Reductions for faults
A fault's `reduction` comes off the lawful rent of each month that it freezes, whoever the tenant
is. Several add up, to at most the base rent, and surcharges are still due. Unless `charges` says
otherwise, the landlord is taken to have ignored it, which makes an overcharge like any other.

    From     Through  Tenant      Base  Surcharge  Reduction    Lawful   Charged    Over  Banked
    2021-04  2021-06  Ana     1,000.00       0.00     100.00    900.00  1,000.00  100.00   2.00%  frozen
    2021-07  2021-07  Ana     1,000.00       0.00       0.00  1,000.00  1,000.00    0.00   2.00%

Each reduction ends with its own repair, even while another fault freezes the rent. The rent then
goes back up, without a notice or an allowance.

The column is there only if some month has a reduction. In the JSON and the library's rows, such a
month has `reduction`, and the others have none.

## What a tenant can claim
If the rules have `claims`, or any tenancy has a complaint or a repayment, a wider table replaces
"Owed to". It has a row for each tenancy with an overcharge or something repaid.

    Owed to  Moved in    Over  Interest  Penalty  Expired  Repaid  Credit   Owed  File by
    Ana      2021-01   165.00      3.76     0.00     0.00   80.00    0.00  88.76  2022-02-28
    Total overcharge: 165.00
    Total owed: 88.76

Interest and Penalty count what's paid and what's still owed. Expired is the unpaid overcharge
that's too old to claim for. Credit is what was repaid beyond every debt, and doesn't reduce the
total. File by is the last day on which a complaint would reach the oldest month that's still owed.
NOTES.md says how each is worked out. The JSON and the library's ledger then have `owed`, which also
lists each claim's `unpaid` months that haven't expired. `file_by` is left out if there's none.

A claim is refused as too large (exit 1) if its Over, Interest, Penalty and Credit add up to more
than 90 quadrillion (90,000,000,000,000,000.00), or if the total owed does. A repayment is an amount
like any other, so enter one of more than 100 billion as several.

## The library
`banked_rent.replay` does all the work, and uses no files or clock. Add it to your own project with
`stet add DIR rent/banked_rent`, where DIR is this folder. [banked_rent.stet](banked_rent.stet) lists
its types.

```stet
import json
import rent/banked_rent { History, Money, Rules }
import time

pub fn overcharge(rules_json: Str, history_json: Str, today: time.Date) -> Money {
  rules = json.decode_strict<Rules>(rules_json)
  history = json.decode_strict<History>(history_json)
  banked_rent.replay(rules, history, today).overcharge
}
```

It fails with a `Flaw` if the history contradicts itself or has a renewal as a tenancy, and with an
`Unanswerable` if an allowance that it needs is missing, `today` is before the first tenancy or a
claim is too large.

## What's proved
These hold of every ledger that `replay` returns. The claims are in src/promises.stet,
src/proofs, src/history.stet and src/balance.stet, and src/audit
defines most of their terms. A notice *binds* a tenant if it's both served and takes effect in
months of their tenancy. Any other notice *lapses*. The *wait* is `months_between_increases`.

**An invalid increase never becomes the base.**
- Every month has a row, whose base is the last rent that was ruled lawful as of that month, or else
  the first rent. Each notice and lease is measured from the last lawful rent before it.
- Each notice, and each lease after the first, gets one ruling. The rulings are in order of month,
  and a month's notices are taken by the day served, and then by the list.
- A notice is lawful exactly when it binds its month's tenant, isn't replaced, and either doesn't
  raise the rent, or is outside a freeze, in time, after the wait, and within the bank and the cap.
- A lease that raises the rent is lawful exactly when it's outside a freeze, and within the vacancy
  increase plus what it may use of the bank. A void ruling names the first defect.

**A replaced notice counts for nothing.** A notice is ruled replaced exactly when it hasn't lapsed,
and a later one for its month binds the tenant and is in time. A lease never is. A replaced notice
doesn't set the base, draw on the bank, restart the wait or count as the rent last asked for.

**Each saved allowance is used at most once.**
- A year's allowance is saved from the month that the year begins, if that's after the first month,
  until it's used, expires or is lost at a vacancy. Each month's banked figure is what's saved then.
- A lawful increase draws only on what's still saved, oldest first and within the cap. It draws the
  least that covers it. All the draws on a year add up to no more than its allowance.

**A surcharge never compounds, or collects more than its total.**
- With any other improvements and charges, every base rent, ruling and the bank would be the same.
- A month's surcharges add up to no more than the cap, or than the approved installments of the
  improvements that have begun.
- No improvement collects more than its approved total, and the months' surcharges add up to exactly
  what was collected. That counts what was lawfully due, whatever the landlord really charged.
- If the as-of month has a tenant, isn't frozen and is under the cap, each improvement that has
  begun collects its whole installment, unless it's been recovered or a vacancy has ended it. One is
  ended only if the rules say so, and a tenant has moved in since it began.

**The rent before reductions doesn't go up in a freeze.** A frozen month's base is no higher than
the month before's, and its Base + Surcharge is no higher than in the last month that had a tenant.
If the first month is frozen, that sum is no higher than the first rent.

**A tenant gets each fault's reduction, and no more.**
- In a month with a tenant, Lawful is Base + Surcharge - Reduction, and is never less than
  Surcharge. A vacant month has no reduction, and nor does any month if no fault has one.
- What comes off is exactly the sum of the reductions of the faults that freeze the month, up to the
  base rent.
- With any other reductions, every base rent, ruling and the bank would be the same.

**Every cent above the lawful rent is an overcharge.**
- Each month has the tenant and the charge that the history lists. If it lists no charge, that's
  taken to be the rent last asked for plus the lawful surcharges. A lapsed notice asks for nothing.
  Nothing is due or charged in a vacant month.
- The total overcharge is the sum of what each month's charge is above its lawful rent. Each
  tenancy's refund is that of its own months, and the refunds add up to the total.

**Each cent of a claim is counted once.** Its figures are proved to balance, but the amount owed and
the day to file by also depend on work that's only tested (see below).
- There's one claim for each tenancy with an overcharge or something repaid, in order of move-in.
  Over is that of its own months, and Repaid is the sum of its own repayments up to the as-of day.
- Over + Interest + Penalty + Credit = Expired + Repaid + Owed, and none of them is negative. Owed
  is the overcharge and interest of the months that it lists as `unpaid`, plus at most the penalty.
- There's no credit while anything is owed or expired. Total owed is the sum of each claim's Owed.
- No unpaid month is older than the look-back, counted from the complaint or else the as-of month.
  Expired is at most the overcharge of the months that are older.
- File by is the last day on which a complaint would reach every unpaid month, and is missing only
  for the reasons in NOTES.md.
- There's no penalty unless a willful complaint has been filed, and it's never more than `penalty`
  percent of Over.
- The step that takes in a repayment lowers what's owed cent for cent until nothing is. It makes no
  credit unless the repayment is more than what's owed.

**The next increase, if one is given, has the right limit to the cent.**
- Its month isn't frozen. For a notice, the wait is over and there's time to serve the tenant.
- Its limit is the one that a ruling in that month would apply. It's marked as one that may grow
  exactly when an allowance that isn't known yet could raise it, and it names such a year. One that
  will have expired, or been lost at a new lease, doesn't count.
- It comes after the month of every lawful notice that was served by the as-of day.
- If it's by a notice, the month's other notices are all void so far, and none that's still to be
  served could replace it. But one that's served late could still take part of the increase back.

**Some mistakes in a history are always refused.**
- They are overlapping tenancies or charges, a complaint or a repayment before its tenancy, and a
  renewal that's entered as a tenancy under the same name. Nothing else is called a renewal.
- So is an improvement or a violation that's listed twice under the same name and date. No other
  history is refused for that.
- If no flaw is found, a history is refused only if it begins after the as-of month, an allowance
  that it needs is missing, or a claim is too large.

**A missing allowance holds up the report exactly when it's needed.** A year is *still to come* if
it begins after the as-of month and is later than every year that the rules give.
- Any other year is needed if it begins after the first month, and the as-of month, a notice or a
  lease reaches it. One that's still to come is needed only if a rent from its start on would be
  void for being over its limit, so no such ruling is ever shown.
- The refusal names the first year that's missing, of those that begin after the first month.
- Once years that were still to come are given, each ruling that was shown still draws the right
  amounts, and is still right about the wait and the limit.

## Where the proofs stop
These are only tested, on examples and on generated histories against a plain model or a second
replay:
- That a surcharge goes on in a freeze, that months before the as-of month get their whole
  installments, which improvement goes first under the cap, and that a vacancy does end a surcharge
  when the rules say so.
- That the next increase's month is the earliest, that there's none when none is given, and that
  improvements don't affect it.
- That adding the next increase to the history gives a lawful ruling, and changes none on a lawful
  notice that's been served. Likewise, that deleting a replaced notice changes only its own ruling.
- That adding a notice that's served after a tenant has left changes none of their months, nor their
  claim. It's proved that one for their tenancy lapses, and so sets no base and asks for nothing.
- That a second replay, with later years' allowances given, makes exactly the same rulings.
- That a reduction changes no surcharge, and doesn't affect the next increase.
- The amount of interest (it's only proved not to be negative), the exact penalty, the order of a
  day's events, and which debt a repayment pays.
- Which months a claim lists as unpaid, and how much for each. Expired, Owed and File by depend on
  that.
- That adding a repayment of what's owed to the history leaves nothing owed and no new credit, and
  that `claims`, complaints and repayments change nothing in the ledger but `owed`.
- The order of the refunds, that the order of the lists makes no difference, and that no flaw is
  found in a sound history.

Reading the files, the other flaws in a history, when the wider table is called for, which claims
are too large, the report and the command are tested on examples.

The proofs are about calls that return. Overflow, and that a year is granted only once, are checked
at run time. test/largest.py replays all 10,000 years of the calendar with the largest amounts.
