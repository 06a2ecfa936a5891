# Banked Rent Increases

This program works out what the rent of a regulated apartment should have been. It's for housing
advisers, who give it a city's rules and an apartment's history. It tells them the lawful rent for
every month, what each tenant was overcharged and can claim, and the largest increase that could
come next. It's a library, with a small command that drives it.

It follows a kind of rent control that works like this:
- Each year, the city sets an **allowance**, which is the percentage by which rents may rise.
- A landlord who doesn't use an allowance may save it for later. The saved ones are the **bank**.
- The **base rent** is the rent without temporary extras. The landlord changes it by serving a
  **notice** on the tenant, or by a **lease** with a new tenant.
- An increase that breaks a rule is **void**. All of it is, even if it's only a cent too high, and
  the old base rent stays.
- A **surcharge** is a monthly extra that pays for an approved improvement, such as a new roof. It
  ends once that cost is recovered.
- If the landlord is cited for a fault and doesn't repair it in time, there's a **freeze**: the rent
  can't be raised until the repair. A tribunal may also order a monthly **reduction** for the fault.

## Getting a report
Run these two commands in this folder. The first builds the program, and the second replays the
example's history up to 15 June 2026.

    stet build
    tmp/main example/rules.json example/history.json --as-of 2026-06-15

```text
From     Through  Tenant        Base  Surcharge    Lawful   Charged    Over  Banked
2019-06  2020-02  Ana       1,500.00       0.00  1,500.00  1,500.00    0.00   0.00%
2020-03  2020-12  Ana       1,500.00       0.00  1,500.00  1,500.00    0.00   1.80%
2021-01  2021-02  Ana       1,500.00      75.00  1,575.00  1,575.00    0.00   1.80%
2021-03  2022-01  Ana       1,500.00      75.00  1,575.00  1,575.00    0.00   2.50%
2022-02  2022-02  Ana       1,500.00      25.00  1,525.00  1,525.00    0.00   2.50%
2022-03  2022-05  Ana       1,500.00       0.00  1,500.00  1,575.00   75.00   4.80%
2022-06  2023-02  Ana       1,545.00       0.00  1,545.00  1,545.00    0.00   1.80%
2023-03  2023-04  Ana       1,545.00       0.00  1,545.00  1,545.00    0.00   5.40%
2023-05  2023-05  Ana       1,545.00       0.00  1,545.00  1,545.00    0.00   5.40%  frozen
2023-06  2023-09  Ana       1,545.00       0.00  1,545.00  1,600.00   55.00   5.40%  frozen
2023-10  2024-02  Ana       1,545.00       0.00  1,545.00  1,600.00   55.00   5.40%
2024-03  2024-05  Ana       1,545.00       0.00  1,545.00  1,600.00   55.00   7.10%
2024-06  2024-08  Ana       1,545.00       0.00  1,545.00  1,700.00  155.00   7.10%
2024-09  2024-09  (vacant)  1,545.00       0.00      0.00      0.00    0.00   7.10%
2024-10  2025-02  Ben       1,695.00       0.00  1,695.00  1,695.00    0.00   0.00%
2025-03  2026-02  Ben       1,695.00       0.00  1,695.00  1,695.00    0.00   1.40%
2026-03  2026-06  Ben       1,695.00       0.00  1,695.00  1,695.00    0.00   3.00%

Month    By          Base     Asked  Ruling
2022-06  notice  1,500.00  1,545.00  lawful: uses 1.80% from 2020, 0.70% from 2021, 0.50% from 2022
2023-06  notice  1,545.00  1,600.00  void: the rent was frozen for an unrepaired fault
2024-06  notice  1,545.00  1,700.00  void: the most allowed was 1,653.15
2024-10  lease   1,545.00  1,695.00  lawful

Year  Allowed   Used   Lost  Banked
2020    1.80%  1.80%  0.00%   0.00%
2021    0.70%  0.70%  0.00%   0.00%
2022    2.30%  0.50%  1.80%   0.00%
2023    3.60%  0.00%  3.60%   0.00%
2024    1.70%  0.00%  1.70%   0.00%
2025    1.40%  0.00%  0.00%   1.40%
2026    1.60%  0.00%  0.00%   1.60%

Improvement  From     Approved  Collected  Status
new roof     2021-01  1,000.00   1,000.00  recovered

Owed to  Moved in    Amount
Ana      2019-06   1,350.00
Total overcharge: 1,350.00

Next increase: 2026-08, with notice served by 2026-07-02.
The base rent may rise by up to 50.85, to 1,745.85.
```

`--as-of` is the day that the report runs through, and defaults to today, in UTC. `--json` prints
the whole ledger, with a row for each month. The exit code is 0 for a report, 1 if a file is invalid
or the two can't be replayed, and 2 for a wrong command line, a file that can't be read or a report
that can't be written.

### Reading it
The report has up to six parts, and leaves out a table that would be empty.
1. **The months.** Months that are alike share a line. Lawful is the most that the landlord could
   charge each month, which here is Base + Surcharge. Over is how much more than that was Charged,
   and Banked is the bank's total. Ana's surcharge ended in 2022-02, but she was charged 75.00 for
   it in three more months.
2. **The rulings.** Each notice, and each lease after the first, is ruled lawful or void. A lawful
   one lists the allowances that it used, and a void one gives the reason. The notice for 1,600.00
   fell in a freeze, so Ana's base stayed at 1,545.00, and the next notice is measured from that.
3. **The bank.** Each year's allowance has been used, has been lost, or is still banked. These rules
   empty the bank when a new tenant moves in, so what was left was lost when Ben came.
4. **The improvements.** This shows how much of each approved cost has been collected.
5. **What's owed.** Each tenancy's overcharges are added up. Ana is owed 1,350.00.
6. **The next increase.** This gives the first month in which the rent could rise, the last day to
   serve the notice, and the highest base rent that it could ask for. If an allowance that isn't
   known yet could raise that limit, the report says so.

### Reductions
If any month has a reduction, the first table has a column for it. In the JSON and the library's
rows, only such a month has `reduction`.

    From     Through  Tenant      Base  Surcharge  Reduction    Lawful   Charged    Over  Banked
    2021-04  2021-06  Ana     1,000.00       0.00     100.00    900.00  1,000.00  100.00   2.00%  frozen
    2021-07  2021-07  Ana     1,000.00       0.00       0.00  1,000.00  1,000.00    0.00   2.00%

A fault's reduction comes off each month that the fault freezes, whoever the tenant is. Several add
up, to at most the base rent, and surcharges are still due. Each ends with its own repair, even
while another fault freezes the rent, and the rent then goes back up without a notice or an
allowance.

### What a tenant can claim
If the rules have `claims`, or any tenancy has a complaint or a repayment, a wider table shows
what's owed. It has a row for each tenancy with an overcharge or something repaid, in order of
move-in.

    Owed to  Moved in    Over  Interest  Penalty  Expired  Repaid  Credit   Owed  File by
    Ana      2021-01   165.00      3.76     0.00     0.00   80.00    0.00  88.76  2022-02-28
    Total overcharge: 165.00
    Total owed: 88.76

Interest and Penalty count both what's been paid and what's still owed. Expired is the unpaid
overcharge that's too old to claim for. Credit is what was repaid beyond every debt, and doesn't
reduce the total. File by is the last day on which a complaint would reach the oldest month that's
still owed. The JSON and the library's ledger then have `owed`, which also lists each claim's
`unpaid` months that haven't expired, and leaves out `file_by` if there's none.

## The rules file
See [example/rules.json](example/rules.json). Only `allowances` is required.

| Field | Meaning | Default |
|-|-|-|
| `allowances` | The `percent` that's granted as each rent `year` begins | |
| `year_starts_in` | The month in which a rent year begins, from 1 to 12 | 1 |
| `bank_years` | How many later rent years may still use an allowance. 0 means no banking | any number |
| `max_increase` | The most that one increase may take from the bank, in percent | no cap |
| `max_surcharge` | The most that a month's surcharges may add up to, in percent of the base rent | no cap |
| `months_between_increases` | The wait after an increase or a move-in | 12 |
| `notice_days` | The days from serving a notice to the first of the month that it takes effect | 30 |
| `repair_days` | The days after a citation until the rent freezes | 0 |
| `vacancy` | A new lease's `increase`, which is `"market"` or `{"percent": 10}`, and whether the landlord `keeps_bank` and `keeps_surcharges`. Give all three or no `vacancy` | 0%, and keeps both |
| `claims` | Any of `look_back_months` (how far back a complaint reaches), `interest` (percent a year) and `penalty` (percent, so 200 makes treble damages) | no limit, 0% and 0% |

### When an allowance is missing
A missing allowance is never guessed. The rules have to give each rent year that has begun since the
history's first month. They may stop there, and a notice or a lease for a later year is then ruled
on with what's already saved. If it would be over its limit, the report is refused until the first
missing year is given. A year that the rules skip, while giving a later one, is needed as soon as a
notice or a lease reaches it.

So if you add the notice that a report advises to the history, you can still lose the report:
- The notice may spend savings that a later lease or notice counted on. If that one is then over its
  limit, in a year that the rules don't give yet, the report is refused.
- The rules may skip the notice's rent year, and then the report is refused too.

Either way, the message names the year whose allowance you need to add.

## The history file
See [example/history.json](example/history.json). Only `tenancies` is required, and the lists may be
in any order, except that notices served on the same day are taken as they're listed. The first
tenancy's rent is taken to be lawful.

| List | Each item |
|-|-|
| `tenancies` | The `tenant`, the months `from` and (if it has an end) `through`, and the starting base `rent`. It may have a `complaint` (the day `filed`, and `is_willful`, by default false) and `repayments` (each the day `paid` and an `amount`) |
| `notices` | The day it was `served`, the month it's `effective`, and the new base `rent` without surcharges |
| `improvements` | The `work`, the month `from` which it may be charged, its approved `total` and its `monthly` installment |
| `violations` | The `fault`, the day it was `cited`, and the day it was `repaired`, if it has been. It may have a `reduction`, an amount a month, by default 0 |
| `charges` | The whole `amount` that was really charged each month `from` one `through` another |

In a month that `charges` doesn't cover, the tenant is taken to have been charged the base rent last
asked for, lawfully or not, plus the lawful surcharges. The landlord is taken to have ignored any
reduction, which makes an overcharge like any other.

A notice **lapses** unless it's both served and takes effect during one tenancy. It's then ruled
`void: not served on that month's tenant`, or in JSON `{"void":"no_tenant"}`. A notice that's served
in time on its month's tenant **replaces** the earlier ones for that month, which are ruled `void:
replaced by a later notice`, or in JSON `{"void":"replaced"}`.

Enter a renewed lease as a notice. A tenancy that begins in the month after the same tenant's ends
is refused, since it would get the vacancy increase. Only the exact name is compared, so two people
who share one have to be told apart, and a renewal under another spelling is taken for a new tenant.

A history is also refused if two improvements have the same `work` and `from`, or two violations the
same `fault` and `cited`, whatever their other fields. Here too only exact names are compared, so an
item that's listed again as "Roof" or "roof " counts twice.

[NOTES.md](NOTES.md) has the finer points of all these rules.

## Limits
Amounts and percentages have at most two decimal places. So that totals can't overflow, an amount,
or all the improvements together, may be up to 100 billion, and a percentage up to 1,000. Enter a
larger repayment as several.

A claim is refused as too large (exit 1) if its Over, Interest, Penalty and Credit add up to more
than 90 quadrillion (90,000,000,000,000,000.00), or if the total owed does.

## The library
`banked_rent.replay` does all the work, and uses no files or clock. Add it to your own project with
`stet add DIR rent/banked_rent`, where DIR is this folder. [banked_rent.stet](banked_rent.stet)
lists its types.

```stet
import json
import rent/banked_rent { History, Money, Rules }
import time

pub fn overcharge(rules_json: Str, history_json: Str, today: time.Date) -> Money {
  rules = json.decode_strict<Rules>(rules_json)
  history = json.decode_strict<History>(history_json)
  banked_rent.replay(rules, history, today).overcharge
}
```

It fails with a `Flaw` if the history contradicts itself or has a renewal as a tenancy, and with an
`Unanswerable` if an allowance that it needs is missing, `today` is before the first tenancy or a
claim is too large.

## What's proved
Stet's prover has checked the following for every ledger that `replay` returns.
[src/promises.stet](src/promises.stet) has the exact words, or says where to find them.

- **An invalid increase never becomes the base.** Each month's base is the last rent that was ruled
  lawful, or else the first rent, and each notice and lease is measured from that.
- **The rulings follow the rules.** Each notice and later lease gets one ruling. It's void exactly
  when it has lapsed or been replaced, or when it raises the rent and breaks a rule that applies to
  it: a freeze, the notice period, the wait between increases or the limit.
- **Each allowance is used at most once.** An increase takes the least that covers it from what's
  still saved, oldest first and within the cap.
- **A surcharge never compounds or collects more than its total.** A month's surcharges stay within
  the cap and the approved installments. The as-of month has all that are due, unless it's frozen or
  at the cap. No surcharge, charge or reduction changes a base rent, a ruling or the bank.
- **A freeze holds the rent down.** A frozen month's base is no higher than the month before's, and
  its Base + Surcharge is no higher than in the last month that had a tenant.
- **A tenant gets each fault's reduction and no more,** up to the base rent.
- **Every cent that's charged above the lawful rent is an overcharge,** and counts once, for the
  tenancy of its month.
- **A claim's figures balance.** Over + Interest + Penalty + Credit = Expired + Repaid + Owed. No
  month that's too old is listed as unpaid, and only a willful complaint brings a penalty.
- **The next increase, if one is given, has the right limit to the cent.** Its month isn't frozen,
  and comes after that of every lawful notice that's been served. If it's by a notice, the wait is
  over and there's time to serve it.
- **Some mistakes are always refused:** overlapping tenancies or charges, a complaint or a repayment
  before its tenancy, and a renewal or a repeated item under exactly the same name.
- **A history with no flaw gets a report,** unless it begins after the as-of month, a claim is too
  large, or it needs a missing allowance. If you later add future years to the end of the rules,
  each ruling that was shown is still right about the bank, the wait and the limit.

The proofs say nothing of a run that crashes. Overflow, and that a year's allowance is granted only
once, are checked as the program runs.

## What's only tested
These are tried on examples, and on generated histories against a plain model or a second replay:
- **The amount that's owed.** It depends on the interest, the exact penalty, the order of a day's
  events and which months a repayment pays, and so do Expired and File by. That repaying it leaves
  nothing owed is also only tested.
- **The exact amount of each surcharge** before the as-of month, in a freeze, at the cap or after a
  vacancy.
- **That the next increase is the earliest one,** and that there's none when the report says so.
  That adding it to the history gives a lawful ruling, and upsets no lawful notice that's been
  served, is also only tested.
- **That a change to the files affects no more than it should.** The tests reorder the lists, delete
  replaced notices, add a notice after a tenant has left, give later years' allowances, and take
  away improvements, reductions, complaints and repayments.
- **That no flaw is found in a sound history,** and that the refunds are in order of move-in.

Reading the files, the other flaws and their order, which claims are too large, the report's text
and the command are tested on examples. test/largest.py replays all 10,000 years of the calendar
with the largest amounts. To check everything, run `stet prove --thorough` and then
`stet test --thorough --scripts`.
