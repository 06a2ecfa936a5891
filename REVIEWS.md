# Reviews

## 2027-01-09, at 3124908

### What I tried
- The 16 examples and the ticket's 7 cases match.
- On 20,000 random histories, the months, rulings and claims matched a day-by-day model that I wrote
  from NOTES.md. On the same histories, I took the reductions away, repaid what was owed, and added
  each exact next increase and one cent more. All did as NOTES.md says.
- Odd names and numbers, repeated fields and items, files that were cut short, doubled, swapped,
  linked or piped, a full disk, and the largest counts. Nothing panicked.
- test/largest.py, 50,000 notices for one day (0.1 s), and 12,000 items in every list (3 s).
- README.md's library example, from another project.

### Bug: a repaired fault's reduction comes back years later, for another tenant
With `--as-of 2024-07-15`:

```json
{"allowances": [{"year": 2021, "percent": 2}, {"year": 2022, "percent": 2},
                {"year": 2023, "percent": 2}, {"year": 2024, "percent": 2}]}
```
```json
{"tenancies": [{"tenant": "Ana", "from": "2020-06", "through": "2021-03", "rent": 1000},
               {"tenant": "Ben", "from": "2023-06", "rent": 1000}],
 "violations": [{"fault": "no heat", "cited": "2021-02-10", "repaired": "2021-04-10", "reduction": 300},
                {"fault": "leak", "cited": "2023-05-20", "repaired": "2024-05-20"}]}
```

**The right answer:** Ben's lawful rent is 1,000.00 throughout, and he's owed nothing. The ticket
takes a reduction off the months that its own fault freezes, and says that the rent goes back up
after the repair. The heat was repaired two years before he came, 25 unfrozen months followed, and
the leak has no reduction. His rent wouldn't go up in a freeze, since it would never change.

**What it did:** from 2023-06 through 2024-05 it shows Reduction 300.00 and Lawful 700.00, and it
says that Ben is owed 3,600.00, with no warning. With a reduction of 1,000 he lives rent-free for
that year. If the leak is cited on 2023-06-02 instead, he's owed nothing.

The open question in NOTES.md mentions this case, and a claim requires it. I still count it as a
bug, since no tribunal ordered this money, however the first question below is answered.

### For the owner to decide
README.md or NOTES.md allows each of these, but it could hurt a user. The rent is 1,000.00.
1. **Should a reduction outlast its repair while another fault freezes the rent?** No heat (300 off)
   and a leak (nothing off) are cited on 2021-01-10, and only the heat is repaired, on 2021-02-10.
   By 2023-01 the tenant is owed 7,200.00, where the ticket's words give 300.00. It also happens if
   the second fault is cited two weeks after the repair. The report doesn't tell a held rent from an
   ordered reduction.
2. **Should a renewal be caught if the name differs by a space?** Under a market vacancy rule, "Ana"
   followed at once by "Ana " at 2,000 is ruled lawful. The two names look the same in the report.
3. **Should a notice count before it's served?** One for 1,100 from 2021-01, served on 2021-12-10,
   gives an overcharge of 600.00 as of 2021-06-15, when nobody had asked for it yet.
4. **Should a lapsed notice be taken to have been charged?** One for 1,500 from 2022-06, served three
   weeks before a move-in in 2021-06, is void and gives no overcharge, unless `charges` lists it.
5. **Should the next increase skip a month in which a late notice would undo part of it?** With a
   notice for 1,000.01 from 2021-06 that's to be served on 2021-05-20, the report as of 2021-03-15
   offers 1,020.00 for that month. Serving it spends the whole 2% and leaves the rent at 1,000.01.
6. **Should a repeated item be refused?** An improvement that's listed twice collects its total
   twice, and a fault that's listed twice takes its reduction off twice.
7. **Should a surcharge that was never billed count as collected?** If two installments of 100 are
   billed two months late, the improvement is "recovered" and the same 200.00 is an overcharge.

## 2027-01-09, second review, at d25dcdc

**I found no new bug.** The one above is still there: Ben is still told that he's owed 3,600.00.

### What I tried
The first review compared the program with a model. I compared it with its own answers to changed
input, on 10,000 random histories, and all of these held:
- A later as-of day changes no earlier month and no ruling, and the text's tables of months and
  claims agree with the JSON.
- A complaint on the File by day reaches the oldest unpaid month, and one a day later doesn't.
- Deleting a replaced notice changes nothing outside the rulings.
- The next increase by notice is lawful whether it's served on the first day or the last, and
  changes no lawful notice that's been served. No earlier month that NOTES.md leaves open would take
  even a cent (I looked up to 40 months ahead). Giving the missing allowances never lowers a floor.

I also tried:
- The two earlier tickets' words against the code, and README.md's first report.
- Numbers with exponents, quotes or 100,000 digits, a byte order mark, UTF-16, Latin-1, a million
  nested lists, fields of the wrong type, near misses for `vacancy` and for dates, and names that
  imitate the report. Each was read rightly or refused.
- The year 9999 as a way to write "no end", and rules that never allow an increase.
- Saving rules, a history and a ledger as JSON and reading them back, from another project.

### More for the owner to decide
README.md or NOTES.md allows each of these, but it could hurt a user. Ana pays 1,000.00 from
2020-06, each year allows 2%, and the other rules are the defaults unless they're given.

8. **Should the next increase warn that it would void a lease that's in the history?** With a 10%
   vacancy increase and a kept bank, Ana leaves after 2022-01, and Ben's lease for 1,140 from
   2022-02 is lawful. The report as of 2021-03-15 offers 1,020.00 from 2021-06. Serving that makes
   Ben's lease void, and an overcharge of 120.00 a month. The ticket only says that a later lease
   doesn't hold the increase back.
9. **Should a notice bind a tenant who had left before it was served?** Ana leaves after 2021-04,
   and Ben comes in 2021-09. A notice for 1,500 is served on 2022-01-10, with its month mistyped as
   2020-09. It's void for "too little notice", and Ana is told that she's owed 4,000.00.
10. **Should a report be refused because a notice is for a year whose allowance isn't out yet?** With
    allowances through 2021, the report as of 2021-11-15 offers 1,020.00 from 2022-01. Once that
    notice is entered there's no report at all (exit 1), though the bank alone covers it.
11. **Should the next increase say whom to serve, and from when?** If Ana leaves after 2021-04 and
    Ben comes in 2021-09, the report as of 2021-03-15 says only "2022-09, with notice served by
    2022-08-02". A notice that's served that day lapses, as would any before 2021-09-01.
12. **Should the next increase warn that a void notice would become a cut?** One for 1,010 from
    2021-09 has been served, and is void since that month alone is frozen. The report as of
    2021-03-15 offers 1,020.00 from 2021-06. Serving it spends the whole 2%, and the old notice then
    lawfully cuts the rent to 1,010.00.
13. **Should a three-day fault void a lease's increase for good?** Under a market rule, Ben's lease
    for 1,500 begins in 2021-09. A leak is cited on 2021-08-30 and repaired on 2021-09-02. His base
    stays at 1,000.00, and by 2024-08 he's owed 18,000.00.

Question 2 has another form, which an adviser couldn't see even in the file: "José" with a composed
accent, followed at once by "José" with a combining one, is a new tenant, and 2,000 is ruled lawful.
