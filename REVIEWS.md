# Reviews

## 2027-01-09, at 3124908

### What I tried
- The 16 examples and the ticket's 7 cases match.
- On 20,000 random histories, the months, rulings and claims matched a day-by-day model that I wrote
  from NOTES.md. On the same histories, I took the reductions away, repaid what was owed, and added
  each exact next increase and one cent more. All did as NOTES.md says.
- Odd names and numbers, repeated fields and items, files that were cut short, doubled, swapped,
  linked or piped, a full disk, and the largest counts. Nothing panicked.
- test/largest.py, 50,000 notices for one day (0.1 s), and 12,000 items in every list (3 s).
- README.md's library example, from another project.

### Bug: a repaired fault's reduction comes back years later, for another tenant
With `--as-of 2024-07-15`:

```json
{"allowances": [{"year": 2021, "percent": 2}, {"year": 2022, "percent": 2},
                {"year": 2023, "percent": 2}, {"year": 2024, "percent": 2}]}
```
```json
{"tenancies": [{"tenant": "Ana", "from": "2020-06", "through": "2021-03", "rent": 1000},
               {"tenant": "Ben", "from": "2023-06", "rent": 1000}],
 "violations": [{"fault": "no heat", "cited": "2021-02-10", "repaired": "2021-04-10", "reduction": 300},
                {"fault": "leak", "cited": "2023-05-20", "repaired": "2024-05-20"}]}
```

**The right answer:** Ben's lawful rent is 1,000.00 throughout, and he's owed nothing. The ticket
takes a reduction off the months that its own fault freezes, and says that the rent goes back up
after the repair. The heat was repaired two years before he came, 25 unfrozen months followed, and
the leak has no reduction. His rent wouldn't go up in a freeze, since it would never change.

**What it did:** from 2023-06 through 2024-05 it shows Reduction 300.00 and Lawful 700.00, and it
says that Ben is owed 3,600.00, with no warning. With a reduction of 1,000 he lives rent-free for
that year. If the leak is cited on 2023-06-02 instead, he's owed nothing.

The open question in NOTES.md mentions this case, and a claim requires it. I still count it as a
bug, since no tribunal ordered this money, however the first question below is answered.

### For the owner to decide
README.md or NOTES.md allows each of these, but it could hurt a user. The rent is 1,000.00.
1. **Should a reduction outlast its repair while another fault freezes the rent?** No heat (300 off)
   and a leak (nothing off) are cited on 2021-01-10, and only the heat is repaired, on 2021-02-10.
   By 2023-01 the tenant is owed 7,200.00, where the ticket's words give 300.00. It also happens if
   the second fault is cited two weeks after the repair. The report doesn't tell a held rent from an
   ordered reduction.
2. **Should a renewal be caught if the name differs by a space?** Under a market vacancy rule, "Ana"
   followed at once by "Ana " at 2,000 is ruled lawful. The two names look the same in the report.
3. **Should a notice count before it's served?** One for 1,100 from 2021-01, served on 2021-12-10,
   gives an overcharge of 600.00 as of 2021-06-15, when nobody had asked for it yet.
4. **Should a lapsed notice be taken to have been charged?** One for 1,500 from 2022-06, served three
   weeks before a move-in in 2021-06, is void and gives no overcharge, unless `charges` lists it.
5. **Should the next increase skip a month in which a late notice would undo part of it?** With a
   notice for 1,000.01 from 2021-06 that's to be served on 2021-05-20, the report as of 2021-03-15
   offers 1,020.00 for that month. Serving it spends the whole 2% and leaves the rent at 1,000.01.
6. **Should a repeated item be refused?** An improvement that's listed twice collects its total
   twice, and a fault that's listed twice takes its reduction off twice.
7. **Should a surcharge that was never billed count as collected?** If two installments of 100 are
   billed two months late, the improvement is "recovered" and the same 200.00 is an overcharge.
