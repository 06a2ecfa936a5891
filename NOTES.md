# Notes

## Rules that must always hold
"I" is the tenant, or the adviser who reads the report.

1. An invalid increase never becomes the base for a later one, even if it's too old to claim for.
2. Each saved allowance is used at most once.
3. A temporary surcharge never compounds, and never collects a cent more than its approved total.
4. My rent before reductions doesn't go up while it's frozen for an unrepaired fault. A frozen
   month's Base + Surcharge is never above that of the last month that had a tenant.
5. I get a fault's reduction in every month of my tenancy that it freezes, up to the base rent, and
   nothing else comes off. So my Lawful is Base + Surcharge - Reduction, and is never less than
   Surcharge. A reduction never changes the base rent, a ruling, the bank, a surcharge or the next
   increase.
6. Every cent that I'm charged above a month's lawful rent is an overcharge, and is exactly one of
   owed, repaid or expired. Each cent repaid counts once, for its own tenancy. So Over + Interest +
   Penalty + Credit = Expired + Repaid + Owed.
7. If the landlord repays exactly what I'm told I'm owed, on the as-of day, I'm then owed nothing
   and have no new credit.
8. No time limit, interest, penalty, complaint or repayment changes a lawful rent, a ruling, the
   bank, the total overcharge or the next increase.
9. A notice that was replaced never affects my rent, my overcharge or the saved allowances. One
   that's served after I've left never changes my rent or what I'm owed.
10. The next increase that I'm told of would be lawful, and one cent more wouldn't be, also in a
    month that already has notices. Serving it on its tenant by its deadline changes the ruling on
    no lawful notice that's already been served.
11. No ruling that I'm shown changes once later years' allowances are given.

## Other rules
These are the finer points that README.md leaves out.

### Months and allowances
- Rent is by whole months. Nothing is due in a vacant month.
- Within a month the allowance comes first, then a new lease, then notices in the order that they
  were served, then surcharges.
- A rent year is named for the year in which it begins. The bank starts empty, and a rent year that
  begins in the history's first month grants nothing. Each later one grants its allowance, even in a
  vacancy or a freeze.
- Saved allowances don't compound. They're added up, and the sum applies to the lawful base rent.
  Limits are rounded down to the cent.
- An increase uses the oldest allowances first. It's rounded up to 0.01%, and the rest stays saved.
  A void one uses none.

### Notices and leases
- A notice that doesn't raise the lawful base needs no notice period, and doesn't restart the wait.
  A cut lowers the base, so going back up is an increase like any other.
- A notice binds a tenant if it's served on any day of their months, for one of their months. Any
  other notice lapses, even one that doesn't raise the rent.
- A notice replaces others whatever either asks for, and is ruled on as if they had never been
  served. They stay replaced even if it's void. No notice replaces a lease.
- A void ruling gives the first of these reasons that applies: lapsed, replaced, frozen, too little
  notice, too soon, and over the limit.
- A lapsed or replaced notice doesn't restart the wait, and isn't taken to have been charged.
- A backdated notice reaches back, if its tenancy hasn't ended. One that's served in December for
  the January before is void if it's a rise, but is taken to have been charged since January, unless
  `charges` says otherwise. A cut lowers the lawful rent since then.
- A lease uses the vacancy increase first, and then a bank that's kept, if the wait is over. If its
  rent is void the old base stays, and the vacancy rules on the bank and surcharges still apply.
- Notices and leases after the as-of month are ruled on, but aren't in its totals.

### Freezes
- A month is frozen if a fault is overdue and unrepaired on its first day. A freeze stops a lease's
  increase too. Surcharges go on in it, but none starts or grows.
- An increase that falls in a freeze isn't revived by the repair, so the landlord has to serve a new
  notice.
- A vacant month has no reduction.

### Surcharges
- A surcharge needs no notice, and can't be collected late. It counts as collected when it's
  lawfully due, whatever was charged, so an installment that's skipped and billed after the end is
  an overcharge.
- The cap is a share of the whole base rent, before any reduction. Under it the oldest surcharge
  goes first, and the others run for longer. Of those that begin together, the first is the smallest
  total, then installment, then name.
- A vacancy that doesn't keep surcharges ends those that began before the new tenant's first month.

### Refunds and claims
- A month that was charged less than its lawful rent doesn't offset an overcharge.
- Refunds and claims are per tenancy, so a tenant who leaves and comes back may have two.
- A claim runs through the as-of day, also after a move-out or a complaint. A complaint or a
  repayment that's dated after that day isn't counted.
- A month's first day brings interest, then expiry, then that month's overcharge. After those, on
  any day, a complaint comes before repayments.
- Interest is simple. On each later first of a month, a month's unpaid overcharge earns a twelfth of
  `interest`. Each month's interest is added up exactly, and only its running total is rounded down
  to the cent. Nothing else earns interest.
- A month that's more than `look_back_months` back expires, and its unpaid interest is dropped. Once
  a complaint is filed, nothing more expires.
- A willful complaint's penalty is `penalty` percent, rounded down to the cent, of the unexpired
  overcharge that's unpaid when it's filed and the whole overcharge of each later month, even one
  that a credit pays at once.
- A repayment pays the unexpired months, oldest first, and each one's interest before its
  overcharge. Then it pays the penalty, and then expired overcharges. The rest is a credit, which
  pays that tenancy's later debts as they arise, and never another tenancy's.
- There's no File by without an unpaid month that hasn't expired, without a look-back, once a
  complaint is filed, or if that day would be after the year 9999.

### The next increase
- It's in the first month after the as-of month in which a new notice could raise the rent, or, if
  the apartment is left vacant first, in which a lease could begin outside a freeze. It takes the
  history's later events to happen.
- It comes after the month of every notice that was served by the as-of day and is ruled lawful,
  whether or not it raises the rent. It skips a month for which a binding notice is still to be
  served in time, or a late one that would take the whole increase back.
- Nothing else holds it back: not a void notice that's been served, nor one whose correction is
  still to come, a later lease, or a notice that's still to be served for a later month.
- While it awaits an allowance, what the bank alone allows is given as a floor, even if that's a
  rise of 0.00. An allowance that will have expired, or been lost at a new lease, isn't awaited.

### Refusals
- A history with several flaws is refused for the first of these, whatever the as-of day:
  1. It has no tenancy, or two overlap.
  2. A notice takes effect before the first tenancy.
  3. A surcharge begins before the first tenancy, or the improvements cost too much in all.
  4. Two charges overlap, or a vacant month has one.
  5. A complaint or a repayment is dated before its tenancy's first month.
  6. An improvement or a violation is listed twice. The message gives its name and its month or day.
  7. A renewal is entered as a tenancy, under any vacancy rule. A tenant who comes back after a
     vacant month has a new tenancy.
- A file with an unknown field is refused.
- A later rent that's over its limit waits for a missing allowance even if none could help, as when
  it's over the cap.
