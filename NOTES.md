# Notes

## Open questions
None.

## Rules that must always hold
1. An invalid increase never becomes the base for a later one.
2. Each saved allowance is used at most once.
3. A temporary surcharge never compounds, and never collects a cent more than its approved total.
4. My rent before reductions doesn't go up while it's frozen for an unrepaired fault. A frozen
   month's Base + Surcharge is never above that of the last month that had a tenant.
5. Every cent that I'm charged above a month's lawful rent is counted as an overcharge.
6. The next increase that I'm told of would be lawful, and one cent more wouldn't be, also in a
   month that already has notices.
7. Serving it on its tenant by its deadline changes the ruling on no lawful notice that's already
   been served.
8. A notice that was replaced never affects my rent, my overcharge or the saved allowances.
9. Each cent that I was overcharged is owed, repaid or expired, and only one of those. Each cent
   repaid counts once, for its own tenancy. So Over + Interest + Penalty + Credit = Expired +
   Repaid + Owed.
10. If the landlord repays exactly what I'm told I'm owed, on the as-of day, I'm then owed nothing
    and have no new credit.
11. No time limit, interest, penalty, complaint or repayment changes a lawful rent, a ruling, the
    bank, the total overcharge or the next increase. An invalid increase that's too old to claim for
    still never becomes the base.
12. In a month with a tenant, Lawful is Base + Surcharge - Reduction, and is never less than
    Surcharge.
13. I get a fault's reduction in every month of my tenancy that it freezes, up to the base rent.
    Only what's ordered for a month's own faults comes off my rent.
14. A reduction never changes the base rent, a ruling, the bank, a surcharge or the next increase.
15. A notice that's served after I've left never changes my rent or what I'm owed.
16. No ruling that I'm shown changes once later years' allowances are given.

## Other rules
- Rent is by whole months. Nothing is due in a vacant month, but allowances are still saved.
- A rent year is named for the year in which it begins. The bank starts empty, and a rent year that
  begins in the history's first month grants nothing.
- Within a month the allowance comes first, then a new lease, then notices in the order that they
  were served (or listed, for the same day), then surcharges.
- Saved allowances don't compound. They're added up, and the sum applies to the lawful base rent.
- All of an excessive increase is void, even for one cent over. Limits are rounded down to the cent.
  The allowances that it would have used stay saved.
- An increase uses the oldest allowances first. It's rounded up to 0.01%, and the rest stays saved.
- A notice that doesn't raise the lawful base needs no notice period, and doesn't restart the wait.
  A cut lowers the base, so going back up is an increase like any other.
- A notice lapses, whatever it asks for, if its month is vacant, or if it was served before the
  first month or after the last month of the tenancy that it's for. It's then not taken to have been
  charged. Any other notice binds its month's tenant.
- A binding notice that's served in time (`notice_days` ahead or more) replaces every earlier notice
  for its month, whatever either asks for, and is ruled on as if they had never been served. They
  stay replaced even if it's void. A late notice replaces nothing, and no notice replaces a lease.
- A replaced notice is void for that reason before any other, but a lapsed one keeps its ruling. It
  doesn't change the base, use an allowance or restart the wait, and isn't taken to have been
  charged.
- Unless `charges` gives a month's charge, it's the rent last asked for, lawfully or not, plus the
  lawful surcharges. The landlord is taken to have ignored any reduction.
- A backdated notice reaches back, if its tenancy hasn't ended. One that's served in December for
  the January before is void if it's a rise, but is taken to have been charged since January, unless
  `charges` says otherwise. A cut lowers the lawful rent since then.
- A lease uses the vacancy increase first, and then a bank that's kept, if the wait is over. If its
  rent is void the old base stays, and the vacancy rules on the bank and surcharges still apply.
- A month is frozen if a fault is overdue and unrepaired on its first day. A freeze stops a lease's
  increase too. Surcharges go on in it, but none starts or grows.
- An increase that falls in a freeze isn't revived by the repair, so the landlord has to serve a new
  notice. Allowances are still saved during the freeze.
- A fault's reduction comes off each month that the fault freezes, whoever the tenant is. A vacant
  month has none. Several add up, to at most that month's base rent. Surcharges are still due, and
  their cap is a share of the whole base rent.
- Each reduction ends with its own fault's repair, even while another fault freezes the rent. The
  rent then goes back up, without a notice or an allowance.
- A surcharge can't be collected late. It counts as collected when it's lawfully due, whatever was
  charged, so an installment that's skipped and billed after the end is an overcharge.
- A surcharge needs no notice. Under the cap the oldest goes first, and the others run for longer.
  Of those that begin together, the first is the smallest total, then installment, then name.
- A vacancy that doesn't keep surcharges ends those that began before the new tenant's first month.
- A refund is per tenancy, so a tenant who leaves and comes back may have two.
- A month that was charged less than its lawful rent doesn't offset an overcharge.
- Each tenancy has its own account, which runs through the as-of day, also after a move-out or a
  complaint. A month's first day brings interest, then expiry, then that month's overcharge. After
  those, on any day, a complaint comes before repayments.
- Interest is simple. On each later first of a month, a month's unpaid overcharge earns a twelfth of
  `interest`. Each month's interest is added up exactly, and only its running total is rounded down
  to the cent. Nothing else earns interest.
- A month that's more than `look_back_months` back expires, and its unpaid interest is dropped. Once
  a complaint is filed, nothing more expires.
- A willful complaint's penalty is `penalty` percent, rounded down to the cent, of the unexpired
  overcharge that's unpaid when it's filed and the whole overcharge of each later month, even one
  that a credit pays at once.
- A repayment pays the unexpired months, oldest first, and each one's interest before its
  overcharge. Then it pays the penalty, and then expired overcharges. The rest is a credit, which
  pays that tenancy's later debts as they arise, and never another tenancy's.
- File by is the last day on which a complaint would still reach the oldest unpaid month that hasn't
  expired. There's none without such a month, without a limit, once a complaint is filed, or if that
  day would be after the year 9999.
- A complaint or a repayment that's dated after the as-of day isn't counted. One that's dated before
  its tenancy's first month is a flaw, whatever the as-of day.
- The rules have to give every rent year up to the as-of month, and up to the last notice or lease.
  But a year needs no allowance yet if it begins after the as-of month and is later than every year
  that the rules give. Notices and leases from its start on are ruled on with what's already saved.
- If one of those would be void for being over its limit, the report is refused, naming the first
  missing year. That's so even if no allowance could help, as when it's over the cap.
- Notices and leases after the as-of month are ruled on, but aren't in its totals.
- The next increase is in the first month after the as-of month in which a new notice could raise
  the rent, or, if the apartment is left vacant first, in which a lease could begin outside a
  freeze. It takes the history's later events to happen. If an allowance that the rules don't give
  yet could raise its limit, what the bank alone allows is given as a floor, even if that's a rise
  of 0.00. An allowance that will have expired, or been lost at a new lease, isn't awaited.
- The next increase comes after the month of every notice that was served by the as-of day and is
  ruled lawful, whether or not it raises the rent. It skips a month for which a binding notice is
  still to be served in time, or a late one that would take the whole increase back. A void notice
  that's been served doesn't use up its month. A later lease, or a notice that's still to be served
  for a later month, doesn't hold it back.
- A served notice whose correction is still to come doesn't hold back the next increase, since later
  events are taken to happen.
- A history is refused if tenancies or charges overlap, if a vacant month has a charge, or if a
  notice or a surcharge takes effect before the first tenancy. So is a file with an unknown field.
- A history that lists an improvement or a violation twice is refused, and the message gives its
  name and its month or day. Any other flaw but a renewal is named first.
- A renewal isn't a vacancy, and has to be entered as a notice. Under any vacancy rule, a history is
  refused if a tenancy begins in the month after one with exactly the same name ends. Any other flaw
  is named first. A tenant who comes back after a vacant month has a new tenancy.
