# Notes

## Open questions
SPEC.md names no city's law, so these were decided here. Each changes somebody's rent.

- **Is an excessive increase void, or only its excess?** All of it is void, even for one cent over.
  Limits are rounded down to the cent. The allowances that it would have used stay saved.
- **Does an increase that falls in a freeze take effect after the repair?** No. It's void, and the
  landlord has to serve a new notice. Allowances are still saved during the freeze.
- **Do saved allowances compound?** No. They're added up, and the sum applies to the lawful base rent.
- **Does a rent cut lower the base?** Yes, so going back up is an increase like any other.
- **What was the tenant charged?** SPEC.md lists no payments. Unless the history gives a month's
  charge, it's the rent last asked for, lawfully or not, plus the lawful surcharges.
- **Is a renewal a vacancy?** Any new tenancy is, even with the same tenant's name and no gap. So
  under a market rule, a renewal that's entered as a tenancy may double the rent. Enter it as a
  notice. The alternative is to refuse such a history, though two tenants may share a name.
- **May the next increase come before one that's already been served?** Yes. It may then be offered
  allowances that the later ruling also shows as used, and serving it may make that notice void.
  The alternative is to look only after the last lawful notice.
- **Does a backdated notice reach back?** Yes. One that's served in December for the January before
  is void if it's a rise, but is taken to have been charged since January, and a cut lowers the
  lawful rent since then. The alternative is to start it after it was served, or to refuse it.
- **Does a second notice for a month replace the first?** No, each is ruled on. So a lawful increase
  that's withdrawn before it takes effect still uses its allowances and restarts the wait. The
  alternative is to rule only on the last one served.
- **May a landlord collect a surcharge late?** No. It counts as collected when it's lawfully due,
  whatever was charged, so an installment that's skipped and billed after the end is an overcharge.
  The alternative is to count only what was charged, and let the surcharge run on.

## Rules that must always hold
1. An invalid increase never becomes the base for a later one.
2. Each saved allowance is used at most once.
3. A temporary surcharge never compounds, and never collects a cent more than its approved total.
4. My rent doesn't go up while it's frozen for an unrepaired fault.
5. Every cent that I'm charged above a month's lawful rent is counted as an overcharge.
6. The next increase that I'm told of would be lawful, and one cent more wouldn't be.

## Other rules
- Rent is by whole months. Nothing is due in a vacant month, but allowances are still saved.
- A rent year is named for the year in which it begins. The bank starts empty, and a rent year that
  begins in the history's first month grants nothing.
- Within a month the allowance comes first, then a new lease, then notices in the order that they
  were served (or listed, for the same day), then surcharges.
- An increase uses the oldest allowances first. It's rounded up to 0.01%, and the rest stays saved.
- A notice that doesn't raise the lawful base needs no notice period, and doesn't restart the wait.
- A notice lapses if its month is vacant, or if it was served before the month that the tenant
  moved in. It's then not taken to have been charged.
- A lease uses the vacancy increase first, and then a bank that's kept, if the wait is over. If its
  rent is void the old base stays, and the vacancy rules on the bank and surcharges still apply.
- A month is frozen if a fault is overdue and unrepaired on its first day. A freeze stops a lease's
  increase too. Surcharges go on in it, but none starts or grows.
- A surcharge needs no notice. Under the cap the oldest goes first, and the others run for longer.
  Of those that begin together, the first is the smallest total, then installment, then name.
- A vacancy that doesn't keep surcharges ends those that began before the new tenant's first month.
- A refund is per tenancy, so a tenant who leaves and comes back may have two.
- A month that was charged less than its lawful rent doesn't offset an overcharge. There's no
  interest, penalty or time limit on a refund.
- The rules have to give every rent year up to the as-of month, and up to the last notice or lease.
- Notices and leases after the as-of month are ruled on, but aren't in its totals.
- The next increase is in the first month after the as-of month in which a new notice could raise
  the rent, or, if the apartment is left vacant first, in which a lease could begin outside a freeze.
  It takes the history's later events to happen, so it skips a month if a notice that's still to be
  served would take the whole increase back. A void notice doesn't use up its month.
  If an allowance that the rules don't give yet could raise its limit, what the bank alone allows is
  given as a floor.
- A history is refused if tenancies or charges overlap, if a vacant month has a charge, or if a
  notice or a surcharge takes effect before the first tenancy. So is a file with an unknown field.
