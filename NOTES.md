# Notes

## Open questions
SPEC.md names no city's law, so these were decided here. Each changes somebody's rent.

- **Is an excessive increase void, or only its excess?** All of it is void, even for one cent over.
  Limits are rounded down to the cent. The allowances that it would have used stay saved.
- **Does an increase that falls in a freeze take effect after the repair?** No. It's void, and the
  landlord has to serve a new notice. Allowances are still saved during the freeze.
- **Do saved allowances compound?** No. They're added up, and the sum applies to the lawful base rent.
- **Does a rent cut lower the base?** Yes, so going back up is an increase like any other.
- **What was the tenant charged?** SPEC.md lists no payments. Unless the history gives a month's
  charge, it's the rent last asked for, lawfully or not, plus the lawful surcharges.

## Rules that must always hold
1. An invalid increase never becomes the base for a later one.
2. Each saved allowance is used at most once.
3. A temporary surcharge never compounds, and never collects a cent more than its approved total.
4. My rent doesn't go up while it's frozen for an unrepaired fault.
5. Every cent that I'm charged above a month's lawful rent is counted as an overcharge.
6. The next increase that I'm told of would be lawful, and one cent more wouldn't be.
