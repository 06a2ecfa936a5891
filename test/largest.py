#!/usr/bin/env python3
"""Runs the built program on the whole calendar, with the largest amounts that it accepts."""
import json
import os
import subprocess
from decimal import Decimal

MOST = 100_000_000_000
YEARS = range(10_000)


def replay(rules, history, *options):
    for name, value in [("rules.json", rules), ("history.json", history)]:
        with open(name, "w") as file:
            json.dump(value, file)
    command = [os.environ["PROGRAM"], "rules.json", "history.json", *options]
    return subprocess.run(command, check=True, capture_output=True, text=True).stdout


rules = {"allowances": [{"year": year, "percent": 1000} for year in YEARS]}

# The largest overcharge: the rent is frozen at one cent, and the most is asked for every year.
frozen = {
    "tenancies": [{"tenant": "Ann", "from": "0000-01", "rent": 0.01}],
    "notices": [
        {"served": f"{year:04}-01-01", "effective": f"{year:04}-01", "rent": MOST} for year in YEARS
    ],
    "violations": [{"fault": "no heat", "cited": "0000-01-01"}],
}
ledger = json.loads(replay(rules, frozen, "--as-of", "9999-12-31", "--json"), parse_float=Decimal)
assert len(ledger["months"]) == 120_000
assert ledger["overcharge"] == 120_000 * (MOST - Decimal("0.01"))



def claim(claims, history, as_of="9999-12-31"):
    output = replay({**rules, "claims": claims}, history, "--as-of", as_of, "--json")
    return json.loads(output, parse_float=Decimal)["owed"]["claims"][0]


def is_too_large(claims, history):
    try:
        claim(claims, history)
    except subprocess.CalledProcessError as error:
        return error.returncode == 1 and "more than 90000000000000000.00" in error.stderr
    return False


# The longest account: every month is unpaid and earns interest, and has a small repayment.
months = [f"{year:04}-{month:02}" for year in YEARS for month in range(1, 13)]
longest = {
    "tenancies": [
        {
            "tenant": "Ann",
            "from": "0000-01",
            "rent": 1000,
            "complaint": {"filed": "0000-01-01", "is_willful": True},
            "repayments": [{"paid": f"{month}-15", "amount": 0.01} for month in reversed(months)],
        }
    ],
    "charges": [{"from": "0000-01", "through": "9999-12", "amount": 1100}],
}
owed = claim({"interest": 12, "penalty": 200}, longest)
assert len(owed["unpaid"]) == 120_000 and owed["repaid"] == 1200
assert owed["penalty"] == 2 * owed["overcharge"] == 24_000_000
assert owed["unpaid"][1]["interest"] == 119_998

# The largest claim: interest that's far beyond 64 bits is refused, unless it has been dropped.
history = {**longest, "charges": [{"from": "0000-01", "through": "9999-12", "amount": MOST}]}
assert is_too_large({"interest": 1000, "penalty": 1000}, history)
history["tenancies"] = frozen["tenancies"]
owed = claim({"interest": 1000, "look_back_months": 0}, history)
assert owed["owed"] == MOST - Decimal("0.01") and owed["file_by"] == "9999-12-31"

# The largest increase: every allowance is saved, through a thousand tenancies and improvements.
saved = {
    "tenancies": [
        {"tenant": f"{year}", "from": f"{year:04}-01", "through": f"{year + 9:04}-12", "rent": MOST}
        for year in YEARS[::10]
    ],
    "improvements": [
        {"work": "roof", "from": f"{year:04}-01", "total": MOST // 1000, "monthly": 999_999.99}
        for year in YEARS[::10]
    ],
}
report = replay(rules, saved, "--as-of", "9999-06-30")
assert report.count("recovered") == 1000
assert f"by up to {MOST * 10 * 9999:,}.00" in report

# The most to look past: a notice is served for every year, and the last is corrected 20,000 times.
effective = [f"{year:04}-01" for year in YEARS[1:]] + ["9999-01"] * 20_000
served = {
    "tenancies": [{"tenant": "Ann", "from": "0000-01", "rent": MOST}],
    "notices": [{"served": "0000-01-01", "effective": month, "rent": MOST} for month in effective],
}
report = replay(rules, served, "--as-of", "0000-06-30")
assert report.count("void: replaced by a later notice") == 20_000
assert "Next increase: 9999-02" in report

# The largest reductions: a thousand faults each take off the whole rent, and the last is repaired
# long before the calendar ends, but another still freezes it.
faults = [{"fault": f"{n}", "cited": "0000-01-01", "reduction": MOST} for n in range(1_000_000)]
reduced = {
    "tenancies": [{"tenant": "Ann", "from": "0000-01", "rent": MOST}],
    "violations": [{**faults[year], "repaired": f"{year:04}-01-01"} for year in YEARS[:5000:5]]
    + frozen["violations"],
}
ledger = json.loads(replay(rules, reduced, "--as-of", "9999-12-31", "--json"), parse_float=Decimal)
before, after = ledger["months"][: 4995 * 12], ledger["months"][4995 * 12 :]
assert all(month["reduction"] == MOST and month["lawful"] == 0 for month in before)
assert all(month["is_frozen"] and month["lawful"] == MOST for month in after)
assert ledger["overcharge"] == 4995 * 12 * MOST

# A million of them would add up to more than 64 bits.
report = replay(rules, {**reduced, "violations": faults}, "--as-of", "0000-12-31")
assert f"Total overcharge: {12 * MOST:,}.00" in report

# The longest wait: no allowance is known yet, and there's a notice for every year.
yearly = {**served, "notices": served["notices"][:9999]}
report = replay({"allowances": []}, yearly, "--as-of", "0000-06-30")
assert report.count("  lawful\n") == 9999 and "once the allowance for 1 is known" in report
