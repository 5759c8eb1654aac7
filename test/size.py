#!/usr/bin/env python3
# Runs the built program on a deal far larger than a real one: 10 years of PAIRS products, each with
# its own support. It tries a total that can be met, with and without many caps, points and credits,
# and one that makes the search try everything. Then it orders a very long chain of shares.
import json
import os
import subprocess
import sys
import tempfile
import time
from decimal import Decimal

PAIRS = int(sys.argv[1]) if len(sys.argv) > 1 else 100
YEARS = 10
SCRATCH = tempfile.TemporaryDirectory()
CATALOG = os.path.join(SCRATCH.name, "catalog.json")


def quote(support_percent, requested_total=None, concessions=()):
    products, lines = [], []
    for n in range(PAIRS):
        per_seat = {"price": 100 + n, "floor": 60, "yearly_increase": 3}
        share = {"percent": support_percent, "of": [f"app{n}"], "base": "net"}
        products.append({"name": f"app{n}", "pricing": {"per_seat": per_seat}})
        products.append({"name": f"help{n}", "discountable": False, "pricing": {"share": share}})
        lines.append({"product": f"help{n}"})
        lines.append({"product": f"app{n}", "seats": [50 + 7 * year for year in range(YEARS)]})

    deal = {"years": YEARS, "lines": lines, "requested_total": requested_total}
    if concessions:
        deal.update(concessions=concessions, reseller="north")

    return run_on(products, deal)


def run_on(products, deal):
    with open(CATALOG, "w") as file:
        approvals = [{"name": "cfo", "up_to": 50}]
        resellers = [{"name": "north", "margin": 15}]
        json.dump({"products": products, "approvals": approvals, "resellers": resellers}, file)

    command = [os.environ["PROGRAM"], CATALOG, "-", "--json"]
    started = time.monotonic()
    run = subprocess.run(command, input=json.dumps(deal), capture_output=True, text=True)
    print(f"exit code {run.returncode} after {time.monotonic() - started:.2f} s")
    return run


def net_total(run):
    assert run.returncode == 0, run.stderr
    years = json.loads(run.stdout, parse_float=Decimal)["years"]
    return sum(line["prices"]["net"] for year in years for line in year["lines"])


requested = int(net_total(quote(18))) * 9 // 10
assert net_total(quote(18, requested)) == requested

# Each cap is tighter than the last, so every one of them saves something.
caps = [{"name": "cap", "off": {"increase_cap": (299 - n) / 100}} for n in range(200)]
points = [{"name": f"points{n}", "off": {"extra_margin": 0.01}} for n in range(200)]
assert net_total(quote(18, requested * 9 // 10, caps + points)) == requested * 9 // 10

# Together these take every line to its floor in the first few years.
credits = [{"name": f"credit{n}", "off": {"amount": requested // 1000}} for n in range(200)]
assert net_total(quote(18, requested * 7 // 10, credits)) == requested * 7 // 10

# With support at 100%, every total is an even number of cents.
refused = quote(100, int(net_total(quote(100))) * 9 // 10 + 0.01)
assert refused.returncode == 1 and "found no spread" in refused.stderr, refused.stderr

# Each share is priced from the one before it, and the deal lists them backward, so all of them wait.
names = [f"link{n}" for n in range(50_000)]
chain = [{"name": names[0], "pricing": {"per_seat": {"price": 100}}}]
for source, name in zip(names, names[1:]):
    chain.append({"name": name, "pricing": {"share": {"percent": 100, "of": [source], "base": "net"}}})

backward = [{"product": name} for name in names[:0:-1]] + [{"product": names[0], "seats": [1]}]
ordered = run_on(chain, {"years": 1, "lines": backward})
assert ordered.returncode == 0, ordered.stderr
assert [line["product"] for line in json.loads(ordered.stdout)["years"][0]["lines"]] == names
