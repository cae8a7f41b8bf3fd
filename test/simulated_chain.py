#!/usr/bin/env python3
# Runs the built program over real sockets against the demo's chain, whose true missed sales are known.
import functools
import os
import pathlib
import sys

sys.dont_write_bytecode = True
sys.path.insert(0, str(pathlib.Path(__file__).resolve().parent.parent / "demo"))
import chain


def report(names, menu, last_day, seed_of=lambda name: name):
    """Returns the printed report and the simulated stores, by seed."""
    stores = {}

    @functools.cache
    def reply(seed, start, end, log):
        if seed not in stores:
            stores[seed] = chain.Store(seed, start, end, menu)
        return chain.reply(stores[seed], log)

    command = [os.environ["PROGRAM"], "--from", "2025-01-01", "--to", last_day, "--wait", "0s"]
    done = chain.run(
        command, names, lambda name, *rest: reply(seed_of(name), *rest),
        port=int(os.environ["PORT"]), capture_output=True, text=True,
    )
    assert done.returncode == 0, (done.stdout[:1000], done.stderr)
    return done.stdout, stores


def rows(text, heading):
    """Returns the rows of every table with this heading."""
    tables = [part.splitlines() for part in text.split("\n\n") if part.startswith(heading + "\n")]
    return [line.split() for table in tables for line in table[2:]]


def check_balances(text, expected_rows):
    balances = rows(text, "Stock balance")
    assert len(balances) == expected_rows, len(balances)
    for _, opening, delivered, sold, discarded, closing, *rest in balances:
        assert int(opening) + int(delivered) == int(sold) + int(discarded) + int(closing)
        assert rest == ["0"], rest


# A year's estimates are within 10% of the truth, even for a product that's never there after noon.
menu = {**chain.MENU, "gone-by-noon": (90, [20, 0, 0])}
text, stores = report(["station"], menu, "2025-12-31")
check_balances(text, len(menu))
for product, _, missed, *_ in rows(text, "Demand"):
    truth = stores["station"].missed[product]
    print(f"{product}: estimated {missed}, and really missed {truth}")
    assert abs(float(missed) - truth) <= 0.1 * truth

# Four weeks of a large chain, whose stores all trade alike.
menu = {f"product-{n}": (5 + n % 20, [2 + n % 6] * 3) for n in range(150)}
text, _ = report([f"store-{n}" for n in range(50)], menu, "2025-01-28", seed_of=lambda _: "any")
check_balances(text, 50 * len(menu))

# A silent register keeps its store out of the report.
command = [os.environ["PROGRAM"], "--from", "2025-01-01", "--to", "2025-01-07", "--wait", "1s"]
done = chain.run(command, ["hillside"], chain.demo_reply, capture_output=True, text=True)
assert done.returncode == 1 and "register 2 hasn't uploaded" in done.stdout, done
assert "Demand" not in done.stdout
