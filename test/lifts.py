#!/usr/bin/env python3
"""Runs the built program on a simulated supermarket where some promotions' goods never arrive."""
import csv
import os
import subprocess
import sys
import time

sys.dont_write_bytecode = True
sys.path.insert(0, os.path.join(os.path.dirname(os.path.abspath(__file__)), "..", "example"))
import make_store
from make_store import DAY, rng, stamp

size = [int(word) for word in sys.argv[1:]] or [1000, 91, 3000]  # products, days and baskets a day
products = {}


class Product(make_store.Product):
    """It has five weeks of promotion a year. If its shelf is emptied, that's for the whole of one."""

    def __init__(self, number, days):
        super().__init__(number, days)
        weeks = rng.sample(range(2, days // 7 - 1), max(round(days / 73), 1))
        self.lifts = {week: rng.uniform(2, 6) for week in weeks}
        self.empty = (weeks[0] * 7 * DAY, (weeks[0] + 1) * 7 * DAY)
        products[self.name] = self

    def share_on(self, day):
        return self.share * rng.gammavariate(40, 1 / 40) * self.lifts.get(day // 7, 1)


def run(planned):
    """Returns the episodes by product and start, where `planned` gives the cell for a real lift."""
    with open("store/promotions.csv", "w", newline="") as file:
        csv.writer(file).writerows([("product", "from", "to", "lift")] + [
            (p.name, stamp(7 * week * DAY), stamp(7 * (week + 1) * DAY), planned(lift))
            for p in products.values() for week, lift in p.lifts.items()
        ])
    start = time.monotonic()
    report = subprocess.run(
        [os.environ["PROGRAM"], "episodes", "store", "--csv"], check=True, stdout=subprocess.PIPE, text=True
    )
    print(f"ran in {time.monotonic() - start:.1f} s")
    return {(row["product"], row["from"]): row for row in csv.DictReader(report.stdout.splitlines())}


def is_real(episode):
    real = products[episode["product"]]
    return real.cause and episode["from"] < stamp(real.empty[1]) and (episode["to"] or "9999") > stamp(real.empty[0])


def estimated_over_real(episodes):
    found = [episode for episode in episodes.values() if is_real(episode)]
    return sum(int(e["lost_units"]) for e in found) / sum(products[e["product"]].lost_units for e in found)


def verdicts(episodes):
    return {key: [row[column] for column in ("to", "cause", "ended_by", "evidence")] for key, row in episodes.items()}


make_store.Product = Product
make_store.main("store", *size)
blank, right, wild = run(lambda _: ""), run(lambda lift: f"{lift:.1f}"), run(lambda _: 100)
found = {episode["product"] for episode in right.values() if is_real(episode)}
costly = [real.name for real in products.values() if real.lost_units >= 50]
print(f"estimated {estimated_over_real(right):.0%} of the lost units, and {estimated_over_real(blank):.0%} without lifts")
print(f"found {len(found.intersection(costly))} of {len(costly)} costly episodes")

assert estimated_over_real(blank) < 0.5
assert 0.9 < estimated_over_real(right) < 1.1
assert verdicts(blank) == verdicts(right) == verdicts(wild)
assert all(int(episode["lost_purchases"]) <= int(episode["baskets"]) for episode in wild.values())
