#!/usr/bin/env python3
"""Runs the built program on a simulated supermarket that lists its promotions and dropped lines."""
import csv
import os
import subprocess
import sys
import time

sys.dont_write_bytecode = True
sys.path.insert(0, os.path.join(os.path.dirname(os.path.abspath(__file__)), "..", "example"))
import make_store
from make_store import DAY, rng, stamp

size = [int(word) for word in sys.argv[1:]] or [2000, 91, 3000]  # products, days and baskets a day
products = {}


class Product(make_store.Product):
    """It has five weeks of promotion a year. One in ten is dropped, and keeps its stock.

    Half of the shelves that are emptied have a promotion in the weeks when they are.
    """

    def __init__(self, number, days):
        super().__init__(number, days)
        self.lifts = {week: rng.uniform(2, 6) for week in rng.sample(range(days // 7), round(days / 73))}
        if self.cause and number % 4 == 2:
            self.lifts |= {time // DAY // 7: 4 for time in self.empty if time // DAY < days}
        self.dropped = rng.randrange(days) if number % 4 == 0 and not self.cause and rng.random() < 0.8 else days
        products[self.name] = self

    def share_on(self, day):
        if day >= self.dropped:
            return 0
        return self.share * rng.gammavariate(40, 1 / 40) * self.lifts.get(day // 7, 1)

    def is_out_in_promotion(self):
        return self.cause and all(time // DAY // 7 in self.lifts for time in self.empty)


def date(day):
    return stamp(day * DAY)[:10]


def write(name, rows):
    with open(f"store/{name}.csv", "w", newline="") as file:
        csv.writer(file).writerows([("product", "from", "to"), *rows])


def run():
    start = time.monotonic()
    report = subprocess.run(
        [os.environ["PROGRAM"], "episodes", "store", "--csv"], check=True, stdout=subprocess.PIPE, text=True
    )
    print(f"ran in {time.monotonic() - start:.1f} s")
    matches, false_alarms = [], []
    for episode in csv.DictReader(report.stdout.splitlines()):
        real = products[episode["product"]]
        if real.cause and episode["from"] < stamp(real.empty[1]) and (episode["to"] or "9999") > stamp(real.empty[0]):
            matches.append((episode, real))
        else:
            false_alarms.append(episode)
    return matches, false_alarms


make_store.Product = Product
make_store.main("store", *size)
_, false_alarms_before = run()
write("promotions", [(p.name, date(7 * week), date(7 * week + 6)) for p in products.values() for week in p.lifts])
write("delistings", [(p.name, date(p.dropped), "") for p in products.values() if p.dropped < size[1]])
matches, false_alarms = run()

found = {real for _, real in matches}
costly = [real for real in products.values() if real.lost_units >= 50]
missed = [real.name for real in costly if real not in found]
pairs = [(episode, real) for episode, real in matches if real.lost_units >= 50]
promoted = [(episode, real) for episode, real in pairs if real.is_out_in_promotion()]


def estimated_over_real(pairs, column, field):
    return sum(int(episode[column]) for episode, _ in pairs) / sum(getattr(real, field) for _, real in pairs)


lost = estimated_over_real(pairs, "lost_units", "lost_units")
lost_in_promotions = estimated_over_real(promoted, "promoted_units", "lost_units")
shifted = estimated_over_real(pairs, "shifted_purchases", "shifted")
print(f"{len(false_alarms)} false alarms, and {len(false_alarms_before)} without the lists")
print(f"missed {len(missed)} of {len(costly)} costly episodes")
print(f"estimated {lost:.0%} of the lost units, and {lost_in_promotions:.0%} in {len(promoted)} promotions")
print(f"estimated {shifted:.0%} of the shifted purchases")

assert len(false_alarms) <= size[0] // 1000 < len(false_alarms_before), false_alarms
assert len(missed) <= len(costly) // 20, missed
assert 0.9 < lost < 1.1
assert 0.9 < lost_in_promotions < 1.1
assert 0.8 < shifted < 1.2
