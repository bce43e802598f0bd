#!/usr/bin/env python3
"""Runs the built program on a simulated supermarket where some promotions' goods never arrive."""
import sys

sys.dont_write_bytecode = True
from harness import Comparison, estimated_over_real, make_store, store_size, write
from make_store import DAY, rng, stamp


class PromotedProduct(make_store.Product):
    """It has five weeks of promotion a year. If its shelf is emptied, that's for the whole of one."""

    def __init__(self, number, days):
        super().__init__(number, days)
        weeks = rng.sample(range(2, days // 7 - 1), max(round(days / 73), 1))
        self.lifts = {week: rng.uniform(2, 6) for week in weeks}
        self.empty = (weeks[0] * 7 * DAY, (weeks[0] + 1) * 7 * DAY)

    def share_on(self, day):
        return self.share * rng.gammavariate(40, 1 / 40) * self.lifts.get(day // 7, 1)


def compare_with(planned):
    """`planned` gives the cell in promotions.csv for a real lift."""
    write("promotions.csv", "product,from,to,lift", [
        (p.name, stamp(7 * week * DAY), stamp(7 * (week + 1) * DAY), planned(lift))
        for p in products for week, lift in p.lifts.items()
    ])
    return Comparison()


def verdicts(report):
    columns = ("product", "from", "to", "cause", "ended_by", "evidence")
    return sorted([episode[column] for column in columns] for episode in report.episodes)


products = make_store.main("store", *store_size(1000, 91, 3000), product_type=PromotedProduct)
blank = compare_with(lambda _: "")
right = compare_with(lambda lift: f"{lift:.1f}")
wild = compare_with(lambda _: 100)

lost = estimated_over_real(right.matches, "lost_units")
lost_without_lifts = estimated_over_real(blank.matches, "lost_units")
print(f"estimated {lost:.0%} of the lost units, and {lost_without_lifts:.0%} without lifts")
print(f"missed {len(right.missed)} of {len(right.costly)} costly episodes")

assert lost_without_lifts < 0.5
assert 0.9 < lost < 1.1
assert verdicts(blank) == verdicts(right) == verdicts(wild)
assert all(int(episode["lost_purchases"]) <= int(episode["baskets"]) for episode in wild.episodes)
