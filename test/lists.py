#!/usr/bin/env python3
"""Runs the built program on a simulated supermarket that lists its promotions and dropped lines."""
import sys

sys.dont_write_bytecode = True
from harness import Comparison, estimated_over_real, make_store, store_size, write
from make_store import DAY, rng, stamp


class ListedProduct(make_store.Product):
    """It has five weeks of promotion a year. One in ten is dropped, and keeps its stock.

    Half of the shelves that are emptied have a promotion in the weeks when they are.
    """

    def __init__(self, number, days):
        super().__init__(number, days)
        self.lifts = {week: rng.uniform(2, 6) for week in rng.sample(range(days // 7), round(days / 73))}
        if self.cause and number % 4 == 2:
            self.lifts |= {time // DAY // 7: 4 for time in self.empty if time // DAY < days}
        self.dropped = rng.randrange(days) if number % 4 == 0 and not self.cause and rng.random() < 0.8 else days

    def share_on(self, day):
        if day >= self.dropped:
            return 0
        return self.share * rng.gammavariate(40, 1 / 40) * self.lifts.get(day // 7, 1)

    def is_out_in_promotion(self):
        return self.cause and all(time // DAY // 7 in self.lifts for time in self.empty)


def date(day):
    return stamp(day * DAY)[:10]


product_count, days, basket_count = store_size(2000, 91, 3000)
products = make_store.main("store", product_count, days, basket_count, product_type=ListedProduct)
unlisted = Comparison()
write("promotions.csv", "product,from,to", [
    (p.name, date(7 * week), date(7 * week + 6)) for p in products for week in p.lifts
])
write("delistings.csv", "product,from,to", [(p.name, date(p.dropped), "") for p in products if p.dropped < days])
report = Comparison()

out_in_promotion = {p.name for p in products if p.is_out_in_promotion()}
promoted = [(episode, real) for episode, real in report.costly_matches if real["product"] in out_in_promotion]
lost = estimated_over_real(report.costly_matches, "lost_units")
lost_in_promotions = estimated_over_real(promoted, "promoted_units", "lost_units")
shifted = estimated_over_real(report.costly_matches, "shifted_purchases")
print(f"{len(report.false_alarms)} false alarms, and {len(unlisted.false_alarms)} without the lists")
print(f"missed {len(report.missed)} of {len(report.costly)} costly episodes")
print(f"estimated {lost:.0%} of the lost units, and {lost_in_promotions:.0%} in {len(promoted)} promotions")
print(f"estimated {shifted:.0%} of the shifted purchases")

assert len(report.false_alarms) <= product_count // 1000 < len(unlisted.false_alarms), report.false_alarms
assert len(report.missed) <= len(report.costly) // 20, report.missed
assert 0.9 < lost < 1.1
assert 0.9 < lost_in_promotions < 1.1
assert 0.8 < shifted < 1.2
