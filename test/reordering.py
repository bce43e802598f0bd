#!/usr/bin/env python3
"""Runs the built program on a simulated supermarket that reorders and counts its goods regularly.

Nobody tells this store when a shelf is empty. It follows each unit from the lorry to the till, so
the truth is where the goods were whenever a shopper found none.
"""
import bisect
import collections
import itertools
import math
import os
import random
import sys

sys.dont_write_bytecode = True
from harness import find_episodes, run, total, write
from make_store import DAY, HOUR, WEEKLY_HOURS, stamp

PRODUCTS, DAYS, BASKETS_PER_DAY = 700, 91, 1500
FAULTS = [None, "late supplier", "theft", "shrinkage", "not shelved", "late, then not shelved", "late, then lost"]

rng = random.Random(1)
Miss = collections.namedtuple("Miss", "time units cause")


class Product:
    """It's topped up every few days, by what the book says, and counted every week or two."""

    def __init__(self, number):
        self.name = f"item-{number}"
        self.per_day = rng.uniform(8, 40)  # purchases
        self.delivery_days = range(rng.randrange(7), DAYS, rng.choice([1, 2, 3, 7]))
        self.count_days = range(rng.randrange(7), DAYS, rng.choice([7, 14]))
        self.case_size = rng.choice([1, 6, 12])
        self.target = round(1.25 * self.per_day * (1.3 * self.delivery_days.step + 2))
        self.shelf_size = round(1.25 * self.per_day * 2)
        self.fault = FAULTS[number % len(FAULTS)]
        self.fault_day = rng.randrange(21, DAYS - 35)
        self.book = self.shelf = self.back_room = 0
        self.sales, self.deliveries, self.counts, self.misses = [], [], [], []

    def is_supplied(self, day):
        is_late = self.fault in ("late supplier", "late, then not shelved", "late, then lost")
        return not (is_late and 0 <= day - self.fault_day < self.delivery_days.step + 7)

    def first_day_supplied_again(self):
        return next(day for day in self.delivery_days if day > self.fault_day and self.is_supplied(day))

    def is_shelved(self, day):
        if self.fault == "not shelved":
            return not 0 <= day - self.fault_day < 6
        if self.fault == "late, then not shelved":
            return not 0 <= day - self.first_day_supplied_again() < 3
        return True

    def deliver(self, time):
        # Where a delivery gets lost, the supplier goes by its own look at the stock.
        stock = self.shelf + self.back_room if self.fault == "late, then lost" else self.book
        units = math.ceil((self.target - stock) / self.case_size) * self.case_size
        if units > 0:
            self.book += units
            self.back_room += units
            self.deliveries.append((time, units))

    def count(self, time):
        if self.book and not self.shelf and not self.back_room:
            self.misses.append(Miss(time, 0, "phantom_stock"))  # No shopper may have got there first.
        self.book = self.shelf + self.back_room
        self.counts.append((time, self.book))

    def shelve(self):
        units = min(self.back_room, self.shelf_size - self.shelf)
        self.back_room -= units
        self.shelf += units

    def buy(self, time, receipt, wanted):
        units = min(wanted, self.shelf)
        if units > 0:
            self.shelf -= units
            self.book -= units
            self.sales.append((time, receipt, units))
        else:
            cause = "back_room" if self.back_room else "phantom_stock" if self.book else "out_of_stock"
            self.misses.append(Miss(time, wanted, cause))

    def trade(self, baskets):
        self.count(-2 * HOUR)
        self.deliver(-HOUR)
        for day, times in enumerate(baskets):
            if day in self.delivery_days and self.is_supplied(day):
                self.deliver(day * DAY + 7 * HOUR)
            if self.fault == "theft" and day == self.fault_day:
                self.shelf = self.back_room = 0
            if self.fault == "late, then lost" and day == self.first_day_supplied_again():
                self.back_room = 0  # The delivery was booked, but went to another store.
            if self.fault == "shrinkage" and day >= self.fault_day:
                self.shelf -= min(self.shelf, round(self.per_day / 2))

            receipt = int(rng.expovariate(self.per_day / len(times)))
            while receipt < len(times):
                if self.is_shelved(day):
                    self.shelve()
                self.buy(times[receipt], receipt, rng.choice([1, 1, 1, 2]))
                receipt += 1 + int(rng.expovariate(self.per_day / len(times)))

            if day in self.count_days:
                self.count(day * DAY + 22 * HOUR)


baskets = [
    sorted(day * DAY + rng.randrange(8 * HOUR, 21 * HOUR) for _ in range(BASKETS_PER_DAY)) for day in range(DAYS)
]
products = {product.name: product for product in map(Product, range(PRODUCTS))}
for product in products.values():
    product.trade(baskets)

os.makedirs("store", exist_ok=True)
bags = [(stamp(time), receipt, "bag", 1) for times in baskets for receipt, time in enumerate(times)]
sales = [(stamp(time), receipt, p.name, units) for p in products.values() for time, receipt, units in p.sales]
write("sales.csv", "time,receipt,product,units", bags + sales)
for name in ("deliveries", "counts"):
    rows = [(stamp(time), p.name, units) for p in products.values() for time, units in getattr(p, name)]
    write(f"{name}.csv", "time,product,units", rows)
write("hours.csv", "day,opens,closes", WEEKLY_HOURS)

stock = dict(line.split() for line in run("stock", "store").splitlines() if line.startswith("item-"))
assert stock == {name: str(product.book) for name, product in products.items()}


def misses_in(episode):
    misses = products[episode["product"]].misses
    return [miss for miss in misses if episode["from"] <= stamp(miss.time) <= (episode["to"] or "9999")]


def could_be_known(episode):
    """It can't if goods vanished just after they were counted, or if no count or sale has come since."""
    first_miss, product = misses_in(episode)[0], products[episode["product"]]
    if first_miss.cause != "phantom_stock":
        return True
    later_counts = [time for time, _ in product.counts if stamp(time) > episode["from"]]
    return bool(episode["to"]) if not later_counts else later_counts[0] >= first_miss.time


def real_cause(episode):
    """What was wrong at first, unless a count caught the book with goods that didn't exist."""
    misses = misses_in(episode)
    return "phantom_stock" if any(miss.units == 0 for miss in misses) else misses[0].cause


def real_units(episodes, cause=None):
    return sum(miss.units for episode in episodes for miss in misses_in(episode) if cause in (None, miss.cause))


def costly_gaps(product):
    """The first miss of each run of forty or more with no sale among them."""
    sale_times = [time for time, _, _ in product.sales]
    runs = itertools.groupby(product.misses, lambda miss: bisect.bisect(sale_times, miss.time))
    return [run[0] for run in (list(run) for _, run in runs) if len(run) >= 40]


episodes = find_episodes()
false_alarms = [episode for episode in episodes if not misses_in(episode)]
assert not false_alarms, false_alarms

reported = {(episode["product"], miss) for episode in episodes for miss in misses_in(episode)}
costly = [(name, miss) for name, product in products.items() for miss in costly_gaps(product)]
missed = [gap for gap in costly if gap not in reported]
knowable = [episode for episode in episodes if could_be_known(episode)]
wrong_causes = [episode for episode in knowable if episode["cause"] != real_cause(episode)]

# If the goods were missing at first, the report has to say whether a delivery then sat unshelved.
missing = [episode for episode in episodes if episode["cause"] != "back_room"]
unshelved = [episode for episode in missing if real_units([episode], "back_room") >= 15]
shelved = [episode for episode in missing if real_units([episode], "back_room") == 0]
overlooked = [episode for episode in unshelved if episode["back_room_units"] == "0"]
blamed = [episode for episode in shelved if episode["back_room_units"] != "0"]

causes = collections.Counter(episode["cause"] for episode in knowable)
lost = total(episodes, "lost_units") / real_units(episodes)
back_room = total(missing, "back_room_units") / real_units(missing, "back_room")
print(f"missed {len(missed)} of {len(costly)} costly gaps, and got {len(wrong_causes)} causes wrong of {dict(causes)}")
print(f"overlooked {len(overlooked)} of {len(unshelved)} unshelved deliveries, and blamed {len(blamed)} of {len(shelved)} others")
print(f"estimated {lost:.0%} of the lost units, and {back_room:.0%} of those due to unshelved deliveries")

assert len(knowable) >= 0.9 * len(episodes)
assert not missed, missed
assert not wrong_causes, wrong_causes
assert all(causes[cause] >= 80 for cause in ("out_of_stock", "phantom_stock", "back_room"))
assert len(unshelved) >= 80 and not overlooked, overlooked
# By design, a delivery that was shelved at once is followed by so long a wait about once in 100.
assert len(blamed) <= len(shelved) // 50, blamed
assert 0.9 < lost < 1.1 and 0.9 < back_room < 1.1
