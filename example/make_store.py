"""Simulates a store, and writes its records to a folder.

usage: python3 make_store.py FOLDER [PRODUCTS DAYS BASKETS_PER_DAY]

Some shelves are left empty for a few days. truth.csv, which the tool doesn't read, says which, why
and what it cost. Demand varies by the hour and from day to day, and some products have a promotion.
"""
import bisect
import csv
import itertools
import os
import random
import sys
from datetime import datetime, timedelta

HOUR, DAY = 3600, 86400
START = datetime(2026, 11, 2)  # a Monday
OPEN_HOURS = range(8, 21)
WEEKLY_HOURS = [[day, "08:00", "21:00"] for day in "mon tue wed thu fri sat sun".split()]
FOOTFALL = [2, 3, 4, 5, 8, 7, 4, 4, 6, 9, 8, 5, 2]  # in each of the open hours
OUTAGE = (5 * DAY + 11 * HOUR, 5 * DAY + 16 * HOUR)
CLOSED_DAY = 9
NAMES = ["milk", "oat-milk", "butter", "margarine", "coffee", "tea", "rice", "wild-rice"]
CAUSES = ["out_of_stock", "phantom_stock", "back_room"]

rng = random.Random(1)


def stamp(second):
    return (START + timedelta(seconds=second)).isoformat(" ")


class Product:
    """Products are numbered from the fastest seller. Each even one lists the next as its substitute."""

    def __init__(self, number, days):
        self.number = number
        self.name = NAMES[number] if number < len(NAMES) else f"item-{number}"
        self.share = 0.0004 if self.name == "wild-rice" else 0.3 / (number + 3)
        self.sells_early = number % 5 == 4
        self.promotion_week = rng.randrange(days // 7) if number % 7 == 6 else None
        self.sales = []  # (time, units)
        self.lost_units = self.shifted = 0
        self.cause = None
        if number % 2 == 0 and (number < 6 or rng.random() < 0.5):
            self.cause = CAUSES[number // 2 % 3]
            first_day = rng.randrange(11, days - 6)
            self.empty = (first_day * DAY + 13 * HOUR, (first_day + 4) * DAY + 7 * HOUR)

    def share_on(self, day):
        return self.share * rng.gammavariate(40, 1 / 40) * (4 if day // 7 == self.promotion_week else 1)

    def is_empty(self, time):
        return self.cause and self.empty[0] <= time < self.empty[1]

    def stock_records(self):
        """Returns the counts and deliveries that go with the sales and the cause."""
        sold = sum(units for _, units in self.sales)
        if not self.cause:
            return [(0, sold + 20)], []

        start, end = self.empty
        sold_before = sum(units for time, units in self.sales if time < start)
        restock = [(end, sold - sold_before + 20)]
        if self.cause == "out_of_stock":
            return [(0, sold_before)], restock
        if self.cause == "phantom_stock":
            return [(0, sold_before + 12), (end - 13 * HOUR, 0)], restock
        return [(0, sold + 20), (end, sold - sold_before + 20)], []


def simulate_day(day, products, basket_count, sales_file):
    shares = [product.share_on(day) for product in products]
    totals = list(itertools.accumulate(shares))
    hours = rng.choices(OPEN_HOURS, FOOTFALL, k=int(basket_count * (1.4 if day % 7 == 5 else 1)))
    for receipt, time in enumerate(sorted(day * DAY + h * HOUR + rng.randrange(HOUR) for h in hours)):
        if OUTAGE[0] <= time < OUTAGE[1]:
            continue

        prefix = f"{stamp(time)},{receipt}"
        sales_file.write(f"{prefix},bag,1\n")
        point = rng.expovariate(1)
        while point < totals[-1]:
            product = products[bisect.bisect(totals, point)]
            point += rng.expovariate(1)
            if product.sells_early and time % DAY >= 12 * HOUR and rng.random() < 0.9:
                continue

            units = rng.choice([1, 1, 1, 2])
            if product.is_empty(time):
                product.lost_units += units
                if rng.random() < 0.5:
                    continue
                product.shifted += 1
                product = products[product.number + 1]

            product.sales.append((time, units))
            sales_file.write(f"{prefix},{product.name},{units}\n")


def write(folder, name, header, rows, line_end="\n"):
    with open(os.path.join(folder, name), "w", newline="") as file:
        csv.writer(file, lineterminator=line_end).writerows([header.split(","), *rows])


def main(folder, product_count=8, days=28, basket_count=400, product_type=Product):
    """Returns the products. A subclass of Product can give them other demand, or other empty times."""
    os.makedirs(folder, exist_ok=True)
    products = [product_type(number, days) for number in range(product_count + product_count % 2)]
    with open(os.path.join(folder, "sales.csv"), "w") as sales_file:
        sales_file.write("time,receipt,product,units\n")
        for day in range(days):
            if day != CLOSED_DAY:
                simulate_day(day, products, basket_count, sales_file)

    counts, deliveries = [], []
    for product in products:
        for rows, records in zip((counts, deliveries), product.stock_records()):
            rows += [[stamp(time), product.name, units] for time, units in records]

    pairs = [[a.name, b.name] for a, b in zip(products[::2], products[1::2])]
    write(folder, "counts.csv", "time,product,units", counts)
    write(folder, "deliveries.csv", "time,product,units", deliveries)
    write(folder, "hours.csv", "day,opens,closes", WEEKLY_HOURS + [[stamp(CLOSED_DAY * DAY)[:10], "", ""]])
    write(folder, "outages.csv", "from,to", [[stamp(time) for time in OUTAGE]])
    write(folder, "substitutes.csv", "product,substitute", pairs)
    write(folder, "truth.csv", "product,from,to,cause,lost_units,shifted_purchases", [
        [p.name, *map(stamp, p.empty), p.cause, p.lost_units, p.shifted] for p in products if p.cause
    ])
    return products


if __name__ == "__main__":
    main(sys.argv[1], *map(int, sys.argv[2:]))
