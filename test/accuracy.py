#!/usr/bin/env python3
"""Runs the built program on a simulated supermarket, and compares its report with what happened."""
import csv
import os
import subprocess
import sys

size = sys.argv[1:] or ["4000", "91", "4000"]  # products, days and baskets a day
make_store = os.path.join(os.path.dirname(os.path.abspath(__file__)), "..", "example", "make_store.py")
subprocess.run([sys.executable, make_store, "store", *size], check=True)
report = subprocess.run(
    [os.environ["PROGRAM"], "episodes", "store", "--csv"], check=True, stdout=subprocess.PIPE, text=True
)

with open("store/truth.csv") as file:
    truth = {row["product"]: row for row in csv.DictReader(file)}

matches, false_alarms = [], []
for episode in csv.DictReader(report.stdout.splitlines()):
    real = truth.get(episode["product"])
    if real and episode["from"] < real["to"] and (episode["to"] or "9999") > real["from"]:
        matches.append((episode, real))
    else:
        false_alarms.append(episode)

found = {real["product"] for _, real in matches}
costly = [real for real in truth.values() if int(real["lost_units"]) >= 50]
missed = [real for real in costly if real["product"] not in found]
wrong_causes = [episode for episode, real in matches if episode["cause"] != real["cause"]]


def estimated_over_real(column):
    pairs = [(episode, real) for episode, real in matches if real in costly]
    return sum(int(episode[column]) for episode, _ in pairs) / sum(int(real[column]) for _, real in pairs)


lost, shifted = estimated_over_real("lost_units"), estimated_over_real("shifted_purchases")
print(f"found {len(found)} of {len(truth)}, and missed {len(missed)} of {len(costly)} costly ones")
print(f"{len(false_alarms)} false alarms, {len(wrong_causes)} wrong causes")
print(f"estimated {lost:.0%} of the lost units and {shifted:.0%} of the shifted purchases")

assert len(false_alarms) <= int(size[0]) // 1000, false_alarms
assert not wrong_causes, wrong_causes
assert costly and len(missed) <= len(costly) // 20, missed
assert 0.9 < lost < 1.1
assert 0.8 < shifted < 1.2
