#!/usr/bin/env python3
"""Runs the built program on a simulated supermarket, and compares its report with what happened."""
import subprocess
import sys

sys.dont_write_bytecode = True
from harness import Comparison, estimated_over_real, make_store, store_size

size = store_size(4000, 91, 4000)
subprocess.run([sys.executable, make_store.__file__, "store", *map(str, size)], check=True)
report = Comparison()

wrong_causes = [episode for episode, real in report.matches if episode["cause"] != real["cause"]]
lost = estimated_over_real(report.costly_matches, "lost_units")
shifted = estimated_over_real(report.costly_matches, "shifted_purchases")
print(f"found {len(report.found)} of {len(report.truth)}")
print(f"missed {len(report.missed)} of {len(report.costly)} costly episodes")
print(f"{len(report.false_alarms)} false alarms, {len(wrong_causes)} wrong causes")
print(f"estimated {lost:.0%} of the lost units and {shifted:.0%} of the shifted purchases")

assert len(report.false_alarms) <= size[0] // 1000, report.false_alarms
assert not wrong_causes, wrong_causes
assert report.costly and len(report.missed) <= len(report.costly) // 20, report.missed
assert 0.9 < lost < 1.1
assert 0.8 < shifted < 1.2
