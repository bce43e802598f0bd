"""What the scripts here share: writing a store, running the built program on it, and comparing its
report with what really happened. Each script starts in an empty folder, and keeps its store in store/.
"""
import csv
import os
import subprocess
import sys
import time

sys.path.insert(0, os.path.join(os.path.dirname(os.path.abspath(__file__)), "..", "example"))
import make_store

COSTLY_UNITS = 50


def store_size(*default):
    """The numbers of products, days and baskets a day, which the command line may give."""
    return [int(word) for word in sys.argv[1:]] or list(default)


def write(name, header, rows):
    """Its lines end as a spreadsheet's do, so that both kinds of line end are tried."""
    make_store.write("store", name, header, rows, line_end="\r\n")


def run(*args):
    start = time.monotonic()
    output = subprocess.run([os.environ["PROGRAM"], *args], check=True, stdout=subprocess.PIPE, text=True).stdout
    print(f"ran in {time.monotonic() - start:.1f} s")
    return output


def find_episodes():
    return list(csv.DictReader(run("episodes", "store", "--csv").splitlines()))


def total(rows, column):
    return sum(int(row[column]) for row in rows)


class Comparison:
    """The program's episodes, beside the empty shelves that make_store listed in truth.csv.

    A match is an episode and the row of the truth that it overlaps.
    """

    def __init__(self):
        with open("store/truth.csv") as file:
            self.truth = {row["product"]: row for row in csv.DictReader(file)}

        self.episodes = find_episodes()
        self.matches, self.false_alarms = [], []
        for episode in self.episodes:
            real = self.truth.get(episode["product"])
            if real and episode["from"] < real["to"] and (episode["to"] or "9999") > real["from"]:
                self.matches.append((episode, real))
            else:
                self.false_alarms.append(episode)

        self.found = {real["product"] for _, real in self.matches}
        self.costly = {name for name, real in self.truth.items() if int(real["lost_units"]) >= COSTLY_UNITS}
        self.missed = self.costly - self.found
        self.costly_matches = [(episode, real) for episode, real in self.matches if real["product"] in self.costly]


def estimated_over_real(matches, column, real_column=None):
    episodes, reals = zip(*matches)
    return total(episodes, column) / total(reals, real_column or column)
