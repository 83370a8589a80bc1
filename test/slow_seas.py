#!/usr/bin/env python3
"""Seas that cut land off mustn't make a run take minutes, where a planet with none takes under a second.

This compares the processor's time for the two, so that it holds on a slow or busy machine.
"""
import math
import os
import random

from program import run

WEEKLY = "--speed 100 --step 7"


def drawn(name, columns, rows, is_sea):
    with open(name, "w") as file:
        for row in range(rows):
            print("".join("." if is_sea(row, column) else "#" for column in range(columns)), file=file)
    return f"--seas {name}"


run("--sea-percent 0 --maps=1", 600)
most_seconds = math.ceil(30 * (os.times().children_user + os.times().children_system))
rng = random.Random(1)

for arguments, route in [
    (drawn("two-continents", 24, 1, lambda row, column: column % 12 == 11), "71,647 km from 81.75°S 134.25°E to 0.25°S 96.25°E"),
    (drawn("polar-island", 120, 60, lambda row, column: row == 1), "71,778 km from 76.75°S 117.75°W to 0.25°S 96.25°E"),
    (drawn("lake-country", 360, 180, lambda row, column: rng.random() < 0.3), "70,638 km from 82.25°S 139.75°W to 0.75°S 96.25°E"),
    (f"{WEEKLY} --sea-percent 71", "45,609 km from 81.25°S 133.75°W to 56.25°S 100.75°E"),
    (WEEKLY, "103,441 km from 69.25°S 111.25°W to 42.25°S 98.25°E"),
]:
    summary = run(f"{arguments} --maps=1", most_seconds)
    assert f" goes {route}, " in summary[1], summary

# Seas of any shape can cut land off, with short moves or long ones. Both poles are in twilight at
# the start of the year, and that's where the most moves lead to each pixel.
for step in ["", WEEKLY, f"--speed {rng.randint(20, 200)} --step {rng.randint(2, 10)}"]:
    gap, moat, wetness = rng.randint(30, 180), rng.randint(2, 10), rng.uniform(0.02, 0.4)
    for seas in [
        drawn("straits", 360, 1, lambda row, column: column % gap == 0),
        drawn("moats", 1, 180, lambda row, column: row in (moat, 179 - moat)),
        drawn("slanting-canals", 360, 180, lambda row, column: (row + column) % gap == 0),
        drawn("lakes", 180, 90, lambda row, column: rng.random() < wetness),
        f"--seed {rng.randrange(1000)} --sea-percent {rng.randint(10, 90)}",
    ]:
        run(f"{seas} {step} --duration 60 --maps=1", most_seconds)
