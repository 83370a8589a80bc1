#!/usr/bin/env python3
"""Thins long routes, and checks the rows against visiting each multiple in exact fractions."""
from fractions import Fraction
from math import ceil
from pathlib import Path

from program import run

# The whole planet is in twilight, so the city lasts for every step.
WORLD = "--width 4 --sea-percent 0 --band -90 90 --maps 2 -o out"


def outputs(arguments):
    """Returns the summary, the lines of route.csv and the picture."""
    summary = run(f"{WORLD} {arguments}")
    return summary, Path("out/route.csv").read_bytes().splitlines(), Path("out/maps.svg").read_bytes()


for duration, step, intervals in [
    ("2100", "0.1", ["0.1", "0.15", "0.3", "0.7", "7", "6.9999999999", "7.0000000001"]),
    ("365.2422", "0.0166", ["0.0166", "7", "30.43685"]),
]:
    journey = f"--duration {duration} --step {step}"
    summary, (header, *rows), picture = outputs(journey)
    steps = ceil(Fraction(duration) / Fraction(step))
    assert len(rows) == steps + 1

    for interval in intervals:
        share = Fraction(interval) / Fraction(duration)
        kept = sorted({ceil(multiple * share * steps) for multiple in range(1 // share + 1)} | {steps})
        thinned_summary, thinned_rows, thinned_picture = outputs(f"{journey} --every {interval}")
        assert thinned_rows == [header, *(rows[at] for at in kept)], (journey, interval)
        assert thinned_picture == picture, (journey, interval)
        last_line = f"Saved maps.svg and route.csv ({len(kept)} of {len(rows)} rows) in out."
        assert thinned_summary == [*summary[:-1], last_line], thinned_summary
