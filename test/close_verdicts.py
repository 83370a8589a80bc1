#!/usr/bin/env python3
"""Checks close verdicts on a belt of land around the equator, where twilight moves at 13.9 km/h."""
from program import run


def summary(options):
    """The lines that are printed before the one about the saved files."""
    *lines, saved = run(f"--tilt=0 --eccentricity=0 {options}")
    assert saved == "Saved maps.svg and route.csv in twilight-maps.", saved
    return lines


def check(options, *expected):
    lines = summary(options)
    assert lines == list(expected), (options, lines)


with open("belt.txt", "w") as file:
    file.write(".\n" * 89 + "#\n" * 2 + ".\n" * 89)
with open("sea.txt", "w") as file:
    file.write(".\n")

check(
    "--seas belt.txt --speed 14.6",
    "All routes end on day 121.26 (year 1, northern summer).",
    "One of the last routes goes 38,529 km from 0.25°S 90.25°E to 0.25°S 103.75°E, at up to 13.45 km/h.",
    "In each step of 45.47 hours, the city can go 663.9 km. A pixel is 55.6 km tall.",
    "Caution: whole pixels may cost the city up to 12% of its speed. Try a larger --width.",
)
check(
    "--seas belt.txt --speed 15 --band -5.5 0",
    "All routes end on day 20.15 (year 1, northern spring).",
    "One of the last routes goes 5,838 km from 0.25°S 90.25°E to 0.25°S 37.75°E, at up to 12.64 km/h.",
    "In each step of 21.98 hours, the city can go 329.8 km. A pixel is 55.6 km tall.",
    "Caution: whole pixels may cost the city up to 24% of its speed. Try a larger --width.",
)
check(
    "--seas belt.txt --speed 13 --width 1440 --step 1.9",
    "All routes end on day 53.05 (year 1, northern spring).",
    "One of the last routes goes 15,762 km from 0.12°N 90.13°E to 0.12°N 51.62°W, at up to 12.84 km/h.",
    "In each step of 45.47 hours, the city can go 591.2 km. A pixel is 27.8 km tall.",
    "Caution: whole pixels may cost the city up to 7% of its speed. Try a larger --width.",
)
check(
    "--seas belt.txt --speed 14.6 --width 1440 --step 1.9",
    "The city survives to day 360 (year 2, northern spring).",
    "One route goes 119,923 km from 0.12°N 94.62°E to 0.12°N 96.13°E, at up to 14.06 km/h.",
    "In each step of 45.47 hours, the city can go 663.9 km. A pixel is 27.8 km tall.",
)
check(
    "--seas belt.txt --speed 1 --step 1.5",
    "All routes end on day 4.5 (year 1, northern spring).",
    "One of the last routes goes 0 km from 0.25°S 90.25°E to 0.25°S 90.25°E, at up to 0 km/h.",
    "In each step of 36 hours, the city can go 36 km. A pixel is 55.6 km tall.",
    "Caution: whole pixels may cost the city up to 100% of its speed. Try a larger --width.",
)
check(
    "--seas belt.txt --speed 10 --step 5",
    "All routes end on day 15 (year 1, northern spring).",
    "One of the last routes goes 2,335 km from 0.25°S 90.25°E to 0.25°S 69.25°E, at up to 9.73 km/h.",
    "In each step of 120 hours, the city can go 1200 km. A pixel is 55.6 km tall.",
    "Caution: the sun can cross the whole band between two steps. Try a shorter --step.",
    "Caution: whole pixels may cost the city up to 7% of its speed. Try a larger --width.",
)
check(
    "--seas belt.txt --speed 0 --step 1.5",
    "All routes end on day 4.5 (year 1, northern spring).",
    "One of the last routes goes 0 km from 0.25°S 90.25°E to 0.25°S 90.25°E, at up to 0 km/h.",
    "In each step of 36 hours, the city can go 0 km. A pixel is 55.6 km tall.",
)
check(
    "--seas sea.txt --speed 14.6",
    "All routes end on day 0 (year 1, northern spring): no land is in the chosen twilight.",
    "In each step of 45.47 hours, the city can go 663.9 km. A pixel is 55.6 km tall.",
)

# The caution's advice works.
lines = summary("--seas belt.txt --speed 14.6 --width 2880")
assert lines[0] == "The city survives to day 360 (year 2, northern spring).", lines

# It doesn't save a city that really is too slow.
lines = summary("--seas belt.txt --speed 13 --width 2880")
assert lines[0].startswith("All routes end"), lines
