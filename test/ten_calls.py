#!/usr/bin/env python3
"""Ten calls on the default planet have to take under half a minute, where no calls take about a second.

This compares the processor's time for the two, so that it holds on a slow or busy machine.
"""
import csv
import os

from program import run


def timed(arguments=""):
    """Returns the summary, the route and the processor's seconds."""
    before = os.times().children_user
    summary = run(arguments)
    with open("twilight-maps/route.csv") as file:
        return summary, list(csv.DictReader(file)), os.times().children_user - before


plain_summary, plain_route, plain_seconds = timed()

# Early calls are slow, since the search goes on from each of them for the rest of the year.
with open("calls.txt", "w") as file:
    file.writelines(f"Inn {at}, {stop['latitude']}, {stop['longitude']}\n" for at, stop in enumerate(plain_route[:10]))
summary, route, seconds = timed("--calls calls.txt")

assert summary[0] == plain_summary[0] and len(route) == len(plain_route), summary
assert sum(line.startswith("Calls at") for line in summary) == 10, summary
for at, (stop, plain_stop) in enumerate(zip(route[:10], plain_route)):
    assert (stop["call"], stop["latitude"], stop["longitude"]) == (f"Inn {at}", plain_stop["latitude"], plain_stop["longitude"])
assert seconds < 30 * plain_seconds, (seconds, plain_seconds)
